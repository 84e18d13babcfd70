// All the lines that a visit prints to standard output.
import io
import tasks
import ./fates { Plan }
import ./manifests { Review }
import ./pieces { Manifest, Piece }
import ./rules { Objection, Upload }

// The correction's line comes first, since it explains the others.
pub fn stale_repeats(id: Str, review: Review) {
  if review.draft.manifest is some(correction) { accepted(id, correction) }
  for upload in review.stale_repeats { ignored(id, upload.piece, :other_manifest) }
}

// Prints the lines about an inspection that was found open, other than those of `stale_repeats`.
pub fn outcome(id: Str, plan: Plan, uploads: [Upload]) {
  draft = plan.review.draft
  received = draft.manifest_among(uploads)
  if received is some(manifest) and not plan.clears_stale_repeats() { accepted(id, manifest) }

  match plan.verdict {
    :incomplete => if received is some(manifest) {
      for piece in draft.missing(manifest, uploads) {
        print("waiting for {piece.kind.name} {piece.name} of {id}")
      }
    }
    :complete(manifest) => {
      print("committed {id}")
      unlisted(id, plan.left_out(manifest, uploads))
    }
    :expired => discarded(id, plan, uploads)
  }

  for upload in uploads {
    match plan.fate(upload) {
      :held => holding(id, upload.piece)
      :ignored(objection) => ignored(id, upload.piece, objection)
      :left_out | :stale_repeat => {}  // These have had their lines.
      :needed | :kept | :spent => {}
    }
  }
}

// Prints the lines about uploads to an inspection that was settled before this visit.
pub fn stragglers(id: Str, uploads: [Upload], objection: Objection) {
  for upload in uploads { ignored(id, upload.piece, objection) }
}

fn accepted(id: Str, manifest: Manifest) {
  if manifest.revision > 1 { print("accepted revision {manifest.revision} of {id}") }
}

fn discarded(id: Str, plan: Plan, uploads: [Upload]) {
  print("discarded {id}")
  draft = plan.review.draft
  manifest = draft.manifest else return print("missing the manifest of {id}")
  for piece in draft.missing(manifest, uploads) {
    print("missing {piece.kind.name} {piece.name} of {id}")
  }

  unlisted(id, plan.left_out(manifest, uploads))
}

fn holding(id: Str, piece: Piece) {
  print("holding {piece.kind.name} {piece.name} of {id}: {Objection.unlisted.message}")
}

fn unlisted(id: Str, left_out: Set<Piece>) {
  for piece in left_out { ignored(id, piece, :unlisted) }
}

fn ignored(id: Str, piece: Piece, objection: Objection) {
  print("ignored {piece.kind.name} {piece.name} of {id}: {objection.message}")
}

// Only this visit waits for a slow reader. If the line can't be written, the visit fails, so an
// upload isn't cleared without a word. A closed pipe ends the worker, as SIGPIPE would.
fn print(line: LogLine) {
  io.write_stdout(concat([line, "\n"])) catch io.Error { reason: :closed, .. } { tasks.quit(141) }
}
