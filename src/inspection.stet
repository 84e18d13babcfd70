// Takes one inspection as far as its uploads allow.
//
// A visit remembers nothing from earlier ones, and may stop at any call. What makes that safe is
// its order: it stages, then settles, and only then clears the inbox. So whatever is unfinished is
// still in the inbox, and brings about another visit.
import ./inbox { Inbox }
import ./pieces { Manifest, Piece }
import ./records { Record, Records }
import ./rules { Draft, Objection, Upload, Waiting }

// `time_allowed` runs from when the inbox received an inspection's first upload.
pub data Batcher { inbox: Inbox, records: Records, time_allowed: Duration }

pub fn Batcher.visit(self, id: Str) {
  // The inbox is read before the record. In the other order, another worker could stage and clear
  // a piece between the two reads, and this one would find it in neither place.
  waiting = @inbox.waiting(id)
  match @record_for(id, waiting.uploads) {
    :open(draft) => @advance(id, draft, waiting)
    :committed => report_stragglers(id, waiting.uploads, "the inspection is already committed")
    :discarded => report_stragglers(id, waiting.uploads, "the inspection is already discarded")
  }

  if not waiting.uploads.is_empty() { @inbox.clear(waiting.uploads) }
}

// Nothing is cleared until there's a record. So if there isn't one yet, the oldest upload that's
// waiting is the first that was ever sent.
fn Batcher.record_for(self, id: Str, uploads: [Upload]) -> Record {
  oldest = uploads.first() else return @records.fetch(id)
  @records.open(id, oldest.received_at + @time_allowed)
}

fn Batcher.advance(self, id: Str, found: Draft, waiting: Waiting) {
  draft = Draft {
    ..found,
    manifest: found.manifest else @adopt_manifest(id, found, waiting.uploads),
  }

  match draft.verdict(waiting) {
    :incomplete => @stage_needed(id, draft, waiting.uploads)
    :complete(manifest) => {
      @stage_needed(id, draft, waiting.uploads)
      @records.commit(id, manifest)
      report_commit(id, manifest, draft.staged)
    }
    :expired => {
      @records.discard(id)
      report_discard(id, draft, waiting.uploads)
    }
  }

  for upload in waiting.uploads {
    if draft.objection(upload) is some(objection) {
      report_ignored(id, upload.piece, objection.message)
    }
  }
}

// Gives the records service the first usable manifest among the uploads, and returns it.
fn Batcher.adopt_manifest(self, id: Str, draft: Draft, uploads: [Upload]) -> Manifest? {
  for upload in draft.manifest_candidates(uploads) {
    manifest = pieces.parse_manifest(id, @inbox.download(upload)) else continue
    @records.set_manifest(id, manifest)
    return manifest
  }

  none
}

// One piece is held in memory at a time.
fn Batcher.stage_needed(self, id: Str, draft: Draft, uploads: [Upload]) {
  var sent = Set<Piece>()
  for upload in uploads {
    if draft.needs(upload) and not sent.has(upload.piece) {
      @records.stage(id, upload.piece, @inbox.download(upload))
      sent.add(upload.piece)
    }
  }
}

fn report_commit(id: Str, manifest: Manifest, staged: Set<Piece>) {
  Console.line("committed {id}")
  for piece in staged.difference(manifest.pieces) {
    report_ignored(id, piece, Objection.unlisted.message)
  }
}

fn report_discard(id: Str, draft: Draft, uploads: [Upload]) {
  Console.line("discarded {id}")
  manifest = draft.manifest else return Console.line("missing the manifest of {id}")
  for piece in draft.missing(manifest, uploads) {
    Console.line("missing {piece.kind.name} {piece.name} of {id}")
  }
}

fn report_stragglers(id: Str, uploads: [Upload], reason: LogLine) {
  for upload in uploads { report_ignored(id, upload.piece, reason) }
}

fn report_ignored(id: Str, piece: Piece, reason: LogLine) {
  Console.line("ignored {piece.kind.name} {piece.name} of {id}: {reason}")
}
