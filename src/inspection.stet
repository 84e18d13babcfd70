// Takes one inspection as far as its uploads allow.
//
// A visit remembers nothing from earlier ones, and may stop at any call. What makes that safe is
// its order: it stages, then settles, and only then clears the inbox. So whatever is unfinished is
// still in the inbox, and brings about another visit.
//
// The record doesn't say when a staged piece came, so a visit takes it to have come before any
// correction that's yet to be stored. To keep that true, it stores a correction before it stages.
//
// Nor does the record say which manifest a correction replaced, so a later visit would have to
// fetch a repeat of that one to tell it from another correction. Those repeats are the only uploads
// that are cleared early, just before the correction is stored.
import io
import tasks
import ./inbox { Inbox }
import ./pieces { Digest, Manifest, Piece }
import ./records { Record, Records }
import ./rules { Draft, Objection, Review, Tally, Upload, Verdict, Waiting }
import ./service

// `time_allowed` runs from when the inbox received an inspection's first upload. `skip_list` has
// the names of the stray files to leave alone.
pub data Batcher { inbox: Inbox, records: Records, time_allowed: Duration, skip_list: Set<Text> }

// `refused` has the pieces that the records service wouldn't stage, if the inspection stays open.
data Outcome { verdict: Verdict, refused: Set<Piece> }

// A refused piece of an inspection that stays open is passed to `on_refusal`, and the visit goes
// on. Listing its failures keeps any call from failing without saying which service it asked.
pub fn Batcher.visit(self, id: Str, on_refusal: fn(service.Failure))
    fails service.Failure | io.Error {
  // No call can get round the claims here, or those of the helper that's responsible for it.
  claim never uses network except [
    Inbox.waiting,
    Inbox.download,
    Inbox.clear,
    Records.fetch,
    Records.open,
    Records.set_manifest,
    Records.stage,
    Records.commit,
    Records.discard,
  ]
  claim never uses Records.set_manifest except [Batcher.store_manifest]
  claim never uses Records.stage except [Batcher.advance]
  claim never uses Records.commit except [Batcher.advance]
  claim never uses Records.discard except [Batcher.advance]

  // An inspection is settled at most once in a visit, and only if its record was found open.
  claim Records.commit.calls.size + Records.discard.calls.size <= 1
  claim before Records.commit(_, _, _) { last Batcher.record_for returned :open(_) }
  claim before Records.discard(_, _) { last Batcher.record_for returned :open(_) }

  // A discard waits on no other write, so no refusal can keep an expired inspection staged.
  claim before Records.discard(_, _) {
    Records.set_manifest never called and Records.stage never called and Inbox.clear never called
  }

  // A late or damaged copy can't count for anything, since it's never even fetched.
  claim before Inbox.download(_, fetched) {
    any Inbox.waiting(_, asked) returned listed { asked == id and listed.uploads.has(fetched) }
      and any Batcher.record_for(_, asked, _) returned record {
        asked == id
          and record is :open(found)
          and rules.is_intact_and_in_time(fetched, found.deadline)
      }
  }

  // A piece that's on the skip list is moved only if a commit needs it, so it holds up nothing
  // else.
  claim before Inbox.download(_, fetched) {
    if fetched.piece.kind is not :manifest and @skip_list.has(fetched.piece.name) {
      is_to_be_filed(fetched.piece)
    }
  }

  claim before Records.stage(_, _, piece, _) {
    if @skip_list.has(piece.name) { is_to_be_filed(piece) }
  }

  // Repeats aside, an open inspection's uploads are cleared only after those very uploads have been
  // dealt with.
  claim before Inbox.clear(_, cleared) {
    if last Batcher.record_for returned :open(_) and not are_early_repeats(id, cleared) {
      any Batcher.advance(_, _, _, handled, _) returned _ {
        every upload in cleared { handled.uploads.has(upload) }
      }
    }
  }

  // At the end it clears just what was listed for this inspection, less what's skipped or refused
  // if that stays open.
  claim before Inbox.clear(_, cleared) {
    are_early_repeats(id, cleared)
      or any Inbox.waiting(_, asked) returned listed {
        asked == id
          and any Batcher.record_for(_, _, _) returned record {
            if record is :open(found) and not is_settled(id) {
              any Batcher.advance(_, _, _, _, _) returned outcome {
                cleared == listed.uploads.filter(
                  upload => not is_kept(found, upload, @skip_list, outcome.refused)
                )
              }
            } else {
              cleared == listed.uploads
            }
          }
      }
  }

  // Nothing that the inspection needs is lost, whatever is on the skip list.
  claim before Inbox.clear(_, cleared) {
    any Batcher.record_for(_, inspection, _) returned record {
      inspection == id and match record {
        :open(found) => is_settled(id) or every upload in cleared { can_spare(id, found, upload) }
        :committed | :discarded => true
      }
    }
  }

  // It's judged by just what the two services said.
  claim before Batcher.advance(_, inspection, judged, listed, _) {
    inspection == id
      and Inbox.waiting(_, id) returned listed
      and any Batcher.record_for(_, asked, _) returned record {
        asked == id
          and record is :open(found)
          and Batcher.review(_, id, found, listed.uploads) returned judged
          and (is_stored(id, found, judged.draft.manifest) or has_expired(judged.draft, listed))
      }
  }

  // Only the manifest that stands is stored, and never over one of the same revision or a higher.
  claim before Records.set_manifest(_, inspection, manifest) {
    inspection == id
      and Records.stage never called
      and any Batcher.review(_, _, found, _) returned review {
        review.draft.manifest == manifest and manifest.revision > rules.rank(found.manifest)
      }
  }

  // Storing a manifest leaves no other in a later visit's way, unless this visit could fetch it.
  claim before Records.set_manifest(_, _, manifest) {
    any Batcher.review(_, _, found, uploads) returned review {
      every at in 0..review.counted {
        not is_passed_unread(id, found, uploads[at], manifest) or was_cleared(uploads[at])
      }
    }
  }

  // A record is opened for this inspection alone, and has the time allowed from its first upload.
  claim before Records.open(_, inspection, deadline) {
    inspection == id
      and any Inbox.waiting(_, asked) returned listed {
        asked == id
          and listed.uploads.first() is some(first)
          and deadline == first.received_at + @time_allowed
      }
  }

  // The inbox is read before the record. In the other order, another worker could stage and clear
  // a piece between the two reads, and this one would find it in neither place.
  claim before Batcher.record_for(_, _, _) { Inbox.waiting(_, id) returned _ }
  claim Inbox.waiting.calls.size <= 1

  // A visit that succeeds has done its work: it took an open inspection on, and emptied its inbox
  // of all but the skipped and refused uploads of one that stays open.
  claim if succeeds {
    Batcher.advance returned _ or Batcher.record_for returned :committed | :discarded
  }

  claim if succeeds {
    any Inbox.waiting(_, _) returned listed {
      listed.uploads.is_empty()
        or (Inbox.clear returned _
          and after Batcher.advance(_, _, _, _, _) returned _ { Inbox.clear returned _ })
        or any Batcher.record_for(_, _, _) returned record {
          record is :open(found)
            and not is_settled(id)
            and any Batcher.advance(_, _, _, _, _) returned outcome {
              every upload in listed.uploads { is_kept(found, upload, @skip_list, outcome.refused) }
            }
        }
    }
  }

  var waiting = @inbox.waiting(id)
  match @record_for(id, waiting.uploads) {
    :open(found) => {
      review = @review(id, found, waiting.uploads)
      @store_manifest(id, found, review, waiting)
      outcome = @advance(id, review, waiting, on_refusal)
      if outcome.verdict is :incomplete {
        spec listed = waiting.uploads

        // What's skipped or refused isn't cleared yet, since a commit may need it.
        waiting.uploads.retain(upload => {
          not review.draft.skips(upload, @skip_list, is_whole: false)
            and not review.draft.is_refused(upload, outcome.refused)
        })

        prove waiting.uploads
          == listed.filter(upload => not is_kept(found, upload, @skip_list, outcome.refused))
        prove every upload in waiting.uploads { can_spare(id, found, upload) }
      }
    }
    :committed => report_stragglers(id, waiting.uploads, :already_committed)
    :discarded => report_stragglers(id, waiting.uploads, :already_discarded)
  }

  if not waiting.uploads.is_empty() { @inbox.clear(waiting.uploads) }
}

// Nothing is cleared until there's a record. So if there isn't one yet, the oldest upload that's
// waiting is the first that was ever sent.
fn Batcher.record_for(self, id: Str, uploads: [Upload]) -> Record {
  claim if succeeds {
    if uploads.is_empty() {
      any Records.fetch(_, asked) returned record { asked == id and identical(record, result) }
    } else {
      any Records.open(_, asked, _) returned record { asked == id and identical(record, result) }
    }
  }

  oldest = uploads.first() else return @records.fetch(id)
  @records.open(id, oldest.received_at + @time_allowed)
}

fn Batcher.advance(
  self,
  id: Str,
  review: Review,
  waiting: Waiting,
  on_refusal: fn(service.Failure),
) -> Outcome {
  // The city never gets part of an inspection.
  claim before Records.commit(_, inspection, manifest) {
    inspection == id and review.draft.manifest == manifest and every piece in manifest.pieces {
      review.draft.staged.has(piece) or Records.stage(_, id, piece, _) returned _
    }
  }

  // Later visits take whatever is staged to have arrived, so a late or damaged piece never is. An
  // unlisted piece can't hold up a commit.
  claim before Records.stage(_, inspection, piece, contents) {
    inspection == id
      and pieces.digest_of(contents) == piece.sha256
      and any upload in waiting.uploads {
        upload.piece == piece
          and rules.may_belong(
            review.draft,
            upload,
            not rules.is_whole(review.draft, waiting.uploads),
          )
      }
  }

  // A crew never loses an inspection that's whole, or that still has time.
  claim before Records.discard(_, inspection) {
    inspection == id
      and waiting.as_of >= review.draft.deadline
      and not rules.is_whole(review.draft, waiting.uploads)
  }

  // Nothing is left undone.
  claim if succeeds {
    if rules.is_whole(review.draft, waiting.uploads) {
      Records.commit returned _
    } else if waiting.as_of >= review.draft.deadline {
      Records.discard returned _
    } else {
      every upload in waiting.uploads {
        if rules.may_belong(review.draft, upload, true) and not @skip_list.has(upload.piece.name) {
          review.draft.staged.has(upload.piece)
            or Records.stage(_, id, upload.piece, _) returned _
            or result.refused.has(upload.piece)
        }
      }
    }
  }

  claim if succeeds {
    every piece in result.refused { was_refused(id, piece) }
  }

  // While the inspection stays open, it takes more than a refusal to end the visit.
  claim if fails
      and not rules.is_whole(review.draft, waiting.uploads)
      and waiting.as_of < review.draft.deadline {
    Inbox.download_any failed _
      or report_outcome failed _
      or any Records.stage(_, _, _, _) failed failure { not failure.is_refusal() }
  }

  claim if succeeds { report_outcome returned _ }

  draft = review.draft
  verdict = draft.verdict(waiting)
  var refused = Set<Piece>()
  match verdict {
    :incomplete => refused = @stage_needed(id, draft, waiting.uploads, stays_open: true, on_refusal)
    :complete(manifest) => {
      _ = @stage_needed(id, draft, waiting.uploads, stays_open: false, on_refusal)
      @records.commit(id, manifest)
    }
    :expired => @records.discard(id)
  }

  outcome = Outcome { verdict, refused }
  report_outcome(id, review, waiting.uploads, outcome, @skip_list)
  outcome
}

// Goes through the uploads in order of arrival, until the inspection is whole. It writes nothing.
fn Batcher.review(self, id: Str, found: Draft, uploads: [Upload]) -> Review {
  // The history runs from the record's manifest to the one that stands.
  claim if succeeds {
    0 <= result.counted <= uploads.size
      and result.history.size == result.counted + 1
      and identical(result.history[0], found.manifest)
      and identical(result.draft, Draft { ..found, manifest: result.history[result.counted] })
  }

  claim if succeeds {
    every at in 0..result.counted {
      follows(id, found.deadline, result.history[at], uploads[at], result.history[at + 1])
    }
  }

  // It stops at the first upload after which the manifest then standing has all its pieces.
  claim if succeeds {
    every at in 0..result.counted {
      not rules.is_whole_by(found, result.history[at], uploads, at)
    }
  }

  claim if succeeds {
    result.counted == uploads.size
      or rules.is_whole_by(found, result.draft.manifest, uploads, result.counted)
  }

  claim if succeeds and result.counted < uploads.size { rules.is_whole(result.draft, uploads) }

  // A replaced manifest never comes back, and no correction that counts is passed over.
  claim if succeeds { is_kept_or_raised(found.manifest, result.draft.manifest) }
  claim if succeeds {
    every at in 0..result.counted { is_outranked(id, found, uploads[at], result.draft.manifest) }
  }

  // Only copies of the record's manifest are stale, and only they were passed over unread.
  claim if succeeds {
    every upload in result.stale { uploads.has(upload) and found.is_manifest_copy(upload) }
  }

  claim if succeeds and result.draft.manifest is some(standing) {
    every at in 0..result.counted {
      if is_passed_unread(id, found, uploads[at], standing) { result.stale.has(uploads[at]) }
    }
  }

  // Copies of a manifest have the same bytes, whatever they're called, and are read just once.
  candidates = found.manifest_candidates(uploads)
  var unread = candidates.group_by(upload => upload.piece.sha256)
  var tally = Tally.new(found), counted = 0, unusable = Set<Digest>()
  var repeats = Set<Upload>()
  spec var history: List<Manifest?> = [found.manifest]
  while counted < uploads.size and not tally.is_whole() {
    invariant 0 <= counted <= uploads.size and history.size == counted + 1
    invariant identical(history[0], found.manifest) and identical(history[counted], tally.manifest)
    invariant every at in 0..counted { not rules.is_whole_by(found, history[at], uploads, at) }
    invariant every at in 0..counted {
      follows(id, found.deadline, history[at], uploads[at], history[at + 1])
    }

    invariant is_kept_or_raised(found.manifest, tally.manifest)
    invariant identical(tally.manifest, found.manifest)
      or (tally.manifest is some(standing) and not unread.has(standing.sha256))
    invariant every at in 0..counted {
      not rules.may_be_manifest(uploads[at], found.deadline)
        or repeats.has(uploads[at])
        or not unread.has(uploads[at].piece.sha256)
    }

    invariant every other in repeats { uploads.has(other) and found.is_manifest_copy(other) }

    invariant tally.has_counted(found, uploads, counted)
    invariant every other in uploads {
      if rules.may_be_manifest(other, found.deadline) and not unread.has(other.piece.sha256) {
        is_no_correction(id, other.piece.sha256, rules.rank(tally.manifest))
      }
    }

    invariant every digest, copies in unread {
      not copies.is_empty()
        and every other in copies { candidates.has(other) and other.piece.sha256 == digest }
    }

    proof rules.tally_is_right(tally, found, uploads, counted)
    spec earlier = tally
    upload = uploads[counted]
    sha256 = upload.piece.sha256
    revision = tally.manifest?.revision
    tally.add_upload(upload, found.deadline)
    if upload.is_sound_manifest(found.deadline)
        and tally.manifest?.sha256 != sha256
        and unread.swap_remove(sha256) is some(copies) {
      match @read_manifest(id, sha256, copies) {
        some(manifest) => tally.offer(manifest)
        none => unusable.add(sha256)
      }
    }

    // A copy can be a correction too, if the record's manifest was stored without its revision.
    if found.is_manifest_copy(upload) and tally.manifest?.revision == revision {
      repeats.add(upload)
    }

    proof rules.tally_counts_on(earlier, tally, found, uploads, counted)
    prove follows(id, found.deadline, earlier.manifest, upload, tally.manifest)
    counted += 1
    spec history = history + [tally.manifest]
  }

  proof rules.tally_is_right(tally, found, uploads, counted)
  Review {
    draft: Draft { ..found, manifest: tally.manifest },
    counted,
    unusable,
    stale: if tally.manifest?.sha256 == found.manifest?.sha256 { Set() } else { repeats },
    history: proof_only(history),
  }
}

// Returns none if the manifest that these are copies of is unusable.
fn Batcher.read_manifest(self, id: Str, sha256: Digest, copies: [Upload]) -> Manifest? {
  proved require not copies.is_empty() and every upload in copies { upload.piece.sha256 == sha256 }

  claim if succeeds { is_no_correction(id, sha256, rules.rank(result)) }
  claim if succeeds and result is some(manifest) { was_read_as(id, sha256, manifest) }

  pieces.parse_manifest(id, @inbox.download_any(copies))
}

// Gives the records service the standing manifest, if it's new. If that shows that the inspection
// has expired it isn't stored, so that a refusal can't hold up the discard.
fn Batcher.store_manifest(self, id: Str, found: Draft, review: Review, waiting: Waiting) {
  proved require is_kept_or_raised(found.manifest, review.draft.manifest)

  claim before Records.set_manifest(_, inspection, manifest) {
    inspection == id
      and review.draft.manifest == manifest
      and manifest.revision > rules.rank(found.manifest)
      and not has_expired(review.draft, waiting)
  }

  claim if succeeds {
    is_stored(id, found, review.draft.manifest) or has_expired(review.draft, waiting)
  }

  claim before Records.set_manifest(_, _, _) {
    every upload in review.stale { was_cleared(upload) }
  }

  claim before Inbox.clear(_, cleared) {
    not has_expired(review.draft, waiting) and every upload in cleared { review.stale.has(upload) }
  }

  manifest = review.draft.manifest else return
  if not manifest.outranks(found.manifest) or review.draft.verdict(waiting) is :expired { return }

  if not review.stale.is_empty() {
    report_accepted(id, manifest)
    for upload in review.stale { report_ignored(id, upload.piece, :other_manifest) }

    @inbox.clear(review.stale.keys())
  }

  @records.set_manifest(id, manifest)
}

// Returns the pieces that were refused. Unless the inspection stays open, it fails at the first.
// One piece is held in memory at a time.
fn Batcher.stage_needed(
  self,
  id: Str,
  draft: Draft,
  uploads: [Upload],
  stays_open: Bool,
  on_refusal: fn(service.Failure),
) -> Set<Piece> {
  claim before Records.stage(_, _, piece, contents) { pieces.digest_of(contents) == piece.sha256 }
  claim before Records.stage(_, _, piece, _) {
    if @skip_list.has(piece.name) {
      not stays_open and draft.manifest is some(manifest) and manifest.pieces.has(piece)
    }
  }

  claim if succeeds {
    every piece in result { was_refused(id, piece) }
  }

  claim if succeeds {
    every upload in uploads {
      if rules.may_belong(draft, upload, stays_open)
          and not (stays_open and @skip_list.has(upload.piece.name)) {
        draft.staged.has(upload.piece)
          or Records.stage(_, id, upload.piece, _) returned _
          or (stays_open and result.has(upload.piece))
      }
    }
  }

  needed = uploads.filter(upload => {
    draft.needs(upload, stays_open)
      and not draft.skips(upload, @skip_list, is_whole: not stays_open)
  })

  var refused = Set<Piece>()
  by_piece = needed.group_by(upload => upload.piece)
  for piece, copies in by_piece {
    invariant every other in refused { stays_open and was_refused(id, other) }
    invariant every upload in needed {
      _rest.has(upload.piece)
        or Records.stage(_, id, upload.piece, _) returned _
        or refused.has(upload.piece)
    }

    prove every upload in copies { upload.piece == piece and needed.has(upload) }
    contents = @inbox.download_any(copies)
    @records.stage(id, piece, contents) catch e {
      if not (stays_open and e.is_refusal()) { fail e }
      refused.add(piece)
      on_refusal(e)
    }
  }

  refused
}

fn report_outcome(
  id: Str,
  review: Review,
  uploads: [Upload],
  outcome: Outcome,
  skip_list: Set<Text>,
) {
  draft = review.draft
  verdict = outcome.verdict

  // Stale repeats were reported when they were cleared, and the correction with them.
  has_reported_stale = not review.stale.is_empty() and verdict is not :expired
  received = draft.manifest_among(uploads)
  if received is some(manifest) and not has_reported_stale { report_accepted(id, manifest) }

  match verdict {
    :incomplete => if received is some(manifest) {
      for piece in draft.missing(manifest, uploads) {
        report("waiting for {piece.kind.name} {piece.name} of {id}")
      }
    }
    :complete(manifest) => {
      report("committed {id}")
      report_unlisted(id, draft.unlisted(manifest, uploads, skip_list))
    }
    :expired => report_discard(id, draft, uploads, skip_list)
  }

  for at, upload in uploads {
    if has_reported_stale and review.stale.has(upload) { continue }

    piece = upload.piece
    if draft.skips(upload, skip_list, is_whole: verdict is :complete(_)) {
      if verdict is not :incomplete { report_ignored(id, piece, :skipped) }
      continue
    }

    objection = review.objection(at, upload) else continue
    if objection is not :unlisted {
      report_ignored(id, piece, objection)
    } else if verdict is :incomplete and not outcome.refused.has(piece) {
      report("holding {piece.kind.name} {piece.name} of {id}: {objection.message}")
    }
  }
}

fn report_accepted(id: Str, manifest: Manifest) {
  if manifest.revision > 1 { report("accepted revision {manifest.revision} of {id}") }
}

fn report_discard(id: Str, draft: Draft, uploads: [Upload], skip_list: Set<Text>) {
  report("discarded {id}")
  manifest = draft.manifest else return report("missing the manifest of {id}")
  for piece in draft.missing(manifest, uploads) {
    report("missing {piece.kind.name} {piece.name} of {id}")
  }

  report_unlisted(id, draft.unlisted(manifest, uploads, skip_list))
}

fn report_unlisted(id: Str, unlisted: Set<Piece>) {
  for piece in unlisted { report_ignored(id, piece, :unlisted) }
}

fn report_stragglers(id: Str, uploads: [Upload], objection: Objection) {
  for upload in uploads { report_ignored(id, upload.piece, objection) }
}

fn report_ignored(id: Str, piece: Piece, objection: Objection) {
  report("ignored {piece.kind.name} {piece.name} of {id}: {objection.message}")
}

// Only this visit waits for a slow reader. If the line can't be written, the visit fails, so an
// upload isn't cleared without a word. A closed pipe ends the worker, as SIGPIPE would.
fn report(line: LogLine) {
  io.write_stdout(concat([line, "\n"])) catch io.Error { reason: :closed, .. } { tasks.quit(141) }
}

// ## Terms for claims

spec fn is_settled(id: Str) -> Bool {
  Records.commit(_, id, _) returned _ or Records.discard(_, id) returned _
}

spec fn was_refused(id: Str, piece: Piece) -> Bool {
  any Records.stage(_, inspection, sent, _) failed failure {
    inspection == id and sent == piece and failure.is_refusal()
  }
}

// This upload stays in the inbox while its inspection is open.
spec fn is_kept(found: Draft, upload: Upload, skip_list: Set<Text>, refused: Set<Piece>) -> Bool {
  rules.is_stray(found, upload, skip_list)
    or (rules.may_belong(found, upload, true) and refused.has(upload.piece))
}

spec fn was_cleared(upload: Upload) -> Bool {
  any Inbox.clear(_, cleared) returned _ { cleared.has(upload) }
}

// These are copies of the record's manifest, and the visit has yet to stage or settle anything.
spec fn are_early_repeats(id: Str, cleared: [Upload]) -> Bool {
  Batcher.advance never called
    and any Batcher.review(_, inspection, found, uploads) returned _ {
      inspection == id
        and every upload in cleared { uploads.has(upload) and found.is_manifest_copy(upload) }
    }
}

// The inspection was found to be whole, and its manifest lists this piece.
spec fn is_to_be_filed(piece: Piece) -> Bool {
  any Batcher.review(_, _, _, uploads) returned review {
    rules.is_whole(review.draft, uploads)
      and review.draft.manifest is some(manifest)
      and manifest.pieces.has(piece)
  }
}

// The open record either has what it needs from this upload, or can never have a use for it.
spec fn can_spare(id: Str, found: Draft, upload: Upload) -> Bool {
  if rules.may_be_manifest(upload, found.deadline) {
    is_outranked(id, found, upload, found.manifest)
      or any Records.set_manifest(_, inspection, stored) returned _ {
        inspection == id and is_outranked(id, found, upload, stored)
      }
  } else {
    not rules.may_belong(found, upload, true)
      or found.staged.has(upload.piece)
      or Records.stage(_, id, upload.piece, _) returned _
  }
}

spec fn has_expired(draft: Draft, waiting: Waiting) -> Bool {
  waiting.as_of >= draft.deadline and not rules.is_whole(draft, waiting.uploads)
}

// The record had this manifest, or has been given it.
spec fn is_stored(id: Str, found: Draft, standing: Manifest?) -> Bool {
  identical(standing, found.manifest)
    or (standing is some(manifest) and Records.set_manifest(_, id, manifest) returned _)
}

spec fn is_kept_or_raised(earlier: Manifest?, later: Manifest?) -> Bool {
  identical(later, earlier) or rules.rank(later) > rules.rank(earlier)
}

// This upload can't replace the standing manifest.
spec fn is_outranked(id: Str, found: Draft, upload: Upload, standing: Manifest?) -> Bool {
  not rules.may_be_manifest(upload, found.deadline)
    or found.manifest?.sha256 == upload.piece.sha256
    or is_no_correction(id, upload.piece.sha256, rules.rank(standing))
}

// This upload is a manifest other than the standing one, and no fetch has shown it to be outranked.
spec fn is_passed_unread(id: Str, found: Draft, upload: Upload, standing: Manifest) -> Bool {
  rules.may_be_manifest(upload, found.deadline)
    and upload.piece.sha256 != standing.sha256
    and not is_no_correction(id, upload.piece.sha256, standing.revision)
}

// An upload with this digest was fetched, and is unusable or has no higher a revision than this.
spec fn is_no_correction(id: Str, sha256: Digest, revision: Int) -> Bool {
  any Inbox.download(_, fetched) returned contents {
    fetched.piece.sha256 == sha256 and pieces.is_at_most(id, contents, revision)
  }
}

// An upload with this digest was fetched and read as this manifest.
spec fn was_read_as(id: Str, sha256: Digest, manifest: Manifest) -> Bool {
  manifest.sha256 == sha256
    and any Inbox.download(_, fetched) returned contents {
      fetched.piece.sha256 == sha256 and pieces.reads_as(id, contents, manifest)
    }
}

// An upload replaces the standing manifest just when it's intact, in time, usable and higher.
spec fn follows(
  id: Str,
  deadline: Moment,
  earlier: Manifest?,
  upload: Upload,
  later: Manifest?,
) -> Bool {
  if not rules.may_be_manifest(upload, deadline) or earlier?.sha256 == upload.piece.sha256 {
    identical(later, earlier)
  } else if later is some(manifest) and manifest.revision > rules.rank(earlier) {
    was_read_as(id, upload.piece.sha256, manifest)
  } else {
    identical(later, earlier) and is_no_correction(id, upload.piece.sha256, rules.rank(earlier))
  }
}
