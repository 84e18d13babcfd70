// Takes one inspection as far as its uploads allow.
//
// A visit remembers nothing from earlier ones, and may stop at any call. What makes that safe is
// its order: it stages, then settles, and only then clears the inbox. So whatever is unfinished is
// still in the inbox, and brings about another visit.
//
// The record doesn't say when a staged piece came, so a visit takes it to have come before any
// correction that's yet to be stored. To keep that true, it stores a correction before it stages.
//
// Nor does the record say which manifest a correction replaced, so a later visit would have to
// fetch a repeat of that one to tell it from another correction. Those stale repeats are the only
// uploads that are cleared early, just before the correction is stored.
//
// Each claim's comment gives its rule's number in NOTES.md. The terms that the claims use are in
// inspection_terms.stet.
part inspection_terms

import io
import ./fates { Plan }
import ./inbox { Inbox }
import ./manifests { Review }
import ./pieces { Manifest, Piece }
import ./records { Record, Records }
import ./report
import ./rules { Draft, Upload, Waiting }
import ./service

// `time_allowed` runs from when the inbox received an inspection's first upload. `skip_list` has
// the names of the stray files to leave alone.
pub data Batcher { inbox: Inbox, records: Records, time_allowed: Duration, skip_list: Set<Text> }

// A refused piece of an inspection that stays open doesn't end the visit. It's passed to
// `on_refusal` at once, and not returned, so that it's reported even if a later call fails.
// Listing the visit's failures keeps any call from failing without saying which service it asked.
pub fn Batcher.visit(self, id: Str, on_refusal: fn(service.Failure))
    fails service.Failure | io.Error {
  // No call can get round the claims here, or those of the helper that's responsible for it.
  claim never uses network except [
    Inbox.waiting,
    Inbox.download,
    Inbox.clear,
    Records.fetch,
    Records.open,
    Records.set_manifest,
    Records.stage,
    Records.commit,
    Records.discard,
  ]
  claim never uses Records.set_manifest except [Batcher.store_manifest]
  claim never uses Records.stage except [Batcher.advance]
  claim never uses Records.commit except [Batcher.advance]
  claim never uses Records.discard except [Batcher.advance]

  // Rules 1, 3 and 7: it's judged by just what the two services said.
  claim before Batcher.advance(_, inspection, plan, listed, _) {
    inspection == id and is_judged_as_told(id, plan.review, listed)
  }

  // Rule 1: a late or damaged copy can't count for anything, since it's never even fetched.
  claim before Inbox.download(_, fetched) { came_intact_and_in_time(id, fetched) }

  // Rule 2: an inspection is settled at most once in a visit, and only if it was found open.
  claim Records.commit.calls.size + Records.discard.calls.size <= 1
  claim before Records.commit(_, _, _) { last Batcher.record_for returned :open(_) }
  claim before Records.discard(_, _) { last Batcher.record_for returned :open(_) }

  // Rule 3: a record is opened for this inspection alone, and has all the time that's allowed.
  claim before Records.open(_, inspection, deadline) {
    inspection == id and runs_from_first_upload(id, deadline, @time_allowed)
  }

  // Rule 3: the inbox is read before the record. In the other order, another worker could stage and
  // clear a piece between the two reads, and this one would find it in neither place.
  claim before Batcher.record_for(_, _, _) { Inbox.waiting(_, id) returned _ }
  claim Inbox.waiting.calls.size <= 1

  // Rules 3 and 4: a visit that succeeds has taken an open inspection on.
  claim if succeeds {
    Batcher.advance returned _ or Batcher.record_for returned :committed | :discarded
  }

  // Rule 4: a discard waits on no other write, so no failure of one can keep an inspection staged.
  claim before Records.discard(_, _) {
    Records.set_manifest never called and Records.stage never called and Inbox.clear never called
  }

  // Rule 5, the harm: nothing that the inspection needs is lost, whatever is on the skip list.
  claim before Inbox.clear(_, cleared) { loses_nothing(id, cleared) }

  // Rule 5, what's cleared and when: stale repeats early, and all that isn't kept at the end.
  claim before Inbox.clear(_, cleared) {
    are_stale_repeats(id, cleared) or are_all_dealt_with(id, cleared, @skip_list)
  }

  // Rule 5, the converse: a visit that succeeds has done that last clearing, if any was due.
  claim if succeeds { has_cleared_up(id, @skip_list) }

  // Rule 7: storing a manifest leaves no other in a later visit's way, unless this one fetched it.
  claim before Records.set_manifest(_, _, manifest) { are_others_read_or_cleared(id, manifest) }

  // Rules 7 and 8: only the manifest that stands is stored, and before anything is staged.
  claim before Records.set_manifest(_, inspection, manifest) {
    inspection == id and stands_above_the_record(manifest) and Records.stage never called
  }

  // Rule 9: a piece that's on the skip list is moved only if a commit needs it.
  claim before Inbox.download(_, fetched) {
    if fetched.piece.kind is not :manifest and @skip_list.has(fetched.piece.name) {
      is_to_be_filed(fetched.piece)
    }
  }

  claim before Records.stage(_, _, piece, _) {
    if @skip_list.has(piece.name) { is_to_be_filed(piece) }
  }

  var waiting = @inbox.waiting(id)
  match @record_for(id, waiting.uploads) {
    :open(found) => {
      var plan = Plan(manifests.review(@inbox, id, found, waiting.uploads), waiting, @skip_list)
      @clear_stale_repeats(id, plan)
      @store_manifest(id, found, plan, waiting)
      @advance(id, edit plan, waiting, on_refusal)
      if plan.verdict is :incomplete {
        spec listed = waiting.uploads
        waiting.uploads.retain(upload => plan.fate(upload) is not :kept)
        prove waiting.uploads
          == listed.filter(upload => not rules.is_kept(found, upload, @skip_list, plan.refused))
        prove every upload in waiting.uploads { can_spare(id, found, upload) }
      }
    }
    :committed => report.stragglers(id, waiting.uploads, :already_committed)
    :discarded => report.stragglers(id, waiting.uploads, :already_discarded)
  }

  if not waiting.uploads.is_empty() { @inbox.clear(waiting.uploads) }
}

// Nothing is cleared until there's a record. So if there isn't one yet, the oldest upload that's
// waiting is the first that was ever sent.
fn Batcher.record_for(self, id: Str, uploads: [Upload]) -> Record {
  claim if succeeds {
    if uploads.is_empty() {
      any Records.fetch(_, asked) returned record { asked == id and identical(record, result) }
    } else {
      any Records.open(_, asked, _) returned record { asked == id and identical(record, result) }
    }
  }

  oldest = uploads.first() else return @records.fetch(id)
  @records.open(id, oldest.received_at + @time_allowed)
}

// Reports any stale repeats and clears them from the inbox, ahead of the correction's being stored.
fn Batcher.clear_stale_repeats(self, id: Str, plan: Plan) {
  // Rules 4 and 7: it clears just the stale repeats, and all of them unless the inspection has
  // expired.
  claim before Inbox.clear(_, cleared) {
    every upload in cleared { plan.review.stale_repeats.has(upload) }
  }

  claim if plan.verdict is :expired {
    Inbox.clear never called
  } else if succeeds {
    every upload in plan.review.stale_repeats { was_cleared(upload) }
  }

  if not plan.clears_stale_repeats() { return }
  report.stale_repeats(id, plan.review)
  @inbox.clear(plan.review.stale_repeats.keys())
}

// Gives the records service the standing manifest, if it's new. If that shows that the inspection
// has expired it isn't stored, so that a failure can't hold up the discard.
fn Batcher.store_manifest(self, id: Str, found: Draft, plan: Plan, waiting: Waiting) {
  proved require is_fresh(plan, waiting, @skip_list)
  proved require manifests.is_kept_or_raised(found.manifest, plan.review.draft.manifest)

  // Rules 4 and 8: it stores the standing manifest just when that's new and there's no discard due.
  claim before Records.set_manifest(_, inspection, manifest) {
    inspection == id
      and plan.review.draft.manifest == manifest
      and manifest.revision > rules.rank(found.manifest)
      and not has_expired(plan.review.draft, waiting)
  }

  claim if succeeds {
    is_stored(id, found, plan.review.draft.manifest) or has_expired(plan.review.draft, waiting)
  }

  claim if plan.verdict is :expired { Records.set_manifest never called }

  manifest = plan.review.draft.manifest else return
  if not manifest.outranks(found.manifest) or plan.verdict is :expired { return }
  @records.set_manifest(id, manifest)
}

// Stages what the plan calls for, commits or discards the inspection if it's time, and says so.
fn Batcher.advance(
  self,
  id: Str,
  edit plan: Plan,
  waiting: Waiting,
  on_refusal: fn(service.Failure),
) {
  proved require is_fresh(plan, waiting, @skip_list)
  spec draft = old plan.review.draft

  // Rule 1: the city never gets part of an inspection.
  claim before Records.commit(_, inspection, manifest) {
    inspection == id
      and draft.manifest == manifest
      and every piece in manifest.pieces { is_staged(id, draft, piece) }
  }

  // Rule 1: later visits take whatever is staged to have arrived, so a late or damaged piece never
  // is. An unlisted piece can't hold up a commit.
  claim before Records.stage(_, inspection, piece, contents) {
    inspection == id
      and pieces.digest_of(contents) == piece.sha256
      and any upload in waiting.uploads {
        upload.piece == piece
          and rules.may_be_piece(upload, draft.deadline)
          and (rules.belongs(draft, upload) or not rules.is_whole(draft, waiting.uploads))
      }
  }

  // Rule 3: a crew never loses an inspection that's whole, or that still has time.
  claim before Records.discard(_, inspection) { inspection == id and has_expired(draft, waiting) }

  // Rules 3, 4 and 10: nothing is left undone.
  claim if succeeds {
    if rules.is_whole(draft, waiting.uploads) {
      Records.commit returned _
    } else if waiting.as_of >= draft.deadline {
      Records.discard returned _
    } else {
      every upload in waiting.uploads {
        if rules.may_be_piece(upload, draft.deadline) and not @skip_list.has(upload.piece.name) {
          is_staged(id, draft, upload.piece) or plan.refused.has(upload.piece)
        }
      }
    }
  }

  // Rule 10: only a piece that was refused is noted as such.
  claim if succeeds {
    every piece in plan.refused { was_refused(id, piece) }
  }

  // Rule 10: while the inspection stays open, it takes more than a refusal to end the visit, and
  // the crew hears what's lacking.
  claim if fails and not rules.is_whole(draft, waiting.uploads) and waiting.as_of < draft.deadline {
    Inbox.download_any failed _
      or report.outcome failed _
      or any Records.stage(_, _, _, _) failed failure { not failure.is_refusal() }
  }

  claim if succeeds { report.outcome returned _ }

  if plan.verdict is not :expired { @stage_needed(id, edit plan, waiting.uploads, on_refusal) }
  match plan.verdict {
    :incomplete => {}
    :complete(manifest) => @records.commit(id, manifest)
    :expired => @records.discard(id)
  }

  report.outcome(id, plan, waiting.uploads)
}

// A refusal ends the visit unless the inspection stays open. One piece is held in memory at a time.
fn Batcher.stage_needed(
  self,
  id: Str,
  edit plan: Plan,
  uploads: [Upload],
  on_refusal: fn(service.Failure),
) {
  proved require plan.refused.is_empty() and plan.skip_list == @skip_list
  spec draft = old plan.review.draft
  spec verdict = old plan.verdict

  // These are what `advance` and `visit` need for rules 1, 9 and 10.
  claim before Records.stage(_, _, piece, contents) { pieces.digest_of(contents) == piece.sha256 }
  claim before Records.stage(_, _, piece, _) {
    if @skip_list.has(piece.name) {
      verdict is :complete(_) and draft.manifest is some(manifest) and manifest.pieces.has(piece)
    }
  }

  claim if succeeds {
    every piece in plan.refused { was_refused(id, piece) }
  }

  claim if succeeds and verdict is :incomplete {
    every upload in uploads {
      if rules.may_be_piece(upload, draft.deadline) and not @skip_list.has(upload.piece.name) {
        is_staged(id, draft, upload.piece) or plan.refused.has(upload.piece)
      }
    }
  }

  claim if succeeds and verdict is :complete(_) {
    every upload in uploads {
      if rules.belongs(draft, upload) { is_staged(id, draft, upload.piece) }
    }
  }

  needed = plan.to_stage(uploads)
  by_piece = needed.group_by(upload => upload.piece)
  for piece, copies in by_piece {
    invariant every other in plan.refused { verdict is :incomplete and was_refused(id, other) }
    invariant every upload in needed {
      _rest.has(upload.piece)
        or Records.stage(_, id, upload.piece, _) returned _
        or plan.refused.has(upload.piece)
    }

    prove every upload in copies { upload.piece == piece and needed.has(upload) }
    contents = @inbox.download_any(copies)
    @records.stage(id, piece, contents) catch e {
      if not (plan.verdict is :incomplete and e.is_refusal()) { fail e }
      plan.note_refusal(piece)
      on_refusal(e)
    }
  }
}
