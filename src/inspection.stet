// Takes one inspection as far as its uploads allow.
//
// A visit remembers nothing from earlier ones, and may stop at any call. What makes that safe is
// its order: it stages, then settles, and only then clears the inbox. So whatever is unfinished is
// still in the inbox, and brings about another visit.
//
// The record doesn't say when a staged piece came, so a visit takes it to have come before any
// correction that's yet to be stored. To keep that true, it stores a correction before it stages.
//
// Nor does the record say which manifest a correction replaced, so a later visit would have to
// fetch a repeat of that one to tell it from another correction. Those stale repeats are the only
// uploads that are cleared early, just before the correction is stored.
import io
import ./fates { Plan }
import ./inbox { Inbox }
import ./manifests
import ./pieces { Manifest, Piece }
import ./records { Record, Records }
import ./report
import ./rules { Draft, Upload, Waiting }
import ./service

// `time_allowed` runs from when the inbox received an inspection's first upload. `skip_list` has
// the names of the stray files to leave alone.
pub data Batcher { inbox: Inbox, records: Records, time_allowed: Duration, skip_list: Set<Text> }

// A refused piece of an inspection that stays open doesn't end the visit. It's passed to
// `on_refusal` at once, and not returned, so that it's reported even if a later call fails.
// Listing the visit's failures keeps any call from failing without saying which service it asked.
pub fn Batcher.visit(self, id: Str, on_refusal: fn(service.Failure))
    fails service.Failure | io.Error {
  // No call can get round the claims here, or those of the helper that's responsible for it.
  claim never uses network except [
    Inbox.waiting,
    Inbox.download,
    Inbox.clear,
    Records.fetch,
    Records.open,
    Records.set_manifest,
    Records.stage,
    Records.commit,
    Records.discard,
  ]
  claim never uses Records.set_manifest except [Batcher.store_manifest]
  claim never uses Records.stage except [Batcher.advance]
  claim never uses Records.commit except [Batcher.advance]
  claim never uses Records.discard except [Batcher.advance]

  // An inspection is settled at most once in a visit, and only if its record was found open.
  claim Records.commit.calls.size + Records.discard.calls.size <= 1
  claim before Records.commit(_, _, _) { last Batcher.record_for returned :open(_) }
  claim before Records.discard(_, _) { last Batcher.record_for returned :open(_) }

  // A discard waits on no other write, so no refusal can keep an expired inspection staged.
  claim before Records.discard(_, _) {
    Records.set_manifest never called and Records.stage never called and Inbox.clear never called
  }

  // A late or damaged copy can't count for anything, since it's never even fetched.
  claim before Inbox.download(_, fetched) {
    any Inbox.waiting(_, asked) returned listed { asked == id and listed.uploads.has(fetched) }
      and any Batcher.record_for(_, asked, _) returned record {
        asked == id
          and record is :open(found)
          and rules.is_intact_and_in_time(fetched, found.deadline)
      }
  }

  // A piece that's on the skip list is moved only if a commit needs it, so it holds up nothing
  // else.
  claim before Inbox.download(_, fetched) {
    if fetched.piece.kind is not :manifest and @skip_list.has(fetched.piece.name) {
      is_to_be_filed(fetched.piece)
    }
  }

  claim before Records.stage(_, _, piece, _) {
    if @skip_list.has(piece.name) { is_to_be_filed(piece) }
  }

  // Repeats aside, an open inspection's uploads are cleared only after those very uploads have been
  // dealt with.
  claim before Inbox.clear(_, cleared) {
    if last Batcher.record_for returned :open(_) and not are_stale_repeats(id, cleared) {
      any Batcher.advance(_, _, _, handled, _) returned _ {
        every upload in cleared { handled.uploads.has(upload) }
      }
    }
  }

  // At the end it clears just what was listed for this inspection, less what's skipped or refused
  // if that stays open.
  claim before Inbox.clear(_, cleared) {
    are_stale_repeats(id, cleared)
      or any Inbox.waiting(_, asked) returned listed {
        asked == id
          and any Batcher.record_for(_, _, _) returned record {
            if record is :open(found) and not is_settled(id) {
              any Batcher.advance(_, _, plan, _, _) returned _ {
                cleared == listed.uploads.filter(
                  upload => not rules.is_kept(found, upload, @skip_list, plan.refused)
                )
              }
            } else {
              cleared == listed.uploads
            }
          }
      }
  }

  // Nothing that the inspection needs is lost, whatever is on the skip list.
  claim before Inbox.clear(_, cleared) {
    any Batcher.record_for(_, inspection, _) returned record {
      inspection == id and match record {
        :open(found) => is_settled(id) or every upload in cleared { can_spare(id, found, upload) }
        :committed | :discarded => true
      }
    }
  }

  // It's judged by just what the two services said.
  claim before Batcher.advance(_, inspection, plan, listed, _) {
    inspection == id
      and Inbox.waiting(_, id) returned listed
      and any Batcher.record_for(_, asked, _) returned record {
        asked == id
          and record is :open(found)
          and manifests.review(_, id, found, listed.uploads) returned plan.review
          and (is_stored(id, found, plan.review.draft.manifest)
            or has_expired(plan.review.draft, listed))
      }
  }

  // Only the manifest that stands is stored, and never over one of the same revision or a higher.
  claim before Records.set_manifest(_, inspection, manifest) {
    inspection == id
      and Records.stage never called
      and any manifests.review(_, _, found, _) returned review {
        review.draft.manifest == manifest and manifest.revision > rules.rank(found.manifest)
      }
  }

  // Storing a manifest leaves no other in a later visit's way, unless this visit could fetch it.
  claim before Records.set_manifest(_, _, manifest) {
    any manifests.review(_, _, found, uploads) returned review {
      every at in 0..review.counted {
        not manifests.is_passed_unread(id, found, uploads[at], manifest) or was_cleared(uploads[at])
      }
    }
  }

  // The stale repeats have all been cleared by then.
  claim before Records.set_manifest(_, _, _) {
    any manifests.review(_, _, _, _) returned review {
      every upload in review.stale_repeats { was_cleared(upload) }
    }
  }

  // A record is opened for this inspection alone, and has the time allowed from its first upload.
  claim before Records.open(_, inspection, deadline) {
    inspection == id
      and any Inbox.waiting(_, asked) returned listed {
        asked == id
          and listed.uploads.first() is some(first)
          and deadline == first.received_at + @time_allowed
      }
  }

  // The inbox is read before the record. In the other order, another worker could stage and clear
  // a piece between the two reads, and this one would find it in neither place.
  claim before Batcher.record_for(_, _, _) { Inbox.waiting(_, id) returned _ }
  claim Inbox.waiting.calls.size <= 1

  // A visit that succeeds has done its work: it took an open inspection on, and emptied its inbox
  // of all but the skipped and refused uploads of one that stays open.
  claim if succeeds {
    Batcher.advance returned _ or Batcher.record_for returned :committed | :discarded
  }

  claim if succeeds {
    any Inbox.waiting(_, _) returned listed {
      listed.uploads.is_empty()
        or (Inbox.clear returned _
          and after Batcher.advance(_, _, _, _, _) returned _ { Inbox.clear returned _ })
        or any Batcher.record_for(_, _, _) returned record {
          record is :open(found)
            and not is_settled(id)
            and any Batcher.advance(_, _, plan, _, _) returned _ {
              every upload in listed.uploads {
                rules.is_kept(found, upload, @skip_list, plan.refused)
              }
            }
        }
    }
  }

  var waiting = @inbox.waiting(id)
  match @record_for(id, waiting.uploads) {
    :open(found) => {
      var plan = Plan(manifests.review(@inbox, id, found, waiting.uploads), waiting, @skip_list)
      @clear_stale_repeats(id, plan)
      @store_manifest(id, found, plan, waiting)
      @advance(id, edit plan, waiting, on_refusal)
      if plan.verdict is :incomplete {
        spec listed = waiting.uploads
        waiting.uploads.retain(upload => plan.fate(upload) is not :kept)
        prove waiting.uploads
          == listed.filter(upload => not rules.is_kept(found, upload, @skip_list, plan.refused))
        prove every upload in waiting.uploads { can_spare(id, found, upload) }
      }
    }
    :committed => report.stragglers(id, waiting.uploads, :already_committed)
    :discarded => report.stragglers(id, waiting.uploads, :already_discarded)
  }

  if not waiting.uploads.is_empty() { @inbox.clear(waiting.uploads) }
}

// Nothing is cleared until there's a record. So if there isn't one yet, the oldest upload that's
// waiting is the first that was ever sent.
fn Batcher.record_for(self, id: Str, uploads: [Upload]) -> Record {
  claim if succeeds {
    if uploads.is_empty() {
      any Records.fetch(_, asked) returned record { asked == id and identical(record, result) }
    } else {
      any Records.open(_, asked, _) returned record { asked == id and identical(record, result) }
    }
  }

  oldest = uploads.first() else return @records.fetch(id)
  @records.open(id, oldest.received_at + @time_allowed)
}

// Stages what the plan calls for, commits or discards the inspection if it's time, and says so.
fn Batcher.advance(
  self,
  id: Str,
  edit plan: Plan,
  waiting: Waiting,
  on_refusal: fn(service.Failure),
) {
  proved require is_fresh(plan, waiting, @skip_list)
  spec draft = old plan.review.draft

  // The city never gets part of an inspection.
  claim before Records.commit(_, inspection, manifest) {
    inspection == id
      and draft.manifest == manifest
      and every piece in manifest.pieces { is_staged(id, draft, piece) }
  }

  // Later visits take whatever is staged to have arrived, so a late or damaged piece never is. An
  // unlisted piece can't hold up a commit.
  claim before Records.stage(_, inspection, piece, contents) {
    inspection == id
      and pieces.digest_of(contents) == piece.sha256
      and any upload in waiting.uploads {
        upload.piece == piece
          and rules.may_be_piece(upload, draft.deadline)
          and (rules.belongs(draft, upload) or not rules.is_whole(draft, waiting.uploads))
      }
  }

  // A crew never loses an inspection that's whole, or that still has time.
  claim before Records.discard(_, inspection) { inspection == id and has_expired(draft, waiting) }

  // Nothing is left undone.
  claim if succeeds {
    if rules.is_whole(draft, waiting.uploads) {
      Records.commit returned _
    } else if waiting.as_of >= draft.deadline {
      Records.discard returned _
    } else {
      every upload in waiting.uploads {
        if rules.may_be_piece(upload, draft.deadline) and not @skip_list.has(upload.piece.name) {
          is_staged(id, draft, upload.piece) or plan.refused.has(upload.piece)
        }
      }
    }
  }

  claim if succeeds {
    every piece in plan.refused { was_refused(id, piece) }
  }

  // While the inspection stays open, it takes more than a refusal to end the visit.
  claim if fails and not rules.is_whole(draft, waiting.uploads) and waiting.as_of < draft.deadline {
    Inbox.download_any failed _
      or report.outcome failed _
      or any Records.stage(_, _, _, _) failed failure { not failure.is_refusal() }
  }

  claim if succeeds { report.outcome returned _ }

  if plan.verdict is not :expired { @stage_needed(id, edit plan, waiting.uploads, on_refusal) }
  match plan.verdict {
    :incomplete => {}
    :complete(manifest) => @records.commit(id, manifest)
    :expired => @records.discard(id)
  }

  report.outcome(id, plan, waiting.uploads)
}

// Reports any stale repeats and clears them from the inbox, ahead of the correction's being stored.
fn Batcher.clear_stale_repeats(self, id: Str, plan: Plan) {
  claim before Inbox.clear(_, cleared) {
    plan.verdict is not :expired
      and every upload in cleared { plan.review.stale_repeats.has(upload) }
  }

  claim if succeeds and plan.verdict is not :expired {
    every upload in plan.review.stale_repeats { was_cleared(upload) }
  }

  if not plan.clears_stale_repeats() { return }
  report.stale_repeats(id, plan.review)
  @inbox.clear(plan.review.stale_repeats.keys())
}

// Gives the records service the standing manifest, if it's new. If that shows that the inspection
// has expired it isn't stored, so that a refusal can't hold up the discard.
fn Batcher.store_manifest(self, id: Str, found: Draft, plan: Plan, waiting: Waiting) {
  proved require is_fresh(plan, waiting, @skip_list)
  proved require manifests.is_kept_or_raised(found.manifest, plan.review.draft.manifest)

  claim before Records.set_manifest(_, inspection, manifest) {
    inspection == id
      and plan.review.draft.manifest == manifest
      and manifest.revision > rules.rank(found.manifest)
      and not has_expired(plan.review.draft, waiting)
  }

  claim if succeeds {
    is_stored(id, found, plan.review.draft.manifest) or has_expired(plan.review.draft, waiting)
  }

  manifest = plan.review.draft.manifest else return
  if not manifest.outranks(found.manifest) or plan.verdict is :expired { return }
  @records.set_manifest(id, manifest)
}

// A refusal ends the visit unless the inspection stays open. One piece is held in memory at a time.
fn Batcher.stage_needed(
  self,
  id: Str,
  edit plan: Plan,
  uploads: [Upload],
  on_refusal: fn(service.Failure),
) {
  proved require plan.refused.is_empty() and plan.skip_list == @skip_list
  spec draft = old plan.review.draft
  spec verdict = old plan.verdict

  claim before Records.stage(_, _, piece, contents) { pieces.digest_of(contents) == piece.sha256 }
  claim before Records.stage(_, _, piece, _) {
    if @skip_list.has(piece.name) {
      verdict is :complete(_) and draft.manifest is some(manifest) and manifest.pieces.has(piece)
    }
  }

  claim if succeeds {
    every piece in plan.refused { was_refused(id, piece) }
  }

  claim if succeeds and verdict is :incomplete {
    every upload in uploads {
      if rules.may_be_piece(upload, draft.deadline) and not @skip_list.has(upload.piece.name) {
        is_staged(id, draft, upload.piece) or plan.refused.has(upload.piece)
      }
    }
  }

  claim if succeeds and verdict is :complete(_) {
    every upload in uploads {
      if rules.belongs(draft, upload) { is_staged(id, draft, upload.piece) }
    }
  }

  needed = plan.to_stage(uploads)
  by_piece = needed.group_by(upload => upload.piece)
  for piece, copies in by_piece {
    invariant every other in plan.refused { verdict is :incomplete and was_refused(id, other) }
    invariant every upload in needed {
      _rest.has(upload.piece)
        or Records.stage(_, id, upload.piece, _) returned _
        or plan.refused.has(upload.piece)
    }

    prove every upload in copies { upload.piece == piece and needed.has(upload) }
    contents = @inbox.download_any(copies)
    @records.stage(id, piece, contents) catch e {
      if not (plan.verdict is :incomplete and e.is_refusal()) { fail e }
      plan.note_refusal(piece)
      on_refusal(e)
    }
  }
}

// ## Terms for claims

spec fn is_settled(id: Str) -> Bool {
  Records.commit(_, id, _) returned _ or Records.discard(_, id) returned _
}

spec fn was_refused(id: Str, piece: Piece) -> Bool {
  any Records.stage(_, inspection, sent, _) failed failure {
    inspection == id and sent == piece and failure.is_refusal()
  }
}

// This plan is for these uploads and this skip list, and nothing has been refused yet.
spec fn is_fresh(plan: Plan, waiting: Waiting, skip_list: Set<Text>) -> Bool {
  (plan.verdict is :complete(_)) == rules.is_whole(plan.review.draft, waiting.uploads)
    and (plan.verdict is :expired) == has_expired(plan.review.draft, waiting)
    and plan.skip_list == skip_list
    and plan.refused.is_empty()
}

// The record had this piece, or has been given it.
spec fn is_staged(id: Str, found: Draft, piece: Piece) -> Bool {
  found.staged.has(piece) or Records.stage(_, id, piece, _) returned _
}

spec fn was_cleared(upload: Upload) -> Bool {
  any Inbox.clear(_, cleared) returned _ { cleared.has(upload) }
}

// These are copies of the record's manifest, and the visit has yet to stage or settle anything.
spec fn are_stale_repeats(id: Str, cleared: [Upload]) -> Bool {
  Batcher.advance never called and any manifests.review(_, inspection, found, uploads) returned _ {
    inspection == id
      and every upload in cleared { uploads.has(upload) and found.is_manifest_copy(upload) }
  }
}

// The inspection was found to be whole, and its manifest lists this piece.
spec fn is_to_be_filed(piece: Piece) -> Bool {
  any manifests.review(_, _, _, uploads) returned review {
    rules.is_whole(review.draft, uploads)
      and review.draft.manifest is some(manifest)
      and manifest.pieces.has(piece)
  }
}

// The open record either has what it needs from this upload, or can never have a use for it.
spec fn can_spare(id: Str, found: Draft, upload: Upload) -> Bool {
  if rules.may_be_manifest(upload, found.deadline) {
    manifests.is_outranked(id, found, upload, found.manifest)
      or any Records.set_manifest(_, inspection, stored) returned _ {
        inspection == id and manifests.is_outranked(id, found, upload, stored)
      }
  } else {
    not rules.may_be_piece(upload, found.deadline) or is_staged(id, found, upload.piece)
  }
}

spec fn has_expired(draft: Draft, waiting: Waiting) -> Bool {
  waiting.as_of >= draft.deadline and not rules.is_whole(draft, waiting.uploads)
}

// The record had this manifest, or has been given it.
spec fn is_stored(id: Str, found: Draft, standing: Manifest?) -> Bool {
  identical(standing, found.manifest)
    or (standing is some(manifest) and Records.set_manifest(_, id, manifest) returned _)
}
