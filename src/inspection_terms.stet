// The terms for the claims on a visit. Each is about the calls that have been made so far.
part of inspection

// ## What the visit goes by

// This is the review of this inspection's open record and of its list in the inbox. The manifest
// that stands has been stored, unless the inspection has expired.
spec fn is_judged_as_told(id: Str, review: Review, listed: Waiting) -> Bool {
  Inbox.waiting(_, id) returned listed
    and any Batcher.record_for(_, asked, _) returned record {
      asked == id
        and record is :open(found)
        and manifests.review(_, id, found, listed.uploads) returned review
        and (is_stored(id, found, review.draft.manifest) or has_expired(review.draft, listed))
    }
}

// This upload is in the inspection's list, and is intact and in time for its open record.
spec fn came_intact_and_in_time(id: Str, upload: Upload) -> Bool {
  any Inbox.waiting(_, asked) returned listed { asked == id and listed.uploads.has(upload) }
    and any Batcher.record_for(_, asked, _) returned record {
      asked == id and record is :open(found) and rules.is_intact_and_in_time(upload, found.deadline)
    }
}

spec fn runs_from_first_upload(id: Str, deadline: Moment, time_allowed: Duration) -> Bool {
  any Inbox.waiting(_, asked) returned listed {
    asked == id
      and listed.uploads.first() is some(first)
      and deadline == first.received_at + time_allowed
  }
}

spec fn has_expired(draft: Draft, waiting: Waiting) -> Bool {
  waiting.as_of >= draft.deadline and not rules.is_whole(draft, waiting.uploads)
}

// This plan is for these uploads and this skip list, and nothing has been refused yet.
spec fn is_fresh(plan: Plan, waiting: Waiting, skip_list: Set<Text>) -> Bool {
  (plan.verdict is :complete(_)) == rules.is_whole(plan.review.draft, waiting.uploads)
    and (plan.verdict is :expired) == has_expired(plan.review.draft, waiting)
    and plan.skip_list == skip_list
    and plan.refused.is_empty()
}

// ## Storing a manifest

// This manifest stands, and the record has none or a lower revision.
spec fn stands_above_the_record(manifest: Manifest) -> Bool {
  any manifests.review(_, _, found, _) returned review {
    review.draft.manifest == manifest and manifest.revision > rules.rank(found.manifest)
  }
}

// Each other manifest that was counted has been fetched or cleared, and each stale repeat cleared.
spec fn are_others_read_or_cleared(id: Str, standing: Manifest) -> Bool {
  any manifests.review(_, _, found, uploads) returned review {
    every upload in review.stale_repeats { was_cleared(upload) } and every at in 0..review.counted {
      not manifests.is_passed_unread(id, found, uploads[at], standing) or was_cleared(uploads[at])
    }
  }
}

// The record had this manifest, or has been given it.
spec fn is_stored(id: Str, found: Draft, standing: Manifest?) -> Bool {
  identical(standing, found.manifest)
    or (standing is some(manifest) and Records.set_manifest(_, id, manifest) returned _)
}

// ## Staging and settling

// The inspection was found to be whole, and its manifest lists this piece.
spec fn is_to_be_filed(piece: Piece) -> Bool {
  any manifests.review(_, _, _, uploads) returned review {
    rules.is_whole(review.draft, uploads)
      and review.draft.manifest is some(manifest)
      and manifest.pieces.has(piece)
  }
}

// The record had this piece, or has been given it.
spec fn is_staged(id: Str, found: Draft, piece: Piece) -> Bool {
  found.staged.has(piece) or Records.stage(_, id, piece, _) returned _
}

spec fn was_refused(id: Str, piece: Piece) -> Bool {
  any Records.stage(_, inspection, sent, _) failed failure {
    inspection == id and sent == piece and failure.is_refusal()
  }
}

spec fn is_settled(id: Str) -> Bool {
  Records.commit(_, id, _) returned _ or Records.discard(_, id) returned _
}

// ## Clearing the inbox

// The inspection's record has been read, and is either settled or can spare each of these uploads.
spec fn loses_nothing(id: Str, cleared: [Upload]) -> Bool {
  any Batcher.record_for(_, inspection, _) returned record {
    inspection == id and match record {
      :open(found) => is_settled(id) or every upload in cleared { can_spare(id, found, upload) }
      :committed | :discarded => true
    }
  }
}

// The open record either has what it needs from this upload, or can never have a use for it.
spec fn can_spare(id: Str, found: Draft, upload: Upload) -> Bool {
  if rules.may_be_manifest(upload, found.deadline) {
    manifests.is_outranked(id, found, upload, found.manifest)
      or any Records.set_manifest(_, inspection, stored) returned _ {
        inspection == id and manifests.is_outranked(id, found, upload, stored)
      }
  } else {
    not rules.may_be_piece(upload, found.deadline) or is_staged(id, found, upload.piece)
  }
}

// These are copies of the record's manifest, and the visit has yet to stage or settle anything.
spec fn are_stale_repeats(id: Str, cleared: [Upload]) -> Bool {
  Batcher.advance never called and any manifests.review(_, inspection, found, uploads) returned _ {
    inspection == id
      and every upload in cleared { uploads.has(upload) and found.is_manifest_copy(upload) }
  }
}

// These are just what was listed for this inspection, less what's kept if it stays open. If it was
// found open, that very list has been dealt with and reported.
spec fn are_all_dealt_with(id: Str, cleared: [Upload], skip_list: Set<Text>) -> Bool {
  any Inbox.waiting(_, asked) returned listed {
    asked == id and last Batcher.record_for returned record and match record {
      :open(found) => any Batcher.advance(_, _, plan, handled, _) returned _ {
        handled == listed
          and if is_settled(id) {
            cleared == listed.uploads
          } else {
            cleared == listed.uploads.filter(
              upload => not rules.is_kept(found, upload, skip_list, plan.refused)
            )
          }
      }
      :committed | :discarded => cleared == listed.uploads
    }
  }
}

// The inbox was cleared at the end, unless it had nothing for this inspection but what's kept.
spec fn has_cleared_up(id: Str, skip_list: Set<Text>) -> Bool {
  any Inbox.waiting(_, _) returned listed {
    listed.uploads.is_empty()
      or (Inbox.clear returned _
        and after Batcher.advance(_, _, _, _, _) returned _ { Inbox.clear returned _ })
      or any Batcher.record_for(_, _, _) returned record {
        record is :open(found)
          and not is_settled(id)
          and any Batcher.advance(_, _, plan, _, _) returned _ {
            every upload in listed.uploads { rules.is_kept(found, upload, skip_list, plan.refused) }
          }
      }
  }
}

spec fn was_cleared(upload: Upload) -> Bool {
  any Inbox.clear(_, cleared) returned _ { cleared.has(upload) }
}
