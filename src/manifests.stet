// Finds which manifest stands, by walking through an inspection's uploads in order of arrival.
import ./inbox { Inbox }
import ./pieces { Digest, Manifest }
import ./rules { Draft, Tally, Upload }

// An open inspection, once its uploads have been gone through in order. `draft` has the manifest
// that then stands. Only the first `counted` uploads could change that, since the rest came after
// the inspection was whole. `unusable` has the digests of the unusable manifests among the counted
// uploads, and `after_whole` has the intact, in-time manifests among the rest.
// If the record's manifest has been replaced, `stale_repeats` has the counted repeats of it.
pub data Review {
  draft: Draft,
  counted: Int,
  unusable: Set<Digest>,
  after_whole: Set<Upload> = Set(),
  stale_repeats: Set<Upload> = Set(),
  history: ProofOnly<List<Manifest?>> = proof_only([]),  // each manifest that stood, for claims
}

// Goes through the uploads in order of arrival, until the inspection is whole. It writes nothing.
pub fn review(inbox: Inbox, id: Str, found: Draft, uploads: [Upload]) -> Review {
  // The history runs from the record's manifest to the one that stands.
  claim if succeeds {
    0 <= result.counted <= uploads.size
      and result.history.size == result.counted + 1
      and identical(result.history[0], found.manifest)
      and identical(result.draft, Draft { ..found, manifest: result.history[result.counted] })
  }

  claim if succeeds {
    every at in 0..result.counted {
      follows(id, found.deadline, result.history[at], uploads[at], result.history[at + 1])
    }
  }

  // It stops at the first upload after which the manifest then standing has all its pieces.
  claim if succeeds {
    every at in 0..result.counted {
      not rules.is_whole_by(found, result.history[at], uploads, at)
    }
  }

  claim if succeeds {
    result.counted == uploads.size
      or rules.is_whole_by(found, result.draft.manifest, uploads, result.counted)
  }

  claim if succeeds and result.counted < uploads.size { rules.is_whole(result.draft, uploads) }

  // A replaced manifest never comes back, and no correction that counts is passed over.
  claim if succeeds { is_kept_or_raised(found.manifest, result.draft.manifest) }
  claim if succeeds {
    every at in 0..result.counted { is_outranked(id, found, uploads[at], result.draft.manifest) }
  }

  // Only copies of the record's manifest are stale, and only they were passed over unread.
  claim if succeeds {
    every upload in result.stale_repeats { uploads.has(upload) and found.is_manifest_copy(upload) }
  }

  claim if succeeds and result.draft.manifest is some(standing) {
    every at in 0..result.counted {
      if is_passed_unread(id, found, uploads[at], standing) {
        result.stale_repeats.has(uploads[at])
      }
    }
  }

  // Copies of a manifest have the same bytes, whatever they're called, and are read just once.
  candidates = found.manifest_candidates(uploads)
  var unread = candidates.group_by(upload => upload.piece.sha256)
  var tally = Tally.new(found), counted = 0, unusable = Set<Digest>()
  var accepted = Set<Upload>()
  spec var history: List<Manifest?> = [found.manifest]
  while counted < uploads.size and not tally.is_whole() {
    invariant 0 <= counted <= uploads.size and history.size == counted + 1
    invariant identical(history[0], found.manifest) and identical(history[counted], tally.manifest)
    invariant every at in 0..counted { not rules.is_whole_by(found, history[at], uploads, at) }
    invariant every at in 0..counted {
      follows(id, found.deadline, history[at], uploads[at], history[at + 1])
    }

    invariant is_kept_or_raised(found.manifest, tally.manifest)
    invariant identical(tally.manifest, found.manifest)
      or (tally.manifest is some(standing) and not unread.has(standing.sha256))
    invariant every at in 0..counted {
      not rules.may_be_manifest(uploads[at], found.deadline)
        or found.is_manifest_copy(uploads[at])
        or not unread.has(uploads[at].piece.sha256)
    }

    invariant every other in accepted { not unread.has(other.piece.sha256) }

    invariant tally.has_counted(found, uploads, counted)
    invariant every other in uploads {
      if rules.may_be_manifest(other, found.deadline) and not unread.has(other.piece.sha256) {
        is_no_correction(id, other.piece.sha256, rules.rank(tally.manifest))
      }
    }

    invariant every digest, copies in unread {
      not copies.is_empty()
        and every other in copies { candidates.has(other) and other.piece.sha256 == digest }
    }

    proof rules.tally_is_right(tally, found, uploads, counted)
    spec earlier = tally
    upload = uploads[counted]
    sha256 = upload.piece.sha256
    tally.add_upload(upload, found.deadline)
    if upload.is_sound_manifest(found.deadline)
        and tally.manifest?.sha256 != sha256
        and unread.swap_remove(sha256) is some(copies) {
      match read_manifest(inbox, id, sha256, copies) {
        some(manifest) => if tally.offer(manifest) { accepted.add(upload) }
        none => unusable.add(sha256)
      }
    }

    proof rules.tally_counts_on(earlier, tally, found, uploads, counted)
    prove follows(id, found.deadline, earlier.manifest, upload, tally.manifest)
    counted += 1
    spec history = history + [tally.manifest]
  }

  proof rules.tally_is_right(tally, found, uploads, counted)
  Review {
    draft: Draft { ..found, manifest: tally.manifest },
    counted,
    unusable,
    after_whole: Set.of(found.manifest_candidates(uploads[counted..])),
    stale_repeats: stale_repeats(found, tally.manifest, uploads[..counted], accepted),
    history: proof_only(history),
  }
}

// Returns the repeats of the record's manifest, if another now stands. A copy that was accepted
// isn't a repeat but a correction, as it can be if that manifest was stored without its revision.
fn stale_repeats(
  found: Draft,
  standing: Manifest?,
  uploads: [Upload],
  accepted: Set<Upload>,
) -> Set<Upload> {
  if standing?.sha256 == found.manifest?.sha256 { return Set() }
  Set.of(uploads.filter(upload => found.is_manifest_copy(upload) and not accepted.has(upload)))
}

// Returns none if the manifest that these are copies of is unusable.
fn read_manifest(inbox: Inbox, id: Str, sha256: Digest, copies: [Upload]) -> Manifest? {
  proved require not copies.is_empty() and every upload in copies { upload.piece.sha256 == sha256 }

  claim if succeeds { is_no_correction(id, sha256, rules.rank(result)) }
  claim if succeeds and result is some(manifest) { was_read_as(id, sha256, manifest) }

  pieces.parse_manifest(id, inbox.download_any(copies))
}

// ## Terms for claims

pub spec fn is_kept_or_raised(earlier: Manifest?, later: Manifest?) -> Bool {
  identical(later, earlier) or rules.rank(later) > rules.rank(earlier)
}

// This upload can't replace the standing manifest.
pub spec fn is_outranked(id: Str, found: Draft, upload: Upload, standing: Manifest?) -> Bool {
  not rules.may_be_manifest(upload, found.deadline)
    or found.manifest?.sha256 == upload.piece.sha256
    or is_no_correction(id, upload.piece.sha256, rules.rank(standing))
}

// This upload is a manifest other than the standing one, and no fetch has shown it to be outranked.
pub spec fn is_passed_unread(id: Str, found: Draft, upload: Upload, standing: Manifest) -> Bool {
  rules.may_be_manifest(upload, found.deadline)
    and upload.piece.sha256 != standing.sha256
    and not is_no_correction(id, upload.piece.sha256, standing.revision)
}

// An upload with this digest was fetched, and is unusable or has no higher a revision than this.
spec fn is_no_correction(id: Str, sha256: Digest, revision: Int) -> Bool {
  any Inbox.download(_, fetched) returned contents {
    fetched.piece.sha256 == sha256 and pieces.is_at_most(id, contents, revision)
  }
}

// An upload with this digest was fetched and read as this manifest.
spec fn was_read_as(id: Str, sha256: Digest, manifest: Manifest) -> Bool {
  manifest.sha256 == sha256
    and any Inbox.download(_, fetched) returned contents {
      fetched.piece.sha256 == sha256 and pieces.reads_as(id, contents, manifest)
    }
}

// An upload replaces the standing manifest just when it's intact, in time, usable and higher.
spec fn follows(
  id: Str,
  deadline: Moment,
  earlier: Manifest?,
  upload: Upload,
  later: Manifest?,
) -> Bool {
  if not rules.may_be_manifest(upload, deadline) or earlier?.sha256 == upload.piece.sha256 {
    identical(later, earlier)
  } else if later is some(manifest) and manifest.revision > rules.rank(earlier) {
    was_read_as(id, upload.piece.sha256, manifest)
  } else {
    identical(later, earlier) and is_no_correction(id, upload.piece.sha256, rules.rank(earlier))
  }
}
