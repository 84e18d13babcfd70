// Finds which manifest stands, by walking through an inspection's uploads in order of arrival.
import ./inbox { Inbox }
import ./pieces { Digest, Manifest }
import ./rules { Draft, Tally, Upload }

// An open inspection, once its uploads have been gone through in order. Only the first `counted` of
// them could change its manifest, since the rest came after it was whole.
pub data Review {
  // The record, but with the manifest that now stands.
  draft: Draft,
  counted: Int,
  // The unusable manifests that were counted.
  unusable: Set<Digest>,
  // The ids of the manifests that weren't counted.
  after_whole: Set<Text> = Set(),
  // The counted repeats of the record's manifest, if that has been replaced.
  stale_repeats: Set<Upload> = Set(),
  // Each manifest that stood, for claims.
  history: ProofOnly<List<Manifest?>> = proof_only([]),
}

// What's known partway through the uploads. Copies of a manifest have the same bytes, whatever
// they're called, so they're read just once.
type Walk {
  tally: Tally,
  unread: Map<Digest, List<Upload>>,  // the copies of each manifest that hasn't been fetched
  accepted: Set<Upload> = Set(),      // the uploads that became the standing manifest
  unusable: Set<Digest> = Set(),
}
  claim every digest, copies in @unread {
    not copies.is_empty() and every upload in copies { upload.piece.sha256 == digest }
  }

// Goes through the uploads in order of arrival, until the inspection is whole. It writes nothing.
pub fn review(inbox: Inbox, id: Str, found: Draft, uploads: [Upload]) -> Review {
  // Rules 1 and 9: it fetches nothing but these uploads' intact, in-time manifests.
  claim before Inbox.download(_, fetched) {
    uploads.has(fetched) and rules.may_be_manifest(fetched, found.deadline)
  }

  // Rules 1 and 8: the history runs from the record's manifest to the one that stands, and each
  // upload that's counted has the effect on it that it should.
  claim if succeeds {
    0 <= result.counted <= uploads.size
      and result.history.size == result.counted + 1
      and identical(result.history[0], found.manifest)
      and identical(result.draft, Draft { ..found, manifest: result.history[result.counted] })
  }

  claim if succeeds {
    every at in 0..result.counted {
      follows(id, found.deadline, result.history[at], uploads[at], result.history[at + 1])
    }
  }

  // Rule 7: it stops at the first upload after which the manifest then standing has all its pieces.
  claim if succeeds {
    every at in 0..result.counted {
      not rules.is_whole_by(found, result.history[at], uploads, at)
    }
  }

  claim if succeeds {
    result.counted == uploads.size
      or rules.is_whole_by(found, result.draft.manifest, uploads, result.counted)
  }

  claim if succeeds and result.counted < uploads.size { rules.is_whole(result.draft, uploads) }

  // Rule 7: only copies of the record's manifest are stale repeats, and only they were passed over
  // unread.
  claim if succeeds {
    every upload in result.stale_repeats { uploads.has(upload) and found.is_manifest_copy(upload) }
  }

  claim if succeeds and result.draft.manifest is some(standing) {
    every at in 0..result.counted {
      if is_passed_unread(id, found, uploads[at], standing) {
        result.stale_repeats.has(uploads[at])
      }
    }
  }

  // Rule 8: a replaced manifest never comes back, and no correction that counts is passed over.
  claim if succeeds { is_kept_or_raised(found.manifest, result.draft.manifest) }
  claim if succeeds {
    every at in 0..result.counted { is_outranked(id, found, uploads[at], result.draft.manifest) }
  }

  var walk = Walk(found, uploads), counted = 0
  spec var history: List<Manifest?> = [found.manifest]
  while counted < uploads.size and not walk.tally.is_whole() {
    invariant walk.has_followed(id, found, uploads, counted, history)
    invariant walk.has_read_enough(id, found, uploads, counted)
    invariant walk.tally.has_counted(found, uploads, counted)

    proof rules.tally_is_right(walk.tally, found, uploads, counted)
    spec earlier = walk.tally

    walk.step(inbox, id, uploads[counted], found.deadline)

    proof rules.tally_counts_on(earlier, walk.tally, found, uploads, counted)
    prove follows(id, found.deadline, earlier.manifest, uploads[counted], walk.tally.manifest)
    spec history = history + [walk.tally.manifest]
    counted += 1
  }

  proof rules.tally_is_right(walk.tally, found, uploads, counted)
  stale_repeats = walk.stale_repeats(found, uploads[..counted])
  Review {
    draft: Draft { ..found, manifest: walk.tally.manifest },
    counted,
    unusable: walk.unusable,
    after_whole: manifest_ids(uploads[counted..]),
    stale_repeats,
    history: proof_only(history),
  }
}

fn Walk.new(found: Draft, uploads: [Upload]) -> Walk {
  unread = found.manifest_candidates(uploads).group_by(upload => upload.piece.sha256)
  Walk { tally: Tally.new(found), unread }
}

// Counts the next upload. A manifest is fetched unless it's the one that stands, or has been read.
fn Walk.step(edit self, inbox: Inbox, id: Str, upload: Upload, deadline: Moment) {
  claim before Inbox.download(_, fetched) {
    (old @unread).get(upload.piece.sha256) is some(copies) and copies.has(fetched)
  }

  @tally.add_upload(upload, deadline)
  sha256 = upload.piece.sha256
  if not upload.is_sound_manifest(deadline) or @tally.manifest?.sha256 == sha256 { return }

  copies = @unread.swap_remove(sha256) else return
  match read_manifest(inbox, id, sha256, copies) {
    some(manifest) => if @tally.offer(manifest) { @accepted.add(upload) }
    none => @unusable.add(sha256)
  }
}

// Returns the repeats of the record's manifest, if another now stands. A copy that was accepted
// isn't a repeat but a correction, as it can be if that manifest was stored without its revision.
fn Walk.stale_repeats(self, found: Draft, counted: [Upload]) -> Set<Upload> {
  claim every upload in result { counted.has(upload) and found.is_manifest_copy(upload) }
  claim if @tally.manifest?.sha256 != found.manifest?.sha256 {
    every upload in counted {
      if found.is_manifest_copy(upload) { result.has(upload) or @accepted.has(upload) }
    }
  }

  if @tally.manifest?.sha256 == found.manifest?.sha256 { return Set() }

  var repeats = Set<Upload>()
  for upload in counted {
    if found.is_manifest_copy(upload) and not @accepted.has(upload) { repeats.add(upload) }
  }

  repeats
}

fn manifest_ids(uploads: [Upload]) -> Set<Text> {
  var ids = Set<Text>()
  for upload in uploads {
    if upload.piece.kind is :manifest { ids.add(upload.id) }
  }

  ids
}

// Returns none if the manifest that these are copies of is unusable.
fn read_manifest(inbox: Inbox, id: Str, sha256: Digest, copies: [Upload]) -> Manifest? {
  proved require not copies.is_empty() and every upload in copies { upload.piece.sha256 == sha256 }

  claim if succeeds { is_no_correction(id, sha256, rules.rank(result)) }
  claim if succeeds and result is some(manifest) { was_read_as(id, sha256, manifest) }

  pieces.parse_manifest(id, inbox.download_any(copies))
}

// ## Terms for claims

pub spec fn is_kept_or_raised(earlier: Manifest?, later: Manifest?) -> Bool {
  identical(later, earlier) or rules.rank(later) > rules.rank(earlier)
}

// This upload can't replace the standing manifest.
pub spec fn is_outranked(id: Str, found: Draft, upload: Upload, standing: Manifest?) -> Bool {
  not rules.may_be_manifest(upload, found.deadline)
    or found.manifest?.sha256 == upload.piece.sha256
    or is_no_correction(id, upload.piece.sha256, rules.rank(standing))
}

// This upload is a manifest other than the standing one, and no fetch has shown it to be outranked.
pub spec fn is_passed_unread(id: Str, found: Draft, upload: Upload, standing: Manifest) -> Bool {
  rules.may_be_manifest(upload, found.deadline)
    and upload.piece.sha256 != standing.sha256
    and not is_no_correction(id, upload.piece.sha256, standing.revision)
}

// An upload with this digest was fetched, and is unusable or has no higher a revision than this.
spec fn is_no_correction(id: Str, sha256: Digest, revision: Int) -> Bool {
  any Inbox.download(_, fetched) returned contents {
    fetched.piece.sha256 == sha256 and pieces.is_at_most(id, contents, revision)
  }
}

// An upload with this digest was fetched and read as this manifest.
spec fn was_read_as(id: Str, sha256: Digest, manifest: Manifest) -> Bool {
  manifest.sha256 == sha256
    and any Inbox.download(_, fetched) returned contents {
      fetched.piece.sha256 == sha256 and pieces.reads_as(id, contents, manifest)
    }
}

// An upload replaces the standing manifest just when it's intact, in time, usable and higher.
spec fn follows(
  id: Str,
  deadline: Moment,
  earlier: Manifest?,
  upload: Upload,
  later: Manifest?,
) -> Bool {
  if not rules.may_be_manifest(upload, deadline) or earlier?.sha256 == upload.piece.sha256 {
    identical(later, earlier)
  } else if later is some(manifest) and manifest.revision > rules.rank(earlier) {
    was_read_as(id, upload.piece.sha256, manifest)
  } else {
    identical(later, earlier) and is_no_correction(id, upload.piece.sha256, rules.rank(earlier))
  }
}

// ## The walk's invariants

// `history` has the manifest that stood after each upload so far, and none of them was whole.
spec fn Walk.has_followed(
  self,
  id: Str,
  found: Draft,
  uploads: [Upload],
  counted: Int,
  history: [Manifest?],
) -> Bool {
  0 <= counted <= uploads.size
    and history.size == counted + 1
    and identical(history[0], found.manifest)
    and identical(history[counted], @tally.manifest)
    and is_kept_or_raised(found.manifest, @tally.manifest)
    and every at in 0..counted { not rules.is_whole_by(found, history[at], uploads, at) }
    and every at in 0..counted {
      follows(id, found.deadline, history[at], uploads[at], history[at + 1])
    }
}

// Every manifest so far has been read, unless it's a copy of the record's. None that has been read
// outranks the one that stands, and `unread` has only intact, in-time manifests.
spec fn Walk.has_read_enough(self, id: Str, found: Draft, uploads: [Upload], counted: Int) -> Bool {
  0 <= counted <= uploads.size
    and every at in 0..counted {
      not rules.may_be_manifest(uploads[at], found.deadline)
        or found.manifest?.sha256 == uploads[at].piece.sha256
        or not @unread.has(uploads[at].piece.sha256)
    }
    and every upload in @accepted { not @unread.has(upload.piece.sha256) }
    and (identical(@tally.manifest, found.manifest)
      or (@tally.manifest is some(standing) and not @unread.has(standing.sha256)))
    and every upload in uploads {
      if rules.may_be_manifest(upload, found.deadline) and not @unread.has(upload.piece.sha256) {
        is_no_correction(id, upload.piece.sha256, rules.rank(@tally.manifest))
      }
    }
    and every _, copies in @unread {
      every upload in copies {
        uploads.has(upload) and rules.may_be_manifest(upload, found.deadline)
      }
    }
}
