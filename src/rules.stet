// Decides whether an inspection is whole, has expired or stays open. Every time here is by the
// inbox's clock, so neither the worker's clock nor its being late can change a decision.
import json { Json }
import ./pieces { Manifest, Piece }

pub data Upload is Json { id: Text, piece: Piece, declared_sha256: Text, received_at: Moment }

// An inspection's uploads that came before `as_of` and are still in the inbox, oldest first.
pub data Waiting is Json { as_of: Moment, uploads: List<Upload> }

// What the records service has of an inspection that's still open.
pub data Draft is Json { deadline: Moment, manifest: Manifest?, staged: Set<Piece> }

pub type Verdict = complete(Manifest) | incomplete | expired

// Why an upload is no part of its inspection.
pub table Objection | message: LogLine {
  late              | "it came after the deadline"
  damaged           | "it was damaged on its way to the inbox"
  skipped           | "it's on the skip list"
  unlisted          | "the manifest doesn't list it"
  unusable_manifest | "it isn't a usable manifest"
  other_manifest    | "the inspection has another manifest"
  already_committed | "the inspection is already committed"
  already_discarded | "the inspection is already discarded"
}

pub fn Upload.flaw(self, deadline: Moment) -> Objection? {
  if @received_at >= deadline { return :late }

  // Most digests have no capitals, and are spared the copy.
  is_intact = @declared_sha256 == @piece.sha256 or @declared_sha256.lower_ascii() == @piece.sha256
  if is_intact { none } else { :damaged }
}

pub fn Upload.is_sound_manifest(self, deadline: Moment) -> Bool {
  claim result == may_be_manifest(self, deadline)

  @piece.kind is :manifest and @flaw(deadline) is none
}

fn Upload.is_sound_piece(self, deadline: Moment) -> Bool {
  @piece.kind is not :manifest and @flaw(deadline) is none
}

// Returns the uploads that could become the inspection's manifest, oldest first.
pub fn Draft.manifest_candidates(self, uploads: [Upload]) -> List<Upload> {
  claim result == uploads.filter(upload => may_be_manifest(upload, @deadline))

  uploads.filter(upload => upload.is_sound_manifest(@deadline))
}

// Whether this upload is an intact, in-time copy of the draft's manifest.
pub fn Draft.is_manifest_copy(self, upload: Upload) -> Bool {
  claim result == (may_be_manifest(upload, @deadline) and @manifest?.sha256 == upload.piece.sha256)

  upload.is_sound_manifest(@deadline) and @manifest?.sha256 == upload.piece.sha256
}

// Returns the standing manifest, if one of these uploads is a copy of it.
pub fn Draft.manifest_among(self, uploads: [Upload]) -> read Manifest? {
  manifest = try @manifest
  if uploads.any(upload => @is_manifest_copy(upload)) { manifest } else { none }
}

// Whether there's a manifest, and it doesn't list this piece.
pub fn Draft.leaves_out(self, piece: Piece) -> Bool {
  @manifest is some(manifest) and not manifest.pieces.has(piece)
}

// Returns the listed pieces that haven't arrived. One that's still in the inbox has arrived, so an
// expired inspection can be told from a complete one without fetching its photos.
pub fn Draft.missing(self, manifest: Manifest, uploads: [Upload]) -> Set<Piece> {
  claim every piece in result {
    manifest.pieces.has(piece) and not has_arrived(self, uploads, piece)
  }

  claim every piece in manifest.pieces { result.has(piece) or has_arrived(self, uploads, piece) }

  sound = uploads.filter(upload => upload.flaw(@deadline) is none)
  in_inbox = Set.of(sound.map(upload => upload.piece))
  manifest.pieces.difference(@staged).difference(in_inbox)
}

pub fn Draft.verdict(self, waiting: Waiting) -> Verdict {
  claim (result is :complete(_)) == is_whole(self, waiting.uploads)
  claim if result is :complete(manifest) { @manifest == manifest }
  claim (result is :expired) == (waiting.as_of >= @deadline and not is_whole(self, waiting.uploads))

  if @manifest is some(manifest) and @missing(manifest, waiting.uploads).is_empty() {
    return :complete(manifest)
  }

  if waiting.as_of >= @deadline { :expired } else { :incomplete }
}

// Follows an inspection one upload at a time, to find the one at which it becomes whole.
pub type Tally {
  pub readonly manifest: Manifest?,
  pub readonly arrived: Set<Piece>,
  lacking: Set<Piece>,
}
  claim every piece: Piece {
    @lacking.has(piece)
      == (@manifest is some(manifest) and manifest.pieces.has(piece) and not @arrived.has(piece))
  }

pub fn Tally.new(found: Draft) -> Tally {
  lacking = if found.manifest is some(manifest) {
    manifest.pieces.difference(found.staged)
  } else {
    Set<Piece>()
  }

  Tally { manifest: found.manifest, arrived: found.staged, lacking }
}

pub fn Tally.is_whole(self) -> Bool {
  claim result
    == (@manifest is some(manifest) and every piece in manifest.pieces { @arrived.has(piece) })

  @manifest is not none and @lacking.is_empty()
}

pub fn Tally.add_upload(edit self, upload: Upload, deadline: Moment) {
  claim identical(@manifest, old @manifest)
  claim every piece: Piece {
    @arrived.has(piece) == ((old @arrived).has(piece) or delivers(upload, deadline, piece))
  }

  if upload.is_sound_piece(deadline) {
    @arrived.add(upload.piece)
    @lacking.swap_remove(upload.piece)
  }
}

// Takes a usable manifest if it's the first, or has a higher revision than the one that stands, and
// returns whether it did.
pub fn Tally.offer(edit self, take manifest: Manifest) -> Bool {
  claim result == ((old manifest).revision > rank(old @manifest))
  claim identical(@arrived, old @arrived)
  claim identical(
    @manifest,
    if (old manifest).revision > rank(old @manifest) { some(old manifest) } else { old @manifest },
  )

  if not manifest.outranks(@manifest) { return false }
  @lacking = manifest.pieces.difference(@arrived)
  @manifest = manifest
  true
}

// ## Terms for claims

// Any manifest outranks none.
pub spec fn rank(manifest: Manifest?) -> Int {
  if manifest is some(standing) { standing.revision } else { 0 }
}

pub spec fn is_intact_and_in_time(upload: Upload, deadline: Moment) -> Bool {
  pieces.spells(upload.declared_sha256, upload.piece.sha256) and upload.received_at < deadline
}

pub spec fn may_be_manifest(upload: Upload, deadline: Moment) -> Bool {
  upload.piece.kind is :manifest and is_intact_and_in_time(upload, deadline)
}

pub spec fn may_be_piece(upload: Upload, deadline: Moment) -> Bool {
  upload.piece.kind is not :manifest and is_intact_and_in_time(upload, deadline)
}

// This upload is an intact, in-time copy of a piece that the manifest lists.
pub spec fn belongs(draft: Draft, upload: Upload) -> Bool {
  may_be_piece(upload, draft.deadline)
    and draft.manifest is some(manifest)
    and manifest.pieces.has(upload.piece)
}

// The skip list applies to this upload, unless a whole inspection needs it.
pub spec fn is_stray(draft: Draft, upload: Upload, skip_list: Set<Text>) -> Bool {
  skip_list.has(upload.piece.name)
    and may_be_piece(upload, draft.deadline)
    and not draft.staged.has(upload.piece)
}

// This upload stays in the inbox while its inspection is open.
pub spec fn is_kept(
  draft: Draft,
  upload: Upload,
  skip_list: Set<Text>,
  refused: Set<Piece>,
) -> Bool {
  is_stray(draft, upload, skip_list)
    or (may_be_piece(upload, draft.deadline) and refused.has(upload.piece))
}

spec fn has_arrived(draft: Draft, uploads: [Upload], piece: Piece) -> Bool {
  draft.staged.has(piece) or any upload in uploads {
    upload.piece == piece and is_intact_and_in_time(upload, draft.deadline)
  }
}

pub spec fn is_whole(draft: Draft, uploads: [Upload]) -> Bool {
  draft.manifest is some(manifest)
    and every piece in manifest.pieces { has_arrived(draft, uploads, piece) }
}

spec fn delivers(upload: Upload, deadline: Moment, piece: Piece) -> Bool {
  upload.piece == piece and piece.kind is not :manifest and is_intact_and_in_time(upload, deadline)
}

spec fn has_arrived_by(found: Draft, uploads: [Upload], count: Int, piece: Piece) -> Bool {
  found.staged.has(piece)
    or any at, upload in uploads { at < count and delivers(upload, found.deadline, piece) }
}

// Each piece of this manifest is staged, or is among the first `count` uploads.
pub spec fn is_whole_by(found: Draft, standing: Manifest?, uploads: [Upload], count: Int) -> Bool {
  standing is some(manifest)
    and every piece in manifest.pieces { has_arrived_by(found, uploads, count, piece) }
}

pub spec fn Tally.has_counted(self, found: Draft, uploads: [Upload], count: Int) -> Bool {
  every piece: Piece {
    @arrived.has(piece) == has_arrived_by(found, uploads, count, piece)
  }
}

pub proof fn tally_is_right(tally: Tally, found: Draft, uploads: [Upload], count: Int) {
  require tally.has_counted(found, uploads, count)

  claim tally.is_whole() == is_whole_by(found, tally.manifest, uploads, count)
  claim if tally.is_whole() {
    is_whole(Draft { ..found, manifest: tally.manifest }, uploads)
  }
}

pub proof fn tally_counts_on(
  earlier: Tally,
  later: Tally,
  found: Draft,
  uploads: [Upload],
  count: Int,
) {
  require 0 <= count < uploads.size and earlier.has_counted(found, uploads, count)
  require every piece: Piece {
    later.arrived.has(piece)
      == (earlier.arrived.has(piece) or delivers(uploads[count], found.deadline, piece))
  }

  claim later.has_counted(found, uploads, count + 1)
}

// Rule 3: a crew that got everything in can't lose its work by sending more, or by the worker being
// late.
pub proof fn complete_work_is_never_lost(draft: Draft, earlier: Waiting, later: Waiting) {
  require every upload in earlier.uploads { later.uploads.has(upload) }

  claim if draft.verdict(earlier) is :complete(_) { draft.verdict(later) is :complete(_) }
}

// Rule 4: once an inspection has expired, nothing that the inbox receives afterward changes that.
pub proof fn stragglers_change_nothing(draft: Draft, earlier: Waiting, later: Waiting) {
  require later.as_of >= earlier.as_of
  require every upload in later.uploads {
    earlier.uploads.has(upload) or upload.received_at >= earlier.as_of
  }

  claim if draft.verdict(earlier) is :expired { draft.verdict(later) is :expired }
}
