// The pieces of an inspection, and the manifest that says which of them belong.
import codec
import json { Json }
import sha256

pub type Kind = header | codes | photo | manifest

// A SHA-256 in lower-case hex, so that equal digests are equal texts.
pub type Digest = Text where it.size == 64 and it.bytes.all(c => c is '0'..='9' | 'a'..='f')

// The digest is part of a piece's identity: other bytes under the same name are another piece.
pub data Piece is Json { kind: Kind, name: Text, sha256: Digest }

pub type Revision = Int where 1 <= it <= 999

// `sha256` is of the manifest as it was uploaded, and tells a repeat from a different manifest.
pub data Manifest is Json { sha256: Digest, revision: Revision = 1, pieces: Set<Piece> }
  where pieces.all(piece => piece.kind is not :manifest), "can't list a manifest"

// A manifest replaces one of a lower revision, or none.
pub fn Manifest.outranks(self, standing: Manifest?) -> Bool {
  @revision > (standing?.revision else 0)
}

// A crew may write any of a digest's letters as capitals.
type ListedDigest = Text
  where it.size == 64 and it.bytes.all(c => c is '0'..='9' | 'a'..='f' | 'A'..='F')

// Rule 3: the claims on a manifest go by this type, so they wouldn't notice if it refused a
// spelling.
pub proof fn every_spelling_may_be_listed(written: Text, digest: Digest) {
  claim if spells(written, digest) { ListedDigest.of(written) is not none }
}

data ListedPiece is Json { kind: Kind, name: Text, sha256: ListedDigest }

// Unlike an Int, this is read with any number of zeros after its point.
type WholeNumber = Decimal(0)

data UploadedManifest is Json {
  inspection: Text,
  revision: WholeNumber?,
  pieces: List<ListedPiece>,
}

// The library proves nothing of a type that holds a json.Number, so this is read by itself.
data WrittenRevision is Json { revision: json.Number? }

// A Decimal is also read in quotes or with an exponent, but a revision can't be written so.
fn has_plain_revision(contents: [u8]) -> Bool {
  written = json.decode<WrittenRevision>(contents) catch _ { return false }
  number = written.revision else return true
  not number.source.lower_ascii().has('e')
}

fn ListedPiece.piece(self) -> Piece {
  claim every piece: Piece { (piece == result) == stands_for(self, piece) }

  Piece { kind: @kind, name: @name, sha256: @sha256.lower_ascii() }
}

pub fn digest_of(contents: [u8]) -> Digest { codec.hex(sha256.sha256(contents)) }

// Returns none unless this is a usable manifest for that inspection.
pub fn parse_manifest(inspection: Str, contents: [u8]) -> Manifest? {
  // Rules 1 and 3: no usable manifest is turned down, and no listed piece is left out or changed.
  claim if result is some(manifest) {
    reads_as(inspection, contents, manifest)
      and manifest.sha256 == digest_of(contents)
      and is_at_most(inspection, contents, manifest.revision)
  } else {
    is_unusable(inspection, contents)
  }

  // No manifest can be satisfied without the header that says which pipe was surveyed.
  claim if result is some(manifest) {
    any piece in manifest.pieces { piece.kind is :header }
  }

  uploaded = json.decode<UploadedManifest>(contents) catch _ { return none }
  revision = try Revision.of(uploaded.revision?.units else 1)
  pieces = uploaded.pieces
  is_usable = uploaded.inspection == inspection
    and has_plain_revision(contents)
    and pieces.count(piece => piece.kind is :header) == 1
    and not pieces.any(piece => piece.kind is :manifest)
    and Set.of(pieces.map(piece => (piece.kind, piece.name))).size == pieces.size
  if is_usable {
    Manifest {
      sha256: digest_of(contents),
      revision,
      pieces: Set.of(pieces.map(listed => listed.piece())),
    }
  } else {
    none
  }
}

// ## Terms for claims

// What a crew wrote is this digest, with any of its letters in capitals.
pub spec fn spells(written: Str, digest: Digest) -> Bool {
  written.size == digest.size and every at in 0..digest.size {
    written[at] == digest[at] or written[at] == digest[at].upper_ascii()
  }
}

spec fn stands_for(listed: ListedPiece, piece: Piece) -> Bool {
  listed.kind == piece.kind and listed.name == piece.name and spells(listed.sha256, piece.sha256)
}

// This is the rule for a usable manifest in SERVICES.md.
spec fn is_usable_for(inspection: Str, uploaded: UploadedManifest) -> Bool {
  uploaded.inspection == inspection
    and 1 <= (uploaded.revision?.units else 1) <= 999
    and uploaded.pieces.count(piece => piece.kind is :header) == 1
    and every piece in uploaded.pieces { piece.kind is not :manifest }
    and every j, later in uploaded.pieces {
      every i in 0..j {
        uploaded.pieces[i].kind != later.kind or uploaded.pieces[i].name != later.name
      }
    }
}

// A manifest is JSON in UTF-8, with or without a byte-order mark, whose revision has no quotes or
// exponent.
spec fn says(contents: [u8], uploaded: UploadedManifest) -> Bool {
  text = contents.strip_prefix("\u{feff}") else contents
  is_utf8(text) and json.means(text, uploaded) and has_plain_revision(contents)
}

// The bytes are a usable manifest, and `manifest` has their revision and just the pieces that they
// list.
pub spec fn reads_as(inspection: Str, contents: [u8], manifest: Manifest) -> Bool {
  any uploaded: UploadedManifest {
    says(contents, uploaded)
      and is_usable_for(inspection, uploaded)
      and manifest.revision == (uploaded.revision?.units else 1)
      and every piece: Piece {
        manifest.pieces.has(piece) == any listed in uploaded.pieces { stands_for(listed, piece) }
      }
  }
}

pub spec fn is_unusable(inspection: Str, contents: [u8]) -> Bool {
  every uploaded: UploadedManifest {
    if says(contents, uploaded) { not is_usable_for(inspection, uploaded) }
  }
}

// The bytes aren't a usable manifest of a higher revision than this.
pub spec fn is_at_most(inspection: Str, contents: [u8], revision: Int) -> Bool {
  opaque
  every uploaded: UploadedManifest {
    if says(contents, uploaded) and is_usable_for(inspection, uploaded) {
      (uploaded.revision?.units else 1) <= revision
    }
  }
}
