import ./fates { Fate, Plan }
import ./manifests { Review }

const deadline = Moment.epoch() + 1h

fn piece(kind: pieces.Kind, name: Str) -> Piece {
  Piece { kind, name, sha256: pieces.digest_of(name) }
}

fn upload_of(sent: Piece, received_at: Moment = Moment.epoch()) -> Upload {
  Upload { id: "u", piece: sent, declared_sha256: sent.sha256, received_at }
}

fn staged_header() -> Piece { piece(:header, "pipe") }
fn listed_photo() -> Piece { piece(:photo, "crack") }

// Its manifest lists the header and the photo, and only the header is staged.
fn lacking_photo() -> Draft {
  manifest = Manifest {
    sha256: pieces.digest_of("list"),
    pieces: Set.of([staged_header(), listed_photo()]),
  }

  Draft { deadline, manifest, staged: Set.of([staged_header()]) }
}

// The fate of this upload, if it's the only one that a visit at this time finds.
fn fate_of(upload: Upload, as_of: Moment, draft: Draft = lacking_photo()) -> Fate {
  review = Review { draft, counted: 1, unusable: Set() }
  Plan(review, Waiting { as_of, uploads: [upload] }, Set<Text>()).fate(upload)
}

test "an inspection expires exactly at its deadline" {
  expect lacking_photo().verdict(Waiting { as_of: deadline - 1us, uploads: [] }) is :incomplete
  expect lacking_photo().verdict(Waiting { as_of: deadline, uploads: [] }) is :expired
}

test "the last piece has to come before the deadline, however late it's seen" {
  as_of = deadline + 1_000_000h
  in_time = Waiting { as_of, uploads: [upload_of(listed_photo(), deadline - 1us)] }
  too_late = Waiting { as_of, uploads: [upload_of(listed_photo(), deadline)] }
  expect lacking_photo().verdict(in_time) is :complete(_)
  expect lacking_photo().verdict(too_late) is :expired
}

test "nothing is complete without a manifest" {
  draft = Draft { ..lacking_photo(), manifest: none }
  expect draft.verdict(Waiting { as_of: deadline, uploads: [upload_of(listed_photo())] })
    is :expired
}

test "only the listed bytes, name and kind satisfy a manifest" {
  other = pieces.digest_of("other")
  (upload, fate) = each(
    (Upload { ..upload_of(listed_photo()), declared_sha256: other }, Fate.ignored(:damaged)),
    (upload_of(Piece { ..listed_photo(), sha256: other }), Fate.left_out),
    (upload_of(Piece { ..listed_photo(), name: "other" }), Fate.left_out),
    (upload_of(Piece { ..listed_photo(), kind: :codes }), Fate.left_out),
    (upload_of(listed_photo(), deadline), Fate.ignored(:late)),
  )
  expect fate_of(upload, deadline) == fate
  expect lacking_photo().verdict(Waiting { as_of: deadline, uploads: [upload] }) is :expired
}

test "a repeat is neither staged nor objected to" {
  (repeat, fate) = each((staged_header(), Fate.needed), (piece(:manifest, "list"), Fate.spent))
  waiting = Waiting { as_of: Moment.epoch(), uploads: [upload_of(repeat)] }
  no_skips = Set<Text>()
  plan = Plan(Review { draft: lacking_photo(), counted: 1, unusable: Set() }, waiting, no_skips)
  expect plan.to_stage(waiting.uploads).is_empty() and plan.fate(upload_of(repeat)) == fate
}

test "any sound piece is needed while the inspection stays open" {
  stray = upload_of(piece(:photo, "lunch"))
  whole = Draft { ..lacking_photo(), staged: Set.of([staged_header(), listed_photo()]) }
  expect fate_of(stray, Moment.epoch(), Draft { ..lacking_photo(), manifest: none }) is :needed
  expect fate_of(stray, Moment.epoch()) is :held
  expect fate_of(stray, Moment.epoch(), whole) is :left_out
}

test "only a manifest that's intact and in time is a candidate" {
  sound = upload_of(piece(:manifest, "list"))
  late = Upload { ..sound, received_at: deadline }
  damaged = Upload { ..sound, declared_sha256: "" }
  expect lacking_photo().manifest_candidates([damaged, upload_of(listed_photo()), sound, late])
    == [sound]
}
