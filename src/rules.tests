const deadline = Moment.epoch() + 1h

fn piece(kind: pieces.Kind, name: Str) -> Piece {
  Piece { kind, name, sha256: pieces.digest_of(name) }
}

fn upload_of(sent: Piece, received_at: Moment = Moment.epoch()) -> Upload {
  Upload { id: "u", piece: sent, declared_sha256: sent.sha256, received_at }
}

fn header() -> Piece { piece(:header, "pipe") }
fn photo() -> Piece { piece(:photo, "crack") }

// Its manifest lists the header and the photo, and only the header is staged.
fn lacking_photo() -> Draft {
  manifest = Manifest { sha256: pieces.digest_of("list"), pieces: Set.of([header(), photo()]) }
  Draft { deadline, manifest, staged: Set.of([header()]) }
}

fn objection_to(upload: Upload) -> Objection? {
  Review { draft: lacking_photo(), counted: 1, unusable: Set() }.objection(0, upload)
}

test "an inspection expires exactly at its deadline" {
  expect lacking_photo().verdict(Waiting { as_of: deadline - 1us, uploads: [] }) is :incomplete
  expect lacking_photo().verdict(Waiting { as_of: deadline, uploads: [] }) is :expired
}

test "the last piece has to come before the deadline, however late it's seen" {
  as_of = deadline + 1_000_000h
  in_time = Waiting { as_of, uploads: [upload_of(photo(), deadline - 1us)] }
  too_late = Waiting { as_of, uploads: [upload_of(photo(), deadline)] }
  expect lacking_photo().verdict(in_time) is :complete(_)
  expect lacking_photo().verdict(too_late) is :expired
}

test "nothing is complete without a manifest" {
  draft = Draft { ..lacking_photo(), manifest: none }
  expect draft.verdict(Waiting { as_of: deadline, uploads: [upload_of(photo())] }) is :expired
}

test "only the listed bytes, name and kind satisfy a manifest" {
  other = pieces.digest_of("other")
  (upload, objection) = each(
    (Upload { ..upload_of(photo()), declared_sha256: other }, Objection.damaged),
    (upload_of(Piece { ..photo(), sha256: other }), Objection.unlisted),
    (upload_of(Piece { ..photo(), name: "other" }), Objection.unlisted),
    (upload_of(Piece { ..photo(), kind: :codes }), Objection.unlisted),
    (upload_of(photo(), deadline), Objection.late),
  )
  expect objection_to(upload) == objection
  expect lacking_photo().verdict(Waiting { as_of: deadline, uploads: [upload] }) is :expired
}

test "a repeat is neither staged nor objected to" {
  repeat = upload_of(each(header(), piece(:manifest, "list")))
  expect not lacking_photo().needs(repeat, stays_open: true) and objection_to(repeat) is none
}

test "any sound piece is needed while the inspection stays open" {
  stray = upload_of(piece(:photo, "lunch"))
  expect Draft { ..lacking_photo(), manifest: none }.needs(stray, stays_open: true)
  expect lacking_photo().needs(stray, stays_open: true)
  expect not lacking_photo().needs(stray, stays_open: false)
}

test "only a manifest that's intact and in time is a candidate" {
  sound = upload_of(piece(:manifest, "list"))
  late = Upload { ..sound, received_at: deadline }
  damaged = Upload { ..sound, declared_sha256: "" }
  expect lacking_photo().manifest_candidates([damaged, upload_of(photo()), sound, late]) == [sound]
}
