fn piece(kind: Kind, name: Str) -> Piece { Piece { kind, name, sha256: digest_of(name) } }

fn listing(pieces: [Piece]) -> Text {
  json.object().put("inspection", "elm").put("pieces", copy pieces).finish()
}

expect digest_of("abc") == "ba7816bf8f01cfea414140de5dae2223b00361a396177a9cb410ff61f20015ad"

test "a manifest gives its pieces and its own digest" {
  pieces: List<Piece> = [piece(:photo, "a"), piece(:header, "pipe"), piece(:codes, "a")]
  text = listing(pieces)
  expect parse_manifest("elm", text) == Manifest { sha256: digest_of(text), pieces: Set.of(pieces) }
}

test "a sound pipe needs only a header" {
  expect parse_manifest("elm", listing([piece(:header, "pipe")])) is not none
}

test "a manifest for another inspection is unusable" {
  expect parse_manifest("oak", listing([piece(:header, "pipe")])) is none
}

test "a manifest lists one header, no manifest and no name twice" {
  header = piece(:header, "pipe")
  photo = piece(:photo, "a")
  retaken = Piece { ..photo, sha256: digest_of("retaken") }
  expect parse_manifest("elm", listing([])) is none
  expect parse_manifest("elm", listing([photo])) is none
  expect parse_manifest("elm", listing([header, piece(:header, "other")])) is none
  expect parse_manifest("elm", listing([header, piece(:manifest, "list")])) is none
  expect parse_manifest("elm", listing([header, photo, retaken])) is none
}

test "a manifest with a malformed digest is unusable" {
  digest = digest_of("pipe")
  text = listing([piece(:header, "pipe")])
  expect parse_manifest("elm", text.replace(digest, "abc")) is none
  expect parse_manifest("elm", text.replace(digest, "G" + digest[1..])) is none
}

test "a listed digest is read into small letters, but a kind isn't" {
  header = piece(:header, "pipe")
  text = listing([header]).replace(header.sha256, header.sha256.upper_ascii())
  expect parse_manifest("elm", text)?.pieces == Set.of([header])
  expect parse_manifest("elm", text.replace("header", "HEADER")) is none
}

test "a manifest that's cut short anywhere is unusable" {
  text = listing([piece(:header, "pipe"), piece(:photo, "a")])
  for size in 0..text.size { expect parse_manifest("elm", text.bytes[..size]) is none }
}

// The proof goes by what JSON means to the library, so this pins down the odd cases.
test "a manifest may have other fields and one byte-order mark, but no second list" {
  text = listing([piece(:header, "pipe")])
  expect parse_manifest("elm", ` {"crew": 7, ` + text[1..] + "\r\n") is not none
  expect parse_manifest("elm", "\u{feff}" + text) is not none
  expect parse_manifest("elm", "\u{feff}\u{feff}" + text) is none
  expect parse_manifest("elm", `{"pieces": [], ` + text[1..]) is none
}

test "half a surrogate pair in a name is read as U+FFFD" {
  header = piece(:header, "pipe")
  text = listing([header]).replace(`"pipe"`, `"\udce4"`)
  expect parse_manifest("elm", text)?.pieces == Set.of([Piece { ..header, name: "\u{fffd}" }])
}

fn revision_of(written: Str) -> Int? {
  text = listing([piece(:header, "pipe")])
  parse_manifest("elm", `{"revision": ` + written + ", " + text[1..])?.revision
}

test "a revision is a whole number from 1 to 999, and is 1 if it's absent or null" {
  expect parse_manifest("elm", listing([piece(:header, "pipe")]))?.revision == 1
  for (written, revision) in [("null", 1), ("1", 1), ("2", 2), ("999", 999), ("2.0", 2)] {
    expect revision_of(written) == revision
  }
}

test "any other revision makes a manifest unusable" {
  for written in ["0", "-1", "1000", "2.5", "1e99", `"4"`, `""`, "true", "false", "[2]", `{}`] {
    expect revision_of(written) is none
  }
}

test "a revision with an exponent is unusable, whatever its value" {
  expect revision_of(each("1e2", "1E2", "1e+2", "2e0", "2.0e0", "1.5e1", "20e-1")) is none
}

// The longer ones have more places than an Int or a float can hold.
test "a revision goes by its value, however many places it has" {
  zeros = "0".repeat(each(0, 1, 2, 5, 17, 18, 19, 400))
  for whole in -1..=1001 { expect revision_of("{whole}.{zeros}0") == Revision.of(whole) }

  for digit in 1..=9 {
    for places in ["{zeros}{digit}", "{digit}{zeros}", "{zeros}{digit}{zeros}", "{zeros}0e0"] {
      expect revision_of("{digit}.{places}") is none
    }
  }
}
