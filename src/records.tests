fn test_records() -> Records {
  api = web.Client { site: web.site("https://records.example") }
  Records { api: Patience { timeout: 1s, attempts: 2 }.apply_to(api) }
}

fn record_from(body: Str) -> Record {
  with Http = web.FakeHttp { replies: [web.reply(200, body)] } {
    test_records().open("elm", Moment.epoch())
  }
}

test "a record is read as SERVICES.md gives it" {
  expect record_from(`{"state": "committed"}`) is :committed
  expect record_from(`{"state": "discarded"}`) is :discarded
  expect record_from(`{"state": "open", "deadline": "1970-01-01T01:00:00Z", "staged": []}`)
    == :open(Draft { deadline: Moment.epoch() + 1h, manifest: none, staged: Set() })
}

test "a record that doesn't say what's staged isn't taken for an empty one" {
  expect record_from(`{"state": "open", "deadline": "1970-01-01T01:00:00Z"}`) fails _
}

// A manifest is never staged as a piece, so this one could be committed with a piece missing.
test "a record whose manifest lists a manifest is refused" {
  record = `{"state": "open", "deadline": "1970-01-01T01:00:00Z", "staged": [], "manifest": LIST}`
    .replace(
      "LIST",
      `{"sha256": "SUM", "pieces": [{"kind": "KIND", "name": "a", "sha256": "SUM"}]}`,
    )
    .replace("SUM", pieces.digest_of("list"))
  expect record_from(record.replace("KIND", "header")) is :open(_)
  expect record_from(record.replace("KIND", "manifest")) fails _
}

test "a record's manifest has the revision that was stored, or 1 if there was none" {
  (field, revision) = each(("", 1), (`"revision": 7, `, 7))
  record = `{"state": "open", "deadline": "1970-01-01T01:00:00Z", "staged": [], "manifest": LIST}`
    .replace("LIST", `{` + field + `"sha256": "SUM", "pieces": []}`)
    .replace("SUM", pieces.digest_of("list"))
  expect record_from(record) is :open(draft) and draft.manifest?.revision == revision
}

test "a commit is sent again after a lost reply, but not after a refusal" {
  manifest = Manifest { sha256: pieces.digest_of("list"), pieces: Set() }
  var http = web.FakeHttp { replies: [:timed_out, web.reply(204), web.reply(409)] }
  with Http = edit http {
    test_records().commit("elm", manifest)
    expect test_records().commit("oak", manifest) fails _
  }

  expect http.sent.size == 3
}
