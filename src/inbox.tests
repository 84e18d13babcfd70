fn test_inbox() -> Inbox {
  api = web.Client { site: web.site("https://inbox.example") }
  Inbox { api: Patience { timeout: 1s, attempts: 2 }.apply_to(api) }
}

fn upload_of(contents: Str) -> Upload {
  sha256 = pieces.digest_of(contents)
  piece = pieces.Piece { kind: :photo, name: "crack.jpg", sha256 }
  Upload { id: "u1", piece, declared_sha256: sha256, received_at: Moment.epoch() }
}

test "a download has to match its digest" {
  var http = web.FakeHttp { replies: [web.reply(200, "pix"), web.reply(200, "pixels")] }
  with Http = edit http {
    expect test_inbox().download(upload_of("pixels")) fails _
    expect test_inbox().download(upload_of("pixels")) == "pixels".bytes
  }
}

test "clearing is tried again, although it's a POST" {
  var http = web.FakeHttp { replies: [each(:timed_out, web.reply(500)), web.reply(204)] }
  with Http = edit http { test_inbox().clear([upload_of("pixels")]) }
  expect http.sent.size == 2
}
