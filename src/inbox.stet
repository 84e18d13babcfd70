// The inbox that crews upload to (SERVICES.md).
import error
import json { Json }
import web
import ./pieces
import ./rules { Upload, Waiting }
import ./service { Failure, Page, Patience }

pub type Inbox { api: web.Client }

pub fn from_env(patience: Patience) -> Inbox {
  Inbox { api: patience.apply_to(web.from_env(url: "INBOX_URL", bearer: "INBOX_TOKEN")) }
}

fn failure(errand: LogLine, reason: error.Error) -> Failure {
  Failure { service: "the inbox", errand, reason }
}

data ClockReading is Json { now: Moment }

pub fn Inbox.now(self) -> Moment { @api.get_json<ClockReading>("/clock").now }

// Adds the ids of the inspections that have uploads waiting.
pub fn Inbox.list_inspections(self, edit ids: List<Text>) {
  service.list_all(edit ids, after => @api.get_json<Page>("/inspections?after={after}"))
}

pub fn Inbox.waiting(self, inspection: Str) -> Waiting {
  path: Url = "/inspections/{inspection}/uploads"
  service.request_unlimited(@api, path).parse_json<Waiting>() catch e {
    fail failure("to list its uploads", e)
  }
}

// Tries these copies in order, and returns the bytes of the first that can be fetched. If none can,
// it fails as the first did.
pub fn Inbox.download_any(self, copies: [Upload]) -> List<u8> {
  require not copies.is_empty()

  // Rule 1: the bytes are a copy's, and it gives up only once every copy has failed.
  claim if succeeds {
    any upload in copies { Inbox.download(_, upload) returned result }
  } else {
    every upload in copies { Inbox.download(_, upload) failed _ }
  }

  @download(copies[0]) catch e {
    for upload in copies[1..] {
      return @download(upload) catch _ { continue }
    }

    fail e
  }
}

// Fails if the bytes were spoiled on their way here. The inbox's own copy is still good then, so
// the upload mustn't be taken for a damaged one and dropped.
pub fn Inbox.download(self, upload: Upload) -> List<u8> {
  claim if succeeds { pieces.digest_of(result) == upload.piece.sha256 }

  errand: LogLine = "for {upload.piece.kind.name} {upload.piece.name}"
  contents = service.request_unlimited(@api, "/uploads/{upload.id}").body catch e {
    fail failure(errand, e)
  }

  if pieces.digest_of(contents) != upload.piece.sha256 {
    fail failure(errand, error.other("the download of upload {upload.id} doesn't match its digest"))
  }

  contents
}

data Clearing is Json { uploads: List<Text> }

pub fn Inbox.clear(self, uploads: [Upload]) {
  // Rule 5: only a 204 counts as done.
  claim if succeeds { web.Client.post returned web.Response { status: 204, .. } }
  claim before web.Client.post(_, _, body, _) {
    body is :json(text) and any sent: Clearing {
      json.spells(text, sent) and sent.uploads == uploads.map(upload => upload.id)
    }
  }

  body = json.encode(Clearing { uploads: uploads.map(upload => upload.id) })
  service.confirm(@api.post("/uploads/clear", :json(body), effect: :repeatable)) catch e {
    fail failure("to clear its uploads", e)
  }
}
