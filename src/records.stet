// The city's records service (SERVICES.md).
import error
import json { Json }
import web
import ./pieces { Manifest, Piece }
import ./rules { Draft }
import ./service { Failure, Page, Patience }

pub type Records { api: web.Client }

pub type Record = open(Draft) | committed | discarded
pub Record is Json { tag = :member("state") }

pub fn from_env(patience: Patience) -> Records {
  Records { api: patience.apply_to(web.from_env(url: "RECORDS_URL", bearer: "RECORDS_TOKEN")) }
}

fn failure(errand: LogLine, reason: error.Error) -> Failure {
  Failure { service: "the records service", errand, reason }
}

// Adds the ids of the open inspections whose deadline is at or before `now`.
pub fn Records.list_due(self, now: Moment, edit ids: List<Text>) {
  service.list_all(edit ids, after => {
    @api.get_json<Page>("/inspections?due_by={now}&after={after}")
  })
}

pub fn Records.fetch(self, inspection: Str) -> Record {
  service.request_unlimited(@api, "/inspections/{inspection}").parse_json<Record>() catch e {
    fail failure("for its record", e)
  }
}

data Opening is Json { deadline: Moment }

// Returns the inspection's record. The deadline only counts if there wasn't a record yet.
pub fn Records.open(self, inspection: Str, deadline: Moment) -> Record {
  claim before web.Client.request(_, _, call) {
    call.body is :json(text) and json.spells(text, Opening { deadline })
  }

  body = json.encode(Opening { deadline })
  call = web.Request { method: "PUT", body: :json(body) }
  service.request_unlimited(@api, "/inspections/{inspection}", call).parse_json<Record>() catch e {
    fail failure("to open its record", e)
  }
}

pub fn Records.set_manifest(self, inspection: Str, manifest: Manifest) {
  // Rule 5: only a 204 counts as done.
  claim if succeeds { web.Client.request returned web.Response { status: 204, .. } }
  claim before web.Client.request(_, _, call) {
    call.body is :json(text) and json.spells(text, manifest)
  }

  body = json.encode(manifest)
  call = web.Request { method: "PUT", body: :json(body) }
  service.confirm(@api.request("/inspections/{inspection}/manifest", call)) catch e {
    fail failure("to store its manifest", e)
  }
}

// The name goes in the query, because a crew may choose one such as "..", which no path can hold.
pub fn Records.stage(self, inspection: Str, piece: Piece, contents: [u8]) {
  // Rule 5: only a 204 counts as done.
  claim if succeeds { web.Client.request returned web.Response { status: 204, .. } }
  claim before web.Client.request(_, _, call) { call.body is :bytes(_, sent) and sent == contents }

  path: Url = "/inspections/{inspection}/pieces/{piece.kind.name}/{piece.sha256}?name={piece.name}"
  call = web.Request { method: "PUT", body: :bytes("application/octet-stream", contents) }
  service.confirm(@api.request(path, call)) catch e {
    fail failure("to stage {piece.kind.name} {piece.name}", e)
  }
}

data Commit is Json { pieces: Set<Piece> }

// Files the pieces that the manifest lists, and removes any others that were staged.
pub fn Records.commit(self, inspection: Str, manifest: Manifest) {
  // Rule 5: only a 204 counts as done.
  claim if succeeds { web.Client.post returned web.Response { status: 204, .. } }
  claim before web.Client.post(_, _, body, _) {
    body is :json(text) and json.spells(text, Commit { pieces: manifest.pieces })
  }

  path: Url = "/inspections/{inspection}/commit"
  body = json.encode(Commit { pieces: manifest.pieces })
  service.confirm(@api.post(path, :json(body), effect: :repeatable)) catch e {
    fail failure("to commit it", e)
  }
}

// Removes all that's staged, and closes the inspection for good.
pub fn Records.discard(self, inspection: Str) {
  // Rule 5: only a 204 counts as done.
  claim if succeeds { web.Client.post returned web.Response { status: 204, .. } }

  path: Url = "/inspections/{inspection}/discard"
  service.confirm(@api.post(path, :empty, effect: :repeatable)) catch e {
    fail failure("to discard it", e)
  }
}
