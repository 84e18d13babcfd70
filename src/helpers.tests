// What the tests of the real main share. The inspection is elm, unless another is named.
import server/scenarios { Checkpoint, Peers }
import ./fakes { Calls, File, Services }

with scenarios, Peers = Services.new()

pub fn send(files: [File]) { Peers.upload("elm", files) }

// ## Naming calls

// The path of the `nth` upload of this file, counting from 1. It has to have been sent already.
pub fn upload_path(sent: File, nth: Int = 1, inspection: Str = "elm") -> Text {
  "/uploads/{Peers.upload_ids(inspection, sent)[nth - 1]}"
}

pub fn fetching(sent: File, nth: Int = 1, inspection: Str = "elm") -> Calls {
  :route("GET {upload_path(sent, nth, inspection)}")
}

pub fn fetch_count(since: Checkpoint, sent: File, nth: Int = 1) -> Int {
  since.outgoing_calls("GET {upload_path(sent, nth)}").size
}

pub fn staging(sent: File) -> Calls {
  :route("PUT /inspections/elm/pieces/{sent.kind}/{sent.piece().sha256}")
}
