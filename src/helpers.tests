// What the tests of the real main share. Unless they say otherwise, they're about the inspection
// elm.
import server/scenarios { Peers }
import ./fakes { Calls, File, Services }

with scenarios, Peers = Services.new()

pub fn send(files: [File]) { Peers.upload("elm", files) }

// ## Calls to break

pub fn staging(sent: File) -> Calls {
  :route("PUT /inspections/elm/pieces/{sent.kind}/{sent.piece().sha256}")
}
