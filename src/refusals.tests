// These tests run the real main while the records service refuses pieces of the inspection elm.
import server/scenarios { FakeResponse, Peers, run_command }
import ./fakes { File, Services, committed, file, manifest, staged, with_services }

with scenarios, Peers = Services.new()

fn pipe() -> File { file("header", "pipe", "MH12-MH13") }
fn jpg(name: Str) -> File { file("photo", "{name}.jpg", "pixels of {name}") }

fn send(files: [File]) { Peers.upload("elm", files) }

fn answer_staging(sent: File, status: Int) {
  call = "PUT /inspections/elm/pieces/{sent.kind}/{sent.piece().sha256}"
  Peers.break_call(call, FakeResponse { status })
}

// Returns the lines of a run that has one `left elm for later` line for each of these phrases.
fn run_once(complaints: [Str]) -> List<Text> {
  run = run_command("--once")
  left = run.stderr.lines().filter(line => line.starts_with("batcher: left elm for later: "))
  expect run.exit_code == if complaints.is_empty() { 0 } else { 1 }
  expect left.size == complaints.size
  for at, phrase in complaints { expect left[at].contains(phrase) }
  run.stdout.lines().map(line => "{line}")
}

const waiting_for_a = "waiting for photo a.jpg of elm"

test "a refused photo doesn't hide what else is wrong, and a correction can drop it" {
  with_services(() => {
    send([pipe(), jpg("big")])
    Peers.receive("elm", jpg("a"), "torn")
    send([jpg("b"), manifest("elm", [pipe(), jpg("big"), jpg("a"), jpg("b")])])
    answer_staging(jpg("big"), 413)
    expect run_once(["photo big.jpg"])
      == [waiting_for_a, "ignored photo a.jpg of elm: it was damaged on its way to the inbox"]
    expect Peers.status("elm") == staged([pipe(), jpg("b")])
    expect Peers.waiting_names() == ["big.jpg"]
    expect run_once(["photo big.jpg"]) == []

    send([manifest("elm", [pipe(), jpg("a"), jpg("b")]).revised("2")])
    expect run_once(["photo big.jpg"]) == ["accepted revision 2 of elm", waiting_for_a]

    send([jpg("a")])
    expect run_once([])
      == ["committed elm", "ignored photo big.jpg of elm: the manifest doesn't list it"]
    expect Peers.status("elm") == committed([pipe(), jpg("a"), jpg("b")])
    expect Peers.waiting_count() == 0
  })
}

test "each refused piece has one line, and keeps its uploads in the inbox until the discard" {
  with_services(() => {
    send([jpg("big"), jpg("big"), jpg("odd"), pipe()])
    answer_staging(jpg("big"), 413)
    answer_staging(jpg("odd"), 415)
    expect run_once(["photo big.jpg", "photo odd.jpg"]) == []
    expect Peers.status("elm") == staged([pipe()])
    expect Peers.waiting_names() == ["big.jpg", "big.jpg", "odd.jpg"]

    Peers.pass_time(24h)
    expect run_once([]) == ["discarded elm", "missing the manifest of elm"]
    expect Peers.waiting_count() == 0
  })
}
