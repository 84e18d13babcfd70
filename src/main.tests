// These tests run the real main against the fake services, on a simulated network.
import server/scenarios { CommandResult, Peers, checkpoint, run_command }
import ./fakes { Services, codes, committed, file, header, manifest, photo, staged, with_services }

with scenarios, Peers = Services.new()

// Has the worker deal with what's waiting, and returns the lines that it printed.
fn run_once() -> List<Text> {
  run = run_command("--deadline 1h")
  expect run.exit_code == 0 and run.stderr == ""
  run.stdout.lines().map(line => "{line}")
}

test "an inspection is staged, and committed when its last piece comes" {
  with_services(main, () => {
    Peers.upload("elm", [photo(), manifest("elm", [header(), codes(), photo()]), header()])
    expect run_once() == []
    expect Peers.status("elm") == staged([header(), photo()]) and Peers.waiting_count() == 0

    Peers.upload("elm", [codes()])
    expect run_once() == ["committed elm"]
    expect Peers.status("elm") == committed([header(), codes(), photo()])
    expect Peers.waiting_count() == 0
  })
}
