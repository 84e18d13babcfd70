// These tests run the real main while certain calls fail every time. Uploads get the ids u1, u2 and
// so on, in the order in which they're sent.
import server/scenarios { CommandResult, FakeResponse, Peers, run_command }
import ./fakes { File, Services, committed, file, header, manifest, photo, staged, with_services }

with scenarios, Peers = Services.new()

type Fault = error | not_found | stall | drop | spoiled

fn break_call(call: Str, fault: Fault) {
  Peers.break_call(call, match fault {
    :error => FakeResponse { status: 500 }
    :not_found => FakeResponse { status: 404 }
    :stall => FakeResponse { status: 504, delay_ms: 60_000 }
    :drop => FakeResponse { status: 0 }
    :spoiled => FakeResponse { body: "<html>" }
  })
}

fn run_once() -> CommandResult { run_command("--once --timeout 2s") }

fn full_manifest() -> File { manifest("elm", [header(), photo()]) }
fn second_photo() -> File { file("photo", "root.jpg", "roots") }
fn longer_manifest() -> File { manifest("elm", [header(), photo(), second_photo()]) }

// ## Copies

test "a piece or a manifest that can't be fetched is taken from a copy" {
  fault = each(Fault.all)
  with_services(() => {
    Peers.upload("elm", [header(), photo(), full_manifest(), photo(), full_manifest()])
    for upload in ["u2", "u3"] { break_call("GET /uploads/{upload}", fault) }
    Peers.pass_time(24h)
    run = run_once()
    expect run.exit_code == 0 and run.stdout == "committed elm\n"
    expect not run.stderr.contains("for later")
    expect Peers.status("elm") == committed([header(), photo()]) and Peers.waiting_count() == 0
  })
}

test "a late copy doesn't stand in for a piece" {
  with_services(() => {
    Peers.upload("elm", [header(), photo(), full_manifest()])
    Peers.pass_time(24h)
    Peers.upload("elm", [photo()])
    break_call("GET /uploads/u2", :error)
    run = run_once()
    expect run.exit_code == 1 and run.stderr.contains("left elm for later")
    expect Peers.status("elm") == staged([header()]) and Peers.waiting_count() == 4

    Peers.repair()
    expect run_once() == CommandResult {
      stdout: "committed elm\nignored photo crack.jpg of elm: it came after the deadline\n",
    }
  })
}

test "a different manifest doesn't stand in for an earlier one" {
  with_services(() => {
    Peers.upload("elm", [header(), photo(), longer_manifest(), full_manifest()])
    Peers.pass_time(24h)
    break_call("GET /uploads/u3", :error)
    run = run_once()
    expect run.exit_code == 1 and run.stderr.contains("left elm for later")
    expect Peers.status("elm") == staged([]) and not Peers.has_manifest("elm")
    expect Peers.waiting_count() == 4
  })
}
