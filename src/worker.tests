// These tests run the real main, as one that keeps running or that meets a failing service.
import server/scenarios {
  Behavior, Peers, becomes_true, checkpoint, run_command, set_peer, set_peer_behavior,
  start_command, wait,
}
import ./fakes { Services, committed, header, manifest, photo, staged, with_services }

with scenarios, Peers = Services.new()

// The first inspection that's uploaded gets the upload ids u1 to u3, of which u3 is its photo.
fn upload_whole(id: Str) {
  Peers.upload(id, [manifest(id, [header(), photo()]), header(), photo()])
}

fn is_committed(id: Str) -> Bool { Peers.status(id) == committed([header(), photo()]) }

test "a running worker commits and discards as uploads come and time passes" {
  with_services(() => {
    process = start_command("--deadline 1h")
    wait(1s)
    upload_whole("elm")
    Peers.upload("oak", [photo()])
    expect becomes_true(10s, () => Peers.waiting_count() == 0)

    Peers.pass_time(1h)
    wait(10s)
    expect process.stdout() == "committed elm\ndiscarded oak\nmissing the manifest of oak\n"
  })
}

test "it works on as many inspections at once as --jobs says" {
  with_services(() => {
    for number in 0..5 { upload_whole("pipe-{number}") }
    set_peer_behavior("inbox", Behavior { path: "/uploads", delay: 10s })
    since = checkpoint()
    process = start_command("--once --jobs 3")
    wait(5s)
    expect since.outgoing_calls("GET /uploads").size == 3

    expect process.wait_for_exit(2m) == 0
    for number in 0..5 { expect is_committed("pipe-{number}") }
  })
}

test "a stalled inspection has one visit, and doesn't hold up one that comes later" {
  with_services(() => {
    upload_whole("elm")
    set_peer_behavior("inbox", Behavior { path: "/uploads/u3", response: :stall })
    since = checkpoint()
    _ = start_command("--poll 1s --jobs 2")
    wait(5s)
    upload_whole("oak")
    expect becomes_true(3s, () => is_committed("oak"))
    expect since.outgoing_calls("GET /uploads/u3").size == 1
  })
}

test "a slow call is timed out and retried, and its inspection is kept past the deadline" {
  with_services(() => {
    upload_whole("elm")
    upload_whole("oak")
    Peers.pass_time(48h)
    set_peer_behavior("inbox", Behavior { path: "/uploads/u3", response: :stall })
    since = checkpoint()
    process = start_command("--once --timeout 2s --attempts 3")
    expect process.wait_for_exit(10s) == 1 and process.stderr().contains("left elm for later")
    expect since.outgoing_calls("GET /uploads/u3").size == 3
    expect Peers.status("elm") == staged([header()]) and is_committed("oak")

    set_peer("inbox", :ok)
    expect run_command("--once").exit_code == 0 and is_committed("elm")
  })
}

test "a spoiled download is neither staged nor dropped" {
  with_services(() => {
    upload_whole("elm")
    set_peer_behavior("inbox", Behavior { path: "/uploads/u{each(1, 3)}", body: "<html>" })
    run = run_command("--once")
    expect run.exit_code == 1 and run.stderr.contains("doesn't match its digest")
    expect Peers.waiting_count() == 3
  })
}

test "an id that can't be in a path fails only its own inspection" {
  with_services(() => {
    upload_whole("..")
    upload_whole("elm")
    expect run_command("--once --jobs 1").exit_code == 1 and is_committed("elm")
  })
}

test "a running worker outlasts an outage of either service" {
  service = each("inbox", "records")
  with_services(() => {
    upload_whole("elm")
    set_peer(service, each(:down, :status(401)))
    process = start_command("--poll 20s")
    wait(30s)
    expect process.stderr().contains("batcher: can't list")

    set_peer(service, :ok)
    expect becomes_true(30s, () => is_committed("elm"))
  })
}
