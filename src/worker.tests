// These tests run the real main, as one that keeps running or that meets a failing service.
import server/scenarios {
  Behavior, FakeResponse, Peers, becomes_true, checkpoint, set_peer, set_peer_behavior,
  start_command, wait,
}
import ./fakes {
  Lookup, Services, committed, file, header, manifest, photo, reply, staged, stall, with_services,
}
import ./helpers { fetch_count, fetching, run_once, send, upload_path }

with scenarios, Peers = Services.new()

fn upload_whole(id: Str) {
  Peers.upload(id, [manifest(id, [header(), photo()]), header(), photo()])
}

fn is_committed(id: Str) -> Bool { Peers.status(id) == committed([header(), photo()]) }

test "a running worker commits and discards as uploads come and time passes" {
  with_services(() => {
    process = start_command("--deadline 1h")
    wait(1s)
    upload_whole("elm")
    Peers.upload("oak", [photo()])
    expect becomes_true(10s, () => Peers.waiting_count() == 0)

    Peers.pass_time(1h)
    wait(10s)
    expect process.stdout() == "committed elm\ndiscarded oak\nmissing the manifest of oak\n"
  })
}

test "it works on as many inspections at once as --jobs says" {
  with_services(() => {
    for number in 0..5 { upload_whole("pipe-{number}") }
    set_peer_behavior("inbox", Behavior { path: "/uploads", delay: 10s })
    since = checkpoint()
    process = start_command("--once --jobs 3")
    wait(5s)
    expect since.outgoing_calls("GET /uploads").size == 3

    expect process.wait_for_exit(2m) == 0
    for number in 0..5 { expect is_committed("pipe-{number}") }
  })
}

test "a stalled inspection has one visit, and doesn't hold up one that comes later" {
  with_services(() => {
    upload_whole("elm")
    set_peer_behavior("inbox", Behavior { path: upload_path(photo()), response: :stall })
    since = checkpoint()
    _ = start_command("--poll 1s --jobs 2")
    wait(5s)
    upload_whole("oak")
    expect becomes_true(3s, () => is_committed("oak"))
    expect fetch_count(since, photo()) == 1
  })
}

// There may be fewer of them than jobs, just as many, or more than the queue holds. The sound ones
// are listed before them and after them, and the expired one is only in the list of those due.
test "inspections that stall at every poll never keep the others from their turn" {
  stalled_count = each(3, 4, 5, queue_size + 12)
  poll = each(100ms, 5s)
  with_services(() => {
    Peers.upload("yew", [header()])
    expect run_once("--deadline 1h").exit_code == 0

    for number in 0..stalled_count {
      Peers.upload("pipe-{number}", [header()])
      Peers.break_calls(:record_of("pipe-{number}"), stall())
    }

    process = start_command("--jobs 4 --timeout 1s --attempts 4 --poll {poll}")

    // A stalled visit takes its four attempts, and less than a second for the pauses between them.
    // One that's just missed by a poll waits out two rounds of those visits, at worst.
    round = 5s * stalled_count.ceil_div(4)
    longest_wait = poll + 200ms + if stalled_count < 4 { 0s } else { round * 2 }
    for id in ["ash-1", "willow-1", "ash-2", "willow-2"] {
      wait(1300ms)
      upload_whole(id)
      expect becomes_true(longest_wait, () => is_committed(id))
    }

    Peers.pass_time(1h)
    expect becomes_true(longest_wait, () => Peers.status("yew") is :discarded)

    // The stalled ones have kept their turns too, and their uploads.
    wait(longest_wait + round * 2)
    for number in 0..stalled_count {
      expect process.stderr().count("left pipe-{number} for later") >= 2
    }

    expect Peers.waiting_count() == stalled_count
  })
}

test "overdue inspections that keep the queue full leave the inbox's list its turn" {
  with_services(() => {
    ids = List.filled_by(queue_size + 12, number => "pipe-{number}")
    for id in ids { Peers.upload(id, [header()]) }
    expect run_once("--deadline 1h").exit_code == 0

    for id in ids { Peers.break_calls(:record_of(id), stall()) }
    Peers.pass_time(1h)
    _ = start_command("--jobs 4 --timeout 1s --attempts 4 --poll 100ms")
    wait(10s)
    upload_whole("elm")
    expect becomes_true(5s * ids.size.ceil_div(4), () => is_committed("elm"))
  })
}

test "a slow call is timed out and retried, and its inspection is kept past the deadline" {
  with_services(() => {
    upload_whole("elm")
    upload_whole("oak")
    Peers.pass_time(48h)
    set_peer_behavior("inbox", Behavior { path: upload_path(photo()), response: :stall })
    since = checkpoint()
    process = start_command("--once --timeout 2s --attempts 3")
    expect process.wait_for_exit(10s) == 1 and process.stderr().contains("left elm for later")
    expect fetch_count(since, photo()) == 3
    expect Peers.status("elm") == staged([header()]) and is_committed("oak")

    set_peer("inbox", :ok)
    expect run_once().exit_code == 0 and is_committed("elm")
  })
}

test "400 photos that each need a second fetch are all filed" {
  with_services(() => {
    pieces = [header()] + List.filled_by(400, number => file("photo", "{number}.jpg", "{number}"))
    sent = pieces + [manifest("elm", pieces)]
    send(sent)
    for upload in sent { Peers.break_calls(fetching(upload), reply(503), times: 1) }
    process = start_command("--once --attempts 2")
    expect process.wait_for_exit(1m) == 0 and process.stdout() == "committed elm\n"
    expect Peers.status("elm") == committed(pieces)
  })
}

test "broken inspections don't use up the retries of sound ones" {
  with_services(() => {
    for number in 1..=200 { Peers.upload_unfetchable("broken-{number}", photo()) }

    for number in 0..20 {
      id = "sound-{number}"
      upload_whole(id)
      list = manifest(id, [header(), photo()])
      Peers.break_calls(fetching(list, inspection: id), reply(503), times: 1)
    }

    expect start_command("--once").wait_for_exit(2m) == 1
    for number in 0..20 { expect is_committed("sound-{number}") }
  })
}

test "a spoiled download is neither staged nor dropped" {
  with_services(() => {
    upload_whole("elm")
    spoiled = each(manifest("elm", [header(), photo()]), photo())
    set_peer_behavior("inbox", Behavior { path: upload_path(spoiled), body: "<html>" })
    run = run_once()
    expect run.exit_code == 1 and run.stderr.contains("doesn't match its digest")
    expect Peers.waiting_count() == 3
  })
}

test "an id that can't be in a path fails only its own inspection" {
  with_services(() => {
    upload_whole("..")
    upload_whole("elm")
    expect run_once("--jobs 1").exit_code == 1 and is_committed("elm")
  })
}

test "a running worker outlasts an outage of either service" {
  service = each("inbox", "records")
  with_services(() => {
    upload_whole("elm")
    set_peer(service, each(:down, :status(401)))
    process = start_command("--poll 20s")
    wait(30s)
    expect process.stderr().contains("batcher: can't list")

    set_peer(service, :ok)
    expect becomes_true(30s, () => is_committed("elm"))
  })
}

test "a page that can't be had doesn't cost the pages before it" {
  with_services(() => {
    for id in ["ash", "elm", "oak"] { upload_whole(id) }
    Peers.break_calls(:lookup(:later_waiting_page), reply(500))
    expect run_once().exit_code == 1
    expect is_committed("ash") and is_committed("elm")
  })
}

test "a stalled list of what's due doesn't hold up a commit" {
  with_services(() => {
    upload_whole("elm")
    Peers.break_calls(:lookup(:first_due_page), stall())
    _ = start_command("")
    expect becomes_true(10s, () => is_committed("elm"))
  })
}

// Each list has three pages. Doing the work on one page brings the next one to the front.
test "a broken call for work costs only the work that it would have found" {
  lookup = each(Lookup.all)
  response = each(
    reply(414),
    reply(500),
    stall(),
    FakeResponse { body: "<html>" },
    FakeResponse { body: `{"inspections": [], "has_more": true}` },
  )
  with_services(() => {
    for number in 0..5 { Peers.upload("yew-{number}", [header()]) }
    expect run_once("--deadline 1h").exit_code == 0

    Peers.break_calls(:lookup(lookup), response)
    process = start_command("")
    wait(1s)
    for number in 0..5 { upload_whole("elm-{number}") }
    Peers.pass_time(1h)

    // The other list is worked through at the next poll.
    wait(10s)
    if lookup is :first_waiting_page | :later_waiting_page {
      for number in 0..5 { expect Peers.status("yew-{number}") is :discarded }
    } else {
      for number in 0..5 { expect is_committed("elm-{number}") }
    }

    // So is this one, a page at each poll, if it has a first page. A stall takes two minutes.
    wait(5m)
    expect process.stderr().contains("batcher: can't list")
    for number in 0..5 {
      expect is_committed("elm-{number}") == (lookup is not :first_waiting_page)
      expect (Peers.status("yew-{number}") is :discarded)
        == (lookup is not :clock | :first_due_page)
    }
  })
}

test "a worker with no visit under way stops at once" {
  with_services(() => {
    set_peer("inbox", each(:ok, :stall))
    process = start_command("--poll 1h")
    wait(1s)
    process.signal(each(:term, :int))
    expect process.wait_for_exit(100ms) == 0 and process.stderr() == "batcher: stopping\n"
  })
}

test "a stop finishes the visit that's under way, and starts no other" {
  (option, exit_code) = each(("", 0), ("--once", 1))
  with_services(() => {
    upload_whole("elm")
    backlog = each(1, queue_size + 5)
    for number in 0..backlog { Peers.upload("oak-{number}", [header()]) }
    set_peer_behavior("inbox", Behavior { path: upload_path(photo()), delay: 10s })
    process = start_command("--jobs 1 {option}")
    wait(5s)
    process.signal(:term)
    expect process.wait_for_exit(8s) == exit_code
    expect is_committed("elm") and Peers.waiting_count() == backlog
  })
}

test "the grace period or a second signal cuts a visit off, and the next run finishes it" {
  with_services(() => {
    upload_whole("elm")
    set_peer_behavior("inbox", Behavior { path: upload_path(photo()), response: :stall })
    process = start_command("--grace 3s")
    wait(1s)
    process.signal(:term)
    expect process.wait_for_exit(2s) is none

    if each(true, false) { process.signal(:int) } else { wait(1s) }
    expect process.wait_for_exit(100ms) == 0 and process.stderr() == "batcher: stopping\n"
    expect Peers.waiting_count() == 3

    set_peer("inbox", :ok)
    expect run_once().exit_code == 0 and is_committed("elm")
  })
}

test "a visit that's cut off during a fetch doesn't go on to a copy" {
  with_services(() => {
    upload_whole("elm")
    send([photo()])
    set_peer_behavior("inbox", Behavior { path: upload_path(photo()), response: :stall })
    since = checkpoint()
    process = start_command("--grace 1s")
    wait(1s)
    process.signal(:term)
    expect process.wait_for_exit(1100ms) == 0 and process.stderr() == "batcher: stopping\n"
    expect fetch_count(since, photo(), nth: 2) == 0 and Peers.waiting_count() == 4
  })
}
