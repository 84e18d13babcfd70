// These tests lose calls and replies, kill the worker, and run two at once. The fakes check each
// call as it comes, and the tests check how every inspection ends.
import sim
import tasks
import server/scenarios {
  Behavior, PeerResponse, Peers, checkpoint, run_command, set_peer, set_peer_behavior, wait,
}
import ./fakes { File, Services, Status, codes, committed, header, manifest, photo, with_services }

with scenarios, Peers = Services.new()

fn run_once() -> Int { run_command("--once --deadline 1h --timeout 2s").exit_code }

fn whole(id: Str) -> List<File> { [photo(), manifest(id, [header(), photo()]), header()] }

test "whatever fails, a complete inspection is committed, before its deadline or after" {
  with_services(() => {
    Peers.upload("elm", whole("elm"))
    _ = simulate(run_once)

    Peers.pass_time(each(0s, 2h))
    expect run_once() == 0
    expect Peers.status("elm") == committed([header(), photo()]) and Peers.waiting_count() == 0
  })
}

test "whatever fails, a piece that comes before its manifest isn't lost" {
  with_services(() => {
    Peers.upload("elm", [photo()])
    _ = simulate(run_once)

    Peers.upload("elm", whole("elm")[1..])
    expect run_once() == 0 and Peers.status("elm") == committed([header(), photo()])
  })
}

test "whatever fails, a manifest that comes before its pieces isn't lost" {
  with_services(() => {
    Peers.upload("elm", [manifest("oak", [header()]), manifest("elm", [header(), photo()])])
    _ = simulate(run_once)

    Peers.upload("elm", [manifest("elm", [header()]), header(), photo()])
    expect run_once() == 0 and Peers.status("elm") == committed([header(), photo()])
  })
}

test "a manifest that can't be stored stays in the inbox, even past the deadline" {
  response = each(PeerResponse.status(409), :status(413), :status(500), :stall, :drop)
  with_services(() => {
    Peers.upload("elm", whole("elm"))
    Peers.pass_time(each(0s, 2h))
    set_peer_behavior("records", Behavior { path: "/inspections/elm/manifest", response })
    expect run_once() == 1 and Peers.waiting_count() == 3

    set_peer("records", :ok)
    expect run_once() == 0 and Peers.status("elm") == committed([header(), photo()])
  })
}

test "whatever fails, an expired inspection is discarded despite a straggler" {
  with_services(() => {
    Peers.upload("elm", whole("elm")[1..])
    expect run_once() == 0
    Peers.pass_time(1h)
    Peers.upload("elm", [photo()])
    _ = simulate(run_once)

    expect run_once() == 0 and Peers.status("elm") is :discarded and Peers.waiting_count() == 0
  })
}

test "two workers agree, while the last piece comes and the deadline passes" {
  with_services(() => {
    for id in ["elm", "oak"] { Peers.upload(id, whole(id)[1..]) }
    _ = simulate(only: [], () => tasks.all(run_once, () => {
      wait(1ms * Sim.below(100))
      Peers.upload("elm", [photo()])
      Peers.pass_time(1h)
      Peers.upload("oak", [photo()])
      run_once()
    }))

    expect run_once() == 0 and Peers.waiting_count() == 0
    expect Peers.status("elm") == committed([header(), photo()])
      and Peers.status("oak") is :discarded
  })
}

test "a commit whose replies are all lost is neither sent again by the next run nor discarded" {
  with_services(() => {
    Peers.upload("elm", whole("elm"))
    set_peer_behavior("records", Behavior { path: "/inspections/elm/commit", delay: 3s })
    expect run_once() == 1
    wait(5s)

    Peers.pass_time(2h)
    since = checkpoint()
    expect run_once() == 0 and since.outgoing_calls("POST /inspections").is_empty()
    expect Peers.status("elm") == committed([header(), photo()]) and Peers.waiting_count() == 0
  })
}

test "a photo that's held up on the network until after the discard isn't staged" {
  with_services(() => {
    Peers.upload("elm", [photo()])
    set_peer_behavior("records", Behavior { path: "/inspections/elm/pieces", response: :late(20s) })
    expect run_once() == 1

    Peers.pass_time(1h)
    expect run_once() == 0 and Peers.status("elm") is :discarded
    wait(30s)
    expect run_once() == 0 and Peers.status("elm") is :discarded and Peers.waiting_count() == 0
  })
}

// ## A model

type Item = header | photo | stray | full_manifest | short_manifest
type Mishap = none_at_all | repeat | damage | delay
type Run = no_run | clean | flaky_pair
data Step { item: Item, mishap: Mishap, then: Run }

fn Item.file(self) -> File {
  match self {
    :header => header()
    :photo => photo()
    :stray => codes()
    :full_manifest => manifest("elm", [header(), photo()])
    :short_manifest => manifest("elm", [header()])
  }
}

// How the inspection has to end. It depends on the uploads alone, and not on when workers ran.
fn expected_ending(steps: [Step]) -> Status {
  if steps.is_empty() { return :unknown }

  var minutes = 0, arrived = List<Item>()
  for index, step in steps {
    if index > 0 and step.mishap is :delay { minutes += 30 }
    if minutes < 60 and step.mishap is not :damage { arrived.push(step.item) }
  }

  first = arrived.first_where(item => item is :full_manifest | :short_manifest)
  if first is none or not arrived.has(:header) { return :discarded }
  if first is some(:short_manifest) { return committed([header()]) }
  if arrived.has(:photo) { committed([header(), photo()]) } else { :discarded }
}

fn Step.play(self) {
  sent = @item.file()
  match @mishap {
    :none_at_all => Peers.upload("elm", [sent])
    :repeat => Peers.upload("elm", [sent, sent])
    :damage => Peers.receive("elm", sent, concat([sent.contents, " "]))
    :delay => {
      Peers.pass_time(30m)
      Peers.upload("elm", [sent])
    }
  }

  match @then {
    :no_run => {}
    :clean => _ = run_once()
    :flaky_pair => {
      for peer in ["inbox", "records"] { set_peer(peer, :flaky(40), optional: true) }
      _ = tasks.map_index(2, _ => run_command("--once --deadline 1h --timeout 2s --attempts 2"))
      for peer in ["inbox", "records"] { set_peer(peer, :ok) }
    }
  }
}

test "any history of uploads ends as the model says" (steps: List<Step>) {
  with_services(() => {
    for step in steps { step.play() }

    wait(31s)  // Calls that were held up have all arrived by now.
    expected = expected_ending(steps)
    expect run_once() == 0 and Peers.waiting_count() == 0
    expect (Peers.status("elm") is :committed(_)) == (expected is :committed(_))

    Peers.pass_time(1h)
    expect run_once() == 0 and Peers.status("elm") == expected
  })
}
