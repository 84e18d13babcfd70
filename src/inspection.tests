// These tests lose calls and replies, kill the worker, and run two at once. The fakes check each
// call as it comes, and the tests check how every inspection ends.
import sim
import tasks
import server/scenarios {
  Behavior, CommandResult, PeerResponse, Peers, checkpoint, set_peer, set_peer_behavior,
  start_command, wait,
}
import ./fakes {
  File, Services, Status, codes, committed, header, manifest, photo, reply, skipping, with_services,
}
import ./helpers { run_once, send, upload_path }

with scenarios, Peers = Services.new()

const short_limits = "--deadline 1h --timeout 2s"

fn whole(id: Str) -> List<File> { [photo(), manifest(id, [header(), photo()]), header()] }

test "whatever fails, a complete inspection is committed, before its deadline or after" {
  with_services(() => {
    send(whole("elm"))
    _ = simulate(() => run_once(short_limits))

    Peers.pass_time(each(0s, 2h))
    expect run_once(short_limits).exit_code == 0
    expect Peers.status("elm") == committed([header(), photo()]) and Peers.waiting_count() == 0
  })
}

test "whatever fails, a piece that comes before its manifest isn't lost" {
  with_services(() => {
    send([photo()])
    _ = simulate(() => run_once(short_limits))

    send(whole("elm")[1..])
    expect run_once(short_limits).exit_code == 0
      and Peers.status("elm") == committed([header(), photo()])
  })
}

test "whatever fails, a manifest that comes before its pieces isn't lost" {
  with_services(() => {
    send([manifest("oak", [header()]), manifest("elm", [header(), photo()])])
    _ = simulate(() => run_once(short_limits))

    send([manifest("elm", [header()]), header(), photo()])
    expect run_once(short_limits).exit_code == 0
      and Peers.status("elm") == committed([header(), photo()])
  })
}

test "a manifest that can't be stored stays in the inbox, even past the deadline" {
  response = each(PeerResponse.status(409), :status(413), :status(500), :stall, :drop)
  with_services(() => {
    send(whole("elm"))
    Peers.pass_time(each(0s, 2h))
    set_peer_behavior("records", Behavior { path: "/inspections/elm/manifest", response })
    expect run_once(short_limits).exit_code == 1 and Peers.waiting_count() == 3

    set_peer("records", :ok)
    expect run_once(short_limits).exit_code == 0
      and Peers.status("elm") == committed([header(), photo()])
  })
}

test "whatever fails, an expired inspection is discarded despite a straggler" {
  with_services(() => {
    send(whole("elm")[1..])
    expect run_once(short_limits).exit_code == 0
    Peers.pass_time(1h)
    send([photo()])
    _ = simulate(() => run_once(short_limits))

    expect run_once(short_limits).exit_code == 0
      and Peers.status("elm") is :discarded
      and Peers.waiting_count() == 0
  })
}

test "two workers agree, while the last piece comes and the deadline passes" {
  with_services(() => {
    for id in ["elm", "oak"] { Peers.upload(id, whole(id)[1..]) }
    _ = simulate(
      only: [],
      () => tasks.all(
        () => run_once(short_limits),
        () => {
          wait(1ms * Sim.below(100))
          send([photo()])
          Peers.pass_time(1h)
          Peers.upload("oak", [photo()])
          run_once(short_limits)
        },
      ),
    )

    expect run_once(short_limits).exit_code == 0 and Peers.waiting_count() == 0
    expect Peers.status("elm") == committed([header(), photo()])
      and Peers.status("oak") is :discarded
  })
}

test "a commit whose replies are all lost is neither sent again by the next run nor discarded" {
  with_services(() => {
    send(whole("elm"))
    set_peer_behavior("records", Behavior { path: "/inspections/elm/commit", delay: 3s })
    expect run_once(short_limits).exit_code == 1
    wait(5s)

    Peers.pass_time(2h)
    since = checkpoint()
    expect run_once(short_limits).exit_code == 0
      and since.outgoing_calls("POST /inspections").is_empty()
    expect Peers.status("elm") == committed([header(), photo()]) and Peers.waiting_count() == 0
  })
}

test "a photo that's held up on the network until after the discard isn't staged" {
  with_services(() => {
    send([photo()])
    set_peer_behavior("records", Behavior { path: "/inspections/elm/pieces", response: :late(20s) })
    expect run_once(short_limits).exit_code == 1

    Peers.pass_time(1h)
    expect run_once(short_limits).exit_code == 0 and Peers.status("elm") is :discarded
    wait(30s)
    expect run_once(short_limits).exit_code == 0
      and Peers.status("elm") is :discarded
      and Peers.waiting_count() == 0
  })
}

// Kills a worker while the call with this number is on its way, and the call still takes effect.
// Returns false if the worker finished before that.
fn kill_during(call: Int, jobs: Int = 1, options: Str = "") -> Bool {
  for peer in ["inbox", "records"] { set_peer(peer, :slow(1s), optional: true) }
  process = start_command("--once --deadline 1h --jobs {jobs} {options}")
  is_running = process.wait_for_exit(1s * call + 500ms) is none
  if is_running { process.signal(:kill) }
  for peer in ["inbox", "records"] { set_peer(peer, :ok) }
  is_running
}

test "a worker may be killed at any call" {
  with_services(() => {
    send(whole("elm"))
    Peers.upload("oak", whole("oak")[1..])

    // It makes 1 call to list the inbox, 10 to commit elm, and 7 to stage what there is of oak.
    // The 2 that find what's due run beside the first 2 of those.
    call = each(0..=18)
    expect kill_during(call) == (call < 18)

    wait(each(0s, 1s))  // The next worker starts before that call arrives, or after.
    _ = run_once(short_limits)
    Peers.pass_time(1h)
    Peers.upload("oak", [photo()])
    expect run_once(short_limits).exit_code == 0 and Peers.waiting_count() == 0
    expect Peers.status("elm") == committed([header(), photo()])
      and Peers.status("oak") is :discarded
  })
}

// ## Corrections

// The photo would make either whole under its first manifest. It comes too late for oak's.
fn upload_corrected() {
  for id in ["elm", "oak"] { Peers.upload(id, whole(id)[1..]) }
  if each(true, false) { expect run_once(short_limits).exit_code == 0 }

  send([photo(), manifest("elm", [header(), codes()]).revised("2")])
  Peers.upload("oak", [manifest("oak", [header(), codes()]).revised("2"), photo()])
}

fn expect_order_decided() {
  Peers.pass_time(1h)
  expect run_once(short_limits).exit_code == 0 and Peers.waiting_count() == 0
  expect Peers.status("elm") == committed([header(), photo()]) and Peers.status("oak") is :discarded
}

test "whatever fails, the order of a correction and the last piece decides" {
  with_services(() => {
    upload_corrected()
    _ = simulate(() => run_once(short_limits))
    expect_order_decided()
  })
}

test "a worker may be killed at any call of a correction" {
  with_services(() => {
    upload_corrected()
    call = each(0..=23)
    is_killed = kill_during(call)
    if call == 23 { expect not is_killed }

    wait(each(0s, 1s))
    _ = run_once(short_limits)
    expect_order_decided()
  })
}

test "two workers agree, while corrections come" {
  with_services(() => {
    send(whole("elm")[1..] + [manifest("elm", [header(), codes()]).revised("2")])
    _ = simulate(
      only: [],
      () => tasks.all(
        () => run_once(short_limits),
        () => {
          wait(1ms * Sim.below(100))
          send([manifest("elm", [header(), retaken_photo()]).revised("3")])
          send([photo(), codes()])
          run_once(short_limits)
        },
      ),
    )

    send([retaken_photo()])
    expect run_once(short_limits).exit_code == 0
      and Peers.status("elm") == committed([header(), retaken_photo()])
  })
}

// ## Repeats

// This drops the codes, and may list a photo that never comes.
fn correction(is_whole: Bool) -> File {
  lacking: List<File> = if is_whole { [] } else { [photo("lost.jpg")] }
  manifest("elm", [header(), photo()] + lacking).revised("2")
}

// The inbox can't serve the repeat of the first manifest.
fn upload_repeated_and_corrected(is_whole: Bool) {
  first = manifest("elm", [header(), photo(), codes()])
  send([header(), first])
  expect run_once(short_limits).exit_code == 0

  Peers.upload_unfetchable("elm", first)
  send([correction(is_whole), photo()])
}

fn expect_correction_decided(is_whole: Bool) {
  expect run_once(short_limits).exit_code == 0 and Peers.waiting_count() == 0
  if is_whole {
    expect Peers.status("elm") == committed([header(), photo()])
  } else {
    Peers.pass_time(1h)
    expect run_once() == CommandResult { stdout: "discarded elm\nmissing photo lost.jpg of elm\n" }
  }
}

test "a repeat that can't be fetched holds nothing up after a kill at any call" {
  is_whole = each(true, false)
  with_services(() => {
    upload_repeated_and_corrected(is_whole)
    call = each(0..=10)
    is_killed = kill_during(call)
    if call == 10 { expect not is_killed }

    wait(1s)
    expect_correction_decided(is_whole)
  })
}

test "a repeat that can't be fetched holds nothing up after any call has failed" {
  is_whole = each(true, false)
  with_services(() => {
    upload_repeated_and_corrected(is_whole)
    (peer, path) = each(
      ("inbox", "/inspections/elm/uploads"),
      ("inbox", upload_path(correction(is_whole))[..]),
      ("inbox", upload_path(photo())[..]),
      ("inbox", "/uploads/clear"),
      ("records", "/inspections/elm"),
      ("records", "/inspections/elm/manifest"),
      ("records", "/inspections/elm/pieces"),
      ("records", "/inspections/elm/commit"),
    )
    if path.ends_with("commit") and not is_whole { return }

    set_peer_behavior(peer, Behavior { path, response: :status(503) })
    expect run_once(short_limits).exit_code == 1

    set_peer(peer, :ok)
    expect_correction_decided(is_whole)
  })
}

// Each manifest is a higher revision than the one before. The inbox can't serve a `lost_` upload.
type Sent = first | lost_first | second | lost_second | third | lost_third | photo | codes

fn Sent.send_to(self, id: Str) {
  sent = match self {
    :first | :lost_first => manifest(id, [header(), photo(), codes()])
    :second | :lost_second => manifest(id, [header(), photo()]).revised("2")
    :third | :lost_third => manifest(id, [header(), codes()]).revised("3")
    :photo => photo()
    :codes => codes()
  }

  if @name.starts_with("lost_") {
    Peers.upload_unfetchable(id, sent)
  } else {
    Peers.upload(id, [sent])
  }
}

// Sends the same uploads to several inspections. A visit to each is cut short after another number
// of writes, but the last is allowed more than it can make.
fn expect_cuts_change_nothing(is_first_stored: Bool, uploads: [Sent]) {
  ids = List.filled_by(9, writes => "cut-{writes}")
  with_services(() => {
    for id in ids {
      Peers.upload(id, [header()])
      Sent.first.send_to(id)
    }

    if is_first_stored { expect run_once(short_limits).exit_code == 0 }
    for writes, id in ids {
      for sent in uploads { sent.send_to(id) }
      Peers.break_calls(:writes_to(id), reply(503), after: writes)
    }

    _ = run_once("{short_limits} --attempts 1")
    for id in ids { Peers.repair(only: :writes_to(id)) }
    for elapsed in [0h, 1h] {
      Peers.pass_time(elapsed)
      _ = run_once("{short_limits} --attempts 1")
      for id in ids {
        expect Peers.status(id) == Peers.status("cut-8")
        expect Peers.waiting_count_of(id) == Peers.waiting_count_of("cut-8")
      }
    }
  })
}

test "wherever a visit is cut short, later runs reach the ending that it would have led to" (
  is_first_stored: Bool,
  earlier: [Sent?; 2],
  later: [Sent?; 3],
) {
  uploads = earlier.filter_map(sent => sent) + [Sent.second] + later.filter_map(sent => sent)
  expect_cuts_change_nothing(is_first_stored, uploads)
}

test "a cut changes nothing, whichever copies of a replaced manifest can be fetched" {
  (earlier, later) = (each(Sent.first, :lost_first), each(Sent.first, :lost_first))
  expect_cuts_change_nothing(each(true, false), [earlier, :second, later, each(Sent.photo, :codes)])
}

// ## Skipping

test "whatever fails, a skipped piece is kept for a correction to list" {
  skips = skipping([codes()])
  with_services(() => {
    send([codes()] + whole("elm")[1..])
    _ = simulate(() => run_once("{short_limits} {skips}"))

    send([manifest("elm", [header(), codes()]).revised("2")])
    expect run_once("{short_limits} {skips}").exit_code == 0 and Peers.waiting_count() == 0
    expect Peers.status("elm") == committed([header(), codes()])
  })
}

test "two workers agree, though only one skips a listed piece" {
  skips = skipping([photo()])
  (first, second) = if each(true, false) { (skips[..], "") } else { ("", skips[..]) }
  with_services(() => {
    send(whole("elm")[..2])
    _ = simulate(
      only: [],
      () => tasks.all(
        () => run_once("{short_limits} {first}"),
        () => {
          wait(1ms * Sim.below(100))
          send([header(), manifest("elm", [header()]).revised("2")])
          run_once("{short_limits} {second}")
        },
      ),
    )

    expect run_once("{short_limits} {skips}").exit_code == 0 and Peers.waiting_count() == 0
    expect Peers.status("elm") == committed([header(), photo()])
  })
}

// ## A model

// Both inspections use the same names and bytes for their pieces.
type Street = elm | oak

type Item =
  | header
  | photo
  | retaken_photo
  | stray
  | full_manifest
  | retaken_manifest
  | short_manifest
  | headless_manifest
  | misdirected_manifest
  | garbled_manifest

// A manifest of revision 0 is unusable.
type Edition = Int where 0 <= it <= 3

type Mishap = none_at_all | repeat | damage
type Call = Int where 0 <= it <= 15
type Run = no_run | clean | flaky_pair | killed(Call)

data Sending {
  to: Street,
  item: Item,
  mishap: Mishap,
  uses_capitals: Bool = false,
  revision: Edition? = none,
}

// A late step comes 30 minutes after the one before. Its run skips the names of `skips`.
data Step { is_late: Bool, sendings: List<Sending>, then: Run, skips: [Item?; 3] }

fn retaken_photo() -> File { File { ..photo(), contents: [0xff, 0xd8] } }

fn Sending.file(self) -> File {
  id = @to.name
  capitals = if @uses_capitals { u64.max_value() } else { 0 }
  listed_header = header().in_capitals(capitals)
  sent = match @item {
    :header => header()
    :photo => photo()
    :retaken_photo => retaken_photo()
    :stray => codes()
    :full_manifest => manifest(id, [listed_header, photo()])
    :retaken_manifest => manifest(id, [listed_header, retaken_photo()])
    :short_manifest => manifest(id, [listed_header])
    :headless_manifest => manifest(id, [photo()])
    :misdirected_manifest => manifest(if @to is :elm { "oak" } else { "elm" }, [listed_header])
    :garbled_manifest => File { ..manifest(id, []), contents: ['{', 0xff] }
  }

  if sent.kind == "manifest" and @revision is some(revision) {
    return sent.revised("{revision}").in_capitals(capitals)
  }

  sent.in_capitals(capitals)
}

// What a usable manifest lists.
fn Item.listed(self) -> List<Item>? {
  match self {
    :full_manifest => [:header, :photo]
    :retaken_manifest => [:header, :retaken_photo]
    :short_manifest => [:header]
    else => none
  }
}

// How an inspection has to end. It depends on its own uploads alone, and not on when workers ran
// or what they skipped.
fn expected_ending(street: Street, steps: [Step]) -> Status {
  var minutes = 0, has_begun = false, arrived = List<Item>()
  var standing: List<Item>? = none, revision = 0
  for step in steps {
    if has_begun and step.is_late { minutes += 30 }
    for sending in step.sendings.filter(sending => sending.to == street) {
      has_begun = true
      if minutes >= 60 or sending.mishap is :damage { continue }

      arrived.push(sending.item)
      if sending.item.listed() is some(listed) and (sending.revision else 1) > revision {
        standing = listed
        revision = sending.revision else 1
      }

      if standing is some(listed) and listed.all(item => arrived.has(item)) {
        return committed(
          listed.map(item => Sending { to: street, item, mishap: :none_at_all }.file())
        )
      }
    }
  }

  if has_begun { :discarded } else { :unknown }
}

fn Step.play(self) {
  if @is_late { Peers.pass_time(30m) }
  for sending in @sendings {
    (id, sent) = (sending.to.name, sending.file())
    match sending.mishap {
      :none_at_all => Peers.upload(id, [sent])
      :repeat => Peers.upload(id, [sent, sent])
      :damage => Peers.receive(id, sent, concat([sent.contents, " "]))
    }
  }

  skips = skipping(
    @skips.filter_map(item => Sending { to: :elm, item: try item, mishap: :none_at_all }.file())
  )
  match @then {
    :no_run => {}
    :clean => _ = run_once("{short_limits} {skips}")
    :flaky_pair => {
      for peer in ["inbox", "records"] { set_peer(peer, :flaky(40), optional: true) }
      _ = tasks.map_index(2, _ => run_once("{short_limits} --attempts 2 {skips}"))
      for peer in ["inbox", "records"] { set_peer(peer, :ok) }
    }
    :killed(call) => _ = kill_during(call, jobs: 2, options: skips)
  }
}

test "any history of uploads ends as the model says" (steps: List<Step>) {
  with_services(() => {
    for step in steps { step.play() }

    wait(31s)  // Calls that were held up have all arrived by now.
    expect run_once(short_limits).exit_code == 0 and Peers.waiting_count() == 0
    for street in Street.all {
      is_whole = expected_ending(street, steps) is :committed(_)
      expect (Peers.status(street.name) is :committed(_)) == is_whole
    }

    Peers.pass_time(1h)
    expect run_once(short_limits).exit_code == 0
    for street in Street.all {
      expect Peers.status(street.name) == expected_ending(street, steps)
    }
  })
}
