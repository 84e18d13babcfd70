// These tests run the real main while certain calls fail every time.
import server/scenarios { CommandResult, FakeResponse, Peers, checkpoint, start_command }
import ./fakes {
  Calls, File, Services, Status, committed, file, header, manifest, photo, reply, skipping, staged,
  stall, with_services,
}
import ./helpers {
  complaint_of, fetch_count, fetching, run_once, says_all, send, staging, upload_path,
}

with scenarios, Peers = Services.new()

type Fault = error | not_found | too_large | stall | drop | spoiled

fn Fault.response(self) -> FakeResponse {
  match self {
    :error => reply(500)
    :not_found => reply(404)
    :too_large => reply(413)
    :stall => stall()
    :drop => reply(0)
    :spoiled => FakeResponse { body: "<html>" }
  }
}

const short_timeout = "--timeout 2s"

fn full_manifest() -> File { manifest("elm", [header(), photo()]) }
fn longer_manifest() -> File { manifest("elm", [header(), photo(), photo("root.jpg")]) }

// ## Copies

test "a piece or a manifest that can't be fetched is taken from a copy" {
  fault = each(Fault.all)
  with_services(() => {
    send([header(), photo(), full_manifest(), photo(), full_manifest()])
    for sent in [photo(), full_manifest()] { Peers.break_calls(fetching(sent), fault.response()) }
    Peers.pass_time(24h)
    run = run_once(short_timeout)
    expect run.exit_code == 0 and run.stdout == "committed elm\n"
    expect not run.stderr.contains("for later")
    expect Peers.status("elm") == committed([header(), photo()]) and Peers.waiting_count() == 0
  })
}

test "a late copy doesn't stand in for a piece" {
  with_services(() => {
    send([header(), photo(), full_manifest()])
    Peers.pass_time(24h)
    send([photo()])
    Peers.break_calls(fetching(photo()), reply(500))
    expect says_all(complaint_of(run_once(short_timeout)), ["the inbox", "photo crack.jpg", "500"])
    expect Peers.status("elm") == staged([header()]) and Peers.waiting_count() == 4

    Peers.repair()
    expect run_once(short_timeout) == CommandResult {
      stdout: "committed elm\nignored photo crack.jpg of elm: it came after the deadline\n",
    }
  })
}

test "a different manifest doesn't stand in for an earlier one" {
  with_services(() => {
    send([header(), photo(), longer_manifest(), full_manifest()])
    Peers.pass_time(24h)
    Peers.break_calls(fetching(longer_manifest()), reply(500))
    expect says_all(complaint_of(run_once(short_timeout)), ["the inbox", "manifest", "500"])
    expect Peers.status("elm") == staged([]) and not Peers.has_manifest("elm")
    expect Peers.waiting_count() == 4
  })
}

test "copies are tried oldest first, and only until one serves" {
  sent = each(photo(), manifest("oak", [header()]), full_manifest())
  with_services(() => {
    send([sent, header(), sent, sent, sent])
    for nth in [1, 2] { Peers.break_calls(fetching(sent, nth), reply(404)) }
    since = checkpoint()
    expect run_once(short_timeout).exit_code == 0
    expect [1, 2, 3, 4].map(nth => fetch_count(since, sent, nth)) == [1, 1, 1, 0]
  })
}

// ## Writes that fail

test "an expired inspection is discarded although its manifest can't be stored" {
  with_services(() => {
    send([header(), photo()])
    expect run_once(short_timeout).exit_code == 0
      and Peers.status("elm") == staged([header(), photo()])

    send([longer_manifest()])
    Peers.break_calls(:route("PUT /inspections/elm/manifest"), reply(413))
    Peers.pass_time(1h)
    expect says_all(complaint_of(run_once(short_timeout)), [
      "the records service",
      "manifest",
      "413",
    ])
    expect Peers.waiting_count() == 1

    Peers.pass_time(23h)
    expect run_once(short_timeout)
      == CommandResult { stdout: "discarded elm\nmissing photo root.jpg of elm\n" }
    expect Peers.status("elm") is :discarded and Peers.waiting_count() == 0
  })
}

test "a whole inspection is kept until its photo can be staged" {
  with_services(() => {
    send([header(), photo(), full_manifest()])
    Peers.break_calls(staging(photo()), reply(413))
    Peers.pass_time(48h)
    expect says_all(complaint_of(run_once(short_timeout)), [
      "the records service",
      "photo crack.jpg",
      "413",
    ])
    expect Peers.status("elm") == staged([header()]) and Peers.waiting_count() == 3

    Peers.repair()
    expect run_once(short_timeout) == CommandResult { stdout: "committed elm\n" }
  })
}

// ## Replies that only look like success

fn false_success() -> FakeResponse {
  each(FakeResponse { body: "<html>Back soon</html>" }, FakeResponse { status: 202, body: "" })
}

test "a survey isn't lost if a write on the way to its commit gets a 2xx other than 204" {
  (call, phrase) = each(
    (staging(photo()), "the records service to stage photo crack.jpg"),
    (Calls.route("PUT /inspections/elm/manifest"), "the records service to store its manifest"),
    (Calls.route("POST /inspections/elm/commit"), "the records service to commit it"),
  )
  with_services(() => {
    send([header(), photo(), full_manifest()])
    Peers.break_calls(call, false_success())
    run = run_once(short_timeout)
    expect complaint_of(run).contains(phrase) and run.stdout == "" and Peers.waiting_count() == 3

    Peers.repair()
    Peers.pass_time(24h)
    expect run_once(short_timeout) == CommandResult { stdout: "committed elm\n" }
    expect Peers.status("elm") == committed([header(), photo()]) and Peers.waiting_count() == 0
  })
}

test "a discard isn't done until it gets 204" {
  with_services(() => {
    send([header(), full_manifest()])
    Peers.pass_time(24h)
    Peers.break_calls(:route("POST /inspections/elm/discard"), false_success())
    run = run_once(short_timeout)
    expect complaint_of(run).contains("the records service") and run.stdout == ""
    expect Peers.waiting_count() == 2

    Peers.repair()
    expect run_once(short_timeout)
      == CommandResult { stdout: "discarded elm\nmissing photo crack.jpg of elm\n" }
    expect Peers.status("elm") is :discarded and Peers.waiting_count() == 0
  })
}

test "clearing the inbox isn't done until it gets 204" {
  with_services(() => {
    send([header(), photo(), full_manifest()])
    Peers.break_calls(:route("POST /uploads/clear"), false_success())
    run = run_once(short_timeout)
    expect complaint_of(run).contains("the inbox") and run.stdout == "committed elm\n"

    Peers.repair()
    expect run_once(short_timeout).exit_code == 0 and Peers.waiting_count() == 0
    expect Peers.status("elm") == committed([header(), photo()])
  })
}

// ## Retries

// One job takes about a minute to get through these inspections, failing all the while.
test "each call of a visit gets all its attempts, however many others have failed" {
  call = each(
    "GET /inspections/ID/uploads",
    "GET UPLOAD",
    "POST /uploads/clear",
    "PUT /inspections/ID",
    "PUT /inspections/ID/manifest",
    "PUT /inspections/ID/pieces/header/{header().piece().sha256}"[..],
    "POST /inspections/ID/commit",
  )
  (status, attempts) = each((429, 5), (503, 6))
  with_services(() => {
    var calls = Set<Text>()
    for number in 1..=40 {
      id = "pipe-{number + 100}"
      list = manifest(id, [header()])
      Peers.upload(id, [header(), list])
      calls.add(call.replace("ID", id).replace("UPLOAD", upload_path(list, inspection: id)))
    }

    for broken in calls { Peers.break_calls(:route(broken), reply(status)) }
    process = start_command("--once --jobs 1 --attempts {attempts}")
    expect process.wait_for_exit(5m) == 1 and Peers.broken_call_count() == 40 * attempts
  })
}

// ## What a failure says

// These are all the calls that a visit makes, as the first claim of `Batcher.visit` lists them.
test "whichever call fails, in whichever way, the line says where to look" {
  (inbox, records) = ("the inbox", "the records service")
  fault = each(Fault.all)
  with_services(() => {
    (call, service, subject) = if each(false, true) {
      send([header()])
      expect run_once(short_timeout).exit_code == 0
      (Calls.route(each("GET /inspections/elm", "POST /inspections/elm/discard")), records, "")
    } else {
      list = File { ..full_manifest(), name: "list.json" }
      send([header(), photo(), list])
      each(
        (Calls.route("GET /inspections/elm/uploads"), inbox, ""),
        (fetching(photo()), inbox, "photo crack.jpg"),
        (fetching(list), inbox, "manifest"),
        (Calls.route("POST /uploads/clear"), inbox, ""),
        (Calls.route("PUT /inspections/elm"), records, ""),
        (Calls.route("PUT /inspections/elm/manifest"), records, "manifest"),
        (staging(photo()), records, "photo crack.jpg"),
        (Calls.route("POST /inspections/elm/commit"), records, ""),
      )
    }

    Peers.pass_time(24h)
    Peers.break_calls(call, fault.response())
    complaint = complaint_of(run_once(short_timeout))
    for phrase in [inbox, records, "photo crack.jpg", "manifest"] {
      expect complaint.contains(phrase) == (phrase == service or phrase == subject)
    }

    if fault is :too_large { expect complaint.ends_with("the peer refused it: 413") }
  })
}

test "a failure names a piece just as an ignored line does, whatever it's called" {
  name = each("", "joint 4.jpg", "a\nbatcher: left elm for later: \"\u{2028}\r", "é\n".repeat(600))
  odd = file(each("header", "codes", "photo"), name, "bytes")
  with_services(() => {
    send([odd])
    Peers.break_calls(each(fetching(odd), staging(odd)), reply(413))
    run = run_once(short_timeout)
    expect run.stderr.count("\n") == 1

    send([manifest("elm", [header()]), header()])
    (ignored, _) = run_once(short_timeout).stdout
      .trim_prefix("committed elm\nignored ")
      .cut_text(" of elm: the manifest")
    expect ignored.starts_with(odd.kind)
    expect complaint_of(run).ends_with(" {ignored}: the peer refused it: 413")
  })
}

test "if no copy serves, the line has the oldest's reason" {
  with_services(() => {
    send([photo(), photo()])
    Peers.break_calls(fetching(photo()), reply(413))
    Peers.break_calls(fetching(photo(), nth: 2), Fault.spoiled.response())
    expect complaint_of(run_once(short_timeout))
      .ends_with("photo crack.jpg: the peer refused it: 413")
  })
}

// ## A model

// Two items with the same `original` are copies. The others that share bytes or a name aren't.
// Only a usable manifest has a revision above 0.
table Item         | original: Str     | revision: Int {
  header           | "header"          | 0
  photo            | "photo"           | 0
  renamed_photo    | "renamed photo"   | 0
  photo_as_codes   | "photo as codes"  | 0
  retaken_photo    | "retaken photo"   | 0
  manifest         | "manifest"        | 1
  renamed_manifest | "manifest"        | 1
  longer_manifest  | "longer manifest" | 1
  correction       | "correction"      | 2
  oak_manifest     | "oak manifest"    | 0
}

type Flaw = late | damaged
data Sending { item: Item, flaw: Flaw? = none, fault: Fault? }

// What goes wrong with storing any manifest, and with staging the header.
data WriteFaults { manifest: Fault?, header: Fault? }

fn Item.listed_photo(self) -> Item {
  if self is :correction { :retaken_photo } else { :photo }
}

fn Item.file(self) -> File {
  match self {
    :header => header()
    :photo => photo()
    :renamed_photo => File { ..photo(), name: "other.jpg" }
    :photo_as_codes => File { ..photo(), kind: "codes" }
    :retaken_photo => File { ..photo(), contents: [0xff, 0xd8] }
    :manifest => full_manifest()
    :renamed_manifest => File { ..full_manifest(), name: "again.json" }
    :longer_manifest => longer_manifest()
    :correction => manifest("elm", [header(), Item.retaken_photo.file()]).revised("2")
    :oak_manifest => manifest("oak", [header()])
  }
}

fn Item.is_piece_named_in(self, skips: [File]) -> Bool {
  sent = @file()
  sent.kind != "manifest" and skips.any(skip => skip.name == sent.name)
}

fn WriteFaults.refuses_header(self) -> Bool { @header is some(:not_found | :too_large) }

// How one run has to leave the inspection, or none if a failed call has to end the visit.
fn expected_status(
  sendings: [Sending],
  write_faults: WriteFaults,
  is_due: Bool,
  skips: [File],
) -> Status? {
  sound = sendings.filter(sending => sending.flaw is none)
  served = sound.filter(sending => sending.fault is none).map(sending => sending.item.original)

  var standing: Item? = none, arrived = List<Item>(), is_whole = false
  for sending in sound {
    item = sending.item
    arrived.push(item)
    if item.file().kind == "manifest" and not served.has(item.original) { return none }
    if item.revision > (standing?.revision else 0) { standing = item }

    // The second photo of the longer manifest never comes.
    is_whole = standing is some(current)
      and current is not :longer_manifest
      and arrived.has(:header)
      and arrived.has(current.listed_photo())
    if is_whole { break }
  }

  if is_due and not is_whole { return some(:discarded) }
  if standing is not none and write_faults.manifest is not none { return none }

  needed = sound.map(sending => sending.item).filter(item => {
    if is_whole { return item is :header or item == standing?.listed_photo() }
    item.file().kind != "manifest" and not item.is_piece_named_in(skips)
  })

  if not needed.all(item => served.has(item.original)) { return none }
  if needed.has(:header) and write_faults.header is not none {
    if is_whole or not write_faults.refuses_header() { return none }
  }

  files = needed
    .filter(item => item is not :header or write_faults.header is none)
    .map(item => item.file())
  if is_whole { committed(files) } else { staged(files) }
}

// Returns the sendings in the order in which they came. The late ones only come if it's due.
fn send_all(sendings: [Sending], is_due: Bool) -> List<Sending> {
  var sent = List<Sending>()
  for is_late in [false, true] {
    if is_late and is_due { Peers.pass_time(24h) }
    for sending in sendings.filter(sending => (sending.flaw == :late) == is_late) {
      if is_late and not is_due { break }

      real = sending.item.file()
      meant = if sending.flaw == :damaged { File { ..real, contents: [0] } } else { real }
      Peers.receive("elm", meant, real.contents)
      sent.push(sending)
      if sending.fault is some(fault) {
        nth = sent.count(other => other.item == sending.item)
        Peers.break_calls(fetching(real, nth), fault.response())
      }
    }
  }

  sent
}

// A damaged upload here holds the right bytes, so a worker that used it would get through.
test "a run goes as far as the calls that work allow" (
  earlier: List<Sending>,
  photo_flaw: Flaw?,
  faults: [Fault?; 3],
  later: List<Sending>,
  write_faults: WriteFaults,
  is_due: Bool,
  skip_list: [Item?; 3],
) {
  skips = skip_list.filter_map(item => item?.file())
  with_services(() => {
    survey: List<Sending> = [
      Sending { item: :header, fault: faults[0] },
      Sending { item: :photo, flaw: photo_flaw, fault: faults[1] },
      Sending { item: :manifest, fault: faults[2] },
    ]
    sent = send_all(earlier + survey + later, is_due)
    if write_faults.manifest is some(fault) {
      Peers.break_calls(:route("PUT /inspections/elm/manifest"), fault.response())
    }

    if write_faults.header is some(fault) { Peers.break_calls(staging(header()), fault.response()) }

    run = run_once("{short_timeout} {skipping(skips)}")
    if expected_status(sent, write_faults, is_due, skips) is some(status) {
      refused = sent.count(sending => {
        status is :staged(_)
          and write_faults.refuses_header()
          and sending.item is :header
          and sending.flaw is none
          and not sending.item.is_piece_named_in(skips)
      })

      expect run.exit_code == min(refused, 1) and Peers.status("elm") == status
      skipped = sent.count(sending => {
        sending.flaw is none
          and sending.item.is_piece_named_in(skips)
          and not (status is :committed(filed) and filed.has(sending.item.file().piece()))
      })

      (kept, reported) = if status is :staged(_) { (skipped + refused, 0) } else { (0, skipped) }
      expect Peers.waiting_count() == kept and run.stdout.count("on the skip list") == reported
    } else {
      expect run.exit_code == 1 and run.stdout == ""
      expect Peers.status("elm") is :staged(_) and Peers.waiting_count() == sent.size
    }
  })
}
