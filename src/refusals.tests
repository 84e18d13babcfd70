// These tests run the real main while the records service refuses pieces of the inspection elm.
import server/scenarios { FakeResponse, Peers, checkpoint, start_command, wait }
import ./fakes { File, Services, committed, header, manifest, photo, reply, staged, with_services }
import ./helpers {
  clean_run, complaints_in, emptying_run, failing_run, fetching, run_once, send, staging,
}

with scenarios, Peers = Services.new()

const waiting_for_a = "waiting for photo a.jpg of elm"

test "a refused photo doesn't hide what else is wrong, and a correction can drop it" {
  with_services(() => {
    send([header(), photo("big.jpg")])
    Peers.receive("elm", photo("a.jpg"), "torn")
    send([
      photo("b.jpg"),
      manifest("elm", [header(), photo("big.jpg"), photo("a.jpg"), photo("b.jpg")]),
    ])
    Peers.break_calls(staging(photo("big.jpg")), reply(413))
    expect failing_run(["photo big.jpg"])
      == [waiting_for_a, "ignored photo a.jpg of elm: it was damaged on its way to the inbox"]
    expect Peers.status("elm") == staged([header(), photo("b.jpg")])
    expect Peers.waiting_names() == ["big.jpg"]
    expect failing_run(["photo big.jpg"]) == []

    send([manifest("elm", [header(), photo("a.jpg"), photo("b.jpg")]).revised("2")])
    expect failing_run(["photo big.jpg"]) == ["accepted revision 2 of elm", waiting_for_a]

    send([photo("a.jpg")])
    expect clean_run()
      == ["committed elm", "ignored photo big.jpg of elm: the manifest doesn't list it"]
    expect Peers.status("elm") == committed([header(), photo("a.jpg"), photo("b.jpg")])
    expect Peers.waiting_count() == 0
  })
}

test "each refused piece has one line, and keeps its uploads in the inbox until the discard" {
  with_services(() => {
    send([photo("big.jpg"), photo("big.jpg"), photo("odd.jpg"), header()])
    Peers.break_calls(staging(photo("big.jpg")), reply(413))
    Peers.break_calls(staging(photo("odd.jpg")), reply(415))
    expect failing_run(["photo big.jpg", "photo odd.jpg"]) == []
    expect Peers.status("elm") == staged([header()])
    expect Peers.waiting_names() == ["big.jpg", "big.jpg", "odd.jpg"]

    Peers.pass_time(24h)
    expect clean_run() == ["discarded elm", "missing the manifest of elm"]
    expect Peers.waiting_count() == 0
  })
}

test "any 4xx is a refusal but 408, 409 and 429, and no other status is" {
  status = each(each(400..500), 200, 202, 301, 304, 500, 501, 503, 507)
  with_services(() => {
    send([photo("big.jpg"), header()])
    Peers.break_calls(staging(photo("big.jpg")), reply(status))
    expect failing_run(["photo big.jpg"]) == []
    if status is 400..=499 and status is not 408 | 409 | 429 {
      expect Peers.status("elm") == staged([header()]) and Peers.waiting_count() == 1
    } else {
      expect Peers.status("elm") == staged([]) and Peers.waiting_count() == 2
    }
  })
}

test "a refusal is still reported if another call then fails" {
  with_services(() => {
    send([photo("big.jpg"), header()])
    Peers.break_calls(staging(photo("big.jpg")), reply(413))
    Peers.break_calls(each(fetching(header()), :route("POST /uploads/clear")), reply(403))
    expect failing_run(["photo big.jpg", "the inbox"]) == [] and Peers.waiting_count() == 2
  })
}

test "a refusal ends a visit to a whole inspection, which is filed once the piece is taken" {
  with_services(() => {
    send([photo("big.jpg"), manifest("elm", [header(), photo("big.jpg"), photo("a.jpg")])])
    Peers.break_calls(staging(photo("big.jpg")), reply(413))
    expect failing_run(["photo big.jpg"]) == ["waiting for header pipe of elm", waiting_for_a]

    send([header(), photo("a.jpg")])
    Peers.pass_time(24h)
    expect failing_run(["photo big.jpg"]) == [] and Peers.status("elm") == staged([])

    Peers.repair()
    expect clean_run() == ["committed elm"]
  })
}

test "refused and skipped photos wait together, and each has its own ending at the discard" {
  (big, odd) = (photo("big.jpg"), photo("odd.jpg"))
  with_services(() => {
    send([header(), big, odd, photo("Thumbs.db"), manifest("elm", [header(), big, photo("a.jpg")])])
    Peers.break_calls(staging(big), reply(413))
    Peers.break_calls(staging(odd), reply(415))
    expect failing_run(["photo big.jpg", "photo odd.jpg"], "--skip Thumbs.db") == [waiting_for_a]
    expect Peers.status("elm") == staged([header()])
    expect Peers.waiting_names() == ["big.jpg", "odd.jpg", "Thumbs.db"]

    Peers.pass_time(24h)
    expect emptying_run("--skip Thumbs.db") == [
      "discarded elm",
      "missing photo a.jpg of elm",
      "ignored photo odd.jpg of elm: the manifest doesn't list it",
      "ignored photo Thumbs.db of elm: it's on the skip list",
    ]
  })
}

test "a piece is refused if its last try is, and isn't tried after that" {
  big = photo("big.jpg")
  with_services(() => {
    send([big, header()])
    Peers.break_calls(staging(big), reply(503), times: 1)
    Peers.break_calls(staging(big), reply(413))
    expect failing_run(["413"]) == [] and Peers.broken_call_count() == 2
    expect Peers.status("elm") == staged([header()]) and Peers.waiting_names() == ["big.jpg"]
  })
}

test "a maintenance page isn't a refusal, and isn't tried again" {
  big = photo("big.jpg")
  with_services(() => {
    send([big, header()])
    Peers.break_calls(staging(big), FakeResponse { body: "<html>Back soon</html>" })
    expect failing_run(["photo big.jpg"]) == [] and Peers.broken_call_count() == 1
    expect Peers.status("elm") == staged([]) and Peers.waiting_count() == 2
  })
}

test "a running worker complains at each visit, and holds the piece once it's taken" {
  big = photo("big.jpg")
  with_services(() => {
    send([header(), big, manifest("elm", [header(), photo("a.jpg")])])
    Peers.break_calls(staging(big), reply(413))
    since = checkpoint()
    process = start_command("--poll 100ms")
    wait(1s)
    Peers.repair()
    wait(1s)

    // Every visit but the last was refused.
    visit_count = since.outgoing_calls("GET /inspections/elm/uploads").size
    expect visit_count > 2 and complaints_in(process.stderr()).size == visit_count - 1
    expect process.stdout().lines()
      == [waiting_for_a, "holding photo big.jpg of elm: the manifest doesn't list it"]
    expect Peers.status("elm") == staged([header(), big]) and Peers.waiting_count() == 0

    process.signal(:term)
    expect process.wait_for_exit(1s) == 0
  })
}

// ## A twin that has nothing refused

type Shot = a | b | c

fn Shot.file(self) -> File { photo("{@name}.jpg") }

// Each manifest also lists a photo that never comes, so the inspection stays open.
type Sending = intact(Shot) | mislabeled(Shot) | listing(Shot) | correction(Shot)

fn Sending.send_to(self, id: Str) {
  match self {
    :intact(shot) => Peers.upload(id, [shot.file()])
    :mislabeled(shot) =>
      Peers.receive(id, File { ..shot.file(), contents: [0] }, shot.file().contents)
    :listing(shot) => Peers.upload(id, [manifest(id, [header(), shot.file(), photo("lost.jpg")])])
    :correction(shot) =>
      Peers.upload(id, [manifest(id, [header(), shot.file(), photo("lost.jpg")]).revised("2")])
  }
}

fn lines_about(id: Str, printed: Str) -> List<Text> {
  printed.lines().filter(line => line.contains(" of {id}")).map(line => line.replace(id, "ID"))
}

test "whatever is refused, the rest goes as it does with no refusal" (
  rounds: [List<Sending>; 2],
  is_c_refused: Bool,
) {
  refused = Shot.all.filter(shot => shot is :b or (shot is :c and is_c_refused))
  with_services(() => {
    for shot in refused { Peers.break_calls(staging(shot.file()), reply(413)) }
    var sent = List<Sending>()
    for round in rounds {
      for sending in [Sending.intact(:b)] + round {
        for id in ["elm", "oak"] { sending.send_to(id) }
        sent.push(sending)
      }

      run = run_once()
      expect run.exit_code == 1
      expect lines_about("elm", run.stdout) == lines_about("oak", run.stdout).filter(line => {
        not refused.any(shot => line.starts_with("holding photo {shot.name}.jpg"))
      })

      arrived = Shot.all.filter(shot => sent.has(:intact(shot)))
      taken = arrived.filter(shot => not refused.has(shot))
      expect Peers.status("elm") == staged(taken.map(shot => shot.file()))
      expect run.stderr.count("left elm for later") == arrived.size - taken.size
      expect Peers.waiting_count()
        == sent.count(sending => sending is :intact(shot) and refused.has(shot))
    }
  })
}
