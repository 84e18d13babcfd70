// These tests run the real main while stray files come along with the inspection elm.
import server/scenarios { Peers, checkpoint, run_command }
import ./fakes {
  File, Services, committed, file, header, manifest, photo, reply, staged, with_services,
}
import ./helpers { clean_run, fetch_count, run_once, send, staging }

with scenarios, Peers = Services.new()

const usual_skips = "--skip Thumbs.db --skip .DS_Store"

fn thumbs() -> File { photo("Thumbs.db") }
fn survey() -> List<File> { [header(), photo("a.jpg"), photo("b.jpg")] }
fn m1() -> File { File { ..manifest("elm", survey()), name: "m1" } }

fn holding(name: Str) -> Text { "holding photo {name} of elm: the manifest doesn't list it" }

const waiting_for_b = "waiting for photo b.jpg of elm"
const skipped_thumbs = "ignored photo Thumbs.db of elm: it's on the skip list"

test "a skipped file holds nothing up, and stays in the inbox until the commit" {
  with_services(() => {
    since = checkpoint()
    send([header(), thumbs(), photo("a.jpg"), m1()])
    Peers.break_calls(staging(thumbs()), reply(415))
    expect clean_run(usual_skips) == [waiting_for_b]
    expect Peers.status("elm") == staged([header(), photo("a.jpg")])
    expect Peers.waiting_names() == ["Thumbs.db"]
    expect clean_run(usual_skips) == [] and since.outgoing_calls("POST /uploads/clear").size == 1

    send([photo("b.jpg")])
    expect clean_run(usual_skips) == ["committed elm", skipped_thumbs]
    expect Peers.status("elm") == committed(survey()) and Peers.waiting_count() == 0
    expect fetch_count(since, thumbs()) == 0
  })
}

test "a skipped upload starts the clock, and each gets its line at the discard" {
  with_services(() => {
    for stray in [thumbs(), thumbs(), file("codes", ".DS_Store", "icons")] {
      Peers.upload_unfetchable("elm", stray)
    }

    if each(false, true) { expect clean_run(usual_skips) == [] }
    Peers.pass_time(5h)
    send([header()])
    expect clean_run(usual_skips) == [] and Peers.status("elm") == staged([header()])
    Peers.pass_time(19h - 1us)
    expect clean_run(usual_skips) == []

    Peers.pass_time(1us)
    expect clean_run(usual_skips) == [
      "discarded elm",
      "missing the manifest of elm",
      skipped_thumbs,
      skipped_thumbs,
      "ignored codes .DS_Store of elm: it's on the skip list",
    ]
    expect Peers.status("elm") is :discarded and Peers.waiting_count() == 0
  })
}

test "only a whole, exact name is skipped, and never a manifest" {
  with_services(() => {
    pieces: List<File> = [header(), photo("a.jpg"), photo("thumbs.db"), photo("old/Thumbs.db")]
    send(pieces + [File { ..m1(), name: "Thumbs.db" }])
    expect clean_run("{usual_skips} --skip '*.db'")
      == [waiting_for_b, holding("thumbs.db"), holding("old/Thumbs.db")]
    expect Peers.status("elm") == staged(pieces) and Peers.waiting_count() == 0
  })
}

test "any kind of piece is skipped, however odd its name" {
  stray = file(each("header", "codes", "photo"), each(" ", "a, b", "--once", "*", "café=1"), "junk")
  with_services(() => {
    send([stray, header()])
    expect clean_run("'--skip={stray.name}'") == []
    expect Peers.status("elm") == staged([header()]) and Peers.waiting_names() == [stray.name]
  })
}

test "a damaged or late upload, or a straggler, isn't skipped" {
  ignored = "ignored photo Thumbs.db of elm"
  with_services(() => {
    send([header(), photo("a.jpg")])
    Peers.receive("elm", thumbs(), "torn")
    send([m1()])
    expect clean_run(usual_skips)
      == [waiting_for_b, "{ignored}: it was damaged on its way to the inbox"]
    expect Peers.waiting_count() == 0

    Peers.pass_time(24h)
    send([thumbs()])
    expect clean_run(usual_skips)
      == ["discarded elm", "missing photo b.jpg of elm", "{ignored}: it came after the deadline"]
    expect Peers.waiting_count() == 0

    send([thumbs()])
    expect clean_run(usual_skips) == ["{ignored}: the inspection is already discarded"]
    expect Peers.waiting_count() == 0
  })
}

test "a staged piece and its repeats aren't skipped, but other bytes under its name are" {
  with_services(() => {
    send([header(), thumbs(), photo("a.jpg"), m1()])
    expect clean_run(usual_skips) == [waiting_for_b]
    expect clean_run() == [holding("Thumbs.db")] and Peers.waiting_count() == 0
    expect Peers.status("elm") == staged([header(), thumbs(), photo("a.jpg")])
    if each(false, true) {
      send([thumbs()])
      expect clean_run(usual_skips) == [holding("Thumbs.db")] and Peers.waiting_count() == 0
    }

    var lines: List<Text> = [
      "committed elm",
      "ignored photo Thumbs.db of elm: the manifest doesn't list it",
    ]
    send([thumbs(), photo("b.jpg")])
    if each(false, true) {
      send([file("photo", "Thumbs.db", "other bytes")])
      lines.push(skipped_thumbs)
    }

    expect clean_run(usual_skips) == lines
    expect Peers.status("elm") == committed(survey()) and Peers.waiting_count() == 0
  })
}

test "an empty or missing name is a bad option" {
  with_services(() => {
    since = checkpoint()
    run = run_command(
      each("--once --skip ''", "--once --skip", "--skip --once", "--skip a --skip=")
    )
    expect run.exit_code == 2 and run.stderr.contains("--skip")
    expect since.outgoing_calls("").is_empty()
  })
}

test "--help lists --skip" {
  with_services(() => { expect run_command("--help").stdout.contains("--skip NAME") })
}

// ## A file on the skip list that the manifest lists

fn listing_thumbs() -> File { manifest("elm", survey() + [thumbs()]) }

test "a listed file is skipped until the inspection is whole, and then it's filed" {
  with_services(() => {
    send([header(), thumbs(), photo("a.jpg")])
    if each(false, true) {
      send([m1()])
      expect clean_run(usual_skips) == [waiting_for_b]
    }

    send([listing_thumbs().revised("2")])
    expect clean_run(usual_skips) == ["accepted revision 2 of elm", waiting_for_b]
    expect Peers.waiting_names() == ["Thumbs.db"]

    send([photo("b.jpg")])
    Peers.pass_time(each(0s, 48h))
    expect clean_run(usual_skips) == ["committed elm"]
    expect Peers.status("elm") == committed(survey() + [thumbs()]) and Peers.waiting_count() == 0
  })
}

test "a listed file that's refused holds up only a commit, and the inspection isn't lost" {
  with_services(() => {
    send([header(), thumbs(), photo("a.jpg"), listing_thumbs()])
    Peers.break_calls(staging(thumbs()), reply(415))
    expect clean_run(usual_skips) == [waiting_for_b]
    if each(false, true) {
      send([photo("b.jpg")])
      Peers.pass_time(24h)
      run = run_once(usual_skips)
      expect run.exit_code == 1 and run.stderr.contains("photo Thumbs.db")
      Peers.repair()
      expect clean_run(usual_skips) == ["committed elm"]
    } else {
      Peers.pass_time(24h)
      expect clean_run(usual_skips)
        == ["discarded elm", "missing photo b.jpg of elm", skipped_thumbs]
    }
  })
}
