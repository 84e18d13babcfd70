// These tests run the real main while a crew puts the inspection elm right.
import server/scenarios { Peers }
import ./fakes {
  File, Services, committed, file, header, manifest, photo, reply, staged, with_services,
}
import ./helpers {
  complaint_of, emptying_run, failing_run, fetching, run_once, says_all, send, staging,
}

with scenarios, Peers = Services.new()

fn m1() -> File {
  File { ..manifest("elm", [header(), photo("a.jpg"), photo("b.jpg")]), name: "m1" }
}

fn revised(name: Str, revision: Str, photos: [File]) -> File {
  File { ..manifest("elm", [header()] + photos).revised(revision), name }
}

fn expect_left_for_later(phrases: [Str], printed: Str = "") {
  run = run_once()
  expect says_all(complaint_of(run), phrases) and run.stdout == printed
}

fn unlisted(verb: Str, name: Str) -> Text {
  "{verb} photo {name} of elm: the manifest doesn't list it"
}

fn waiting_for(name: Str) -> Text { "waiting for photo {name} of elm" }
fn accepted(revision: Int) -> Text { "accepted revision {revision} of elm" }

fn ignored(name: Str, reason: Str) -> Text { "ignored manifest {name} of elm: {reason}" }

const another = "the inspection has another manifest"
const unusable = "it isn't a usable manifest"
const already_committed = "the inspection is already committed"

// ## Unlisted pieces

test "each unlisted upload is held, and its piece is ignored once when the inspection is settled" {
  is_whole = each(true, false)
  with_services(() => {
    send([header(), photo("a.jpg"), photo("w.jpg")])
    expect emptying_run() == []
    send([m1()])
    expect emptying_run() == [waiting_for("b.jpg")]
    send([photo("x.jpg"), photo("x.jpg")])
    expect emptying_run() == [unlisted("holding", "x.jpg"), unlisted("holding", "x.jpg")]
    expect Peers.status("elm") == staged([header(), photo("a.jpg"), photo("w.jpg"), photo("x.jpg")])

    send([photo("x.jpg"), photo("y.jpg"), photo("y.jpg")])
    if is_whole { send([photo("b.jpg")]) }
    Peers.pass_time(24h)
    ending: List<Text> = if is_whole {
      ["committed elm"]
    } else {
      ["discarded elm", "missing photo b.jpg of elm"]
    }

    expect emptying_run()
      == ending + ["w.jpg", "x.jpg", "y.jpg"].map(name => unlisted("ignored", name))
  })
}

test "an unlisted piece that can't be moved stays in the inbox, but doesn't hold up the end" {
  is_fetch = each(false, true)
  with_services(() => {
    send([header(), photo("a.jpg"), m1(), photo("x.jpg")])
    if is_fetch {
      Peers.break_calls(fetching(photo("x.jpg")), reply(413))
      expect_left_for_later(["photo x.jpg", "413"])
      expect Peers.waiting_count() == 4
    } else {
      Peers.break_calls(staging(photo("x.jpg")), reply(413))
      expect_left_for_later(["photo x.jpg", "413"], printed: "{waiting_for("b.jpg")}\n")
      expect Peers.waiting_names() == ["x.jpg"]
    }

    if each(true, false) {
      send([photo("b.jpg")])
      expect emptying_run() == ["committed elm", unlisted("ignored", "x.jpg")]
      expect Peers.status("elm") == committed([header(), photo("a.jpg"), photo("b.jpg")])
    } else {
      Peers.pass_time(24h)
      expect emptying_run()
        == ["discarded elm", "missing photo b.jpg of elm", unlisted("ignored", "x.jpg")]
    }
  })
}

// ## Order of arrival

test "a correction that comes once the inspection is whole changes nothing, and isn't fetched" {
  m2 = revised("m2", "2", [photo("a.jpg"), photo("c.jpg")])
  with_services(() => {
    send([header(), photo("a.jpg"), m1(), photo("b.jpg"), m2])
    if each(false, true) { Peers.break_calls(fetching(m2), reply(500)) }

    Peers.pass_time(each(24h, 48h))
    expect emptying_run() == ["committed elm", ignored("m2", already_committed)]
    expect Peers.status("elm") == committed([header(), photo("a.jpg"), photo("b.jpg")])
  })
}

test "a copy of the standing manifest holds nothing up" {
  with_services(() => {
    send([header(), photo("a.jpg"), m1()])
    expect emptying_run() == [waiting_for("b.jpg")]
    send([m1(), photo("b.jpg")])
    Peers.break_calls(fetching(m1(), nth: 2), reply(500))
    expect emptying_run() == ["committed elm"]
  })
}

test "repeats of a replaced manifest are reported once, after the correction's line" {
  is_due = each(false, true)
  with_services(() => {
    send([header(), m1()])
    expect emptying_run() == [waiting_for("a.jpg"), waiting_for("b.jpg")]
    send([m1(), revised("m2", "2", [photo("a.jpg")]), m1()])
    repeats: List<Text> = [ignored("m1", another), ignored("m1", another)]
    if is_due {
      Peers.pass_time(24h)
      Peers.break_calls(:route("POST /uploads/clear"), reply(500))
      lines: List<Text> = [accepted(2), "discarded elm", "missing photo a.jpg of elm"]
      expect_left_for_later(["the inbox"], printed: (lines + repeats).join("\n") + "\n")
    } else {
      send([photo("a.jpg"), m1()])
      expect emptying_run()
        == [accepted(2)] + repeats + ["committed elm", ignored("m1", already_committed)]
    }
  })
}

test "a correction waits until the stale repeats have been cleared" {
  early: List<Text> = [accepted(2), ignored("m1", another)]
  with_services(() => {
    send([header(), m1()])
    _ = emptying_run()
    send([m1(), revised("m2", "2", [photo("a.jpg")]), photo("a.jpg")])
    Peers.break_calls(:route("POST /uploads/clear"), reply(500))
    expect failing_run(["the inbox"]) == early
    expect Peers.revision("elm") == 1 and Peers.status("elm") == staged([header()])
    expect Peers.waiting_count() == 3

    Peers.repair()
    expect emptying_run() == early + ["committed elm"]
  })
}

test "a repeat that came after its manifest was replaced needs a copy that can be fetched" {
  with_services(() => {
    send([header(), m1(), revised("m2", "2", [photo("a.jpg")])])
    _ = emptying_run()
    Peers.upload_unfetchable("elm", m1())
    send([photo("a.jpg")])
    expect failing_run(["manifest m1"]) == []

    send([m1()])
    expect emptying_run()
      == ["committed elm", ignored("m1", another), ignored("m1", already_committed)]
    expect Peers.status("elm") == committed([header(), photo("a.jpg")])
  })
}

test "a correction that can't be stored lets no later piece complete the manifest it replaces" {
  with_services(() => {
    send([header(), photo("a.jpg"), m1()])
    expect emptying_run() == [waiting_for("b.jpg")]
    send([revised("m2", "2", [photo("a.jpg"), photo("c.jpg")]), photo("b.jpg")])
    Peers.break_calls(:route("PUT /inspections/elm/manifest"), reply(413))
    for _ in 0..2 {
      expect_left_for_later(["the records service", "manifest", "413"])
    }

    expect Peers.status("elm") == staged([header(), photo("a.jpg")])

    Peers.pass_time(24h)
    expect emptying_run()
      == [accepted(2), "discarded elm", "missing photo c.jpg of elm", unlisted("ignored", "b.jpg")]
    expect Peers.status("elm") is :discarded
  })
}

test "a correction that comes before the last piece replaces the manifest" {
  uploads: List<File> = [
    header(),
    photo("a.jpg"),
    m1(),
    revised("m2", "2", [photo("a.jpg"), photo("c.jpg")]),
    photo("b.jpg"),
  ]
  with_services(() => {
    if each(true, false) {
      send(uploads)
      Peers.pass_time(1h)
      expect emptying_run()
        == [accepted(2), waiting_for("c.jpg"), ignored("m1", another), unlisted("holding", "b.jpg")]
      Peers.pass_time(23h)
    } else {
      for upload in uploads {
        send([upload])
        _ = emptying_run()
      }

      Peers.pass_time(24h)
    }

    expect emptying_run()
      == ["discarded elm", "missing photo c.jpg of elm", unlisted("ignored", "b.jpg")]
    expect Peers.status("elm") is :discarded
  })
}

test "a manifest that can't be fetched may be a correction, so it's waited for past the deadline" {
  with_services(() => {
    send([header(), photo("a.jpg"), m1()])
    expect emptying_run() == [waiting_for("b.jpg")]
    Peers.upload_unfetchable("elm", revised("m2", "2", [photo("a.jpg")]))
    send([photo("b.jpg")])
    Peers.pass_time(24h)
    expect_left_for_later(["the inbox", "manifest"])
    expect Peers.status("elm") == staged([header(), photo("a.jpg")]) and Peers.waiting_count() == 2

    Peers.repair()
    expect emptying_run() == [accepted(2), "committed elm", unlisted("ignored", "b.jpg")]
    expect Peers.status("elm") == committed([header(), photo("a.jpg")])
  })
}

// To a visit, this looks just like a repeat that came before the standing manifest.
test "a correction that can't be fetched isn't passed over for a later repeat" {
  m2 = revised("m2", "2", [photo("a.jpg")])
  with_services(() => {
    send([header(), m2])
    expect emptying_run() == [accepted(2), waiting_for("a.jpg")]
    Peers.upload_unfetchable("elm", revised("m3", "3", [photo("b.jpg")]))
    send([m2, photo("a.jpg"), photo("b.jpg")])
    for elapsed in [0h, 24h] {
      Peers.pass_time(elapsed)
      expect_left_for_later(["the inbox", "manifest m3"])
      expect Peers.status("elm") == staged([header()])
    }

    Peers.repair()
    expect emptying_run().sorted()
      == [accepted(3), "committed elm", ignored("m2", another), unlisted("ignored", "a.jpg")]
    expect Peers.status("elm") == committed([header(), photo("b.jpg")])
  })
}

// ## Revisions

test "a crew is told what's lacking, may ask again, and may drop it" {
  with_services(() => {
    send([header(), photo("a.jpg"), m1()])
    expect emptying_run() == [waiting_for("b.jpg")]
    expect emptying_run() == []
    send([m1(), m1()])
    expect emptying_run() == [waiting_for("b.jpg")]
    send([revised("m2", "2", [photo("a.jpg")])])
    expect emptying_run() == [accepted(2), "committed elm"]
    expect Peers.status("elm") == committed([header(), photo("a.jpg")])
  })
}

test "a retaken photo may come before its correction" {
  retaken = file("photo", "b.jpg", "sharper")
  with_services(() => {
    send([header(), photo("a.jpg"), m1()])
    expect emptying_run() == [waiting_for("b.jpg")]
    send([retaken])
    expect emptying_run() == [unlisted("holding", "b.jpg")]
    send([revised("m2", "2", [retaken])])
    expect emptying_run() == [accepted(2), "committed elm", unlisted("ignored", "a.jpg")]
    expect Peers.status("elm") == committed([header(), retaken])
  })
}

test "only a higher revision that's usable, intact and in time replaces a manifest" {
  with_services(() => {
    send([header(), photo("a.jpg"), revised("m3", "3", [photo("a.jpg"), photo("b.jpg")])])
    expect emptying_run() == [accepted(3), waiting_for("b.jpg")]
    for (name, revision) in [
      ("same", "3"),
      ("lower", "2"),
      ("zero", "0"),
      ("huge", "1000"),
      ("text", `"4"`),
    ] {
      send([revised(name, revision, [photo("a.jpg")])])
    }

    torn = revised("torn", "4", [photo("a.jpg")])
    Peers.receive("elm", File { ..torn, contents: [0] }, torn.contents)
    Peers.pass_time(24h)
    send([revised("late", "5", [photo("a.jpg")])])
    expect emptying_run() == [
      "discarded elm",
      "missing photo b.jpg of elm",
      ignored("same", another),
      ignored("lower", another),
      ignored("zero", unusable),
      ignored("huge", unusable),
      ignored("text", unusable),
      ignored("torn", "it was damaged on its way to the inbox"),
      ignored("late", "it came after the deadline"),
    ]
  })
}

test "a record from before revisions can be corrected, and a dropped piece can be restored" {
  with_services(() => {
    send([header(), photo("a.jpg"), m1()])
    expect emptying_run() == [waiting_for("b.jpg")]
    Peers.forget_revision("elm")
    Peers.pass_time(23h)
    send([revised("m2", "2", [photo("c.jpg")])])
    expect emptying_run() == [accepted(2), waiting_for("c.jpg")]

    if each(true, false) {
      send([revised("m999", "999", [photo("a.jpg")])])
      Peers.pass_time(7h)
      expect emptying_run() == [accepted(999), "committed elm"]
      expect Peers.status("elm") == committed([header(), photo("a.jpg")])
    } else {
      Peers.pass_time(1h)  // The deadline hasn't moved.
      expect emptying_run()
        == ["discarded elm", "missing photo c.jpg of elm", unlisted("ignored", "a.jpg")]
    }
  })
}

// Without the copy, b.jpg would make the inspection whole under m2.
test "a copy that replaces a manifest isn't cleared before its own replacement is stored" {
  m5 = revised("m5", "5", [photo("a.jpg")])
  with_services(() => {
    send([header(), m5])
    expect emptying_run() == [accepted(5), waiting_for("a.jpg")]
    Peers.forget_revision("elm")
    send([
      revised("m2", "2", [photo("b.jpg")]),
      m5,
      photo("b.jpg"),
      revised("m7", "7", [photo("c.jpg")]),
      photo("c.jpg"),
    ])
    Peers.break_calls(:route("PUT /inspections/elm/manifest"), reply(500))
    expect_left_for_later(["the records service", "manifest"])

    Peers.repair()
    expect emptying_run()[0] == accepted(7)
      and Peers.status("elm") == committed([header(), photo("c.jpg")])
  })
}

test "repeats of a correction are accepted once a run, but not if they're damaged or late" {
  m2 = revised("m2", "2", [photo("a.jpg")])
  with_services(() => {
    for _ in 0..2 {
      send([header(), m2, File { ..m2, name: "again" }])
      expect emptying_run() == [accepted(2), waiting_for("a.jpg")]
    }

    Peers.receive("elm", m1(), m2.contents)
    expect emptying_run() == [ignored("m1", "it was damaged on its way to the inbox")]
    if each(true, false) {
      send([photo("a.jpg"), m2])
      expect emptying_run() == [accepted(2), "committed elm"]
    } else {
      Peers.pass_time(24h)
      send([m2])
      expect emptying_run() == [
        "discarded elm",
        "missing photo a.jpg of elm",
        ignored("m2", "it came after the deadline"),
      ]
    }
  })
}

test "zeros after a revision's point don't lose the survey" {
  (revision, lines) = each(
    ("1.00", "committed elm"),
    ("1.000000", "committed elm"),
    ("999.00", "{accepted(999)}\ncommitted elm"[..]),
  )
  with_services(() => {
    send([header(), photo("a.jpg"), revised("m1", revision, [photo("a.jpg")])])
    Peers.pass_time(24h)
    expect emptying_run().join("\n") == lines
    expect Peers.status("elm") == committed([header(), photo("a.jpg")])
  })
}

test "a revision with a point still has to be whole and in range" {
  revision = each("1.01", "0.00", "1000.00", "1e0", "2.000000000000000000001")
  with_services(() => {
    send([header(), photo("a.jpg"), revised("m1", revision, [photo("a.jpg")])])
    Peers.pass_time(24h)
    expect emptying_run()
      == ["discarded elm", "missing the manifest of elm", ignored("m1", unusable)]
  })
}

test "a correction may have zeros after its revision's point" {
  with_services(() => {
    send([header(), File { ..manifest("elm", [header(), photo("a.jpg")]), name: "m1" }])
    send([revised("m2", "2.00", [photo("b.jpg")]), photo("a.jpg"), photo("b.jpg")])
    expect emptying_run()
      == [accepted(2), "committed elm", unlisted("ignored", "a.jpg"), ignored("m1", another)]
    expect Peers.status("elm") == committed([header(), photo("b.jpg")])
  })
}

// ## How a manifest is written

// A manifest of the header and a.jpg, with these fields ahead of its own.
fn beginning_with(fields: Str) -> File {
  plain = manifest("elm", [header(), photo("a.jpg")])
  File { ..plain, name: "m", contents: concat([`{`, fields, ", ", plain.contents[1..]]) }
}

fn in_utf16() -> File {
  sent = beginning_with(`"revision": 1`)
  File { ..sent, contents: concat([[0xff, 0xfe], sent.contents.flat_map(byte => [byte, 0])]) }
}

fn with_half_surrogates() -> File {
  sent = manifest("elm", [header(), photo("a.jpg"), photo("ONE.jpg"), photo("TWO.jpg")])
  contents = sent.contents.replace("ONE", `\udce4`).replace("TWO", `\udcf6`)
  File { ..sent, name: "m", contents }
}

test "a field or a name that's given twice, NaN or UTF-16 makes a manifest unusable" {
  sent = each(
    beginning_with(`"inspection": "elm"`),
    beginning_with(`"revision": 1, "revision": 1`),
    beginning_with(`"depth": NaN`),
    in_utf16(),
    with_half_surrogates(),
  )
  with_services(() => {
    send([header(), photo("a.jpg"), sent])
    Peers.pass_time(24h)
    expect emptying_run()
      == ["discarded elm", "missing the manifest of elm", ignored("m", unusable)]
  })
}

test "a field that isn't the manifest's own may be given twice" {
  with_services(() => {
    send([header(), photo("a.jpg"), beginning_with(`"depth": 1, "depth": 2`)])
    Peers.pass_time(24h)
    expect emptying_run() == ["committed elm"]
  })
}
