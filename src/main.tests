// These tests run the real main against the fake services, on a simulated network.
import server/scenarios { CommandResult, Peers, checkpoint, run_command }
import ./fakes {
  File, Services, codes, committed, file, header, manifest, photo, staged, with_services,
}
import ./helpers { clean_run, run_once, send }

with scenarios, Peers = Services.new()

const one_hour = "--deadline 1h"
const waiting_for_photo = "waiting for photo crack.jpg of elm"

test "an inspection is staged, and committed when its last piece comes" {
  with_services(() => {
    send([photo(), manifest("elm", [header(), codes(), photo()]), header()])
    expect clean_run(one_hour) == ["waiting for codes defects.csv of elm"]
    expect Peers.status("elm") == staged([header(), photo()]) and Peers.waiting_count() == 0

    send([codes()])
    expect clean_run(one_hour) == ["committed elm"]
    expect Peers.status("elm") == committed([header(), codes(), photo()])
    expect Peers.waiting_count() == 0
  })
}

test "pieces may come in any order" (order: [u8; 4]) {
  with_services(() => {
    listed: List<File> = [header(), codes(), photo()]
    var unsent = listed + [manifest("elm", listed)]
    for choice in order {
      sent = unsent.remove(Int(choice) % unsent.size)
      send([sent])
      lacking = unsent.map(piece => "waiting for {piece.kind} {piece.name} of elm")
      expect clean_run(one_hour)
        == if unsent.is_empty() {
          ["committed elm"]
        } else if sent.kind == "manifest" {
          lacking
        } else {
          []
        }
    }

    expect Peers.status("elm") == committed(listed)
  })
}

test "repeated uploads are staged once and committed once" {
  with_services(() => {
    since = checkpoint()
    list = manifest("elm", [header(), photo()])
    send([header(), header(), list, list])
    expect clean_run(one_hour) == [waiting_for_photo]
    send([header(), list, photo()])
    expect clean_run(one_hour) == ["committed elm"]

    send([header(), list, photo()])
    expect clean_run(one_hour) == [
      "ignored header pipe of elm: the inspection is already committed",
      "ignored manifest manifest.json of elm: the inspection is already committed",
      "ignored photo crack.jpg of elm: the inspection is already committed",
    ]
    expect since.outgoing_calls("PUT /inspections/elm/pieces").size == 2
    expect since.outgoing_calls("POST /inspections/elm/commit").size == 1
  })
}

test "an unlisted piece is left out, whether it comes before the manifest or after" {
  with_services(() => {
    send([photo()])
    expect clean_run(one_hour) == []
    send([manifest("elm", [header()]), codes(), header()])
    expect clean_run(one_hour) == [
      "committed elm",
      "ignored photo crack.jpg of elm: the manifest doesn't list it",
      "ignored codes defects.csv of elm: the manifest doesn't list it",
    ]
    expect Peers.status("elm") == committed([header()])
  })
}

test "other bytes under a listed name don't displace the listed ones" {
  with_services(() => {
    send([file("photo", "crack.jpg", "dark"), photo(), file("photo", "crack.jpg", "")])
    expect clean_run(one_hour) == []
    send([manifest("elm", [header(), photo()]), header()])
    _ = clean_run(one_hour)
    expect Peers.status("elm") == committed([header(), photo()])
  })
}

test "a damaged piece has to be uploaded again" {
  with_services(() => {
    send([manifest("elm", [header(), photo()]), header()])
    Peers.receive("elm", photo(), photo().contents[..2])
    expect clean_run(one_hour) == [
      waiting_for_photo,
      "ignored photo crack.jpg of elm: it was damaged on its way to the inbox",
    ]
    send([photo()])
    expect clean_run(one_hour) == ["committed elm"]
  })
}

test "the first manifest that's intact and usable stands" {
  with_services(() => {
    (full, short) = (manifest("elm", [header(), photo()]), manifest("elm", [header()]))
    Peers.receive("elm", full, short.contents)
    send([header(), manifest("oak", [header()])])
    expect clean_run(one_hour) == [
      "ignored manifest manifest.json of elm: it was damaged on its way to the inbox",
      "ignored manifest manifest.json of elm: it isn't a usable manifest",
    ]

    send([manifest("elm", []), full, short])
    expect clean_run(one_hour) == [
      waiting_for_photo,
      "ignored manifest manifest.json of elm: it isn't a usable manifest",
      "ignored manifest manifest.json of elm: the inspection has another manifest",
    ]
    expect Peers.status("elm") == staged([header()])
  })
}

test "a manifest may begin with a byte-order mark" {
  with_services(() => {
    list = manifest("elm", [header(), photo()])
    send([File { ..list, contents: concat(["\u{feff}", list.contents]) }])
    send([header(), photo()])
    Peers.pass_time(each(1h, 0s))
    expect clean_run(one_hour) == ["committed elm"]
  })
}

test "digests may be in capitals" {
  with_services(() => {
    list = manifest("elm", [header().in_capitals(), photo().in_capitals(0x5555_5555_5555_5555)])
    send([header().in_capitals(), photo().in_capitals(), list.in_capitals()])
    Peers.pass_time(24h)
    expect run_once() == CommandResult { stdout: "committed elm\n" }
    expect Peers.status("elm") == committed([header(), photo()]) and Peers.waiting_count() == 0
  })
}

test "any digit of any digest may be a capital" (declared: [u64; 3], listed: [u64; 2]) {
  with_services(() => {
    list = manifest("elm", [header().in_capitals(listed[0]), photo().in_capitals(listed[1])])
    for at, sent in [header(), list, photo()] {
      send([sent.in_capitals(declared[at])])
      expect clean_run(one_hour)
        == if at == 2 { ["committed elm"] } else if at == 1 { [waiting_for_photo] } else { [] }
    }

    expect Peers.status("elm") == committed([header(), photo()])
  })
}

test "a name or an id in capitals is another one" {
  with_services(() => {
    renamed = File { ..photo(), name: "CRACK.jpg" }
    list = each(manifest("elm", [header(), renamed]), manifest("ELM", [header(), photo()]))
    send([header(), photo(), list])
    Peers.pass_time(1h)
    expect clean_run(one_hour)[0] == "discarded elm"
  })
}

test "a digest in capitals doesn't hide damage" {
  with_services(() => {
    send([header()])
    Peers.receive("elm", photo().in_capitals(), "other bytes")
    send([manifest("elm", [header(), photo().in_capitals(each(0, u64.max_value()))])])
    Peers.pass_time(24h)
    expect run_once() == CommandResult {
      stdout: """
        discarded elm
        missing photo crack.jpg of elm
        ignored photo crack.jpg of elm: it was damaged on its way to the inbox

        """,
    }
  })
}

test "a piece may have any name" {
  odd = file("photo", each("", "..", "a/b?c=d&e#f", "50% + café\n"), "pixels")
  with_services(() => {
    send([manifest("elm", [header(), odd]), header(), odd])
    expect clean_run(one_hour) == ["committed elm"]
  })
}

test "an incomplete inspection is discarded at its deadline, and a straggler can't revive it" {
  with_services(() => {
    list = manifest("elm", [header(), photo()])
    send([list, header()])
    Peers.pass_time(1h - 1ms)
    expect clean_run(one_hour) == [waiting_for_photo]

    Peers.pass_time(1ms)
    expect clean_run(one_hour) == ["discarded elm", "missing photo crack.jpg of elm"]

    send([photo()])
    expect clean_run(one_hour)
      == ["ignored photo crack.jpg of elm: the inspection is already discarded"]
    send([list, header(), photo()])
    expect clean_run(one_hour).size == 3
    expect Peers.status("elm") is :discarded and Peers.waiting_count() == 0
  })
}

test "each inspection has 24 hours from its own first upload, even a damaged one" {
  with_services(() => {
    Peers.receive("elm", photo(), each(photo().contents, []))
    Peers.pass_time(1500us)
    Peers.upload("oak", [header()])
    send([header()])
    if each(true, false) { expect run_once().exit_code == 0 }

    Peers.pass_time(24h - 1501us)
    for (step, discarded) in [(0us, 0), (1us, 1), (1499us, 1), (1us, 2)] {
      Peers.pass_time(step)
      expect run_once().exit_code == 0
      expect (Peers.status("elm") is :discarded) == (discarded >= 1)
      expect (Peers.status("oak") is :discarded) == (discarded == 2)
    }
  })
}

test "neither a later upload nor another --deadline moves a deadline" {
  with_services(() => {
    send([header()])
    Peers.pass_time(30m)
    send([codes()])
    expect clean_run(one_hour) == []

    send([photo()])
    expect run_once("--deadline {each("1s", "9h")}") == CommandResult {}
    Peers.pass_time(30m)
    expect clean_run(one_hour) == ["discarded elm", "missing the manifest of elm"]
  })
}

test "a worker that was away for days goes by when the pieces came" {
  with_services(() => {
    for id in ["elm", "oak"] {
      Peers.upload(id, [manifest(id, [header(), photo()]), header()])
    }

    if each(true, false) {
      expect clean_run(one_hour).sorted()
        == [waiting_for_photo, "waiting for photo crack.jpg of oak"]
    }

    Peers.pass_time(1h - 1ms)
    send([photo()])
    Peers.pass_time(1ms)
    Peers.upload("oak", [photo()])
    Peers.pass_time(72h)
    expect clean_run(one_hour).sorted() == [
      "committed elm",
      "discarded oak",
      "ignored photo crack.jpg of oak: it came after the deadline",
      "missing photo crack.jpg of oak",
    ]
  })
}

test "a deadline that's absurdly far off never comes" {
  with_services(() => {
    send([header()])
    Peers.pass_time(72h)
    expect run_once("--deadline {each("1000000h", "100000000h", "300000000h")}") == CommandResult {}
    expect Peers.status("elm") == staged([header()])
  })
}

test "a bad option or setting exits with 2" {
  with_services(() => {
    for arguments in [
      "--deadline 0s", "--attempts 0", "--jobs 0", "INBOX_URL=nowhere", "RECORDS_TOKEN=",
    ] {
      expect run_command(arguments).exit_code == 2
    }
  })
}
