#!/usr/bin/env python3
"""Runs the built worker over real sockets, in scenes that each get new, empty stand-in services.

    test/run.py [SCENE...]

With no names it plays every scene. PROGRAM is the worker, or tmp/main if that isn't set, and SCALE
multiplies the sizes.
"""
import contextlib
import os
import pathlib
import re
import subprocess
import sys
import tempfile
import textwrap
import time

from example import run_example
from stand_ins import Services, as_set, piece_of

PROJECT = pathlib.Path(__file__).resolve().parent.parent
PROGRAM = os.environ.get("PROGRAM", PROJECT / "tmp" / "main")
SCALE = int(os.environ.get("SCALE", "1"))
SCENES = {}

# SERVICES.md has this many kinds of call, and this many of them are GETs.
CALL_KINDS, GET_KINDS = 12, 6


def scene(play):
    SCENES[play.__name__] = play
    return play


def run_once(services, *options, **streams):
    command = [PROGRAM, "--once", *options]
    return subprocess.run(command, env=services.environment(), text=True, timeout=60, **streams)


def printed_by_run(services, *options):
    """Returns the standard output of a run that exits with 0."""
    return run_once(services, *options, stdout=subprocess.PIPE, check=True).stdout


@contextlib.contextmanager
def running_worker(services, *options, stdout=subprocess.DEVNULL, stderr=None):
    """Starts a worker that keeps polling, and kills it if it outlasts the block."""
    command = [PROGRAM, "--poll", "100ms", *options]
    worker = subprocess.Popen(command, env=services.environment(), stdout=stdout, stderr=stderr)
    try:
        yield worker
    finally:
        worker.kill()
        worker.wait()


def wait_until(worker, condition):
    give_up_at = time.monotonic() + 120
    while not condition():
        assert worker.poll() is None and time.monotonic() < give_up_at
        time.sleep(0.005)


def assert_stops_cleanly(worker):
    worker.terminate()
    assert worker.wait(30) == 0


def upload_whole(services, inspection, photos):
    pieces = [services.upload(inspection, "header", "pipe.json", inspection.encode())]
    pieces += [services.upload(inspection, "photo", f"joint {n}.jpg", data) for n, data in enumerate(photos)]
    services.upload_manifest(inspection, pieces)
    return pieces


def assert_finished(services, expected):
    """Checks that the inbox is empty, and just these inspections were committed, with these pieces."""
    records = services.records
    assert not services.inbox.held and not records.reversals, records.reversals
    assert sorted(inspection for inspection, _, _ in records.commits) == sorted(expected)
    for inspection, filed, staged in records.commits:
        assert filed == staged == as_set(expected[inspection]), inspection


@scene
def readme_example(services):
    """The example prints just what README.md shows."""
    run = run_example(services, [PROGRAM, "--once", "--jobs", "1"], capture_output=True)
    assert (run.returncode, run.stderr) == (0, ""), run
    assert "It prints this:\n\n" + textwrap.indent(run.stdout, "    ") + "\n" in (PROJECT / "README.md").read_text()
    assert services.records.state("elm") == "committed" and services.records.state("oak") == "discarded"


@scene
def size_and_a_kill(services):
    """A large photo, a long inspection and many short ones are filed, though the worker is killed."""
    photos = {"a-large": [os.urandom(1 << 20) * 40 * SCALE], "a-long": [b"%d" % n for n in range(2000 * SCALE)]}
    photos.update({f"pipe-{n}": [os.urandom(1000), b""] for n in range(300 * SCALE)})
    expected = {inspection: upload_whole(services, inspection, photos[inspection]) for inspection in photos}
    services.upload("unfinished", "header", "pipe.json", b"{}")

    with running_worker(services) as worker:
        wait_until(worker, lambda: len(services.records.commits) >= 100)
        worker.kill()

    with running_worker(services) as worker:
        wait_until(worker, lambda: not services.inbox.held)
        assert services.records.state("unfinished") == "open"
        services.pass_hours(24)
        wait_until(worker, lambda: services.records.state("unfinished") == "discarded")
        assert_stops_cleanly(worker)

    assert_finished(services, expected)


@scene
def straggler(services):
    """A photo that comes after the discard is reported, and brings nothing back."""
    services.upload("unfinished", "header", "pipe.json", b"{}")
    services.pass_hours(24)
    assert printed_by_run(services) == "discarded unfinished\nmissing the manifest of unfinished\n"

    services.upload("unfinished", "photo", "late.jpg", b"pixels")
    printed = printed_by_run(services)
    assert printed == "ignored photo late.jpg of unfinished: the inspection is already discarded\n", printed
    assert services.records.state("unfinished") == "discarded"
    assert_finished(services, {})


def assert_retries_get_past(services, mishap, kind_count, timeout):
    """The first call of each kind has this mishap, and retries alone have to get each run through."""
    services.network.spoil_first_of_each_kind(mishap)
    options = ["--timeout", timeout, "--attempts", "8"]
    services.upload("partial", "photo", "only.jpg", b"pixels")
    assert printed_by_run(services, *options) == ""

    pieces = upload_whole(services, "whole", [os.urandom(100_000)])
    services.pass_hours(24)
    printed = sorted(printed_by_run(services, *options).splitlines())
    assert printed == ["committed whole", "discarded partial", "missing the manifest of partial"], printed
    assert len(services.network.spoiled_kinds) == kind_count, services.network.spoiled_kinds

    services.finish_stalled_calls()
    assert printed_by_run(services) == ""
    assert services.records.state("whole") == "committed" and services.records.state("partial") == "discarded"
    assert_finished(services, {"whole": pieces})


@scene
def lost_replies(services):
    assert_retries_get_past(services, "lost", CALL_KINDS, timeout="30s")


@scene
def replies_cut_short(services):
    assert_retries_get_past(services, "cut short", GET_KINDS, timeout="30s")


@scene
def stalled_calls(services):
    assert_retries_get_past(services, "stalled", CALL_KINDS, timeout="1s")


@scene
def vast_list(services):
    """A list that claims to be larger than any memory is a failed call like any other."""
    services.network.spoil_first_of_each_kind("vast")
    assert run_once(services).returncode == 1
    assert_finished(services, {})


@scene
def vast_replies(services):
    """Whichever kind of call gets a vast reply, a running worker carries on and finishes its work."""
    services.network.spoil_first_of_each_kind("vast")
    services.upload("partial", "photo", "only.jpg", b"pixels")
    pieces = upload_whole(services, "whole", [b"pixels"])
    with tempfile.TemporaryFile("w+") as log:
        with running_worker(services, stderr=log) as worker:
            wait_until(worker, lambda: not services.inbox.held)
            services.pass_hours(24)
            wait_until(worker, lambda: services.records.state("partial") == "discarded")
            assert_stops_cleanly(worker)

        log.seek(0)
        complaints = [line for line in log if "for later" in line]

    assert len(services.network.spoiled_kinds) == CALL_KINDS, services.network.spoiled_kinds
    assert_finished(services, {"whole": pieces})

    # Even a call that ran out of memory is reported with its service.
    assert complaints and all(re.search("the inbox|the records service", line) for line in complaints), complaints


@scene
def vast_upload_with_a_copy(services):
    """A fetch that runs out of memory is a failed fetch like any other, so a copy stands in for it."""
    upload_whole(services, "twice", [b"pixels"])
    services.network.vast_uploads.update(services.inbox.held)
    pieces = upload_whole(services, "twice", [b"pixels"])
    assert printed_by_run(services) == "committed twice\n"
    assert_finished(services, {"twice": pieces})


@scene
def every_revision(services):
    """All 999 revisions come, and each wants a lost photo until the last drops it."""
    kept = [services.upload("revised", "header", "pipe.json", b"{}")]
    kept += [services.upload("revised", "photo", f"{n}.jpg", b"%d" % n) for n in range(100 * SCALE)]
    for revision in range(1, 1000):
        listed = kept + [piece_of("photo", "lost.jpg", b"")] * (revision < 999)
        services.upload_manifest("revised", listed, f"m{revision}", revision=revision)
        if revision == 500:
            printed = printed_by_run(services)
            assert printed.startswith("accepted revision 500 of revised\nwaiting for photo lost.jpg of revised\n")

    replaced = [f"ignored manifest m{n} of revised: the inspection has another manifest" for n in range(501, 999)]
    assert printed_by_run(services).splitlines() == ["accepted revision 999 of revised", "committed revised", *replaced]
    assert_finished(services, {"revised": kept})


@scene
def many_strays(services):
    """Each photo comes with a stray file that can't be fetched. Those wait in the inbox for the commit."""
    kept = [services.upload("strays", "header", "pipe.json", b"{}")]
    stray_count = 1000 * SCALE
    for n in range(stray_count):
        services.upload("strays", "photo", "Thumbs.db", b"thumb %d" % n)
        kept.append(services.upload("strays", "photo", f"{n}.jpg", b"%d" % n))

    strays = {each["id"] for each in services.inbox.waiting["strays"].values() if each["piece"]["name"] == "Thumbs.db"}
    services.network.vast_uploads.update(strays)
    assert printed_by_run(services, "--skip", "Thumbs.db") == "" and set(services.inbox.held) == strays

    services.upload_manifest("strays", kept)
    skipped = ["ignored photo Thumbs.db of strays: it's on the skip list"] * stray_count
    assert printed_by_run(services, "--skip", "Thumbs.db").splitlines() == ["committed strays", *skipped]
    assert_finished(services, {"strays": kept})


@scene
def many_refusals(services):
    """Each refused photo gets its own line, and keeps neither the header nor the crew waiting."""
    names = [f"{n}.raw" for n in range(1000 * SCALE)]
    services.records.refused_names.update(names)
    refused = [services.upload("refused", "photo", name, name.encode()) for name in names]
    kept = [services.upload("refused", "header", "pipe.json", b"{}")]
    services.upload_manifest("refused", kept + refused + [piece_of("photo", "lost.jpg", b"")], "m1")
    run = run_once(services, capture_output=True)
    assert (run.returncode, run.stdout) == (1, "waiting for photo lost.jpg of refused\n"), run.stdout
    assert re.findall(r"left refused for later: .* photo (\S+):", run.stderr) == names
    assert set(services.records.by_id["refused"]["staged"]) == as_set(kept)
    assert len(services.inbox.held) == len(refused)

    services.upload_manifest("refused", kept, "m2", revision=2)
    assert printed_by_run(services).startswith("accepted revision 2 of refused\ncommitted refused\n")
    assert_finished(services, {"refused": kept})


def full_pipe():
    reader, writer = os.pipe()
    os.set_blocking(writer, False)
    with contextlib.suppress(BlockingIOError):
        while True:
            os.write(writer, b"\n" * 4096)
    os.set_blocking(writer, True)
    return open(reader, "rb"), open(writer, "wb")


@scene
def unread_output(services):
    """A worker that's waiting to print still stops when it's asked to, and the next run clears up."""
    pieces = upload_whole(services, "unread", [b"pixels"])
    reader, writer = full_pipe()
    with reader, writer, running_worker(services, "--grace", "500ms", stdout=writer) as worker:
        wait_until(worker, lambda: services.records.state("unread") == "committed")
        time.sleep(0.5)
        assert_stops_cleanly(worker)

    printed_by_run(services)
    assert_finished(services, {"unread": pieces})


@scene
def lost_output(services):
    """If the reader has gone or the disk is full, nothing is cleared that hasn't been reported."""
    pieces = upload_whole(services, "elm", [b"pixels"])
    assert printed_by_run(services) == "committed elm\n"

    services.upload("elm", "photo", "late.jpg", b"pixels")
    reader, writer = full_pipe()
    reader.close()
    with writer, running_worker(services, stdout=writer) as worker:
        assert worker.wait(30) == 141
    with open("/dev/full", "w") as full_disk:
        assert run_once(services, stdout=full_disk).returncode == 1
    assert "ignored photo late.jpg of elm" in printed_by_run(services)
    assert_finished(services, {"elm": pieces})


def main(names):
    if not SCENES.keys() >= set(names):
        sys.exit(f"The scenes are {', '.join(SCENES)}.")

    for name in names or SCENES:
        print(name, flush=True)
        with Services() as services:
            SCENES[name](services)


if __name__ == "__main__":
    main(sys.argv[1:])
