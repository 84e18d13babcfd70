#!/usr/bin/env python3
# Runs the built worker, $PROGRAM, over real sockets, with a large photo, a long inspection and many
# short ones. It's killed partway, started again, and stopped by SIGTERM. SCALE multiplies the sizes.
# Then each kind of call has its reply lost or cut short, or stalls and takes effect much later.
# Last, it has to outlast replies that claim a vast size, follow a manifest through every revision,
# skip many stray files, get past many refused ones, and stop while its output is unread.
import contextlib
import functools
import hashlib
import http.server
import itertools
import json
import os
import re
import subprocess
import tempfile
import threading
import time
import urllib.parse

SCALE = int(os.environ.get("SCALE", "1"))
lock = threading.Lock()
now = "2001-01-01T09:00:00.000Z"  # The worker writes times in this form too, so they sort as text.
upload_ids = itertools.count()
waiting = {}  # inspection -> upload id -> upload
held = {}  # upload id -> (inspection, bytes)
records = {}
commits = []  # (inspection, the pieces to file, the pieces that were staged)
reversals = []  # inspections that the worker asked to settle both ways
fault = None  # what goes wrong with the first call of each kind
faulted = set()  # the kinds of call that have had it
overstated = set()  # the uploads whose every fetch claims a vast size
stalled = []  # the calls that haven't taken effect yet


def piece_of(kind, name, contents):
    return {"kind": kind, "name": name, "sha256": hashlib.sha256(contents).hexdigest()}


def as_set(pieces):
    return {(piece["kind"], piece["name"], piece["sha256"]) for piece in pieces}


def upload(inspection, kind, name, contents):
    upload_id, piece = f"u{next(upload_ids)}", piece_of(kind, name, contents)
    with lock:
        held[upload_id] = (inspection, contents)
        waiting.setdefault(inspection, {})[upload_id] = {
            "id": upload_id, "piece": piece, "declared_sha256": piece["sha256"], "received_at": now,
        }
    return piece


def upload_whole(inspection, photos):
    pieces = [upload(inspection, "header", "pipe.json", inspection.encode())]
    pieces += [upload(inspection, "photo", f"joint {n}.jpg", data) for n, data in enumerate(photos)]
    manifest = json.dumps({"inspection": inspection, "pieces": pieces})
    upload(inspection, "manifest", "manifest.json", manifest.encode())
    return as_set(pieces)


def page(ids, query):
    rest = sorted(each for each in ids if each > query["after"])
    return 200, {"inspections": rest[:100], "has_more": len(rest) > 100}


def answer_inbox(route, query, body):
    match route:
        case ["GET", "clock"]:
            return 200, {"now": now}
        case ["GET", "inspections"]:
            return page((inspection for inspection in waiting if waiting[inspection]), query)
        case ["GET", "inspections", inspection, "uploads"]:
            return 200, {"as_of": now, "uploads": list(waiting[inspection].values())}
        case ["GET", "uploads", upload_id] if upload_id in held:
            return 200, held[upload_id][1]
        case ["POST", "uploads", "clear"]:
            for upload_id in json.loads(body)["uploads"]:
                if upload_id in held:
                    del waiting[held.pop(upload_id)[0]][upload_id]
            return 204, b""
    return 404, b""


def answer_records(route, query, body):
    method, _, *rest = route
    if not rest:
        still_open = [each for each in records if records[each]["state"] == "open"]
        return page((each for each in still_open if records[each]["deadline"] <= query["due_by"]), query)

    inspection, *action = rest
    if method == "PUT" and not action:
        records.setdefault(inspection, {"state": "open", "staged": {}, **json.loads(body)})
    record = records[inspection]
    match [record["state"], *action]:
        case ["open"]:
            return 200, {**record, "staged": list(record["staged"].values())}
        case [_]:
            return 200, record
        case ["open", "manifest"]:
            given = json.loads(body)
            if given.get("revision", 1) > record.setdefault("manifest", given).get("revision", 1):
                record["manifest"] = given
            if record["manifest"] != given:
                return 409, b""
        case ["open", "pieces", _, _] if query["name"].endswith(".raw"):
            return 415, b""
        case ["open", "pieces", kind, sha256]:
            piece = piece_of(kind, query["name"], body)
            if piece["sha256"] != sha256:
                return 422, b""
            record["staged"][kind, query["name"], sha256] = piece
        case ["open", "commit"]:
            commits.append((inspection, as_set(json.loads(body)["pieces"]), set(record["staged"])))
            records[inspection] = {"state": "committed"}
        case ["open", "discard"]:
            records[inspection] = {"state": "discarded"}
        case ["committed", "commit"] | ["discarded", "discard"]:
            pass
        case ["committed", "discard"] | ["discarded", "commit"]:
            reversals.append(inspection)
            return 409, b""
        case _:
            return 409, b""
    return 204, b""


def fault_for(service, method, path):
    if path[0] == "uploads" and path[1] in overstated:
        return "vast"

    # The second part of a path is an id, and those after the third name a piece.
    kind = (service, method, path[0], len(path), *path[2:3])
    if fault is None or kind in faulted or (fault == "cut short" and method != "GET"):
        return None
    faulted.add(kind)
    return fault


class Services(http.server.BaseHTTPRequestHandler):
    protocol_version = "HTTP/1.1"
    disable_nagle_algorithm = True

    def respond(self):
        url = urllib.parse.urlsplit(self.path)
        _, service, *path = url.path.split("/")
        query = dict(urllib.parse.parse_qsl(url.query, keep_blank_values=True))
        size = int(self.headers.get("Content-Length", 0))
        body = self.rfile.read(size)
        if len(body) < size:
            return  # The worker was killed as it sent this.

        answer = answer_inbox if service == "inbox" else answer_records
        call = functools.partial(answer, [self.command, *path], query, body)
        with lock:
            mishap = fault_for(service, self.command, path)
            if mishap == "stalled":
                stalled.append(call)
            else:
                status, reply = call()
                if isinstance(reply, dict):
                    reply = json.dumps(reply).encode()

        self.close_connection = mishap is not None
        if mishap == "stalled":
            self.rfile.read()  # This returns when the worker gives up and disconnects.
        elif mishap != "lost":
            self.send_response(status)
            self.send_header("Content-Length", str(1 << 45 if mishap == "vast" else len(reply)))
            self.end_headers()
            self.wfile.write(reply[: len(reply) // 2] if mishap == "cut short" else reply)

    do_GET = do_PUT = do_POST = respond

    def handle(self):
        with contextlib.suppress(ConnectionError):  # Killing the worker breaks its connections.
            super().handle()

    def log_message(self, *_):
        pass


def wait_until(condition):
    give_up_at = time.monotonic() + 120
    while not condition():
        assert worker.poll() is None and time.monotonic() < give_up_at
        time.sleep(0.005)


def run_once(*options):
    return subprocess.check_output([os.environ["PROGRAM"], "--once", *options], text=True, timeout=60)


def full_pipe():
    reader, writer = os.pipe()
    os.set_blocking(writer, False)
    with contextlib.suppress(BlockingIOError):
        while True:
            os.write(writer, b"\n" * 4096)
    os.set_blocking(writer, True)
    return reader, writer


photos = {"a-large": [os.urandom(1 << 20) * 40 * SCALE], "a-long": [b"%d" % n for n in range(2000 * SCALE)]}
photos.update({f"pipe-{n}": [os.urandom(1000), b""] for n in range(300 * SCALE)})
expected = {inspection: upload_whole(inspection, photos[inspection]) for inspection in photos}
upload("unfinished", "header", "pipe.json", b"{}")

server = http.server.ThreadingHTTPServer(("127.0.0.1", int(os.environ["PORT"])), Services)
threading.Thread(target=server.serve_forever, daemon=True).start()
for name in ["inbox", "records"]:
    os.environ[f"{name.upper()}_URL"] = f"http://127.0.0.1:{server.server_port}/{name}"
    os.environ[f"{name.upper()}_TOKEN"] = "placeholder"

command = [os.environ["PROGRAM"], "--poll", "100ms"]
worker = subprocess.Popen(command, stdout=subprocess.DEVNULL)
try:
    wait_until(lambda: len(commits) >= 100)
    worker.kill()
    worker.wait()

    worker = subprocess.Popen(command, stdout=subprocess.DEVNULL)
    wait_until(lambda: not held)
    assert records["unfinished"]["state"] == "open"
    now = "2001-01-02T09:00:00.000Z"
    wait_until(lambda: records["unfinished"] == {"state": "discarded"})
    worker.terminate()
    assert worker.wait(30) == 0
finally:
    worker.kill()

upload("unfinished", "photo", "late.jpg", b"pixels")
printed = run_once()
assert printed == "ignored photo late.jpg of unfinished: the inspection is already discarded\n", printed
assert not held and records["unfinished"] == {"state": "discarded"}

# Retries alone have to get each run through. SERVICES.md has 12 kinds of call, and 6 are GETs.
for day, fault, kind_count in [(3, "lost", 12), (4, "cut short", 6), (5, "stalled", 12)]:
    faulted.clear()
    options = ["--timeout", "1s" if fault == "stalled" else "30s", "--attempts", "8"]
    whole, partial = f"whole-{day}", f"partial-{day}"
    upload(partial, "photo", "only.jpg", b"pixels")
    assert run_once(*options) == ""

    expected[whole] = upload_whole(whole, [os.urandom(100_000)])
    now = f"2001-01-{day:02}T09:00:00.000Z"
    printed = sorted(run_once(*options).splitlines())
    assert printed == [f"committed {whole}", f"discarded {partial}", f"missing the manifest of {partial}"], printed
    assert len(faulted) == kind_count, faulted

    with lock:
        while stalled:
            stalled.pop()()
    assert run_once() == "" and not held
    assert records[whole] == {"state": "committed"} and records[partial] == {"state": "discarded"}

# A list that claims to be larger than any memory is a failed call like any other.
fault = "vast"
faulted.clear()
assert subprocess.run([*command, "--once"], timeout=60).returncode == 1

# Whichever kind of call gets such a reply, a running worker carries on and finishes its work.
faulted.clear()
upload("partial-vast", "photo", "only.jpg", b"pixels")
expected["whole-vast"] = upload_whole("whole-vast", [b"pixels"])
log = tempfile.TemporaryFile("w+")
worker = subprocess.Popen(command, stdout=subprocess.DEVNULL, stderr=log)
try:
    wait_until(lambda: not held)
    now = "2001-01-06T09:00:00.000Z"
    wait_until(lambda: records["partial-vast"] == {"state": "discarded"})
    worker.terminate()
    assert worker.wait(30) == 0
finally:
    worker.kill()

assert len(faulted) == 12, faulted
fault = None

# Even a call that ran out of memory is reported with its service.
log.seek(0)
complaints = [line for line in log if "for later" in line]
assert complaints and all(re.search("the inbox|the records service", line) for line in complaints), complaints

# A fetch that runs out of memory is a failed fetch like any other, so a copy stands in for it.
upload_whole("twice", [b"pixels"])
overstated.update(waiting["twice"])
expected["twice"] = upload_whole("twice", [b"pixels"])
assert run_once() == "committed twice\n" and not held

# All 999 revisions come, and each wants a lost photo until the last drops it.
kept = [upload("revised", "header", "pipe.json", b"{}")]
kept += [upload("revised", "photo", f"{n}.jpg", b"%d" % n) for n in range(100 * SCALE)]
for revision in range(1, 1000):
    listed = kept + [piece_of("photo", "lost.jpg", b"")] * (revision < 999)
    manifest = json.dumps({"inspection": "revised", "revision": revision, "pieces": listed})
    upload("revised", "manifest", f"m{revision}", manifest.encode())
    if revision == 500:
        assert run_once().startswith("accepted revision 500 of revised\nwaiting for photo lost.jpg of revised\n")

expected["revised"] = as_set(kept)
replaced = [f"ignored manifest m{n} of revised: the inspection has another manifest" for n in range(501, 999)]
assert run_once().splitlines() == ["accepted revision 999 of revised", "committed revised", *replaced] and not held

# Each photo comes with a stray file that can't be fetched. Those wait in the inbox for the commit.
kept = [upload("strays", "header", "pipe.json", b"{}")]
stray_count = 1000 * SCALE
for n in range(stray_count):
    upload("strays", "photo", "Thumbs.db", b"thumb %d" % n)
    kept.append(upload("strays", "photo", f"{n}.jpg", b"%d" % n))

strays = {each["id"] for each in waiting["strays"].values() if each["piece"]["name"] == "Thumbs.db"}
overstated.update(strays)
assert run_once("--skip", "Thumbs.db") == "" and set(held) == strays

expected["strays"] = as_set(kept)
upload("strays", "manifest", "manifest.json", json.dumps({"inspection": "strays", "pieces": kept}).encode())
skipped = ["ignored photo Thumbs.db of strays: it's on the skip list"] * stray_count
assert run_once("--skip", "Thumbs.db").splitlines() == ["committed strays", *skipped] and not held

# Each refused photo gets its own line, and keeps neither the header nor the crew waiting.
refused = [upload("refused", "photo", f"{n}.raw", b"%d" % n) for n in range(1000 * SCALE)]
kept = [upload("refused", "header", "pipe.json", b"{}")]
listed = kept + refused + [piece_of("photo", "lost.jpg", b"")]
upload("refused", "manifest", "m1", json.dumps({"inspection": "refused", "pieces": listed}).encode())
run = subprocess.run([*command, "--once"], capture_output=True, text=True, timeout=60)
assert (run.returncode, run.stdout) == (1, "waiting for photo lost.jpg of refused\n"), run.stdout
assert re.findall(r"left refused for later: .* photo (\S+):", run.stderr) == [each["name"] for each in refused]
assert set(records["refused"]["staged"]) == as_set(kept) and len(held) == len(refused)

expected["refused"] = as_set(kept)
upload("refused", "manifest", "m2", json.dumps({"inspection": "refused", "revision": 2, "pieces": kept}).encode())
assert run_once().startswith("accepted revision 2 of refused\ncommitted refused\n") and not held

# A worker that's waiting to print still stops when it's asked to, and the next run clears up.
reader, writer = full_pipe()
expected["unread"] = upload_whole("unread", [b"pixels"])
worker = subprocess.Popen([*command, "--grace", "500ms"], stdout=writer)
try:
    wait_until(lambda: records.get("unread") == {"state": "committed"})
    time.sleep(0.5)
    worker.terminate()
    assert worker.wait(30) == 0
finally:
    worker.kill()

# If the reader has gone or the disk is full, nothing is cleared that hasn't been reported.
upload("unread", "photo", "late.jpg", b"pixels")
os.close(reader)
assert subprocess.run(command, stdout=writer, timeout=30).returncode == 141
with open("/dev/full", "w") as full_disk:
    assert subprocess.run([*command, "--once"], stdout=full_disk, timeout=30).returncode == 1
assert "ignored photo late.jpg of unread" in run_once() and not held

assert not reversals, reversals
assert sorted(inspection for inspection, _, _ in commits) == sorted(expected)
for inspection, filed, staged in commits:
    assert filed == staged == expected[inspection], inspection
