"""Stand-ins for the inbox and the records service, written from SERVICES.md.

    with Services() as services:
        services.upload("elm", "header", "pipe", b"MH12-MH13")
        subprocess.run(["tmp/main", "--once"], env=services.environment())

They start empty, listen on a free port of the loopback address, and stop when the block ends.
"""
import contextlib
import datetime
import functools
import hashlib
import http.server
import itertools
import json
import os
import threading
import urllib.parse


def piece_of(kind, name, contents):
    return {"kind": kind, "name": name, "sha256": hashlib.sha256(contents).hexdigest()}


def as_set(pieces):
    return {(piece["kind"], piece["name"], piece["sha256"]) for piece in pieces}


def page(ids, query):
    rest = sorted(each for each in ids if each > query["after"])
    return 200, {"inspections": rest[:100], "has_more": len(rest) > 100}


class Inbox:
    def __init__(self):
        self.clock = datetime.datetime(2001, 1, 1, 9)  # This only moves when it's told to.
        self.upload_ids = (f"u{number}" for number in itertools.count())
        self.waiting = {}  # inspection -> upload id -> upload
        self.held = {}  # upload id -> (inspection, bytes)

    def now(self):
        # The worker writes times in this form too, so they sort as text.
        return self.clock.isoformat(timespec="milliseconds") + "Z"

    def receive(self, inspection, piece, contents):
        upload_id = next(self.upload_ids)
        self.held[upload_id] = (inspection, contents)
        self.waiting.setdefault(inspection, {})[upload_id] = {
            "id": upload_id, "piece": piece, "declared_sha256": piece["sha256"], "received_at": self.now(),
        }

    def answer(self, route, query, body):
        match route:
            case ["GET", "clock"]:
                return 200, {"now": self.now()}
            case ["GET", "inspections"]:
                return page((inspection for inspection, uploads in self.waiting.items() if uploads), query)
            case ["GET", "inspections", inspection, "uploads"]:
                return 200, {"as_of": self.now(), "uploads": list(self.waiting.get(inspection, {}).values())}
            case ["GET", "uploads", upload_id] if upload_id in self.held:
                return 200, self.held[upload_id][1]
            case ["POST", "uploads", "clear"]:
                for upload_id in json.loads(body)["uploads"]:
                    if upload_id in self.held:
                        del self.waiting[self.held.pop(upload_id)[0]][upload_id]
                return 204, b""
        return 404, b""


class Records:
    def __init__(self):
        self.by_id = {}
        self.commits = []  # (inspection, the pieces to file, the pieces that were staged)
        self.reversals = []  # inspections that the worker asked to settle both ways
        self.refused_names = set()  # Staging a piece with one of these names gets 415.

    def state(self, inspection):
        return self.by_id.get(inspection, {}).get("state")

    def answer(self, route, query, body):
        method, _, *rest = route
        if not rest:
            still_open = [each for each in self.by_id if self.state(each) == "open"]
            return page((each for each in still_open if self.by_id[each]["deadline"] <= query["due_by"]), query)

        inspection, *action = rest
        if method == "PUT" and not action:
            self.by_id.setdefault(inspection, {"state": "open", "staged": {}, **json.loads(body)})
        if inspection not in self.by_id:
            return 404, b""

        record = self.by_id[inspection]
        match [record["state"], *action]:
            case ["open"]:
                return 200, {**record, "staged": list(record["staged"].values())}
            case [_]:
                return 200, record
            case ["open", "manifest"]:
                given = json.loads(body)
                if given.get("revision", 1) > record.setdefault("manifest", given).get("revision", 1):
                    record["manifest"] = given
                if record["manifest"] != given:
                    return 409, b""
            case ["open", "pieces", _, _] if query["name"] in self.refused_names:
                return 415, b""
            case ["open", "pieces", kind, sha256]:
                piece = piece_of(kind, query["name"], body)
                if piece["sha256"] != sha256:
                    return 422, b""
                record["staged"][kind, query["name"], sha256] = piece
            case ["open", "commit"]:
                self.commits.append((inspection, as_set(json.loads(body)["pieces"]), set(record["staged"])))
                self.by_id[inspection] = {"state": "committed"}
            case ["open", "discard"]:
                self.by_id[inspection] = {"state": "discarded"}
            case ["committed", "commit"] | ["discarded", "discard"]:
                pass
            case ["committed", "discard"] | ["discarded", "commit"]:
                self.reversals.append(inspection)
                return 409, b""
            case _:
                return 409, b""
        return 204, b""


class Network:
    """Decides which calls have a mishap on their way. There are four:

    - "lost": the call takes effect, but gets no reply.
    - "cut short": only half of the reply's body comes. This only happens to a GET.
    - "stalled": the call gets no reply, and only takes effect at `Services.finish_stalled_calls`.
    - "vast": the reply claims to be larger than any memory.
    """

    def __init__(self):
        self.mishap = None
        self.spoiled_kinds = set()  # the kinds of call that have had that mishap
        self.vast_uploads = set()  # the ids of the uploads whose every fetch is "vast"

    def spoil_first_of_each_kind(self, mishap):
        self.mishap, self.spoiled_kinds = mishap, set()

    def mishap_for(self, service, method, path):
        if path[0] == "uploads" and path[1] in self.vast_uploads:
            return "vast"

        # The second part of a path is an id, and those after the third name a piece.
        kind = (service, method, path[0], len(path), *path[2:3])
        if self.mishap is None or kind in self.spoiled_kinds or (self.mishap == "cut short" and method != "GET"):
            return None
        self.spoiled_kinds.add(kind)
        return self.mishap


class Services:
    """Serves both stand-ins for as long as its `with` block lasts."""

    def __init__(self):
        self.inbox, self.records, self.network = Inbox(), Records(), Network()
        self.lock = threading.Lock()
        self.stalled_calls = []

    def __enter__(self):
        self.server = http.server.ThreadingHTTPServer(("127.0.0.1", 0), Handler)
        self.server.services = self
        threading.Thread(target=self.server.serve_forever, args=[0.01], daemon=True).start()
        return self

    def __exit__(self, *_):
        self.server.shutdown()
        self.server.server_close()

    def environment(self):
        """Returns the variables for a worker that's to use these services."""
        root = f"http://127.0.0.1:{self.server.server_port}"
        return {
            **os.environ,
            "INBOX_URL": f"{root}/inbox", "INBOX_TOKEN": "placeholder",
            "RECORDS_URL": f"{root}/records", "RECORDS_TOKEN": "placeholder",
        }

    def upload(self, inspection, kind, name, contents):
        """Puts an intact upload in the inbox, and returns its piece."""
        piece = piece_of(kind, name, contents)
        with self.lock:
            self.inbox.receive(inspection, piece, contents)
        return piece

    def upload_manifest(self, inspection, pieces, name="manifest.json", **fields):
        manifest = json.dumps({"inspection": inspection, **fields, "pieces": pieces})
        self.upload(inspection, "manifest", name, manifest.encode())

    def pass_hours(self, hours):
        with self.lock:
            self.inbox.clock += datetime.timedelta(hours=hours)

    def finish_stalled_calls(self):
        """Lets the stalled calls take effect, newest first."""
        with self.lock:
            while self.stalled_calls:
                self.stalled_calls.pop()()


class Handler(http.server.BaseHTTPRequestHandler):
    protocol_version = "HTTP/1.1"
    disable_nagle_algorithm = True

    def respond(self):
        url = urllib.parse.urlsplit(self.path)
        _, service, *path = url.path.split("/")
        query = dict(urllib.parse.parse_qsl(url.query, keep_blank_values=True))
        size = int(self.headers.get("Content-Length", 0))
        body = self.rfile.read(size)
        if len(body) < size:
            return  # The worker was killed as it sent this.

        services = self.server.services
        asked = services.inbox if service == "inbox" else services.records
        call = functools.partial(asked.answer, [self.command, *path], query, body)
        with services.lock:
            mishap = services.network.mishap_for(service, self.command, path)
            if mishap == "stalled":
                services.stalled_calls.append(call)
            else:
                status, reply = call()
                if isinstance(reply, dict):
                    reply = json.dumps(reply).encode()

        self.close_connection = mishap is not None
        if mishap == "stalled":
            self.rfile.read()  # This returns when the worker gives up and disconnects.
        elif mishap != "lost":
            self.send_response(status)
            self.send_header("Content-Length", str(1 << 45 if mishap == "vast" else len(reply)))
            self.end_headers()
            self.wfile.write(reply[: len(reply) // 2] if mishap == "cut short" else reply)

    do_GET = do_PUT = do_POST = respond

    def handle(self):
        with contextlib.suppress(ConnectionError):  # Killing the worker breaks its connections.
            super().handle()

    def log_message(self, *_):
        pass
