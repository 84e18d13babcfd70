// The two services, which work until a test breaks some of their calls. They're written from
// SERVICES.md, and share no code with the worker. Each `expect` is something that the worker must
// never ask for, even where a real service would refuse it.
import codec
import json { Json }
import sha256
import time
import server/scenarios { FakeResponse, PeerRequest, Peers, peer_address }
import ./main

pub data Piece is Json { kind: Text, name: Text, sha256: Text }

// Something that a crew uploads. `capitals` has a bit for each digit of its digest, which says
// whether the crew writes that digit as a capital.
pub data File { kind: Text, name: Text, contents: List<u8>, capitals: u64 = 0 }

pub fn file(kind: Str, name: Str, contents: [u8]) -> File { File { kind, name, contents } }

pub fn File.piece(self) -> Piece {
  Piece { kind: @kind, name: @name, sha256: digest(@contents) }
}

pub fn File.in_capitals(self, capitals: u64 = u64.max_value()) -> File { File { ..self, capitals } }

fn File.written_digest(self) -> Text {
  var written = ""
  for at, digit in digest(@contents).bytes {
    written.push(if ((@capitals >> at) & 1) == 1 { digit.upper_ascii() } else { digit })
  }

  written
}

pub fn header() -> File { file("header", "pipe", `{"pipe": "MH12-MH13"}`) }
pub fn codes() -> File { file("codes", "defects.csv", "4.2,crack") }

// Each name has its own bytes, which aren't text.
pub fn photo(name: Str = "crack.jpg") -> File {
  file("photo", name, concat([[0xff, 0xd8, 0x00, 0xfe], name]))
}

pub fn manifest(inspection: Str, files: [File]) -> File {
  pieces = files.map(listed => Piece { ..listed.piece(), sha256: listed.written_digest() })
  text = json.object().put("inspection", inspection).put("pieces", pieces).finish()
  file("manifest", "manifest.json", text)
}

// This manifest with a revision, which is given as JSON.
pub fn File.revised(self, revision: Str) -> File {
  File { ..self, contents: concat([`{"revision": `, revision, ", ", @contents[1..]]) }
}

// The options that put these files' names on the skip list.
pub fn skipping(files: [File]) -> Text { files.map(sent => "--skip {sent.name}").join(" ") }

fn digest(contents: [u8]) -> Text { codec.hex(sha256.sha256(contents)) }

data Upload is Json { id: Text, piece: Piece, declared_sha256: Text, received_at: Moment }
data Held { inspection: Text, upload: Upload, contents: List<u8> }
data Manifest is Json { sha256: Text, revision: Int?, pieces: Set<Piece> }

fn Manifest.outranks(self, stored: Manifest?) -> Bool {
  other = stored else return true
  (@revision else 1) > (other.revision else 1)
}

data Draft { deadline: Moment, manifest: Manifest?, staged: Set<Piece> }
type Record = open(Draft) | committed | discarded
Record is Json { tag = :member("state") }

// The calls by which the worker looks for work.
pub type Lookup = first_waiting_page | later_waiting_page | clock | first_due_page | later_due_page

// Some of the calls that the worker makes.
pub type Calls =
  | route(Text)      // those with this method and path, as in "POST /uploads/clear"
  | lookup(Lookup)   // those that look for work in this way
  | record_of(Text)  // those to the records service about this inspection
  | writes_to(Text)  // those that would change this inspection, in either service

data Breakage { calls: Calls, response: FakeResponse, after: Int, times: Int?, seen: Int = 0 }

// The inbox's clock is decades off the worker's, and only moves when a test moves it.
pub shared type Services {
  now: Moment = Moment.epoch(),
  received: List<(Text, Piece)> = [],
  held: List<Held> = [],
  records: Map<Text, Record> = Map(),
  filed: Map<Text, Set<Piece>> = Map(),
  breakages: List<Breakage> = [],
  broken_call_count: Int = 0,
}

pub fn Services.new() -> Services { Services {} }

// Runs a scene in which the worker can reach both services.
pub fn with_services(scene: fn()) {
  settings: [Str] = [
    "INBOX_URL={peer_address("inbox")}",
    "INBOX_TOKEN=inbox-token",
    "RECORDS_URL={peer_address("records")}",
    "RECORDS_TOKEN=records-token",
  ]
  scenarios.run(main.main, autostart: false, settings: settings, scene)
}

// ## What tests do and see

pub fn Services.upload(edit self, inspection: Str, files: [File]) {
  for sent in files { @receive(inspection, sent, sent.contents) }
}

// Takes an upload of `sent`, of which `contents` is what got through.
pub fn Services.receive(edit self, inspection: Str, sent: File, contents: [u8]) {
  piece = File { ..sent, contents }.piece()
  @received.push((inspection, piece))
  upload = Upload {
    id: upload_id(@received.size),
    piece,
    declared_sha256: sent.written_digest(),
    received_at: @now,
  }

  @held.push(Held { inspection, upload, contents })
}

fn upload_id(number: Int) -> Text { "u{number}" }

// Returns the ids of this file's uploads so far, oldest first, even those that have been cleared.
pub fn Services.upload_ids(self, inspection: Str, sent: File) -> List<Text> {
  piece = sent.piece()
  var ids = List<Text>()
  for at, (to, received) in @received {
    if to == inspection and received == piece { ids.push(upload_id(at + 1)) }
  }

  ids
}

// Until `repair`, every fetch of this one upload gets 500.
pub fn Services.upload_unfetchable(edit self, inspection: Str, sent: File) {
  @upload(inspection, [sent])
  @break_calls(:route("GET /uploads/{upload_id(@received.size)}"), reply(500))
}

pub fn Services.pass_time(edit self, elapsed: Duration) { @now += elapsed }

// Until `repair`, these calls get this response and have no effect. The first `after` of them are
// let through, and `times` limits how many are broken. If several breakages fit, the oldest
// applies.
pub fn Services.break_calls(
  edit self,
  take calls: Calls,
  take response: FakeResponse,
  after: Int = 0,
  times: Int? = none,
) {
  @breakages.push(Breakage { calls, response, after, times })
}

// Undoes every `break_calls`, or just those that were given `only`.
pub fn Services.repair(edit self, only: Calls? = none) {
  @breakages.retain(breakage => only is some(calls) and breakage.calls != calls)
}

pub fn Services.broken_call_count(self) -> Int { @broken_call_count }

pub fn reply(status: Int) -> FakeResponse { FakeResponse { status } }

// A response that comes after any timeout.
pub fn stall() -> FakeResponse { FakeResponse { status: 504, delay_ms: 60_000 } }

pub fn Services.waiting_count_of(self, inspection: Str) -> Int {
  @held.count(held => held.inspection == inspection)
}

pub fn Services.waiting_count(self) -> Int { @held.size }
pub fn Services.waiting_names(self) -> List<Text> { @held.map(held => held.upload.piece.name) }

// Makes the record look as a worker that knew nothing of revisions would have left it.
pub fn Services.forget_revision(edit self, id: Str) {
  if edit @records[id] is :open(draft) {
    if edit draft.manifest is some(stored) { stored.revision = none }
  }
}

pub fn Services.has_manifest(self, id: Str) -> Bool {
  @records[id] is :open(draft) and draft.manifest is not none
}

// Returns the revision of the manifest that an open record has.
pub fn Services.revision(self, id: Str) -> Int? {
  :open(draft) = @records[id] else return none
  draft.manifest?.revision
}

pub type Status = unknown | staged(Set<Piece>) | committed(Set<Piece>) | discarded

pub fn staged(files: [File]) -> Status { :staged(Set.of(files.map(sent => sent.piece()))) }
pub fn committed(files: [File]) -> Status { :committed(Set.of(files.map(sent => sent.piece()))) }

pub fn Services.status(self, id: Str) -> Status {
  record = @records.get(id) else return :unknown
  match record {
    :open(draft) => :staged(draft.staged)
    :committed => :committed(@filed[id])
    :discarded => :discarded
  }
}

// ## What the worker calls

pub Services is Peers {
  fn respond(edit self, request: PeerRequest) -> FakeResponse {
    if request.header("authorization") != "Bearer {request.peer}-token" { return reply(401) }
    if @broken_response(request) is some(response) {
      @broken_call_count += 1
      return response
    }

    (if request.peer == "inbox" {
      @answer_inbox(request)
    } else {
      @answer_records(request)
    }) catch e {
      panic("the worker sent a malformed body: {e}")
    }
  }
}

fn Services.broken_response(edit self, request: PeerRequest) -> FakeResponse? {
  kinds = @kinds_of(request)
  for edit breakage in @breakages {
    if not kinds.has(breakage.calls) { continue }

    breakage.seen += 1
    is_used_up = breakage.times is some(times) and breakage.seen > breakage.after + times
    if breakage.seen > breakage.after and not is_used_up { return breakage.response }
  }

  none
}

// Returns each way in which a test can name this call.
fn Services.kinds_of(self, request: PeerRequest) -> List<Calls> {
  var kinds: List<Calls> = [:route("{request.route[0]} /{request.route[1..].join("/")}")]
  if lookup_of(request) is some(lookup) { kinds.push(:lookup(lookup)) }
  if @written_by(request) is some(id) { kinds.push(:writes_to(id)) }
  if request.peer == "records" and request.route is [_, "inspections", id, ..] {
    kinds.push(:record_of(id))
  }

  kinds
}

fn lookup_of(request: PeerRequest) -> Lookup? {
  if request.route is ["GET", "clock"] { return :clock }
  if request.route is not ["GET", "inspections"] { return none }

  is_first = request.query["after"] == ""
  if request.peer == "inbox" {
    if is_first { :first_waiting_page } else { :later_waiting_page }
  } else {
    if is_first { :first_due_page } else { :later_due_page }
  }
}

// Returns the inspection that this call would change.
fn Services.written_by(self, request: PeerRequest) -> Text? {
  match request.route {
    ["PUT" | "POST", "inspections", id, ..] => id
    ["POST", "uploads", "clear"] =>
      @held.first_where(held => request.body.contains("\"{held.upload.id}\""))?.inspection
    else => none
  }
}

// Pages are short, so that tests need several.
fn page(ids: [Text], request: PeerRequest) -> FakeResponse {
  rest = Set.of(ids).keys().filter(id => id > request.query["after"]).sorted()
  shown: List<Text> = copy rest.first_items(2)
  FakeResponse {
    body: json.object().put("inspections", shown).put("has_more", rest.size > 2).finish(),
  }
}

fn Services.answer_inbox(edit self, request: PeerRequest) -> FakeResponse fails json.Error {
  match request.route {
    ["GET", "clock"] => FakeResponse { body: json.object().put("now", @now).finish() }
    ["GET", "inspections"] => page(@held.map(held => held.inspection), request)
    ["GET", "inspections", id, "uploads"] => {
      uploads = @held.filter(held => held.inspection == id).map(held => held.upload)
      FakeResponse { body: json.object().put("as_of", @now).put("uploads", uploads).finish() }
    }
    ["GET", "uploads", id] => {
      found = @held.first_where(held => held.upload.id == id) else return reply(404)
      FakeResponse { binary_body: found.contents }
    }
    ["POST", "uploads", "clear"] => {
      ids = json.parse(request.body).at("uploads").decode<List<Text>>()
      for held in @held {
        expect not (ids.has(held.upload.id) and @is_still_needed(held))
      }

      @held.retain(held => not ids.has(held.upload.id))
      reply(204)
    }
    else => panic("the inbox has no {request.route}")
  }
}

fn Services.is_still_needed(self, held: Held) -> Bool {
  record = @records.get(held.inspection) else return true
  :open(draft) = record else return false
  if not held.is_sound(draft.deadline) { return false }

  piece = held.upload.piece
  if piece.kind == "manifest" {
    return held.as_manifest() is some(sent) and sent.outranks(draft.manifest)
  }

  not draft.staged.has(piece)
}

fn Held.is_sound(self, deadline: Moment) -> Bool {
  @upload.piece.sha256 == @upload.declared_sha256.lower_ascii() and @upload.received_at < deadline
}

data Listing is Json { inspection: Text, revision: json.Number?, pieces: List<Piece> }
type WholeNumber = Decimal(0)

// Returns none unless the revision is a whole number that has no exponent.
fn Listing.whole_revision(self) -> Int? {
  written = @revision else return 1
  if written.source.lower_ascii().has('e') { return none }
  WholeNumber.read(written.source)?.units
}

// Returns none unless this is a usable manifest.
fn Held.as_manifest(self) -> Manifest? {
  if @upload.piece.kind != "manifest" { return none }

  listing = try json.try_decode<Listing>((try @contents.utf8()).trim_prefix("\u{feff}"))
  revision = try listing.whole_revision()
  listed = listing.pieces.map(piece => Piece { ..piece, sha256: piece.sha256.lower_ascii() })
  is_usable = listing.inspection == @inspection
    and revision is 1..=999
    and listed.count(piece => piece.kind == "header") == 1
    and listed.all(piece => piece.kind is "header" | "codes" | "photo")
    and listed.all(
      piece => listed.count(other => other.kind == piece.kind and other.name == piece.name) == 1
    )
  if is_usable {
    Manifest { sha256: digest(@contents), revision, pieces: Set.of(listed) }
  } else {
    none
  }
}

fn Services.answer_records(edit self, request: PeerRequest) -> FakeResponse fails json.Error {
  match request.route {
    ["GET", "inspections"] => {
      due_by = time.parse(request.query["due_by"]) else panic("due_by isn't a time")
      due = @records.keys().filter(id => @records[id] is :open(draft) and draft.deadline <= due_by)
      page(due, request)
    }
    ["GET", "inspections", id] => FakeResponse {
      body: json.encode(@records.get(id) else return reply(404)),
    }
    ["PUT", "inspections", id] => {
      deadline = json.parse(request.body).at("deadline").decode<Moment>()
      record = @records.get_or_insert(id, :open(Draft { deadline, manifest: none, staged: Set() }))
      FakeResponse { body: json.encode(record) }
    }
    ["PUT", "inspections", id, "manifest"] => @set_manifest(id, json.decode<Manifest>(request.body))
    ["PUT", "inspections", id, "pieces", kind, sha256] => {
      expect digest(request.binary_body else request.body.bytes) == sha256
      @stage(id, Piece { kind, name: request.query["name"], sha256 })
    }
    ["POST", "inspections", id, "commit"] =>
      @commit(id, json.parse(request.body).at("pieces").decode<Set<Piece>>())
    ["POST", "inspections", id, "discard"] => @discard(id)
    else => panic("the records service has no {request.route}")
  }
}

fn Services.set_manifest(edit self, id: Str, given: Manifest) -> FakeResponse {
  expect given.sha256 == given.sha256.lower_ascii()
  expect given.pieces.all(piece => piece.sha256 == piece.sha256.lower_ascii())
  if edit @records[id] is :open(draft) {
    // A call that was held up may be overtaken by a correction, but it never has a rival.
    if draft.manifest is some(stored) and stored.outranks(given) { return reply(409) }
    expect given.outranks(draft.manifest) or draft.manifest == given
    draft.manifest = given
    return reply(204)
  }

  reply(409)
}

fn Services.stage(edit self, id: Str, piece: Piece) -> FakeResponse {
  if edit @records[id] is :open(draft) {
    draft.staged.add(piece)
    return reply(204)
  }

  reply(409)
}

fn Services.commit(edit self, id: Str, pieces: Set<Piece>) -> FakeResponse {
  if @records[id] is :open(draft) {
    expect draft.manifest?.pieces == pieces and draft.staged.has_all(pieces)
    @records[id] = :committed
    @filed[id] = pieces
  }

  expect @status(id) == :committed(pieces)
  reply(204)
}

fn Services.discard(edit self, id: Str) -> FakeResponse {
  expect @records[id] is not :committed
  if @records[id] is :open(draft) { expect @now >= draft.deadline }
  @records[id] = :discarded
  reply(204)
}
