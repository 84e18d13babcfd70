// What the tests of the real main share. The inspection is elm, unless another is named.
import server/scenarios { Checkpoint, CommandResult, Peers, run_command }
import ./fakes { Calls, File, Services }

with scenarios, Peers = Services.new()

pub fn send(files: [File]) { Peers.upload("elm", files) }

// ## Running the worker

// This adds no option but `--once`, and checks nothing.
pub fn run_once(options: Str = "") -> CommandResult { run_command("--once {options}") }

// Returns the lines of a run that exits with 0, and has nothing on standard error.
pub fn clean_run(options: Str = "") -> List<Text> {
  run = run_once(options)
  expect run.exit_code == 0 and run.stderr == ""
  lines_of(run)
}

// Returns the lines of a clean run that leaves the inbox empty.
pub fn emptying_run(options: Str = "") -> List<Text> {
  lines = clean_run(options)
  expect Peers.waiting_count() == 0
  lines
}

// Returns the lines of a run that exits with 1, and has one complaint for each of these phrases.
pub fn failing_run(phrases: [Str], options: Str = "") -> List<Text> {
  run = run_once(options)
  complaints = complaints_in(run.stderr)
  expect run.exit_code == 1 and complaints.size == phrases.size
  for at, phrase in phrases { expect complaints[at].contains(phrase) }
  lines_of(run)
}

// Checks that the run exited with 1, and returns its one complaint.
pub fn complaint_of(run: CommandResult) -> Text {
  complaints = complaints_in(run.stderr)
  expect run.exit_code == 1 and complaints.size == 1
  complaints[0]
}

// A complaint is the reason that a `left elm for later` line gives.
pub fn complaints_in(stderr: Str) -> List<Text> {
  stderr.lines().filter_map(line => "{try line.strip_prefix("batcher: left elm for later: ")}")
}

pub fn says_all(complaint: Str, phrases: [Str]) -> Bool {
  phrases.all(phrase => complaint.contains(phrase))
}

fn lines_of(run: CommandResult) -> List<Text> { run.stdout.lines().map(line => "{line}") }

// ## Naming calls

// The path of the `nth` upload of this file, counting from 1. It has to have been sent already.
pub fn upload_path(sent: File, nth: Int = 1, inspection: Str = "elm") -> Text {
  "/uploads/{Peers.upload_ids(inspection, sent)[nth - 1]}"
}

pub fn fetching(sent: File, nth: Int = 1, inspection: Str = "elm") -> Calls {
  :route("GET {upload_path(sent, nth, inspection)}")
}

pub fn fetch_count(since: Checkpoint, sent: File, nth: Int = 1) -> Int {
  since.outgoing_calls("GET {upload_path(sent, nth)}").size
}

pub fn staging(sent: File) -> Calls {
  :route("PUT /inspections/elm/pieces/{sent.kind}/{sent.piece().sha256}")
}
