// batcher [OPTIONS]
//
// INBOX_URL and RECORDS_URL say where the two services are, and INBOX_TOKEN and RECORDS_TOKEN are
// their tokens.
import cli
import io
import sockets
import ./inbox
import ./inspection { Batcher }
import ./records
import ./service { Attempts, Patience }
import ./worker { Jobs, Schedule }

// Apart from looking for work, all calls to the services are made by a visit, under its claims.
claim never uses network except [
  Batcher.visit,
  inbox.Inbox.list_inspections,
  inbox.Inbox.now,
  records.Records.list_due,
]

// Gathers the pieces of pipe inspections, and commits or discards each inspection.
data Options {
  once: Bool,              // deal with what's waiting or due now, and exit
  poll: Period = 5s,       // how long to wait between looks for work
  jobs: Jobs = 4,          // how many inspections to work on at once
  deadline: Period = 24h,  // how long an inspection has, from its first upload
  timeout: Period = 30s,   // how long each attempt at a call may take
  attempts: Attempts = 4,  // how many times to try a call
  grace: Period = 8s,      // how long work may go on after SIGTERM or Ctrl-C
  skip: List<Name>,        // leave pieces with exactly this name alone
}

Options is cli.Cli { skip as "--skip NAME" }

type Period = Duration where it > 0s, "must be more than 0s"
type Name = Text where not it.is_empty(), "can't be empty"

fn connect(options: Options) -> Batcher {
  patience = Patience { timeout: options.timeout, attempts: options.attempts }
  Batcher {
    inbox: inbox.from_env(patience),
    records: records.from_env(patience),
    time_allowed: options.deadline,
    skip_list: Set.of(options.skip),
  }
}

pub fn main() -> u8 {
  options = cli.read<Options>("batcher") catch e { return cli.report(e) }
  batcher = connect(options) catch e { return io.report(2, "batcher: {e}") }
  schedule = Schedule {
    jobs: options.jobs,
    poll: if options.once { none } else { options.poll },
    grace: options.grace,
  }

  has_finished =
    sockets.receive_signals([:term, :int], signals => worker.run(batcher, schedule, signals))
  if options.once and not has_finished { 1 } else { 0 }
}
