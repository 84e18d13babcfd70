// batcher [OPTIONS]
//
// INBOX_URL and RECORDS_URL say where the two services are, and INBOX_TOKEN and RECORDS_TOKEN are
// their tokens.
import cli
import io
import ./inbox
import ./inspection { Batcher }
import ./records
import ./service { Attempts, Patience }

// Gathers the pieces of pipe inspections, and commits or discards each inspection.
data Options is cli.Cli {
  deadline: Period = 24h,  // how long an inspection has, from its first upload
  timeout: Period = 30s,   // how long each attempt at a call may take
  attempts: Attempts = 4,  // how many times to try a call
}

type Period = Duration where it > 0s, "must be more than 0s"

fn connect(options: Options) -> Batcher {
  patience = Patience { timeout: options.timeout, attempts: options.attempts }
  Batcher {
    inbox: inbox.from_env(patience),
    records: records.from_env(patience),
    time_allowed: options.deadline,
  }
}

pub fn main() -> u8 {
  options = cli.read<Options>("batcher") catch e { return cli.report(e) }
  batcher = connect(options) catch e { return io.report(2, "batcher: {e}") }
  {
    for id in batcher.inbox.inspections() + batcher.records.due(batcher.inbox.now()) {
      batcher.visit(id)
    }
  } catch e {
    return io.report(1, "batcher: {e}")
  }

  0
}
