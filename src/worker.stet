// Finds the inspections that need a visit, and visits several at once until it's asked to stop.
import io
import queue
import sockets
import tasks
import ./inspection { Batcher }

pub type Jobs = Int where it >= 1

// With no `poll` interval, the worker looks for work just once. `grace` is how long the visits that
// are under way may go on after a request to stop.
pub data Schedule { jobs: Jobs, poll: Duration?, grace: Duration }

table WorkList | title: LogLine {
  waiting      | "the inbox"
  due          | "the inspections that are due"
}

// This isn't a limit on the backlog. Looking for work pauses while this many visits are queued.
const queue_size = 64

const stop_requested = tasks.Notify.new()

shared port Progress = Board { begin, end, note_failure, has_unfinished, stop, is_stopping }

// `active` has the inspections whose visit is queued or under way, or was called off by a stop.
type Board { active: Set<Text> = Set(), has_failed: Bool = false, stopping: Bool = false }

// Returns false if the inspection is active already.
fn Board.begin(edit self, id: Str) -> Bool { @active.add(id) }
fn Board.end(edit self, id: Str) { @active.swap_remove(id) }
fn Board.note_failure(edit self) { @has_failed = true }
fn Board.has_unfinished(self) -> Bool { @has_failed or not @active.is_empty() }
fn Board.is_stopping(self) -> Bool { @stopping }

fn Board.stop(edit self) {
  @stopping = true
  stop_requested.wake_all()
}

// Returns true if it finished all that it set out to do.
pub fn run(batcher: Batcher, schedule: Schedule, signals: sockets.SignalQueue) -> Bool {
  // Any other way of printing blocks every task while nobody is reading, so a stop would go
  // unheard.
  claim never uses Console.print except [io.write_stdout]

  with Progress = Board {} {
    tasks.cancel_when(() => work(batcher, schedule), () => wait_for_stop(signals, schedule.grace))
    not Progress.has_unfinished()
  }
}

// Returns when the work should be cut off, which is after the grace period or at a second signal.
fn wait_for_stop(signals: sockets.SignalQueue, grace: Duration) {
  if signals.next() is none { return }
  Log.line("batcher: stopping")
  Progress.stop()
  _ = signals.next(wait: grace)
}

// Polling doesn't wait for visits to end, so a slow inspection takes up only its own job.
fn work(batcher: Batcher, schedule: Schedule) {
  queue.Queue<Text>.new(queue_size).with_handle(visits => {
    _ = tasks.all(
      () => {
        poll_until_stopped(batcher, schedule.poll, id => queue.put(visits, id))
        queue.close(visits)
      },
      () => tasks.workers(
        max_tasks: schedule.jobs,
        () => queue.pop(visits),
        id => if not Progress.is_stopping() { visit(batcher, id) },
      ),
    )
  })
}

// Each list is polled by itself, so that one that stalls doesn't hold up the other's work.
fn poll_until_stopped(
  batcher: Batcher,
  interval: Duration?,
  enqueue: concurrent fn(take Text) -> Bool,
) {
  _ = tasks.cancel_when(
    () => tasks.all(
      () => poll(batcher, :waiting, interval, enqueue),
      () => poll(batcher, :due, interval, enqueue),
    ),
    () => { _ = stop_requested.wait_until(() => Progress.is_stopping()) },
  )
}

fn poll(batcher: Batcher, list: WorkList, interval: Duration?, enqueue: fn(take Text) -> Bool) {
  loop {
    for id in find_work(batcher, list) {
      if Progress.begin(id) and not enqueue(id) { return }
    }

    if tasks.sleep(interval else return) is not :woke { return }
  }
}

// If a list breaks off, its first pages are still worth working through.
fn find_work(batcher: Batcher, list: WorkList) -> List<Text> {
  var ids = List<Text>()
  match list {
    :waiting => batcher.inbox.list_inspections(edit ids)
    :due => batcher.records.list_due(batcher.inbox.now(), edit ids)
  } catch e {
    report_failure("can't list {list.title}: {e}")
  }

  ids
}

// A visit is isolated so that even a piece too large for memory fails only its own inspection.
fn visit(batcher: Batcher, id: Str) {
  tasks.isolated(() => batcher.visit(id, refusal => report_left(id, "{refusal}"))) catch e {
    report_left(id, "{e}")
  }

  Progress.end(id)
}

fn report_left(id: Str, reason: LogLine) { report_failure("left {id} for later: {reason}") }

fn report_failure(message: LogLine) {
  Progress.note_failure()

  // A call that was cut off by a stop isn't the service's fault.
  if not tasks.is_canceled() { Log.line("batcher: {message}") }
}
