// Finds the inspections that need a visit, and visits several at once until it's asked to stop.
import io
import queue
import sockets
import tasks
import ./inspection { Batcher }

pub type Jobs = Int where it >= 1

// With no `poll` interval, the worker looks for work just once. `grace` is how long the visits that
// are under way may go on after a request to stop.
pub data Schedule { jobs: Jobs, poll: Duration?, grace: Duration }

// This isn't a limit on the backlog. Looking for work pauses while this many visits are queued.
const queue_size = 64

const stop_requested = tasks.Notify.new()

shared port Progress = Board { begin, end, note_unfinished, has_unfinished, stop, is_stopping }

// `active` has the inspections whose visit is queued or under way.
type Board { active: Set<Text> = Set(), unfinished: Bool = false, stopping: Bool = false }

// Returns false if the inspection is active already.
fn Board.begin(edit self, id: Str) -> Bool { @active.add(id) }
fn Board.end(edit self, id: Str) { @active.swap_remove(id) }
fn Board.note_unfinished(edit self) { @unfinished = true }
fn Board.has_unfinished(self) -> Bool { @unfinished }
fn Board.is_stopping(self) -> Bool { @stopping }

fn Board.stop(edit self) {
  @stopping = true
  stop_requested.wake_all()
}

// Returns true if it finished all that it set out to do.
pub fn run(batcher: Batcher, schedule: Schedule, signals: sockets.SignalQueue) -> Bool {
  // Any other way of printing blocks every task while nobody is reading, so a stop would go
  // unheard.
  claim never uses Console.print except [io.write_stdout]

  with Progress = Board {} {
    tasks.cancel_when(() => work(batcher, schedule), () => wait_for_stop(signals, schedule.grace))
    not Progress.has_unfinished()
  }
}

// Returns when the work should be cut off, which is after the grace period or at a second signal.
fn wait_for_stop(signals: sockets.SignalQueue, grace: Duration) {
  if signals.next() is none { return }
  Log.line("batcher: stopping")
  Progress.stop()
  _ = signals.next(wait: grace)
}

// Polling doesn't wait for visits to end, so a slow inspection takes up only its own job.
fn work(batcher: Batcher, schedule: Schedule) {
  queue.Queue<Text>.new(queue_size).feed_workers(
    max_tasks: schedule.jobs,
    enqueue => tasks.cancel_when(
      () => poll(batcher, schedule.poll, enqueue),
      () => { _ = stop_requested.wait_until(() => Progress.is_stopping()) },
    ),
    id => if Progress.is_stopping() { Progress.note_unfinished() } else { visit(batcher, id) },
  ) catch queue.Unfinished(_) {
    Progress.note_unfinished()
  }
}

fn poll(batcher: Batcher, interval: Duration?, enqueue: fn(take Text) -> Bool) {
  loop {
    for id in find_work(batcher) {
      if Progress.begin(id) and not enqueue(id) { return Progress.note_unfinished() }
    }

    if tasks.sleep(interval else return) is not :woke { return }
  }
}

// If one list can't be had, the other is still worth working through.
fn find_work(batcher: Batcher) -> Set<Text> {
  var ids = Set<Text>()
  ids.extend(batcher.inbox.inspections()) catch e { report_failure("can't list the inbox: {e}") }
  ids.extend(batcher.records.due(batcher.inbox.now())) catch e {
    report_failure("can't list the inspections that are due: {e}")
  }

  ids
}

// A visit is isolated so that even a piece too large for memory fails only its own inspection.
fn visit(batcher: Batcher, id: Str) {
  tasks.isolated(() => batcher.visit(id)) catch e { report_failure("left {id} for later: {e}") }
  Progress.end(id)
}

fn report_failure(message: LogLine) {
  Progress.note_unfinished()

  // A call that was cut off by a stop isn't the service's fault.
  if not tasks.is_canceled() { Log.line("batcher: {message}") }
}
