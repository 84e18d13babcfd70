// Finds the inspections that need a visit, and visits several at once.
import queue
import tasks
import ./inspection { Batcher }

pub type Jobs = Int where it >= 1

// With no `poll` interval, the worker looks for work just once.
pub data Schedule { jobs: Jobs, poll: Duration? }

// This isn't a limit on the backlog. Looking for work pauses while this many visits are queued.
const queue_size = 64

shared port Progress = Board { begin, end, note_failure, has_failed }

// `active` has the inspections whose visit is queued or under way.
type Board { active: Set<Text> = Set(), any_failed: Bool = false }

// Returns false if the inspection is active already.
fn Board.begin(edit self, id: Str) -> Bool { @active.add(id) }
fn Board.end(edit self, id: Str) { @active.swap_remove(id) }
fn Board.note_failure(edit self) { @any_failed = true }
fn Board.has_failed(self) -> Bool { @any_failed }

// Returns true if it finished all that it set out to do.
pub fn run(batcher: Batcher, schedule: Schedule) -> Bool {
  with Progress = Board {} {
    work(batcher, schedule)
    not Progress.has_failed()
  }
}

// Polling doesn't wait for visits to end, so a slow inspection takes up only its own job.
fn work(batcher: Batcher, schedule: Schedule) {
  queue.Queue<Text>.new(queue_size).feed_workers(
    max_tasks: schedule.jobs,
    enqueue => poll(batcher, schedule.poll, enqueue),
    id => visit(batcher, id),
  ) catch queue.Unfinished(_) {
    Progress.note_failure()
  }
}

fn poll(batcher: Batcher, interval: Duration?, enqueue: fn(take Text) -> Bool) {
  loop {
    for id in find_work(batcher) {
      if Progress.begin(id) and not enqueue(id) { return }
    }

    if tasks.sleep(interval else return) is not :woke { return }
  }
}

// If one list can't be had, the other is still worth working through.
fn find_work(batcher: Batcher) -> Set<Text> {
  var ids = Set<Text>()
  ids.extend(batcher.inbox.inspections()) catch e { report_failure("can't list the inbox: {e}") }
  ids.extend(batcher.records.due(batcher.inbox.now())) catch e {
    report_failure("can't list the inspections that are due: {e}")
  }

  ids
}

// A visit is isolated so that even a piece too large for memory fails only its own inspection.
fn visit(batcher: Batcher, id: Str) {
  tasks.isolated(() => batcher.visit(id)) catch e { report_failure("left {id} for later: {e}") }
  Progress.end(id)
}

fn report_failure(message: LogLine) {
  Progress.note_failure()
  Log.line("batcher: {message}")
}
