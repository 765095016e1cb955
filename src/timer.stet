// Ends the talks that have run out of time, so that a dealer who goes quiet can't hold room
// forever. It also removes the calls that ended while the disk was failing.
import tasks
import ./departures
import ./market { database }

pub fn run() {
  while tasks.sleep(1s) is :woke {
    run_isolated(departures.clear_out)
    run_isolated(end_overdue_talks)
  }
}

// A panic in the listener's own background task would end the whole relay. Each job logs its own
// failures, so that's all that is left to catch.
fn run_isolated(job: concurrent fn()) {
  tasks.isolated(job) catch stop { Log.line("a timer's job was stopped: {stop}") }
}

fn end_overdue_talks() {
  now = Clock.monotonic()
  if database.state().overdue_talks(now).is_empty() { return }
  departures.change((market, tx) => {
    tx.allow_when_full()
    market.end_overdue_talks(now)
  }) catch e {
    Log.line("can't end the overdue talks: {e}")
  }
}
