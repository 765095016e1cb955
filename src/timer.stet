// Ends the talks that have run out of time, so that a dealer who goes quiet can't hold room
// forever. It also removes the calls that ended while the disk was failing.
import tasks
import ./departures
import ./market { database }

pub fn run() {
  while tasks.sleep(1s) is :woke {
    // A panic in the listener's own background task would end the whole relay.
    tasks.isolated(departures.clear_out) catch e { Log.line("can't remove the ended calls: {e}") }
    tasks.isolated(end_overdue_talks) catch e { Log.line("can't end the overdue talks: {e}") }
  }
}

fn end_overdue_talks() {
  now = Clock.monotonic()
  if database.state().overdue_talks(now).is_empty() { return }
  departures.change((market, tx) => {
    tx.allow_when_full()
    market.end_overdue_talks(now)
  })
}
