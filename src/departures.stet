// Takes calls out of the market once they've ended. That takes a change, and a failing disk stops
// every change. So a call's end is first noted here, outside the store, and every change begins by
// removing the calls that are noted.
import server/rules
import server/saved_state
import ./desks { Caller }
import ./market { database, Market }

pub shared port Departures = EndedCalls { add, is_empty, list, forget }

// These may still be in the market.
pub type EndedCalls { callers: Set<Caller> = Set() }

pub fn EndedCalls.new() -> EndedCalls { EndedCalls {} }

pub fn EndedCalls.add(edit self, take caller: Caller) { @callers.add(caller) }

pub fn EndedCalls.is_empty(self) -> Bool { @callers.is_empty() }

pub fn EndedCalls.list(self) -> List<Caller> { @callers.keys() }

pub fn EndedCalls.forget(edit self, callers: [Caller]) {
  for caller in callers { @callers.swap_remove(caller) }
}

pub fn hang_up(caller: Caller) {
  // A call that was replaced, or that never got in, has left nothing behind.
  if not database.state().desks.is_current(caller) { return }
  Departures.add(caller)
  clear_out()
}

// If this fails, the next change does it, or else the timer.
pub fn clear_out() {
  if Departures.is_empty() { return }
  change((_, tx) => tx.allow_when_full()) catch e { Log.line("can't remove the ended calls: {e}") }
}

// This is the only way to change the market.
pub fn change<T: Copy + Owned, E: Copy + Owned>(apply: saved_state.Edit<Market, T, E>) -> T {
  // After a failure, which ends a call, the store keeps a change waiting until it next tries the
  // disk. A change can't see the calls that end meanwhile, so an empty one does the waiting.
  if not Departures.is_empty() {
    database.change(rules.no_caller(), (_, _) => {})
  }

  ended = Departures.list()
  outcome = database.change(rules.no_caller(), (market, tx) => {
    market.hang_up(ended)
    apply(edit market, edit tx)
  })

  Departures.forget(ended)
  outcome
}
