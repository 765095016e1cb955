// All of the relay's state, and what a dealer can do to it. Each change edits a draft, which is
// discarded if the change is refused.
import server/saved_state
import server/store
import ./desks { Caller, Desks }
import ./ledger { Ledger }
import ./terms { Firm, Total }

pub type Market { pub readonly ledger: Ledger = Ledger(), pub readonly desks: Desks = Desks() }

pub Market is store.Tables

pub Market is saved_state.Stored {
  fn rules(_before: Market, _after: Market, edit _tx: saved_state.Tx) {}
}

pub const database = saved_state.Database<Market>.new()

// ## Calls

// A firm has one call at a time. The newest wins, so that a dead line can't lock a firm out.
pub fn Market.dial_in(edit self, caller: Caller) {
  @end_call(caller.firm)
  @desks.open(caller)
}

pub fn Market.hang_up(edit self, caller: Caller) {
  if @desks.is_current(caller) { @end_call(caller.firm) }
}

fn Market.end_call(edit self, firm: Firm) { @desks.close(firm) }

// ## Limits

pub fn Market.set_limit(edit self, firm: Firm, other: Firm, limit: Total) {
  @ledger.set_limit(firm, other, limit)
}
