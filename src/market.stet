// All of the relay's state, and what a dealer can do to it. Each change edits a draft, which is
// discarded if the change is refused.
import server/saved_state
import server/store
import ./ledger { Ledger }
import ./terms { Firm, Total }

pub type Market { pub readonly ledger: Ledger = Ledger() }

pub Market is store.Tables

pub Market is saved_state.Stored {
  fn rules(_before: Market, _after: Market, edit _tx: saved_state.Tx) {}
}

pub const database = saved_state.Database<Market>.new()

pub fn Market.set_limit(edit self, firm: Firm, other: Firm, limit: Total) {
  @ledger.set_limit(firm, other, limit)
}
