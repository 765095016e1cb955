// Each firm's limits. Other modules can change them only through the methods here.
import server/store
import ./terms { Firm, Total }

// How much one firm will trade with another. It's stored under (firm, other).
pub data Line { limit: Total = 0 }

pub type Ledger { lines: store.Table<(Firm, Firm), Line> = store.Table() }

pub Ledger is store.Tables

pub fn Ledger.new() -> Ledger { Ledger {} }

// A firm won't trade with another until it has set a limit.
pub fn Ledger.line(self, firm: Firm, other: Firm) -> Line { @lines.get((firm, other)) else Line {} }

pub fn Ledger.set_limit(edit self, firm: Firm, other: Firm, limit: Total) {
  @lines.put((firm, other), Line { ..@line(firm, other), limit })
}
