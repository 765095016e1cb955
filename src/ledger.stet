// Each firm's limits, and the open talks that use them. Other modules can change these only through
// the methods here, so no talk exists without its room.
import server/store
import ./talks { Leg, Talk }
import ./terms { Firm, Total }

// How much one firm will trade with another.
pub data Line { limit: Total = 0 }

// A firm, and then the firm that its limit is on.
type Pair = (Firm, Firm)

// Talks end with their connections, so a restart starts with no talks and nothing reserved.
pub type Ledger {
  lines: store.Table<Pair, Line> = store.Table(),
  // A firm is never shown this, since it would tell them who they're talking to.
  reserved: store.Table<Pair, Total, store.Unsaved> = store.Table(),
  pub readonly talks: store.Table<Int, Talk, store.Unsaved> = store.Table(),
}

pub Ledger is store.Tables

pub fn Ledger.new() -> Ledger { Ledger {} }

// ## Limits

// A firm won't trade with another until it has set a limit.
pub fn Ledger.line(self, firm: Firm, other: Firm) -> Line { @lines.get((firm, other)) else Line {} }

// How many more grams two firms will both trade with each other.
pub fn Ledger.room(self, a: Firm, b: Firm) -> Int { min(@unused(a, b), @unused(b, a)) }

fn Ledger.unused(self, firm: Firm, other: Firm) -> Int {
  @line(firm, other).limit - @reserved_by(firm, other)
}

fn Ledger.reserved_by(self, firm: Firm, other: Firm) -> Total {
  @reserved.get((firm, other)) else 0
}

// End the talks that wouldn't fit first.
pub fn Ledger.set_limit(edit self, firm: Firm, other: Firm, limit: Total) {
  require limit >= @reserved_by(firm, other)

  @lines.put((firm, other), Line { ..@line(firm, other), limit })
}

// ## Talks

pub fn Ledger.open_talk(edit self, talk: Talk) {
  require talk.legs().all(leg => talk.grams <= @room(leg.buyer, leg.seller))

  @talks.insert(talk.id(), talk)
  for leg in talk.legs() { @change_reserved(leg, talk.grams) }
}

pub fn Ledger.close_talk(edit self, id: Int) -> Talk {
  talk = @talks.get(id) else panic("only an open talk is closed")
  @talks.remove(id)
  for leg in talk.legs() { @change_reserved(leg, -talk.grams) }

  talk
}

fn Ledger.change_reserved(edit self, leg: Leg, change: Int) {
  @reserved.put((leg.buyer, leg.seller), @reserved_by(leg.buyer, leg.seller) + change)
  @reserved.put((leg.seller, leg.buyer), @reserved_by(leg.seller, leg.buyer) + change)
}
