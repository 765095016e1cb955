// Picks the interests that are worth searching after a change. Nobody could meet before it, so any
// two who can meet now include one of the few dealers that it affected.
import ./terms { Firm, Interest }

// Returns the dealers' own interests, and those of every firm that could meet one of them. They
// stay in order. Some may have nobody to meet, which only costs the search time.
pub fn around(
  dealers: Set<Firm>,
  take waiting: List<Interest>,
  go_betweens: [Firm],
  room: pure fn(Firm, Firm) -> Int,
) -> List<Interest> {
  own = waiting.filter(it => dealers.has(it.firm))
  least = least_talks(own, waiting.filter(it => not dealers.has(it.firm)))
  if least.is_empty() { return own }

  first_legs = go_betweens.map(via => (via, widest_room(dealers, via, room)))
  var in_reach = copy dealers
  for firm, grams in least {
    if grams <= widest_room(dealers, firm, room)
        or first_legs.any(((via, first)) => grams <= first and grams <= room(via, firm)) {
      in_reach.add(firm)
    }
  }

  waiting.into_filtered(it => in_reach.has(it.firm))
}

// For each other firm, the smallest talk that it could have with a dealer if the limits allowed.
fn least_talks(own: [Interest], others: [Interest]) -> Map<Firm, Int> {
  var least = Map<Firm, Int>()
  for other in others {
    partner =
      own.filter_map(it => if may_pair(it, other) { it.grams } else { none }).min() else continue
    grams = min(partner, other.grams)
    least[other.firm] = min(grams, least.get(other.firm) else grams)
  }

  least
}

fn may_pair(a: Interest, b: Interest) -> Bool {
  a.side != b.side and not a.passed_over.has(b.serial) and not b.passed_over.has(a.serial)
}

// The most room that any of the dealers has with this firm.
fn widest_room(dealers: Set<Firm>, firm: Firm, room: pure fn(Firm, Firm) -> Int) -> Int {
  dealers.map(dealer => room(dealer, firm)).max() else 0
}
