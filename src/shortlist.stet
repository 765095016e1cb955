// Picks the interests that are worth searching after a change. Nobody could meet before it, so any
// two who can meet now include one of the few dealers that it affected.
import ./introductions { has_distinct_serials, may_meet, suit }
import ./terms { Firm, Interest }

// Returns the dealers' own interests, and those of every firm that could meet one of them. They
// stay in order. Some may have nobody to meet, which only costs the search time.
pub fn around(
  dealers: Set<Firm>,
  waiting: [Interest],
  go_betweens: [Firm],
  room: pure fn(Firm, Firm) -> Int,
) -> List<Interest> {
  claim if has_distinct_serials(waiting) { has_distinct_serials(result) }
  claim every kept in result {
    any it in waiting { identical(it, kept) }
  }

  claim every it in waiting {
    if dealers.has(it.firm) or any own in waiting {
      dealers.has(own.firm) and could_meet(own, it, go_betweens, room)
    } {
      any kept in result { identical(kept, it) }
    }
  }

  firms = firms_in_reach(dealers, waiting, go_betweens, room)
  waiting.filter(it => firms.has(it.firm))
}

pub spec fn could_meet(
  a: Interest,
  b: Interest,
  go_betweens: [Firm],
  room: pure fn(Firm, Firm) -> Int,
) -> Bool {
  grams = min(a.grams, b.grams)
  (suit(a, b) or suit(b, a))
    and (grams <= room(a.firm, b.firm)
      or any via in go_betweens { grams <= room(a.firm, via) and grams <= room(via, b.firm) })
}

fn firms_in_reach(
  dealers: Set<Firm>,
  waiting: [Interest],
  go_betweens: [Firm],
  room: pure fn(Firm, Firm) -> Int,
) -> Set<Firm> {
  claim every firm: Firm {
    if dealers.has(firm) { result.has(firm) }
  }

  claim every own in waiting {
    every it in waiting {
      if dealers.has(own.firm) and could_meet(own, it, go_betweens, room) { result.has(it.firm) }
    }
  }

  var found = copy dealers
  least = least_talks(dealers, waiting)
  if least.is_empty() { return found }

  first_legs = go_betweens.map(via => (via, widest_room(dealers, via, room)))
  found.extend(least.keys().filter(firm => {
    grams = least[firm]
    grams <= widest_room(dealers, firm, room)
      or first_legs.any(((via, first)) => grams <= first and grams <= room(via, firm))
  }))

  found
}

// For each other firm, the smallest talk that it could have with a dealer if the limits allowed.
fn least_talks(dealers: Set<Firm>, waiting: [Interest]) -> Map<Firm, Int> {
  claim every own in waiting {
    every other in waiting {
      if dealers.has(own.firm)
          and not dealers.has(other.firm)
          and (suit(own, other) or suit(other, own)) {
        result.get(other.firm) is some(grams) and grams <= min(own.grams, other.grams)
      }
    }
  }

  // The smallest is first.
  own = waiting.filter(it => dealers.has(it.firm)).sorted_by(it => it.grams)
  var least = Map<Firm, Int>()
  for done, other in waiting {
    invariant every mine in own {
      every seen in waiting[..done] {
        if not dealers.has(seen.firm) and may_meet(mine, seen) {
          least.get(seen.firm) is some(grams) and grams <= min(mine.grams, seen.grams)
        }
      }
    }

    if dealers.has(other.firm) { continue }
    partner = own.first_where(it => may_meet(it, other)) else continue
    grams = min(partner.grams, other.grams)
    least[other.firm] = min(grams, least.get(other.firm) else grams)
  }

  least
}

// The most room that any of the dealers has with this firm.
fn widest_room(dealers: Set<Firm>, firm: Firm, room: pure fn(Firm, Firm) -> Int) -> Int {
  claim every dealer: Firm {
    if dealers.has(dealer) { room(dealer, firm) <= result }
  }

  dealers.keys().map(dealer => room(dealer, firm)).max() else 0
}
