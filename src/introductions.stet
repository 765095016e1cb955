// Which two interests may meet, and what it means for a list of introductions to be fair. The
// search claims that its list is, and the market holds it to that.
import ./terms { Firm, Grams, Interest }

pub data Introduction { smaller: Interest, larger: Interest, via: Firm? }
  where smaller.firm != larger.firm and via != smaller.firm and via != larger.firm

// The talk is for all of the smaller interest.
pub fn Introduction.grams(self) -> Grams { @smaller.grams }

// Whether it would have these two firms deal directly with each other.
pub spec fn Introduction.links(self, a: Firm, b: Firm) -> Bool {
  if @via is some(via) {
    (a == via and @has_dealer(b)) or (b == via and @has_dealer(a))
  } else {
    a != b and @has_dealer(a) and @has_dealer(b)
  }
}

pub spec fn Introduction.has_dealer(self, firm: Firm) -> Bool {
  @smaller.firm == firm or @larger.firm == firm
}

// ## Who may meet whom

// Whether two interests may meet, if the limits allow. The shortlist and the search both ask this.
pub fn may_meet(a: Interest, b: Interest) -> Bool {
  claim result == (suit(a, b) or suit(b, a))

  a.side != b.side
    and sizes_agree(a, b)
    and not a.passed_over.has(b.serial)
    and not b.passed_over.has(a.serial)
    and a.firm != b.firm
}

// Whether a talk for all of the smaller interest would reach both least sizes.
pub fn sizes_agree(a: Interest, b: Interest) -> Bool {
  min(a.grams, b.grams) >= max(a.least, b.least)
}

// This is the rule as the claims state it, and it mustn't call the code above that it checks.
//
// Two interests of different firms, one to buy and one to sell, that haven't passed each other
// over. The first is the one that would be filled in full, which is enough for both least sizes.
pub spec fn suit(a: Interest, b: Interest) -> Bool {
  a.firm != b.firm
    and (a.side is :buy) == (b.side is :sell)
    and a.grams <= b.grams
    and a.least <= a.grams
    and b.least <= a.grams
    and not (a.passed_over.has(b.serial) or b.passed_over.has(a.serial))
}

pub spec fn has_distinct_serials(waiting: [Interest]) -> Bool {
  every i in 0..waiting.size {
    every j in 0..i { waiting[i].serial != waiting[j].serial }
  }
}

// ## What's left once some introductions have been made

pub spec fn is_taken(made: [Introduction], serial: Int) -> Bool {
  any it in made { it.smaller.serial == serial or it.larger.serial == serial }
}

pub spec fn room_taken(made: [Introduction], a: Firm, b: Firm) -> Int {
  made.sum(it => if it.links(a, b) { it.smaller.grams } else { 0 })
}

pub spec fn fits(
  made: [Introduction],
  room: pure fn(Firm, Firm) -> Int,
  a: Firm,
  b: Firm,
  grams: Int,
) -> Bool {
  a != b and grams <= room(a, b) - room_taken(made, a, b)
}

// Whether two interests could still be introduced, directly or through this firm.
pub spec fn can_meet(
  made: [Introduction],
  room: pure fn(Firm, Firm) -> Int,
  a: Interest,
  b: Interest,
  via: Firm?,
) -> Bool {
  suit(a, b)
    and not is_taken(made, a.serial)
    and not is_taken(made, b.serial)
    and if via is some(middle) {
      fits(made, room, a.firm, middle, a.grams) and fits(made, room, middle, b.firm, a.grams)
    } else {
      fits(made, room, a.firm, b.firm, a.grams)
    }
}

pub spec fn has_match(
  made: [Introduction],
  waiting: [Interest],
  room: pure fn(Firm, Firm) -> Int,
  via: Firm?,
) -> Bool {
  any a in waiting {
    any b in waiting { can_meet(made, room, a, b, via) }
  }
}

// It joins two waiting interests that can meet. If it has a go-between, that firm is willing, and
// nobody could meet directly.
pub spec fn Introduction.may_follow(
  self,
  made: [Introduction],
  waiting: [Interest],
  go_betweens: [Firm],
  room: pure fn(Firm, Firm) -> Int,
) -> Bool {
  (any it in waiting { identical(it, @smaller) })
    and (any it in waiting { identical(it, @larger) })
    and can_meet(made, room, @smaller, @larger, @via)
    and if @via is some(via) {
      go_betweens.has(via) and not has_match(made, waiting, room, none)
    }
}

pub spec fn are_fair(
  made: [Introduction],
  waiting: [Interest],
  go_betweens: [Firm],
  room: pure fn(Firm, Firm) -> Int,
) -> Bool {
  every k in 0..made.size { made[k].may_follow(made[..k], waiting, go_betweens, room) }
}
