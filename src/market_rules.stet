// What's true of the market between changes, and the terms that its methods' claims use.
part of market

pub spec fn Market.is_valid(self) -> Bool {
  opaque
  @ledger.is_sound()
    and @ledger.has_valid_deal_numbers()
    and @ledger.has_valid_twins()
    and @ledger.can_pair_all()
    and @desks.is_valid()
    and @has_valid_talks()
    and @has_valid_waiting()
    and @has_each_interest_once()
    and @has_valid_talk_numbers()
}

// A talk is for at least each dealer's least size. Its dealers are on the line, and so is any
// go-between, who is willing now.
spec fn Market.has_valid_talks(self) -> Bool {
  every id: Int {
    if @ledger.talks.row(id) is some(talk) {
      talk.buyer.interest.serial == id
        and talk.buyer.interest.side is :buy
        and talk.seller.interest.side is :sell
        and talk.grams >= talk.buyer.interest.least
        and talk.grams >= talk.seller.interest.least
        and @has_admitted(talk.buyer.interest)
        and @has_admitted(talk.seller.interest)
        and if talk.via is some(via) { @desks.is_willing(via) }
    }
  }
}

spec fn Market.has_valid_waiting(self) -> Bool {
  every serial: Int {
    if @waiting.row(serial) is some(interest) {
      interest.serial == serial and @has_admitted(interest)
    }
  }
}

spec fn Market.has_admitted(self, interest: Interest) -> Bool {
  @desks.is_on_line(interest.firm) and interest.serial <= (@counters.row("serial") else 0)
}

// An interest is either waiting, or in one talk.
spec fn Market.has_each_interest_once(self) -> Bool {
  every id: Int {
    if @ledger.talks.row(id) is some(talk) {
      serial = talk.seller.interest.serial
      @waiting.row(id) is none
        and @waiting.row(serial) is none
        and @ledger.talks.row(serial) is none
        and every other: Int {
          if @ledger.talks.row(other) is some(it) and other != id {
            it.seller.interest.serial != serial
          }
        }
    }
  }
}

// It has been admitted, and is neither waiting nor in a talk.
spec fn Market.can_wait(self, interest: Interest) -> Bool {
  @has_admitted(interest) and @waiting.row(interest.serial) is none and every id: Int {
    if @ledger.talks.row(id) is some(talk) {
      interest.serial != id and interest.serial != talk.seller.interest.serial
    }
  }
}

// A firm's number for a talk has been given out, and stands for that talk alone.
spec fn Market.has_valid_talk_numbers(self) -> Bool {
  every id: Int {
    if @ledger.talks.row(id) is some(talk) {
      @owns_number(id, talk.buyer) and @owns_number(id, talk.seller)
    }
  }
}

spec fn Market.owns_number(self, id: Int, party: Party) -> Bool {
  party.talk_number <= @desks.last_number(party.interest.firm) and every other: Int {
    if @ledger.talks.row(other) is some(it) and other != id {
      not it.is_known_as(party.interest.firm, party.talk_number)
    }
  }
}

// ## What a firm knows

pub spec fn Market.has_talk(self, firm: Firm, number: Int) -> Bool {
  any id: Int {
    @ledger.talks.row(id) is some(talk) and talk.is_known_as(firm, number)
  }
}

pub spec fn Market.has_offer(self, firm: Firm, number: Int, price: Price) -> Bool {
  any id: Int {
    @ledger.talks.row(id) is some(talk)
      and talk.is_known_as(firm, number)
      and talk.offer_to(firm) == price
  }
}

pub spec fn Market.has_interest(self, firm: Firm, number: Int) -> Bool {
  any id: Int {
    (@ledger.talks.row(id) is some(talk) and talk.is_for(firm, number))
      or (@waiting.row(id) is some(it) and it.firm == firm and it.number == number)
  }
}

// ## Talks that end

// Of the talks in `was`, those that pass the test have gone, and the rest are as they were. Any
// other talk is new.
spec fn Market.has_ended(self, was: Market, test: pure fn(Talk) -> Bool) -> Bool {
  every id: Int {
    if was.ledger.talks.row(id) is some(talk) and not test(talk) {
      identical(@ledger.talks.row(id), some(talk))
    } else if @ledger.talks.row(id) is some(talk) {
      was.is_new(talk.buyer) and was.is_new(talk.seller)
    }
  }
}

// It has made no offer, and its number for the talk hasn't been given out yet.
spec fn Market.is_new(self, party: Party) -> Bool {
  party.offer is none and party.talk_number > @desks.last_number(party.interest.firm)
}

// They're open, and none is listed twice.
spec fn Market.can_end(self, talks: [Talk]) -> Bool {
  are_distinct(talks)
    and every talk in talks { identical(@ledger.talks.row(talk.id()), some(talk)) }
}

// ## Matches

spec fn Market.is_waiting(self, interest: Interest) -> Bool {
  @waiting.row(interest.serial) is some(row) and identical(row, interest)
}

// Like `is_waiting`, but it may have passed over more.
spec fn Market.has_waiting(self, interest: Interest) -> Bool {
  @waiting.row(interest.serial) is some(row)
    and (row.firm, row.number, row.grams, row.least)
      == (interest.firm, interest.number, interest.grams, interest.least)
}

// Whether two interests could meet now for all of the first, directly or through this firm.
spec fn Market.can_meet(self, a: Interest, b: Interest, via: Firm?) -> Bool {
  introductions.suit(a, b)
    and if via is some(middle) {
      @desks.is_willing(middle)
        and @ledger.has_room(a.firm, middle, a.grams)
        and @ledger.has_room(middle, b.firm, a.grams)
    } else {
      @ledger.has_room(a.firm, b.firm, a.grams)
    }
}

spec fn Market.has_match(self, via: Firm?) -> Bool {
  any i: Int, j: Int {
    @waiting.row(i) is some(a) and @waiting.row(j) is some(b) and @can_meet(a, b, via)
  }
}

// No two waiting interests could meet, by any route.
pub spec fn Market.is_at_rest(self) -> Bool {
  opaque
  not @has_match(none) and every via: Firm { not @has_match(via) }
}

// Any two waiting interests that could meet include one of these dealers'.
spec fn Market.is_at_rest_but_for(self, dealers: Set<Firm>) -> Bool {
  opaque
  every i: Int, j: Int, via: Firm? {
    if @waiting.row(i) is some(a) and @waiting.row(j) is some(b) and @can_meet(a, b, via) {
      dealers.has(a.firm) or dealers.has(b.firm)
    }
  }
}

// This is what `introduce_waiting` needs, to prove that direct talks come first.
pub spec fn Market.is_ready_to_search(self, dealers: Set<Firm>) -> Bool {
  @is_valid() and @is_at_rest_but_for(dealers)
}

// Since `was`, only these firms have had an interest start to wait, or gained room with each other,
// and no firm has become willing.
spec fn Market.has_helped_only(self, was: Market, firms: Set<Firm>) -> Bool {
  (every serial: Int {
    if @waiting.row(serial) is some(it) and not firms.has(it.firm) {
      identical(was.waiting.row(serial), some(it))
    }
  })
    and (every a: Firm, b: Firm {
      @ledger.true_room(a, b) <= was.ledger.true_room(a, b) or (firms.has(a) and firms.has(b))
    })
    and every firm: Firm {
      if @desks.is_willing(firm) { was.desks.is_willing(firm) }
    }
}

proof fn Market.others_stay_at_rest(self, was: Market, firms: Set<Firm>) {
  require was.is_at_rest(), @has_helped_only(was, firms)
  claim @is_at_rest_but_for(firms)
}

spec fn Market.can_open(self, next: Introduction) -> Bool {
  @is_waiting(next.smaller)
    and @is_waiting(next.larger)
    and @can_meet(next.smaller, next.larger, next.via)
}

// Whether this is the market `was` once these introductions have been made.
spec fn Market.follows(self, was: Market, made: [Introduction]) -> Bool {
  @desks.has_calls_of(was.desks)
    and (every serial: Int {
      if is_taken(made, serial) {
        @waiting.row(serial) is none
      } else {
        identical(@waiting.row(serial), was.waiting.row(serial))
      }
    })
    and every a: Firm, b: Firm {
      @ledger.true_room(a, b) == was.ledger.true_room(a, b) - room_taken(made, a, b)
    }
}

// Each of these numbers was given out since `was`, to the firm of one waiting interest.
spec fn Market.gave_out(self, was: Market, numbers: Map<Int, Int>) -> Bool {
  (every firm: Firm { was.desks.last_number(firm) <= @desks.last_number(firm) })
    and every serial, number in numbers {
      was.waiting.row(serial) is some(interest)
        and was.desks.last_number(interest.firm) < number <= @desks.last_number(interest.firm)
        and every other, its_number in numbers {
          other == serial or its_number != number or was.waiting.row(other)?.firm != interest.firm
        }
    }
}

// The talks are those of `was`, and new ones with these numbers.
spec fn Market.has_opened(self, was: Market, numbers: Map<Int, Int>) -> Bool {
  every id: Int {
    if was.ledger.talks.row(id) is some(talk) {
      identical(@ledger.talks.row(id), some(talk))
    } else if @ledger.talks.row(id) is some(talk) {
      was.has_numbered(talk.buyer, numbers) and was.has_numbered(talk.seller, numbers)
    }
  }
}

spec fn Market.has_numbered(self, party: Party, numbers: Map<Int, Int>) -> Bool {
  party.offer is none
    and @waiting.row(party.interest.serial)?.firm == party.interest.firm
    and numbers.get(party.interest.serial) == party.talk_number
}

spec fn Market.has_free_number(self, interest: Interest, numbers: Map<Int, Int>) -> Bool {
  numbers.get(interest.serial) is some(number)
    and number <= @desks.last_number(interest.firm)
    and not @has_talk(interest.firm, number)
}

// Whether the search was given only waiting interests, and exactly the willing firms.
spec fn Market.gave(self, waiting: [Interest], willing: [Firm]) -> Bool {
  (every interest in waiting { @is_waiting(interest) })
    and every firm: Firm { willing.has(firm) == @desks.is_willing(firm) }
}

// Whether it has every waiting interest that could meet another.
spec fn Market.has_every_match_in(self, waiting: [Interest]) -> Bool {
  every i: Int, j: Int, via: Firm? {
    if @waiting.row(i) is some(a) and @waiting.row(j) is some(b) and @can_meet(a, b, via) {
      (any it in waiting { identical(it, a) }) and any it in waiting { identical(it, b) }
    }
  }
}

proof fn Market.matches_agree(
  self,
  was: Market,
  made: [Introduction],
  waiting: [Interest],
  willing: [Firm],
) {
  require was.is_valid(), was.gave(waiting, willing), @follows(was, made)
  require was.has_every_match_in(waiting)
  claim if @has_match(none) {
    introductions.has_match(made, waiting, (a, b) => was.ledger.true_room(a, b), none)
  }

  claim every via: Firm {
    if @has_match(via) {
      willing.has(via)
        and introductions.has_match(made, waiting, (a, b) => was.ledger.true_room(a, b), via)
    }
  }
}

// What's fair by the facts that the search was given is fair in the market as it is now.
proof fn Market.fair_may_open(
  self,
  was: Market,
  made: [Introduction],
  next: Introduction,
  waiting: [Interest],
  willing: [Firm],
) {
  require was.is_valid(), was.gave(waiting, willing), @follows(was, made)
  require next.may_follow(made, waiting, willing, (a, b) => was.ledger.true_room(a, b))
  claim @can_open(next)
  claim if was.has_every_match_in(waiting) { next.via is none or not @has_match(none) }

  if was.has_every_match_in(waiting) { @matches_agree(was, made, waiting, willing) }
}

proof fn Market.number_is_free(self, was: Market, numbers: Map<Int, Int>, interest: Interest) {
  require was.is_valid(), @is_valid(), @gave_out(was, numbers), @has_opened(was, numbers)
  require was.is_waiting(interest), @is_waiting(interest), numbers.has(interest.serial)
  claim @has_free_number(interest, numbers)
}
