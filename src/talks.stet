// An open talk between a buyer and a seller.
import ./terms { Firm, Grams, Interest, Price, Side }

// Each dealer knows the talk by a number of its own, so the number says nothing about anyone else.
// Its offer stands until it makes another.
pub data Party { interest: Interest, talk_number: Int, offer: Price? = none }

pub data Talk { buyer: Party, seller: Party, via: Firm?, grams: Grams, deadline: MonotonicTime }
  where buyer.interest.firm != seller.interest.firm
    and via != buyer.interest.firm
    and via != seller.interest.firm

// Two firms that will deal directly with each other if the talk ends in agreement.
pub data Leg { buyer: Firm, seller: Firm }

pub fn Talk.for_each_leg(self, visit: fn(Leg)) {
  (buyer, seller) = (@buyer.interest.firm, @seller.interest.firm)
  via = @via else return visit(Leg { buyer, seller })
  visit(Leg { buyer, seller: via })
  visit(Leg { buyer: via, seller })
}

// An interest is in one talk at a time, so the buyer's identifies the talk.
pub fn Talk.id(self) -> Int { @buyer.interest.serial }

pub fn Talk.party(self, side: Side) -> read Party {
  if side is :buy { @buyer } else { @seller }
}

pub fn Talk.parties(self) -> List<Party> { [@buyer, @seller] }

pub fn Talk.firms(self) -> List<Firm> {
  claim every firm: Firm { result.has(firm) == @involves(firm) }

  var firms: List<Firm> = [@buyer.interest.firm, @seller.interest.firm]
  if @via is some(via) { firms.push(via) }
  firms
}

// The party of a firm that's buying or selling in this talk.
pub fn Talk.party_of(self, dealer: Firm) -> read Party {
  if @buyer.interest.firm == dealer { @buyer } else { @seller }
}

pub fn Talk.has_dealer(self, firm: Firm) -> Bool {
  @buyer.interest.firm == firm or @seller.interest.firm == firm
}

pub spec fn Talk.involves(self, firm: Firm) -> Bool { @has_dealer(firm) or @via == firm }

pub spec fn Talk.involves_any(self, firms: [Firm]) -> Bool {
  firms.has(@buyer.interest.firm)
    or firms.has(@seller.interest.firm)
    or (@via is some(via) and firms.has(via))
}

// Whether it's this dealer's talk, through this go-between.
pub spec fn Talk.is_stood_in(self, go_between: Firm, dealer: Firm) -> Bool {
  @via == go_between and @has_dealer(dealer)
}

// Whether this dealer is in the talk, and knows it by this number.
pub spec fn Talk.is_known_as(self, dealer: Firm, number: Int) -> Bool {
  (@buyer.interest.firm == dealer and @buyer.talk_number == number)
    or (@seller.interest.firm == dealer and @seller.talk_number == number)
}

// Whether it's for the interest that this dealer knows by this number.
pub spec fn Talk.is_for(self, dealer: Firm, number: Int) -> Bool {
  (@buyer.interest.firm == dealer and @buyer.interest.number == number)
    or (@seller.interest.firm == dealer and @seller.interest.number == number)
}

pub spec fn Talk.with_offer_by(self, dealer: Firm, price: Price) -> Talk {
  if @buyer.interest.firm == dealer {
    Talk { ..self, buyer: Party { ..@buyer, offer: price } }
  } else {
    Talk { ..self, seller: Party { ..@seller, offer: price } }
  }
}

pub spec fn Talk.offer_to(self, dealer: Firm) -> Price? {
  if @buyer.interest.firm == dealer { @seller.offer } else { @buyer.offer }
}

// Whether the talk would have these two firms deal directly with each other.
pub spec fn Talk.links(self, a: Firm, b: Firm) -> Bool {
  if @via is some(via) {
    (a == via and @has_dealer(b)) or (b == via and @has_dealer(a))
  } else {
    a != b and @has_dealer(a) and @has_dealer(b)
  }
}

pub spec fn are_distinct(talks: [Talk]) -> Bool {
  every i, talk in talks {
    every j in 0..i { talks[j].id() != talk.id() }
  }
}

pub proof fn filter_keeps_distinct(talks: [Talk], test: pure fn(Talk) -> Bool) {
  claim if are_distinct(talks) { are_distinct(talks.filter(test)) }

  if talks.size > 0 { filter_keeps_distinct(talks[..talks.size - 1], test) }
}
