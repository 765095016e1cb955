// Offers, and the deals that come of accepting them.
part of market

fn Market.find_talk(self, firm: Firm, number: Int) -> Talk {
  claim if @has_talk(firm, number) { succeeds } else { fails Refusal.no_talk }
  claim if succeeds {
    result.is_known_as(firm, number)
      and any id: Int { identical(@ledger.talks.row(id), some(result)) }
  }

  @ledger.talks_of(firm).first_where(talk => talk.party_of(firm).talk_number == number)
    else fail Refusal.no_talk
}

pub fn Market.offer(edit self, firm: Firm, number: Int, price: Price) {
  claim if old @has_talk(firm, number) { succeeds } else { fails Refusal.no_talk }
  claim if fails { identical(self, old self) }

  // The offer is recorded as this firm's, in that talk, and nothing else changes in any talk.
  claim if old @is_valid() and succeeds {
    every id: Int {
      if (old @ledger).talks.row(id) is some(talk) and talk.is_known_as(firm, number) {
        identical(@ledger.talks.row(id), some(talk.with_offer_by(firm, price)))
      } else {
        identical(@ledger.talks.row(id), (old @ledger).talks.row(id))
      }
    }
  }

  claim if old @is_valid() and old @is_at_rest() { @is_valid() and @is_at_rest() }
  claim if old @is_valid() { bugs.found never called }
  claim @ledger.has_records_of(old @ledger)

  talk = @find_talk(firm, number)
  side = talk.party_of(firm).interest.side
  @ledger.offer(talk.id(), side, price)

  listener = talk.party(side.opposite())
  @desks.tell(listener.interest.firm, :offered(listener.talk_number, price))
}

pub fn Market.accept(edit self, firm: Firm, number: Int, price: Price, now: Moment) {
  // It succeeds exactly when the other dealer's offer stands at that price, and turns that talk
  // into deals at that price.
  claim if not old @has_talk(firm, number) {
    fails Refusal.no_talk
  } else if old @is_valid() {
    if old @has_offer(firm, number, price) { succeeds } else { fails Refusal.no_offer }
  }

  claim if old @is_valid() and succeeds {
    every id: Int {
      if (old @ledger).talks.row(id) is some(talk) and talk.is_known_as(firm, number) {
        @ledger.has_dealt(old @ledger, talk, price)
      }
    }
  }

  claim if fails { identical(self, old self) }
  claim if old @is_valid() and succeeds {
    @has_ended(old self, talk => talk.is_known_as(firm, number))
  }

  claim if old @is_valid() and succeeds { @is_valid() }
  claim if old @is_valid() and old @is_at_rest() and succeeds { @is_at_rest() }
  claim if old @is_valid() { bugs.found never called }
  claim @ledger.has_limits_of(old @ledger) and @ledger.extends(old @ledger)
  claim @ledger.has_holds_of(old @ledger)
  claim if old @is_valid() { @ledger.honors_holds_of(old @ledger) }

  talk = @find_talk(firm, number)
  deals = @ledger.accept(talk.id(), talk.party_of(firm).interest.side, price, now)
  for recorded in deals {
    invariant @desks.has_calls_of(old @desks) and @desks.has_numbers_of(old @desks)
    invariant if (old @desks).is_valid() { @desks.is_valid() }

    owner = recorded.deal.firm
    talk_number = if talk.has_dealer(owner) { talk.party_of(owner).talk_number } else { none }
    @desks.tell(owner, :dealt(recorded, talk_number))
  }

  prove if old @is_valid() {
    @is_valid() and @can_wait(talk.buyer.interest) and @can_wait(talk.seller.interest)
  }

  @wait_with_rest(talk.buyer.interest, talk.grams)
  @wait_with_rest(talk.seller.interest, talk.grams)
  prove if old @is_valid() { @is_valid() }
  dealers = Set.of(talk.firms())
  prove if old @is_valid() and old @is_at_rest() { @is_at_rest_but_for(dealers) } by {
    @others_stay_at_rest(old self, dealers)
  }

  @introduce_waiting(dealers)
}

// What's left of the larger interest waits again, and keeps its place. Its least size is never
// more than what's left, or it could meet nobody.
fn Market.wait_with_rest(edit self, interest: Interest, dealt: Grams) {
  claim before Market.wait(_, it) {
    it.grams == interest.grams - dealt
      and it.least == if it.grams < interest.least { it.grams } else { interest.least }
  }

  rest = Grams.of(interest.grams - dealt) else return
  @wait(Interest { ..interest, grams: rest, least: min(interest.least, rest) })
}
