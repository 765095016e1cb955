// All of the relay's state, and what a dealer can do to it. A command is refused before it has
// edited anything, since the change that it's part of is kept either way.
//
// A proof starts from any rows at all, so most claims here are about a market that `is_valid`. A
// new one is, and `rules` proves that every change keeps it so.
part market_calls
part market_limits
part market_go_betweens
part market_interests
part market_introducing
part market_rules

import server/saved_state
import server/store
import ./bugs
import ./counts
import ./desks { Caller, Desks }
import ./introductions { Introduction, is_taken, room_taken }
import ./ledger { Ledger }
import ./matching
import ./notices { Notice }
import ./refusal { Refusal }
import ./shortlist
import ./talks { are_distinct, filter_keeps_distinct, Party, Talk }
import ./terms { Firm, Grams, Interest, Price, Side, Total }

const max_interests = 20  // For each firm, counting those that are in talks.
const time_to_talk = 5m

data WaitingIndexes { firm: store.Index<Firm> }

WaitingIndexes is store.Indexes<Int, Interest> {
  fn add_keys(edit self, _serial: Int, interest: Interest) { @firm.add(interest.firm) }
}

// market_rules.stet says what's true between changes. Nothing that's waiting then could be
// introduced, so each method that adds an interest or makes room ends with `introduce_waiting`, and
// tells it which dealers that could help.
pub type Market {
  pub readonly ledger: Ledger = Ledger(),
  pub readonly desks: Desks = Desks(),
  waiting: store.Table<Int, Interest, store.Unsaved, WaitingIndexes> = store.Table(),
  // As a plain field, a counter would be saved, and each step of it would wake every call.
  counters: store.Table<Text, Int, store.Unsaved> = store.Table(),
}

pub Market is store.Tables

pub Market is saved_state.Stored {
  fn rules(before: Market, after: Market, edit tx: saved_state.Tx) {
    kept_deals = tx.keeps_rule(
      "a deal keeps its terms, and what's settled is never undone",
      after.ledger.keeps_deals_of(before.ledger),
    )
    proved require kept_deals

    // No change, now or added later, can take a firm past a limit, open a talk for less than a
    // least size, leave one with a go-between that has stepped out, or leave two interests waiting
    // that could meet.
    proved require if before.is_valid() and before.is_at_rest() {
      after.is_valid() and after.is_at_rest()
    }

    // Nor can one give a firm a new deal with a firm that it has on hold.
    proved require if before.is_valid() { after.ledger.honors_holds_of(before.ledger) }
  }
}

pub proof fn a_new_market_is_valid() { claim Market {}.is_valid() and Market {}.is_at_rest() }

// A restart keeps only the limits, holds and deals, with their figures.
pub proof fn a_restarted_market_is_valid(was: Market) {
  require was.is_valid()

  spec restarted = Market { ledger: was.ledger.saved_part() }
  claim restarted.is_valid() and restarted.is_at_rest()
}

pub const database = saved_state.Database<Market>.new()

pub fn Market.new() -> Market { Market {} }

fn Market.find_talk(self, firm: Firm, number: Int) -> Talk {
  claim if @has_talk(firm, number) { succeeds } else { fails Refusal.no_talk }
  claim if succeeds {
    result.is_known_as(firm, number)
      and any id: Int { identical(@ledger.talks.row(id), some(result)) }
  }

  @ledger.talks_of(firm).first_where(talk => talk.party_of(firm).talk_number == number)
    else fail Refusal.no_talk
}

pub fn Market.leave(edit self, firm: Firm, number: Int) {
  claim if old @has_talk(firm, number) { succeeds } else { fails Refusal.no_talk }
  claim if fails { identical(self, old self) }
  claim if old @is_valid() and succeeds {
    @has_ended(old self, talk => talk.is_known_as(firm, number)) and not @has_talk(firm, number)
  }

  claim if old @is_valid() and succeeds { @is_valid() }
  claim if old @is_valid() and old @is_at_rest() and succeeds { @is_at_rest() }
  claim if old @is_valid() { bugs.found never called }
  claim @ledger.has_records_of(old @ledger)

  dealers = @end_talks([@find_talk(firm, number)], ended_by: [firm])
  prove if old @is_valid() and old @is_at_rest() { @is_at_rest_but_for(dealers) } by {
    @others_stay_at_rest(old self, dealers)
  }

  @introduce_waiting(dealers)
}

pub fn Market.overdue_talks(self, now: MonotonicTime) -> List<Talk> {
  claim @ledger.lists(result, talk => talk.deadline <= now)
  claim if @ledger.keys_talks_by_id() { are_distinct(result) }

  talks = @ledger.talks.all().values()
  spec entries = @ledger.talks.entries()
  prove talks.size == entries.size
  prove every i in 0..talks.size { identical(@ledger.talks.row(entries[i].0), some(talks[i])) }
  prove @ledger.lists(talks, _ => true)
  talks.filter(talk => talk.deadline <= now)
}

pub fn Market.end_overdue_talks(edit self, now: MonotonicTime) {
  claim before Market.introduce_waiting(market, dealers) {
    if old @is_valid() and old @is_at_rest() { market.is_ready_to_search(dealers) }
  }

  claim if old @is_valid() { @has_ended(old self, talk => talk.deadline <= now) }
  claim @desks.has_calls_of(old @desks)
  claim if old @is_valid() { @is_valid() }
  claim if old @is_valid() and old @is_at_rest() { @is_at_rest() }
  claim if old @is_valid() { bugs.found never called }
  claim @ledger.has_records_of(old @ledger)

  dealers = @end_talks(@overdue_talks(now), ended_by: [])
  prove if old @is_valid() and old @is_at_rest() { @is_at_rest_but_for(dealers) } by {
    @others_stay_at_rest(old self, dealers)
  }

  @introduce_waiting(dealers)
}

// Each dealer is told in the order of its own talk numbers. The order of `talks` could show which
// of them had a go-between, or whose interest is older. Returns the firms that have room back.
fn Market.end_talks(edit self, talks: [Talk], ended_by: [Firm]) -> Set<Firm> {
  claim if old @can_end(talks) { @has_helped_only(old self, result) }
  claim every serial: Int {
    if (old @waiting).row(serial) is some(interest) {
      identical(@waiting.row(serial), some(interest))
    }
  }

  claim if talks.is_empty() { identical(self, old self) }
  claim every ended in talks {
    if (old @ledger).talks.row(ended.id()) is some(talk) {
      @has_waiting(talk.buyer.interest) and @has_waiting(talk.seller.interest)
    }
  }

  claim if old @is_valid() { @is_valid() }
  claim if old @is_valid() and old @can_end(talks) { bugs.found never called }
  claim @ledger.has_records_of(old @ledger)
  claim @desks.has_calls_of(old @desks) and @desks.has_numbers_of(old @desks)
  claim every a: Firm, b: Firm {
    @ledger.grams_through(a, b) <= (old @ledger).grams_through(a, b)
  }

  claim every id: Int {
    if talks.any(talk => talk.id() == id) {
      @ledger.talks.row(id) is none
    } else {
      identical(@ledger.talks.row(id), (old @ledger).talks.row(id))
    }
  }

  var firms = Set<Firm>()
  for done, talk in talks {
    invariant if old @can_end(talks) { @has_helped_only(old self, firms) }
    invariant every id: Int {
      if talks[..done].any(it => it.id() == id) {
        @ledger.talks.row(id) is none
      } else {
        identical(@ledger.talks.row(id), (old @ledger).talks.row(id))
      }
    }

    invariant if old @is_valid() { @is_valid() }
    invariant every a: Firm, b: Firm {
      @ledger.grams_through(a, b) <= (old @ledger).grams_through(a, b)
    }

    @end_talk(talk.id(), ended_by)
    firms.extend(talk.firms())
  }

  parties = talks.flat_map(talk => talk.parties()).sorted_by(it => it.talk_number)
  prove if old @is_valid() and old @can_end(talks) {
    every party in parties { @desks.is_on_line(party.interest.firm) }
  }

  spec ended = self
  for party in parties {
    invariant @desks.has_calls_of(ended.desks) and @desks.has_numbers_of(ended.desks)
    invariant if ended.desks.is_valid() { @desks.is_valid() }

    @desks.tell(party.interest.firm, :ended(party.talk_number))
  }

  firms
}

// Both interests wait again, and can meet again only if it was their go-between who ended the talk.
// The newer one has the record of that, so its list is never longer than the market was when it
// arrived.
fn Market.end_talk(edit self, id: Int, ended_by: [Firm]) {
  claim (old @ledger).talks.row(id) is some(talk)
    and @has_helped_only(old self, Set.of(talk.firms()))
  claim if old @is_valid() { @is_valid() }
  claim if old @is_valid() and (old @ledger).talks.row(id) is not none { bugs.found never called }
  claim @ledger.has_records_of(old @ledger)
  claim @ledger.talks.row(id) is none and @ledger.talks.differs_only_at((old @ledger).talks, id)
  claim every a: Firm, b: Firm {
    @ledger.grams_through(a, b) <= (old @ledger).grams_through(a, b)
  }

  claim if (old @ledger).talks.row(id) is some(talk) {
    @has_waiting(talk.buyer.interest) and @has_waiting(talk.seller.interest)
  }

  claim every serial: Int {
    if (old @waiting).row(serial) is some(interest) {
      identical(@waiting.row(serial), some(interest))
    }
  }

  talk = @ledger.close_talk(id)
  (a, b) = (talk.buyer.interest, talk.seller.interest)
  older = if a.serial < b.serial { a } else { b }
  var newer = if a.serial < b.serial { b } else { a }
  if not (talk.via is some(via) and ended_by.has(via)) { newer.passed_over.add(older.serial) }
  @wait(older)
  @wait(newer)
}

// ## Haggling

pub fn Market.offer(edit self, firm: Firm, number: Int, price: Price) {
  claim if old @has_talk(firm, number) { succeeds } else { fails Refusal.no_talk }
  claim if fails { identical(self, old self) }

  // The offer is recorded as this firm's, in that talk, and nothing else changes in any talk.
  claim if old @is_valid() and succeeds {
    every id: Int {
      if (old @ledger).talks.row(id) is some(talk) and talk.is_known_as(firm, number) {
        identical(@ledger.talks.row(id), some(talk.with_offer_by(firm, price)))
      } else {
        identical(@ledger.talks.row(id), (old @ledger).talks.row(id))
      }
    }
  }

  claim if old @is_valid() and old @is_at_rest() { @is_valid() and @is_at_rest() }
  claim if old @is_valid() { bugs.found never called }
  claim @ledger.has_records_of(old @ledger)

  talk = @find_talk(firm, number)
  side = talk.party_of(firm).interest.side
  @ledger.offer(talk.id(), side, price)

  listener = talk.party(side.opposite())
  @desks.tell(listener.interest.firm, :offered(listener.talk_number, price))
}

pub fn Market.accept(edit self, firm: Firm, number: Int, price: Price, now: Moment) {
  // It succeeds exactly when the other dealer's offer stands at that price, and turns that talk
  // into deals at that price.
  claim if not old @has_talk(firm, number) {
    fails Refusal.no_talk
  } else if old @is_valid() {
    if old @has_offer(firm, number, price) { succeeds } else { fails Refusal.no_offer }
  }

  claim if old @is_valid() and succeeds {
    every id: Int {
      if (old @ledger).talks.row(id) is some(talk) and talk.is_known_as(firm, number) {
        @ledger.has_dealt(old @ledger, talk, price)
      }
    }
  }

  claim if fails { identical(self, old self) }
  claim if old @is_valid() and succeeds {
    @has_ended(old self, talk => talk.is_known_as(firm, number))
  }

  claim if old @is_valid() and succeeds { @is_valid() }
  claim if old @is_valid() and old @is_at_rest() and succeeds { @is_at_rest() }
  claim if old @is_valid() { bugs.found never called }
  claim @ledger.has_limits_of(old @ledger) and @ledger.extends(old @ledger)
  claim @ledger.has_holds_of(old @ledger)
  claim if old @is_valid() { @ledger.honors_holds_of(old @ledger) }

  talk = @find_talk(firm, number)
  deals = @ledger.accept(talk.id(), talk.party_of(firm).interest.side, price, now)
  for recorded in deals {
    invariant @desks.has_calls_of(old @desks) and @desks.has_numbers_of(old @desks)
    invariant if (old @desks).is_valid() { @desks.is_valid() }

    owner = recorded.deal.firm
    talk_number = if talk.has_dealer(owner) { talk.party_of(owner).talk_number } else { none }
    @desks.tell(owner, :dealt(recorded, talk_number))
  }

  prove if old @is_valid() {
    @is_valid() and @can_wait(talk.buyer.interest) and @can_wait(talk.seller.interest)
  }

  @wait_with_rest(talk.buyer.interest, talk.grams)
  @wait_with_rest(talk.seller.interest, talk.grams)
  prove if old @is_valid() { @is_valid() }
  dealers = Set.of(talk.firms())
  prove if old @is_valid() and old @is_at_rest() { @is_at_rest_but_for(dealers) } by {
    @others_stay_at_rest(old self, dealers)
  }

  @introduce_waiting(dealers)
}

// What's left of the larger interest waits again, and keeps its place. Its least size is never
// more than what's left, or it could meet nobody.
fn Market.wait_with_rest(edit self, interest: Interest, dealt: Grams) {
  claim before Market.wait(_, it) {
    it.grams == interest.grams - dealt
      and it.least == if it.grams < interest.least { it.grams } else { interest.least }
  }

  rest = Grams.of(interest.grams - dealt) else return
  @wait(Interest { ..interest, grams: rest, least: min(interest.least, rest) })
}

// ## Settling

// Sets the firm's figure for a deal, by default to its whole amount, and returns what's settled.
pub fn Market.settle(edit self, firm: Firm, number: Int, figure: Total?) -> Total {
  claim if (old @ledger).deal(firm, number) is some(deal) {
    given = figure else deal.grams
    if given > deal.grams {
      fails Refusal.bad
    } else if given < deal.mine and given < deal.theirs {
      fails Refusal.settled
    } else {
      succeeds and result == min(given, deal.theirs)
    }
  } else {
    fails Refusal.no_deal
  }

  claim if fails { identical(self, old self) }
  claim if old @is_valid() and succeeds {
    @ledger.has_set_figure(old @ledger, firm, number, figure)
  }

  claim if old @is_valid() and succeeds { @has_ended(old self, _ => false) }
  claim if old @is_valid() and succeeds { @is_valid() }
  claim if old @is_valid() and old @is_at_rest() and succeeds { @is_at_rest() }
  claim if old @is_valid() { bugs.found never called }
  claim @ledger.only_settles(old @ledger) and @ledger.has_holds_of(old @ledger)
  claim @ledger.has_limits_of(old @ledger) and @desks.has_calls_of(old @desks)

  deal = @ledger.find_deal(firm, number)
  mine = figure else deal.grams
  if mine == deal.mine { return deal.settled() }

  twin = @ledger.settle(firm, number, mine)
  @desks.tell_if_on_line(deal.other, :figures(twin.number, deal.theirs, mine))
  prove if old @is_valid() { @is_valid() }
  dealers = Set.of([firm, deal.other])
  prove if old @is_valid() and old @is_at_rest() { @is_at_rest_but_for(dealers) } by {
    @others_stay_at_rest(old self, dealers)
  }

  @introduce_waiting(dealers)
  twin.deal.settled()
}
