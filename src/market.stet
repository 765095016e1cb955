// All of the relay's state, and what a dealer can do to it. Each change edits a draft, which is
// discarded if the change is refused.
import server/saved_state
import server/store
import ./desks { Caller, Desks }
import ./ledger { Ledger }
import ./introductions { Introduction }
import ./matching
import ./notices { Notice }
import ./refusal { Refusal }
import ./talks { Party, Talk }
import ./terms { Firm, Grams, Interest, Price, Side, Total }

const max_interests = 20  // For each firm, counting those that are in talks.
const time_to_talk = 5m

data WaitingIndexes { firm: store.Index<Firm> }

WaitingIndexes is store.Indexes<Int, Interest> {
  fn add_keys(edit self, _serial: Int, interest: Interest) { @firm.add(interest.firm) }
}

// An interest is either waiting or inside one talk. Between changes, nothing that's waiting could
// be introduced, so each method that adds an interest or makes room ends with `introduce_waiting`.
pub type Market {
  pub readonly ledger: Ledger = Ledger(),
  pub readonly desks: Desks = Desks(),
  waiting: store.Table<Int, Interest, store.Unsaved, WaitingIndexes> = store.Table(),
  // As a plain field, a counter would be saved, and each step of it would wake every call.
  counters: store.Table<Text, Int, store.Unsaved> = store.Table(),
}

pub Market is store.Tables

pub Market is saved_state.Stored {
  fn rules(before: Market, after: Market, edit tx: saved_state.Tx) {
    kept_deals = tx.keeps_rule(
      "a deal is never changed or removed",
      after.ledger.keeps_deals_of(before.ledger),
    )
    proved require kept_deals

    // No change, now or added later, can take a firm past a limit.
    proved require if before.ledger.is_sound() { after.ledger.is_sound() }
  }
}

pub proof fn a_new_market_is_sound() { claim Market {}.ledger.is_sound() }

pub const database = saved_state.Database<Market>.new()

pub fn Market.new() -> Market { Market {} }

// ## Calls

// A firm has one call at a time. The newest wins, so that a dead line can't lock a firm out.
pub fn Market.dial_in(edit self, caller: Caller) {
  claim @ledger.has_limits_of(old @ledger)

  @end_call(caller.firm)
  @desks.open(caller)
}

pub fn Market.hang_up(edit self, caller: Caller) {
  claim @ledger.has_limits_of(old @ledger)

  if @desks.is_current(caller) { @end_call(caller.firm) }
}

fn Market.end_call(edit self, firm: Firm) {
  @end_talks(@ledger.talks_of(firm) + @ledger.talks_through(firm), ended_by: firm)
  for interest in @waiting_of(firm) { @waiting.remove(interest.serial) }

  @desks.close(firm)
  @introduce_waiting()
}

pub fn Market.take_notices(edit self, firm: Firm) -> List<Notice> { @desks.take_notices(firm) }

// ## Limits

// Lowering a limit ends all of the firm's own talks. If only those with `other` ended, the firm
// would learn who they were with. It can't see the talks that it stands between, so of those, only
// the ones with `other` end.
pub fn Market.set_limit(edit self, firm: Firm, other: Firm, limit: Total) {
  if limit < @ledger.line(firm, other).limit {
    with_other = @ledger.talks_through(firm).filter(talk => talk.has_dealer(other))
    @end_talks(@ledger.talks_of(firm) + with_other, ended_by: firm)
  }

  @ledger.set_limit(firm, other, limit)
  @introduce_waiting()
}

pub fn Market.set_go_between(edit self, firm: Firm, is_willing: Bool) {
  @desks.set_go_between(firm, is_willing)
  if not is_willing { @end_talks(@ledger.talks_through(firm), ended_by: firm) }
  @introduce_waiting()
}

// ## Interests

fn Market.waiting_of(self, firm: Firm) -> List<Interest> {
  @waiting.all_with_key(it => it.firm, firm).values()
}

// Returns the interest's number.
pub fn Market.add_interest(edit self, firm: Firm, side: Side, grams: Grams) -> Int {
  if @waiting_of(firm).size + @ledger.talks_of(firm).size >= max_interests { fail Refusal.many }

  serial = (@counters.get("serial") else 0) + 1
  @counters.put("serial", serial)
  number = @desks.next_number(firm)
  @waiting.insert(serial, Interest { serial, firm, number, side, grams })
  @introduce_waiting()
  number
}

pub fn Market.withdraw(edit self, firm: Firm, number: Int) {
  its_talks = @ledger.talks_of(firm).filter(talk => talk.party_of(firm).interest.number == number)
  @end_talks(its_talks, ended_by: firm)

  interest = @waiting_of(firm).first_where(it => it.number == number) else fail Refusal.no_interest
  @waiting.remove(interest.serial)
  @introduce_waiting()
}

// ## Talks

fn Market.introduce_waiting(edit self) {
  claim if old @ledger.is_sound() { @ledger.is_sound() }
  claim @ledger.has_limits_of(old @ledger)

  made =
    matching.search(@waiting.all().values(), @desks.go_betweens(), (a, b) => @ledger.room(a, b))
  numbers = @announce(made)
  deadline = Clock.monotonic() + time_to_talk
  for introduction in made { @open_talk(introduction, numbers, deadline) }
}

// Tells each dealer of its new talks, and returns their numbers under its interests' serials. It
// goes by the age of the dealer's own interests, since the search's order has direct talks first.
fn Market.announce(edit self, made: [Introduction]) -> Map<Int, Int> {
  introduced = made.flat_map(it => [(it.smaller, it.grams()), (it.larger, it.grams())])
  var numbers = Map<Int, Int>()
  for (interest, grams) in introduced.sorted_by(((it, _)) => it.serial) {
    number = @desks.next_number(interest.firm)
    @desks.tell(interest.firm, :introduced(number, interest.side, grams, interest.number))
    numbers[interest.serial] = number
  }

  numbers
}

fn Market.open_talk(
  edit self,
  introduction: Introduction,
  numbers: Map<Int, Int>,
  deadline: MonotonicTime,
) {
  Introduction { smaller, larger, via } = introduction
  (buying, selling) = if smaller.side is :buy { (smaller, larger) } else { (larger, smaller) }
  @waiting.remove(buying.serial)
  @waiting.remove(selling.serial)
  buyer = Party { interest: buying, talk_number: numbers[buying.serial] }
  seller = Party { interest: selling, talk_number: numbers[selling.serial] }
  @ledger.open_talk(Talk { buyer, seller, via, grams: introduction.grams(), deadline })
}

fn Market.find_talk(self, firm: Firm, number: Int) -> Talk {
  @ledger.talks_of(firm).first_where(talk => talk.party_of(firm).talk_number == number)
    else fail Refusal.no_talk
}

pub fn Market.leave(edit self, firm: Firm, number: Int) {
  @end_talks([@find_talk(firm, number)], ended_by: firm)
  @introduce_waiting()
}

pub fn Market.overdue_talks(self, now: MonotonicTime) -> List<Talk> {
  @ledger.talks.all()
    .filter_map(row => if row.value().deadline <= now { row.value() } else { none })
}

pub fn Market.end_overdue_talks(edit self, now: MonotonicTime) {
  claim if old @ledger.is_sound() { @ledger.is_sound() }
  claim @ledger.has_limits_of(old @ledger)

  @end_talks(@overdue_talks(now), ended_by: none)
  @introduce_waiting()
}

// Each dealer is told in the order of its own talk numbers. The order of `talks` could show which
// of them had a go-between, or whose interest is older.
fn Market.end_talks(edit self, talks: [Talk], ended_by: Firm?) {
  for talk in talks { @end_talk(talk.id(), ended_by) }

  for party in talks.flat_map(talk => talk.parties()).sorted_by(it => it.talk_number) {
    @desks.tell(party.interest.firm, :ended(party.talk_number))
  }
}

// Both interests wait again, and can meet again only if it was their go-between who ended the talk.
// The newer one has the record of that, so its list is never longer than the market was when it
// arrived.
fn Market.end_talk(edit self, id: Int, ended_by: Firm?) {
  talk = @ledger.close_talk(id)
  (a, b) = (talk.buyer.interest, talk.seller.interest)
  older = if a.serial < b.serial { a } else { b }
  var newer = if a.serial < b.serial { b } else { a }
  if talk.via is none or talk.via != ended_by { newer.passed_over.add(older.serial) }
  @waiting.insert(older.serial, older)
  @waiting.insert(newer.serial, newer)
}

// ## Haggling

pub fn Market.offer(edit self, firm: Firm, number: Int, price: Price) {
  talk = @find_talk(firm, number)
  side = talk.party_of(firm).interest.side
  @ledger.offer(talk.id(), side, price)

  listener = talk.party(side.opposite())
  @desks.tell(listener.interest.firm, :offered(listener.talk_number, price))
}

// What's left of the larger interest waits again, and keeps its place.
pub fn Market.accept(edit self, firm: Firm, number: Int, price: Price, now: Moment) {
  talk = @find_talk(firm, number)
  for recorded in @ledger.accept(talk.id(), talk.party_of(firm).interest.side, price, now) {
    owner = recorded.deal.firm
    talk_number = if talk.has_dealer(owner) { talk.party_of(owner).talk_number } else { none }
    @desks.tell(owner, :dealt(recorded, talk_number))
  }

  for party in talk.parties() {
    left = Grams.of(party.interest.grams - talk.grams) else continue
    @waiting.insert(party.interest.serial, Interest { ..party.interest, grams: left })
  }

  @introduce_waiting()
}
