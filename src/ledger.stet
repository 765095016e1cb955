// Each firm's limits and holds, and its open talks and agreed deals. Other modules can change these
// only through the methods here, so no talk or deal exists without its room.
part ledger_proofs, ledger_settling

import server/store
import ./bugs
import ./refusal { Refusal }
import ./talks { are_distinct, filter_keeps_distinct, Leg, Talk }
import ./terms { Firm, Grams, Price, Side, Total }

// How much one firm will trade with another, and how much it has dealt that isn't settled yet.
// Purchases and sales both count. While it has the other on hold, none of the rest can be used.
pub data Line { limit: Total = 0, unsettled: Total = 0, is_on_hold: Bool = false }

pub Line is store.Row { unsettled as "dealt" }  // Saved data has the name from before settlement.

// One firm's record of a deal. It doesn't say whether `other` was a go-between.
pub data Deal {
  firm: Firm,
  other: Firm,
  side: Side,
  grams: Grams,
  price: Price,
  agreed_at: Moment,
  mine: Total = 0,  // How many grams this firm says have been delivered and paid for.
  theirs: Total = 0,
  twin: Int? = none,  // The other firm's number for it. No dealer is shown this.
} where mine <= grams and theirs <= grams

// Each firm's deals count from 1.
pub data NumberedDeal { number: Int, deal: Deal }

// A firm, and then the firm that its limit is on.
type Pair = (Firm, Firm)

pub data TalkIndexes { dealer: store.Index<Firm>, via: store.Index<Firm> }

pub TalkIndexes is store.Indexes<Int, Talk> {
  fn add_keys(edit self, _id: Int, talk: Talk) {
    @dealer.add(talk.buyer.interest.firm)
    @dealer.add(talk.seller.interest.firm)
    if talk.via is some(via) { @via.add(via) }
  }
}

// Talks end with their connections, so a restart starts with no talks and nothing reserved.
pub type Ledger {
  lines: store.Table<Pair, Line> = store.Table(),
  deals: store.Table<(Firm, Int), Deal, store.InMemory, DealIndexes> = store.Table(),
  // A firm is never shown this, since it would tell them who they're talking to.
  reserved: store.Table<Pair, Total, store.Unsaved> = store.Table(),
  pub readonly talks: store.Table<Int, Talk, store.Unsaved, TalkIndexes> = store.Table(),
}

pub Ledger is store.Tables

pub fn Ledger.new() -> Ledger { Ledger {} }

pub spec fn Ledger.saved_part(self) -> Ledger { Ledger { lines: @lines, deals: @deals } }

// ## The rule

spec fn Ledger.grams_in_talks(self, firm: Firm, other: Firm) -> Int {
  @grams_where(talk => talk.links(firm, other))
}

// The total of the open talks that pass the test.
spec fn Ledger.grams_where(self, test: pure fn(Talk) -> Bool) -> Int {
  @talks.sum(talk => grams_if(talk, test))
}

spec fn grams_if(talk: Talk, test: pure fn(Talk) -> Bool) -> Int {
  if test(talk) { talk.grams } else { 0 }
}

spec fn Ledger.grams_in_deals(self, firm: Firm, other: Firm) -> Int {
  @deals.sum(deal => deal.counts_for(firm, other))
}

// How much of a firm's limit on another this record takes. A gram counts until both firms' figures
// cover it.
spec fn Deal.counts_for(self, firm: Firm, other: Firm) -> Int {
  if @firm == firm and @other == other { max(@grams - @mine, @grams - @theirs) } else { 0 }
}

pub spec fn Ledger.limit(self, firm: Firm, other: Firm) -> Int {
  @lines.row((firm, other))?.limit else 0
}

pub spec fn Ledger.has_on_hold(self, firm: Firm, other: Firm) -> Bool {
  @lines.row((firm, other))?.is_on_hold else false
}

pub spec fn Ledger.grams_through(self, go_between: Firm, dealer: Firm) -> Int {
  @grams_where(talk => talk.is_stood_in(go_between, dealer))
}

// The least limit on a dealer that covers a go-between's unsettled deals with it, and the talks of
// that dealer's that it stands in.
pub spec fn Ledger.least_limit_for(self, go_between: Firm, dealer: Firm) -> Int {
  @grams_through(go_between, dealer) + @grams_in_deals(go_between, dealer)
}

// Whether all of a firm's open talks and unsettled deals with another would be within this limit.
pub spec fn Ledger.is_within(self, firm: Firm, other: Firm, limit: Int) -> Bool {
  @grams_in_talks(firm, other) + @grams_in_deals(firm, other) <= limit
}

// How many grams a firm's open talks with another may add up to.
spec fn Ledger.grams_for_talks(self, firm: Firm, other: Firm) -> Int {
  if @has_on_hold(firm, other) { 0 } else { @limit(firm, other) - @grams_in_deals(firm, other) }
}

// The room between two firms, worked out from their limits, holds, talks and deals themselves.
pub spec fn Ledger.true_room(self, a: Firm, b: Firm) -> Int {
  min(
    @grams_for_talks(a, b) - @grams_in_talks(a, b),
    @grams_for_talks(b, a) - @grams_in_talks(b, a),
  )
}

pub spec fn Ledger.has_room(self, a: Firm, b: Firm, grams: Int) -> Bool {
  a != b and grams <= @true_room(a, b)
}

// Open talks and unsettled deals never exceed a limit, and the running totals count exactly those.
// So a talk that has gone holds no room, and nor does a gram that's settled. A firm has no talk
// with one that it has on hold.
pub spec fn Ledger.is_sound(self) -> Bool {
  every firm: Firm, other: Firm {
    @grams_in_talks(firm, other) + @grams_in_deals(firm, other) <= @limit(firm, other)
      and (@reserved.row((firm, other)) else 0) == @grams_in_talks(firm, other)
      and (@lines.row((firm, other))?.unsettled else 0) == @grams_in_deals(firm, other)
      and if @has_on_hold(firm, other) { @grams_in_talks(firm, other) == 0 }
  }
}

// It has the same limits, holds and deals.
pub spec fn Ledger.has_records_of(self, was: Ledger) -> Bool {
  identical(@lines, was.lines) and identical(@deals, was.deals)
}

pub spec fn Ledger.has_deals_of(self, was: Ledger) -> Bool { identical(@deals, was.deals) }

pub spec fn Ledger.has_limits_of(self, was: Ledger) -> Bool {
  every firm: Firm, other: Firm { @limit(firm, other) == was.limit(firm, other) }
}

pub spec fn Ledger.has_holds_of(self, was: Ledger) -> Bool {
  every firm: Firm, other: Firm { @has_on_hold(firm, other) == was.has_on_hold(firm, other) }
}

// That one hold is as given, and every other is as it was.
pub spec fn Ledger.has_set_hold(
  self,
  was: Ledger,
  firm: Firm,
  other: Firm,
  is_on_hold: Bool,
) -> Bool {
  every a: Firm, b: Firm {
    @has_on_hold(a, b) == if a == firm and b == other { is_on_hold } else { was.has_on_hold(a, b) }
  }
}

// No deal that's new since `was` is with a firm that its owner then had on hold.
pub spec fn Ledger.honors_holds_of(self, was: Ledger) -> Bool {
  every key: (Firm, Int) {
    if @deals.row(key) is some(deal) and was.deals.row(key) is none {
      not was.has_on_hold(deal.firm, deal.other)
    }
  }
}

// It has every deal that `was` had, earlier in the same change. Any new one has a figure of 0.
pub spec fn Ledger.extends(self, was: Ledger) -> Bool {
  @deals.has_same_origin(was.deals) and every key: (Firm, Int) {
    if was.deals.row(key) is some(deal) {
      identical(@deals.row(key), some(deal))
    } else {
      (@deals.row(key)?.mine else 0) == 0
    }
  }
}

// Whether this change has kept every earlier deal, on the same terms and at least as far settled.
pub fn Ledger.keeps_deals_of(self, was: Ledger) -> Bool {
  @deals.all_changes(was.deals, (_, earlier, later) => {
    deal = earlier else return true
    later is some(it)
      and Deal { ..it, mine: deal.mine, theirs: deal.theirs, twin: deal.twin } == deal
      and it.settled() >= deal.settled()
  })
}

// ## Limits and holds

// A firm won't trade with another until it has set a limit.
pub fn Ledger.line(self, firm: Firm, other: Firm) -> Line { @lines.get((firm, other)) else Line {} }

// How many more grams two firms will both trade with each other.
pub fn Ledger.room(self, a: Firm, b: Firm) -> Int {
  claim if @is_sound() { result == @true_room(a, b) }

  if @line(a, b).limit == 0 { return 0 }  // This saves three lookups for each pair of strangers.
  max(0, min(@unused(a, b), @unused(b, a)))
}

fn Ledger.unused(self, firm: Firm, other: Firm) -> Int {
  line = @line(firm, other)
  if line.is_on_hold { 0 } else { line.limit - line.unsettled - @reserved_by(firm, other) }
}

fn Ledger.reserved_by(self, firm: Firm, other: Firm) -> Total {
  @reserved.get((firm, other)) else 0
}

// A limit can't go below what's unsettled.
pub fn Ledger.check_limit(self, firm: Firm, other: Firm, limit: Total) {
  if limit < @line(firm, other).unsettled { fail Refusal.dealt }
}

// End the talks that wouldn't fit first.
pub fn Ledger.set_limit(edit self, firm: Firm, other: Firm, limit: Total) {
  claim if old @is_sound()
      and (limit < old @line(firm, other).unsettled or old @is_within(firm, other, limit)) {
    bugs.found never called
  }

  claim if old @is_sound() { @is_sound() }
  claim if succeeds { @limit(firm, other) == limit }
  claim @has_holds_of(old self)
  claim @lines.differs_only_at(old @lines, (firm, other))
  claim every a: Firm, b: Firm {
    @true_room(a, b) <= old @true_room(a, b)
      or (limit > old @limit(firm, other) and ((a, b) == (firm, other) or (b, a) == (firm, other)))
  }

  @check_limit(firm, other, limit)
  line = @line(firm, other)
  if limit < line.unsettled + @reserved_by(firm, other) {
    bugs.found("an open talk needs that room")
  }

  @lines.put((firm, other), Line { ..line, limit })
}

// Before a hold, end the talks that link the two firms.
pub fn Ledger.set_hold(edit self, firm: Firm, other: Firm, is_on_hold: Bool) {
  claim if old @is_sound() and not (is_on_hold and old @has_link(firm, other)) {
    bugs.found never called
  }

  claim if old @is_sound() { @is_sound() }
  claim @has_set_hold(old self, firm, other, is_on_hold) and @has_limits_of(old self)
  claim if old @is_sound() {
    every a: Firm, b: Firm {
      @true_room(a, b) <= old @true_room(a, b)
        or (not is_on_hold and ((a, b) == (firm, other) or (b, a) == (firm, other)))
    }
  }

  proof @talks_add_up(firm, other)
  if is_on_hold and @reserved_by(firm, other) > 0 { bugs.found("no talk outlasts a hold") }
  @lines.put((firm, other), Line { ..@line(firm, other), is_on_hold })
}

// ## Talks

// Whether these are all of the open talks that pass the test, and no others.
pub spec fn Ledger.lists(self, talks: [Talk], test: pure fn(Talk) -> Bool) -> Bool {
  (every talk in talks {
    test(talk) and any id: Int { @talks.row(id) is some(row) and identical(row, talk) }
  })
    and every id: Int {
      if @talks.row(id) is some(row) and test(row) {
        any talk in talks { identical(talk, row) }
      }
    }
}

pub spec fn Ledger.keys_talks_by_id(self) -> Bool {
  every id: Int {
    if @talks.row(id) is some(talk) { talk.id() == id }
  }
}

pub spec fn Ledger.has_link(self, a: Firm, b: Firm) -> Bool {
  any id: Int { @talks.row(id) is some(talk) and talk.links(a, b) }
}

pub spec fn Ledger.has_room_for(self, talk: Talk) -> Bool {
  every a: Firm, b: Firm {
    if talk.links(a, b) { @has_room(a, b, talk.grams) }
  }
}

pub spec fn Ledger.involves(self, firm: Firm) -> Bool {
  any id: Int { @talks.row(id) is some(talk) and talk.involves(firm) }
}

// The talks in which a firm is buying or selling.
pub fn Ledger.talks_of(self, dealer: Firm) -> List<Talk> {
  claim @lists(result, talk => talk.has_dealer(dealer))
  claim if @keys_talks_by_id() { are_distinct(result) }

  @talks_at(@talks.all_with_key(it => it.dealer, dealer).keys())
}

pub fn Ledger.talks_through(self, go_between: Firm) -> List<Talk> {
  claim @lists(result, talk => talk.via == go_between)
  claim if @keys_talks_by_id() { are_distinct(result) }

  @talks_at(@talks.all_with_key(it => it.via, go_between).keys())
}

// The talks of one dealer's that a go-between stands in.
pub fn Ledger.talks_stood_in(self, go_between: Firm, dealer: Firm) -> List<Talk> {
  claim @lists(result, talk => talk.is_stood_in(go_between, dealer))
  claim if @keys_talks_by_id() { are_distinct(result) }
  claim if @keys_talks_by_id() {
    result.sum(talk => talk.grams) == @grams_through(go_between, dealer)
  }

  through = @talks_through(go_between)
  talks = through.filter(talk => talk.has_dealer(dealer))
  proof filter_keeps_distinct(through, talk => talk.has_dealer(dealer))
  prove if @keys_talks_by_id() {
    talks.sum(talk => talk.grams) == @grams_through(go_between, dealer)
  } by {
    @listed_talks_add_up(talks, talk => talk.is_stood_in(go_between, dealer))
  }

  talks
}

pub fn Ledger.talks_involving(self, firms: [Firm]) -> List<Talk> {
  claim @lists(result, talk => talk.involves_any(firms))
  claim if @keys_talks_by_id() { are_distinct(result) }

  var ids = Set<Int>()
  for done, firm in firms {
    invariant every id: Int {
      ids.has(id) == (@talks.row(id) is some(talk) and talk.involves_any(firms[..done]))
    }

    ids.extend(@talks.all_with_key(it => it.dealer, firm).keys())
    ids.extend(@talks.all_with_key(it => it.via, firm).keys())
  }

  @talks_at(ids.keys())
}

fn Ledger.talks_at(self, ids: [Int]) -> List<Talk> {
  claim if every id in ids { @talks.row(id) is not none } { bugs.found never called }
  claim result.size == ids.size
  claim every i, id in ids { identical(@talks.row(id), some(result[i])) }

  ids.map(id => @talk(id))
}

fn Ledger.talk(self, id: Int) -> Talk { @talks.get(id) else bugs.found("that talk is open") }

pub fn Ledger.open_talk(edit self, talk: Talk) {
  claim if old @is_sound() and (old @talks).row(talk.id()) is none and old @has_room_for(talk) {
    bugs.found never called
  }

  claim if old @is_sound() { @is_sound() }
  claim @has_records_of(old self)
  claim identical(@talks.row(talk.id()), some(talk)) and (old @talks).row(talk.id()) is none
  claim @talks.differs_only_at(old @talks, talk.id())
  claim every a: Firm, b: Firm {
    @true_room(a, b) == old @true_room(a, b) - if talk.links(a, b) { talk.grams } else { 0 }
  }

  if @talks.has(talk.id()) { bugs.found("an interest is in one talk at a time") }
  @talks.put(talk.id(), talk)
  talk.for_each_leg(leg => {
    if talk.grams > @room(leg.buyer, leg.seller) {
      bugs.found("a talk is opened only where there's room")
    }

    @change_reserved(leg, talk.grams)
  })
}

pub fn Ledger.close_talk(edit self, id: Int) -> Talk {
  claim if old @is_sound() and (old @talks).row(id) is not none { bugs.found never called }
  claim if old @is_sound() { @is_sound() }
  claim @has_records_of(old self)
  claim identical((old @talks).row(id), some(result)) and @talks.row(id) is none
  claim @talks.differs_only_at(old @talks, id)
  claim every a: Firm, b: Firm {
    @true_room(a, b) == old @true_room(a, b) + if result.links(a, b) { result.grams } else { 0 }
  }

  claim every a: Firm, b: Firm { @grams_through(a, b) <= old @grams_through(a, b) }

  talk = @talk(id)
  prove every a: Firm, b: Firm {
    if talk.links(a, b) { @grams_in_talks(a, b) >= talk.grams }
  } by {
    @talks_add_up(a, b)
  }

  @talks.remove(id)
  talk.for_each_leg(leg => @change_reserved(leg, -talk.grams))
  talk
}

pub fn Ledger.offer(edit self, id: Int, side: Side, price: Price) {
  claim if (old @talks).row(id) is not none { bugs.found never called }
  claim if old @is_sound() { @is_sound() }
  claim every a: Firm, b: Firm { @true_room(a, b) == old @true_room(a, b) }
  claim @talks.differs_only_at(old @talks, id)
  claim (old @talks).row(id) is some(was)
    and identical(@talks.row(id), some(was.with_offer_by(was.party(side).interest.firm, price)))

  var talk = @talk(id)
  match side {
    :buy => talk.buyer.offer = price
    :sell => talk.seller.offer = price
  }

  @talks.put(id, talk)
}

fn Ledger.change_reserved(edit self, leg: Leg, change: Int) {
  Leg { buyer, seller } = leg
  @reserved.put((buyer, seller), total_of(@reserved_by(buyer, seller) + change))
  @reserved.put((seller, buyer), total_of(@reserved_by(seller, buyer) + change))
}

fn total_of(grams: Int) -> Total {
  Total.of(grams) else bugs.found("what's in use is within its limit")
}

// ## Deals

pub spec fn Ledger.has_valid_deal_numbers(self) -> Bool {
  every firm: Firm, number: Int {
    if @deals.row((firm, number)) is not none { number <= @deals.count_in(:under(firm)) }
  }
}

spec fn Ledger.net_grams(self, firm: Firm) -> Int {
  @deals.sum(deal => if deal.firm != firm {
    0
  } else if deal.side is :buy {
    deal.grams
  } else {
    -deal.grams
  })
}

spec fn Ledger.deals_unlike(self, talk: Talk, price: Price) -> Int {
  @deals.sum(deal => {
    is_like = deal.price == price and deal.grams == talk.grams and talk.links(deal.firm, deal.other)
    if is_like { 0 } else { 1 }
  })
}

// No deal has been saved since `was` on any other terms than these. The buyer has gained the gold,
// the seller has given it up, and any other firm has sold what it bought.
pub spec fn Ledger.has_dealt(self, was: Ledger, talk: Talk, price: Price) -> Bool {
  @deals_unlike(talk, price) == was.deals_unlike(talk, price) and every firm: Firm {
    @net_grams(firm) - was.net_grams(firm)
      == if firm == talk.buyer.interest.firm {
        talk.grams
      } else if firm == talk.seller.interest.firm {
        -talk.grams
      } else {
        0
      }
  }
}

// Turns a talk into deals, and returns each firm's record of them. The dealer names the price, so
// that an offer which changed while the acceptance was on its way isn't accepted.
pub fn Ledger.accept(
  edit self,
  id: Int,
  side: Side,
  price: Price,
  now: Moment,
) -> List<NumberedDeal> {
  claim if old @is_sound() and old @has_valid_deal_numbers() and (old @talks).row(id) is not none {
    bugs.found never called
  }

  claim if old @has_valid_deal_numbers() { @has_valid_deal_numbers() }
  claim if old @has_valid_twins() { @has_valid_twins() }
  claim if old @can_pair_all() { @can_pair_all() }
  claim if old @is_sound() { @is_sound() }
  claim @has_limits_of(old self) and @has_holds_of(old self) and @extends(old self)
  claim if old @is_sound() { @honors_holds_of(old self) }
  claim if old @is_sound() {
    every a: Firm, b: Firm { @true_room(a, b) == old @true_room(a, b) }
  }

  claim if succeeds {
    @talks.row(id) is none and @talks.differs_only_at(old @talks, id)
  }

  claim if fails { identical(self, old self) }

  // It succeeds exactly when the other side's offer stands at that price.
  claim (old @talks).row(id) is some(was)
    and succeeds == (price == if side is :buy { was.seller.offer } else { was.buyer.offer })

  // Each deal that's returned is saved, and is at that price, for the talk's amount, between two
  // firms that it links.
  claim if succeeds and (old @talks).row(id) is some(was) {
    every it in result {
      @deals.row((it.deal.firm, it.number)) == it.deal
        and it.deal.price == price
        and it.deal.grams == was.grams
        and was.links(it.deal.firm, it.deal.other)
    }
  }

  claim if succeeds and (old @talks).row(id) is some(talk) { @has_dealt(old self, talk, price) }

  talk = @talk(id)
  if talk.party(side.opposite()).offer != price { fail Refusal.no_offer }

  _ = @close_talk(id)
  prove if old @is_sound() { @has_room_for(talk) }
  var recorded = List<NumberedDeal>()
  talk.for_each_leg(leg => {
    (purchase, sale) = @record_leg(leg, talk.grams, price, now)
    recorded.push(purchase)
    recorded.push(sale)
  })

  recorded
}

fn Ledger.record_leg(
  edit self,
  leg: Leg,
  grams: Grams,
  price: Price,
  now: Moment,
) -> (NumberedDeal, NumberedDeal) {
  claim if old @has_valid_deal_numbers() { @has_valid_deal_numbers() }
  claim if old @has_valid_twins() and leg.buyer != leg.seller { @has_valid_twins() }
  claim if old @can_pair_all() { @can_pair_all() }
  claim if old @is_sound() and old @has_room(leg.buyer, leg.seller, grams) { @is_sound() }
  claim @has_limits_of(old self) and @has_holds_of(old self) and @extends(old self)

  purchase = Deal { firm: leg.buyer, other: leg.seller, side: :buy, grams, price, agreed_at: now }
  (@record(purchase), @record(purchase.mirror(none)))
}

fn Ledger.record(edit self, deal: Deal) -> NumberedDeal {
  @change_unsettled(deal.firm, deal.other, deal.grams)
  number = @deals.count_under(deal.firm) + 1
  if @deals.has((deal.firm, number)) { bugs.found("a firm's deals count from 1") }
  @deals.put((deal.firm, number), deal)
  NumberedDeal { number, deal }
}

fn Ledger.change_unsettled(edit self, firm: Firm, other: Firm, change: Int) {
  line = @line(firm, other)
  @lines.put((firm, other), Line { ..line, unsettled: total_of(line.unsettled + change) })
}

pub fn Ledger.deals_after(self, firm: Firm, number: Int, count: Int) -> List<NumberedDeal> {
  claim every it in result { @deals.row((firm, it.number)) == it.deal }

  @deals.all()
    .under(firm)
    .after((firm, number))
    .limit(count)
    .map(row => NumberedDeal { number: row.key().1, deal: row.value() })
}
