// Each firm's figure for how much of a deal has been delivered and paid for.
//
// A deal has two records, one for each of its firms, and each is the other's twin. They're paired
// when the first figure is given, so a deal that was saved before there were figures needs no
// conversion.
part of ledger

// A deal's time, buyer, seller, amount and price, which are the same in both of its records. One
// record finds the other by these.
pub type PairingKey = (Moment, Firm, Firm, Int, Int)

// A deal that's wholly settled is in none of these, so such deals slow nothing down as they pile
// up.
pub data DealIndexes {
  unpaired_purchases: store.Index<PairingKey>,
  unpaired_sales: store.Index<PairingKey>,
  unsettled: store.Index<Int>,  // Its only key is 0, since a row's own key begins with its firm.
}

pub DealIndexes is store.Indexes<(Firm, Int), Deal> {
  fn add_keys(edit self, _key: (Firm, Int), deal: Deal) {
    if deal.twin is none and deal.side is :buy { @unpaired_purchases.add(deal.pairing_key()) }
    if deal.twin is none and deal.side is :sell { @unpaired_sales.add(deal.pairing_key()) }
    if deal.settled() < deal.grams { @unsettled.add(0) }
  }
}

fn Deal.pairing_key(self) -> PairingKey {
  (buyer, seller) = if @side is :buy { (@firm, @other) } else { (@other, @firm) }
  (@agreed_at, buyer, seller, @grams, @price.units)
}

pub fn Deal.settled(self) -> Total { min(@mine, @theirs) }

// The other firm's record of this deal, whose twin is this one.
fn Deal.mirror(self, twin: Int?) -> Deal {
  Deal {
    ..self,
    firm: @other,
    other: @firm,
    side: @side.opposite(),
    mine: @theirs,
    theirs: @mine,
    twin,
  }
}

// ## The rule

// They're two firms' records of one deal. Each names the other, and has the other's figure.
spec fn are_twins(a: Deal, a_number: Int, b: Deal, b_number: Int) -> Bool {
  (a.firm, a.other, a.twin, a.mine, a.theirs) == (b.other, b.firm, some(b_number), b.theirs, b.mine)
    and b.twin == a_number
    and a.side != b.side
    and (a.grams, a.price, a.agreed_at) == (b.grams, b.price, b.agreed_at)
}

// A record has no figure but 0 until it has a twin, and from then on `theirs` is what the other
// firm itself has said.
pub spec fn Ledger.has_valid_twins(self) -> Bool {
  every firm: Firm, number: Int {
    if @deals.row((firm, number)) is some(deal) {
      deal.firm == firm
        and deal.other != firm
        and if deal.twin is some(twin) {
          @deals.row((deal.other, twin)) is some(it) and are_twins(deal, number, it, twin)
        } else {
          deal.mine == 0 and deal.theirs == 0
        }
    }
  }
}

spec fn Deal.is_unpaired(self, side: Side, pairing: PairingKey) -> Bool {
  @twin is none and @side == side and @pairing_key() == pairing
}

spec fn Ledger.count_unpaired(self, side: Side, pairing: PairingKey) -> Int {
  @deals.sum(deal => if deal.is_unpaired(side, pairing) { 1 } else { 0 })
}

// For each record that has no twin yet, the other firm has one too.
pub spec fn Ledger.can_pair_all(self) -> Bool {
  every pairing: PairingKey {
    @count_unpaired(:buy, pairing) == @count_unpaired(:sell, pairing)
  }
}

pub spec fn Ledger.deal(self, firm: Firm, number: Int) -> Deal? { @deals.row((firm, number)) }

pub spec fn Ledger.figure(self, firm: Firm, number: Int) -> Int { @deal(firm, number)?.mine else 0 }

// That one figure is as given, or else the deal's whole amount. Every other is as it was.
pub spec fn Ledger.has_set_figure(
  self,
  was: Ledger,
  firm: Firm,
  number: Int,
  figure: Total?,
) -> Bool {
  was.deal(firm, number) is some(deal)
    and @figure(firm, number) == (figure else deal.grams)
    and every a: Firm, n: Int {
      (a, n) == (firm, number) or @figure(a, n) == was.figure(a, n)
    }
}

// It has just the deals that `was` had earlier in the same change, on the same terms. None is less
// settled, or has lost its twin.
pub spec fn Ledger.only_settles(self, was: Ledger) -> Bool {
  @deals.has_same_origin(was.deals) and every key: (Firm, Int) {
    if was.deals.row(key) is some(deal) {
      @deals.row(key) is some(it)
        and (it.firm, it.other, it.side) == (deal.firm, deal.other, deal.side)
        and (it.grams, it.price, it.agreed_at) == (deal.grams, deal.price, deal.agreed_at)
        and min(it.mine, it.theirs) >= min(deal.mine, deal.theirs)
        and (deal.twin is none or it.twin == deal.twin)
    } else {
      @deals.row(key) is none
    }
  }
}

// ## Figures

pub fn Ledger.find_deal(self, firm: Firm, number: Int) -> Deal {
  @deals.get((firm, number)) else fail Refusal.no_deal
}

pub fn Ledger.unsettled_after(self, firm: Firm, number: Int, count: Int) -> List<NumberedDeal> {
  claim every it in result {
    @deal(firm, it.number) == it.deal
      and (it.deal.mine < it.deal.grams or it.deal.theirs < it.deal.grams)
  }

  @deals
    .all_with_key(it => it.unsettled, 0)
    .under(firm)
    .after((firm, number))
    .limit(count)
    .map(row => NumberedDeal { number: row.key().1, deal: row.value() })
}

// Sets a firm's figure, and returns the other firm's record of the deal.
pub fn Ledger.settle(edit self, firm: Firm, number: Int, figure: Total) -> NumberedDeal {
  spec was_valid = old @is_sound() and old @has_valid_twins() and old @can_pair_all()
  claim if old @deal(firm, number) is some(deal) {
    if figure > deal.grams {
      fails Refusal.bad
    } else if figure < deal.mine and figure < deal.theirs {
      fails Refusal.settled
    } else {
      succeeds
        and result.deal.firm == deal.other
        and (result.deal.mine, result.deal.theirs) == (deal.theirs, figure)
    }
  } else {
    fails Refusal.no_deal
  }

  claim if fails { identical(self, old self) }
  claim if was_valid { bugs.found never called }
  claim if was_valid { @is_sound() }
  claim if was_valid { @has_valid_twins() }
  claim if was_valid { @can_pair_all() }
  claim @only_settles(old self)
  claim if was_valid and old @has_valid_deal_numbers() { @has_valid_deal_numbers() }
  claim @has_limits_of(old self) and @has_holds_of(old self)
  claim if succeeds {
    @deal(result.deal.firm, result.number) == result.deal and result.deal.twin == number
  }

  claim if was_valid and succeeds { @has_set_figure(old self, firm, number, figure) }
  claim if was_valid and succeeds {
    every a: Firm, b: Firm {
      @true_room(a, b) == old @true_room(a, b)
        or (a, b) == (firm, result.deal.firm)
        or (b, a) == (firm, result.deal.firm)
    }
  }

  was = @find_deal(firm, number)
  if figure > was.grams { fail Refusal.bad }
  if figure < was.settled() { fail Refusal.settled }

  proof @deals_add_up(firm, was.other)
  proof @deals_add_up(was.other, firm)
  proof @talks_add_up(firm, was.other)
  proof @talks_add_up(was.other, firm)
  twin = was.twin else @find_twin(number, was)
  deal = Deal { ..was, mine: figure, twin }
  mirror = deal.mirror(number)
  if @deals.get((was.other, twin)) != was.mirror(if was.twin is none { none } else { number }) {
    bugs.found("a deal's two records agree")
  }

  @deals.put((firm, number), deal)
  @deals.put((deal.other, twin), mirror)

  freed = deal.settled() - was.settled()
  @change_unsettled(firm, deal.other, -freed)
  @change_unsettled(deal.other, firm, -freed)
  NumberedDeal { number: twin, deal: mirror }
}

// Both records of a deal are saved at once, and paired at once. So if several deals have the same
// terms, down to their time, the two firms have the unpaired ones in the same order.
fn Ledger.find_twin(self, number: Int, deal: Deal) -> Int {
  spec is_unpaired =
    @has_valid_twins() and @deals.row((deal.firm, number)) == deal and deal.twin is none
  claim if is_unpaired and @can_pair_all() { bugs.found never called }
  claim if is_unpaired { @deals.row((deal.other, result)) == deal.mirror(none) }

  own = @unpaired(deal.side, deal.pairing_key())
  others = @unpaired(deal.side.opposite(), deal.pairing_key())
  position = own.find((deal.firm, number)) else bugs.found("an unpaired record is in its index")
  twin = others.get(position) else bugs.found("both firms record a deal")
  twin.1
}

fn Ledger.unpaired(self, side: Side, pairing: PairingKey) -> List<(Firm, Int)> {
  claim result.size == @count_unpaired(side, pairing)
  claim every key: (Firm, Int) {
    result.has(key) == (@deals.row(key) is some(it) and it.is_unpaired(side, pairing))
  }

  keys = match side {
    :buy => @deals.all_with_key(it => it.unpaired_purchases, pairing).keys()
    :sell => @deals.all_with_key(it => it.unpaired_sales, pairing).keys()
  }

  proof @unpaired_add_up(side, pairing, keys)
  keys
}
