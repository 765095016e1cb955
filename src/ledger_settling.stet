// Each firm's figure for how much of a deal has been delivered and paid for.
//
// A deal has two records, one for each of its firms, and each is the other's twin. They're paired
// when the first figure is given, so a deal that was saved before there were figures needs no
// conversion.
part of ledger

// All that a record says of its deal, but for the figures.
pub type Terms = (Moment, Firm, Firm, Text, Int, Int)

// A deal that's wholly settled is in neither, so such deals slow nothing down as they pile up.
pub data DealIndexes { unpaired: store.Index<Terms>, unsettled: store.Index<Firm> }

pub DealIndexes is store.Indexes<(Firm, Int), Deal> {
  fn add_keys(edit self, _key: (Firm, Int), deal: Deal) {
    if deal.twin is none { @unpaired.add(deal.terms()) }
    if deal.settled() < deal.grams { @unsettled.add(deal.firm) }
  }
}

fn Deal.terms(self) -> Terms {
  (@agreed_at, @firm, @other, @side.name, @grams, @price.units)
}

pub fn Deal.settled(self) -> Total { min(@mine, @theirs) }

// The other firm's record of this deal, which this firm knows by `number`.
fn Deal.mirror(self, number: Int) -> Deal {
  Deal {
    ..self,
    firm: @other,
    other: @firm,
    side: @side.opposite(),
    mine: @theirs,
    theirs: @mine,
    twin: number,
  }
}

pub fn Ledger.find_deal(self, firm: Firm, number: Int) -> Deal {
  @deals.get((firm, number)) else fail Refusal.no_deal
}

pub fn Ledger.unsettled_after(self, firm: Firm, number: Int, count: Int) -> List<NumberedDeal> {
  @deals
    .all_with_key(it => it.unsettled, firm)
    .after((firm, number))
    .limit(count)
    .map(row => NumberedDeal { number: row.key().1, deal: row.value() })
}

// Sets a firm's figure, and returns the other firm's record of the deal.
pub fn Ledger.settle(edit self, firm: Firm, number: Int, figure: Total) -> NumberedDeal {
  was = @find_deal(firm, number)
  if figure > was.grams { fail Refusal.bad }
  if figure < was.settled() { fail Refusal.settled }

  twin = was.twin else @find_twin(number, was)
  deal = Deal { ..was, mine: figure, twin }
  mirror = deal.mirror(number)
  @deals.put((firm, number), deal)
  @deals.put((deal.other, twin), mirror)

  freed = deal.settled() - was.settled()
  @change_dealt(firm, deal.other, -freed)
  @change_dealt(deal.other, firm, -freed)
  NumberedDeal { number: twin, deal: mirror }
}

// Both records of a deal are saved at once, and paired at once. So if several deals have the same
// terms, down to their time, the two firms have the unpaired ones in the same order.
fn Ledger.find_twin(self, number: Int, deal: Deal) -> Int {
  position = @unpaired_like(deal).find(number) else bugs.found("an unpaired record is in its index")
  @unpaired_like(deal.mirror(number)).get(position) else bugs.found("both firms record a deal")
}

fn Ledger.unpaired_like(self, deal: Deal) -> List<Int> {
  @deals.all_with_key(it => it.unpaired, deal.terms()).keys().map(key => key.1)
}
