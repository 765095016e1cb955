import ./talks { Party }
import ./terms { Interest }

// Every firm has a limit of 100 on every other, but for a's limit of 70 on b.
fn new_ledger() -> Ledger {
  var ledger = Ledger()
  firms: List<Firm> = ["a", "b", "v"]
  for firm in firms {
    for other in firms.filter(name => name != firm) { ledger.set_limit(firm, other, 100) }
  }

  ledger.set_limit("a", "b", 70)
  ledger
}

fn new_talk(id: Int, buyer: Firm, seller: Firm, grams: Grams, via: Firm? = none) -> Talk {
  buying = Interest { serial: id, firm: buyer, number: id, side: :buy, grams }
  selling = Interest { serial: -id, firm: seller, number: id, side: :sell, grams }
  Talk {
    buyer: Party { interest: buying, talk_number: id },
    seller: Party { interest: selling, talk_number: id },
    via,
    grams,
    deadline: MonotonicTime.distant_future(),
  }
}

fn Ledger.rooms(self) -> List<Int> { [@room("a", "b"), @room("a", "v"), @room("v", "b")] }

test "the lower of two firms' limits decides their room" {
  ledger = new_ledger()
  expect ledger.room("a", "b") == 70 and ledger.room("b", "a") == 70
  expect ledger.room("a", "stranger") == 0
}

test "a talk takes room only between the firms that would deal directly, and gives it back" {
  var ledger = new_ledger()
  ledger.open_talk(new_talk(1, "a", "b", 30))
  ledger.open_talk(new_talk(2, "b", "a", 40))
  expect ledger.rooms() == [0, 100, 100]

  ledger.open_talk(new_talk(3, "a", "b", 25, via: "v"))
  expect ledger.rooms() == [0, 75, 75]

  _ = ledger.close_talk(1)
  expect ledger.rooms() == [30, 75, 75]

  for id in [2, 3] { _ = ledger.close_talk(id) }
  expect ledger.rooms() == [70, 100, 100]
}

fn describe(deals: [NumberedDeal]) -> List<Text> {
  deals.map(it => "{it.deal.firm} {it.number} {it.deal.side.name} {it.deal.grams} {it.deal.other}")
}

test "only the other side's latest offer can be accepted" {
  var ledger = new_ledger()
  ledger.open_talk(new_talk(1, "a", "b", 30))
  expect ledger.accept(1, :buy, 80, Moment.epoch()) fails :no_offer

  ledger.offer(1, :sell, 82)
  ledger.offer(1, :sell, 81)
  ledger.offer(1, :buy, 80)
  expect ledger.accept(1, :buy, 80, Moment.epoch()) fails :no_offer
  expect ledger.accept(1, :buy, 82, Moment.epoch()) fails :no_offer
  expect describe(ledger.accept(1, :buy, 81, Moment.epoch())) == ["a 1 buy 30 b", "b 1 sell 30 a"]
  expect ledger.talks.size() == 0
}

test "a deal keeps its room, and the limit can't go below it" {
  var ledger = new_ledger()
  ledger.open_talk(new_talk(1, "a", "b", 30))
  ledger.offer(1, :buy, 80)
  _ = ledger.accept(1, :sell, 80, Moment.epoch())
  expect ledger.rooms() == [40, 100, 100]

  expect ledger.set_limit("b", "a", 29) fails :dealt
  ledger.set_limit("b", "a", 30)
  expect ledger.rooms() == [0, 100, 100]
}

test "a go-between deals with both sides, and they deal only with it" {
  var ledger = new_ledger()
  ledger.open_talk(new_talk(1, "a", "b", 25, via: "v"))
  ledger.offer(1, :buy, 80)
  expect describe(ledger.accept(1, :sell, 80, Moment.epoch()))
    == ["a 1 buy 25 v", "v 1 sell 25 a", "v 2 buy 25 b", "b 1 sell 25 v"]
  expect ledger.rooms() == [70, 75, 75]
  expect describe(ledger.deals_after("v", 0, 1)) == ["v 1 sell 25 a"]
  expect describe(ledger.deals_after("v", 1, 9)) == ["v 2 buy 25 b"]
  expect ledger.deals_after("a", 1, 9).is_empty()
}

test "the rule about deals allows a new one, and refuses to change or remove an old one" {
  var ledger = new_ledger()
  for id in [1, 2] {
    ledger.open_talk(new_talk(id, "a", "b", 30))
    ledger.offer(id, :buy, 80)
  }

  _ = ledger.accept(1, :sell, 80, Moment.epoch())
  before = copy ledger
  _ = ledger.accept(2, :sell, 80, Moment.epoch())
  expect ledger.keeps_deals_of(before)

  if each(true, false) {
    ledger.deals.remove(("b", 1))
  } else {
    _ = ledger.deals.update(("a", 1), deal => deal.price = 81)
  }

  expect not ledger.keeps_deals_of(before)
}
