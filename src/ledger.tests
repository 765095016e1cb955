import ./talks { Party }
import ./terms { Interest }

// Every firm has a limit of 100 on every other, but for a's limit of 70 on b.
fn new_ledger() -> Ledger {
  var ledger = Ledger()
  firms: List<Firm> = ["a", "b", "v"]
  for firm in firms {
    for other in firms.filter(name => name != firm) { ledger.set_limit(firm, other, 100) }
  }

  ledger.set_limit("a", "b", 70)
  ledger
}

fn new_talk(id: Int, buyer: Firm, seller: Firm, grams: Grams, via: Firm? = none) -> Talk {
  buying = Interest { serial: id, firm: buyer, number: id, side: :buy, grams }
  selling = Interest { serial: -id, firm: seller, number: id, side: :sell, grams }
  Talk {
    buyer: Party { interest: buying, talk_number: id },
    seller: Party { interest: selling, talk_number: id },
    via,
    grams,
    deadline: MonotonicTime.distant_future(),
  }
}

fn Ledger.rooms(self) -> List<Int> { [@room("a", "b"), @room("a", "v"), @room("v", "b")] }

test "the lower of two firms' limits decides their room" {
  ledger = new_ledger()
  expect ledger.room("a", "b") == 70 and ledger.room("b", "a") == 70
  expect ledger.room("a", "stranger") == 0
}

test "a talk takes room only between the firms that would deal directly, and gives it back" {
  var ledger = new_ledger()
  ledger.open_talk(new_talk(1, "a", "b", 30))
  ledger.open_talk(new_talk(2, "b", "a", 40))
  expect ledger.rooms() == [0, 100, 100]

  ledger.open_talk(new_talk(3, "a", "b", 25, via: "v"))
  expect ledger.rooms() == [0, 75, 75]

  _ = ledger.close_talk(1)
  expect ledger.rooms() == [30, 75, 75]

  for id in [2, 3] { _ = ledger.close_talk(id) }
  expect ledger.rooms() == [70, 100, 100]
}

fn describe(deals: [NumberedDeal]) -> List<Text> {
  deals.map(it => "{it.deal.firm} {it.number} {it.deal.side.name} {it.deal.grams} {it.deal.other}")
}

test "only the other side's latest offer can be accepted" {
  var ledger = new_ledger()
  ledger.open_talk(new_talk(1, "a", "b", 30))
  expect ledger.accept(1, :buy, 80, Moment.epoch()) fails :no_offer

  ledger.offer(1, :sell, 82)
  ledger.offer(1, :sell, 81)
  ledger.offer(1, :buy, 80)
  expect ledger.accept(1, :buy, 80, Moment.epoch()) fails :no_offer
  expect ledger.accept(1, :buy, 82, Moment.epoch()) fails :no_offer
  expect describe(ledger.accept(1, :buy, 81, Moment.epoch())) == ["a 1 buy 30 b", "b 1 sell 30 a"]
  expect ledger.talks.size() == 0
}

test "a deal keeps its room, and the limit can't go below it" {
  var ledger = new_ledger()
  ledger.open_talk(new_talk(1, "a", "b", 30))
  ledger.offer(1, :buy, 80)
  _ = ledger.accept(1, :sell, 80, Moment.epoch())
  expect ledger.rooms() == [40, 100, 100]

  expect ledger.set_limit("b", "a", 29) fails :dealt
  ledger.set_limit("b", "a", 30)
  expect ledger.rooms() == [0, 100, 100]
}

test "a go-between deals with both sides, and they deal only with it" {
  var ledger = new_ledger()
  ledger.open_talk(new_talk(1, "a", "b", 25, via: "v"))
  ledger.offer(1, :buy, 80)
  expect describe(ledger.accept(1, :sell, 80, Moment.epoch()))
    == ["a 1 buy 25 v", "v 1 sell 25 a", "v 2 buy 25 b", "b 1 sell 25 v"]
  expect ledger.rooms() == [70, 75, 75]
  expect describe(ledger.deals_after("v", 0, 1)) == ["v 1 sell 25 a"]
  expect describe(ledger.deals_after("v", 1, 9)) == ["v 2 buy 25 b"]
  expect ledger.deals_after("a", 1, 9).is_empty()
}

test "the rule about deals allows a new one, and refuses to change or remove an old one" {
  var ledger = new_ledger()
  for id in [1, 2] {
    ledger.open_talk(new_talk(id, "a", "b", 30))
    ledger.offer(id, :buy, 80)
  }

  _ = ledger.accept(1, :sell, 80, Moment.epoch())
  before = copy ledger
  _ = ledger.accept(2, :sell, 80, Moment.epoch())
  expect ledger.keeps_deals_of(before)

  if each(true, false) {
    ledger.deals.remove(("b", 1))
  } else {
    _ = ledger.deals.update(("a", 1), deal => deal.price = 81)
  }

  expect not ledger.keeps_deals_of(before)
}

// ## Settling

fn Ledger.make_deal(edit self, buyer: Firm, seller: Firm, grams: Grams, via: Firm? = none) {
  @open_talk(new_talk(1, buyer, seller, grams, via))
  @offer(1, :buy, 80)
  _ = @accept(1, :sell, 80, Moment.epoch())
}

test "room comes back as far as both firms have said, and only once" {
  var ledger = new_ledger()
  ledger.make_deal("a", "b", 30)
  for (firm, figure, room) in [
    ("a", 20, 40),
    ("b", 5, 45),
    ("b", 5, 45),
    ("a", 5, 45),
    ("b", 30, 45),
    ("a", 30, 70),
    ("a", 30, 70),
  ] {
    _ = ledger.settle(firm, 1, figure)
    expect ledger.rooms() == [room, 100, 100]
    expect ledger.line("a", "b").unsettled == 70 - room
      and ledger.line("b", "a").unsettled == 70 - room
  }
}

test "a figure is for one of the firm's own deals, from what's settled up to its amount" {
  var ledger = new_ledger()
  ledger.make_deal("a", "b", 30)
  for firm in ["a", "b"] { _ = ledger.settle(firm, 1, 10) }
  expect ledger.settle("a", 1, 9) fails :settled
  expect ledger.settle("a", 1, 31) fails :bad
  expect ledger.settle("a", 2, 10) fails :no_deal
  expect ledger.settle("v", 1, 10) fails :no_deal
}

test "deals with the same terms are paired in order, whichever is settled first" {
  var ledger = new_ledger()
  ledger.make_deal("a", "v", 10)
  for _ in 0..3 { ledger.make_deal("a", "b", 10) }
  ledger.make_deal("b", "a", 10)
  ledger.make_deal("a", "b", 10, via: "v")

  twins: List<(Firm, Int, Firm, Int)> = [
    ("a", 1, "v", 1),
    ("a", 2, "b", 1),
    ("a", 3, "b", 2),
    ("a", 4, "b", 3),
    ("a", 5, "b", 4),
    ("a", 6, "v", 2),
    ("b", 5, "v", 3),
  ]
  (first, stride, is_flipped) = (each(0..7), each(1..7), each(true, false))
  for i in 0..7 {
    (a, as_a, b, as_b) = twins[(first + i * stride) % 7]
    (firm, number, other, twin) = if is_flipped { (b, as_b, a, as_a) } else { (a, as_a, b, as_b) }
    told = ledger.settle(firm, number, i + 1)
    expect (told.deal.firm, told.number, told.deal.mine, told.deal.theirs)
      == (other, twin, 0, i + 1)
    expect ledger.settle(other, twin, 10).number == number
  }
}

test "the rule about deals allows a figure to be corrected, but not below what's settled" {
  var ledger = new_ledger()
  ledger.make_deal("a", "b", 30)
  _ = ledger.settle("a", 1, 20)
  _ = ledger.settle("b", 1, 10)
  before = copy ledger
  _ = ledger.settle("a", 1, 10)
  expect ledger.keeps_deals_of(before)

  _ = ledger.deals.update(("a", 1), deal => deal.mine = 9)
  expect not ledger.keeps_deals_of(before)
}

// ## Holds

test "two firms have no room until neither has the other on hold" {
  var ledger = new_ledger()
  pairs: List<(Firm, Firm)> = [("a", "b"), ("b", "a")]
  for (firm, other) in if each(true, false) { pairs } else { pairs.reversed() } {
    ledger.set_hold(firm, other, true)
    expect ledger.rooms() == [0, 100, 100] and ledger.room("b", "a") == 0
  }

  ledger.set_hold("a", "b", false)
  expect ledger.rooms() == [0, 100, 100]
  ledger.set_hold("b", "a", false)
  expect ledger.rooms() == [70, 100, 100]
}

test "what's settled or added to a limit during a hold is room only once it's lifted" {
  var ledger = new_ledger()
  ledger.make_deal("a", "b", 30)
  ledger.set_hold("a", "b", true)
  expect ledger.line("a", "b") == Line { limit: 70, unsettled: 30, is_on_hold: true }

  for firm in ["a", "b"] { _ = ledger.settle(firm, 1, 20) }
  ledger.set_limit("a", "b", 90)
  expect ledger.rooms() == [0, 100, 100]

  ledger.set_hold("a", "b", false)
  expect ledger.rooms() == [80, 100, 100]
}
