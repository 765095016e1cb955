import ./talks { Party }
import ./terms { Grams, Interest }

// Every firm has a limit of 100 on every other, but for a's limit of 70 on b.
fn new_ledger() -> Ledger {
  var ledger = Ledger()
  firms: List<Firm> = ["a", "b", "v"]
  for firm in firms {
    for other in firms.filter(name => name != firm) { ledger.set_limit(firm, other, 100) }
  }

  ledger.set_limit("a", "b", 70)
  ledger
}

fn new_talk(id: Int, buyer: Firm, seller: Firm, grams: Grams, via: Firm? = none) -> Talk {
  buying = Interest { serial: id, firm: buyer, side: :buy, grams }
  selling = Interest { serial: -id, firm: seller, side: :sell, grams }
  Talk {
    buyer: Party { interest: buying, talk_number: id },
    seller: Party { interest: selling, talk_number: id },
    via,
    grams,
  }
}

fn Ledger.rooms(self) -> List<Int> { [@room("a", "b"), @room("a", "v"), @room("v", "b")] }

test "the lower of two firms' limits decides their room" {
  ledger = new_ledger()
  expect ledger.room("a", "b") == 70 and ledger.room("b", "a") == 70
  expect ledger.room("a", "stranger") == 0
}

test "a talk takes room only between the firms that would deal directly, and gives it back" {
  var ledger = new_ledger()
  ledger.open_talk(new_talk(1, "a", "b", 30))
  ledger.open_talk(new_talk(2, "b", "a", 40))
  expect ledger.rooms() == [0, 100, 100]

  ledger.open_talk(new_talk(3, "a", "b", 25, via: "v"))
  expect ledger.rooms() == [0, 75, 75]

  _ = ledger.close_talk(1)
  expect ledger.rooms() == [30, 75, 75]

  for id in [2, 3] { _ = ledger.close_talk(id) }
  expect ledger.rooms() == [70, 100, 100]
}
