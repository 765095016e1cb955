import ./terms { Grams, Side }

type Wish = (Firm, Side, Grams)
type Room = (Firm, Firm, Int)

// Each interest's serial is its position.
fn interests_of(wishes: [Wish]) -> List<Interest> {
  List.filled_by(wishes.size, serial => {
    (firm, side, grams) = wishes[serial]
    Interest { serial, firm, side, grams }
  })
}

fn room_in(rooms: [Room], a: Firm, b: Firm) -> Int {
  rooms.first_where(((x, y, _)) => (x == a and y == b) or (x == b and y == a))?.2 else 0
}

// Describes each introduction by its serials, the smaller interest's first.
fn outcome(waiting: [Interest], rooms: [Room]) -> List<Text> {
  introductions(waiting, (a, b) => room_in(rooms, a, b))
    .map(made => "{made.smaller.serial} meets {made.larger.serial}")
}

test "the smaller interest has to fit the room in full" {
  waiting = interests_of([("a", :buy, 900), ("b", :sell, 400)])
  expect outcome(waiting, [("a", "b", 400)]) == ["1 meets 0"]
  expect outcome(waiting, [("a", "b", 399)]) == []
  expect outcome([], []) == []
}

test "two buyers don't meet, and a firm doesn't meet itself" {
  expect outcome(interests_of([("a", :buy, 5), ("b", :buy, 5)]), [("a", "b", 9)]) == []
  expect outcome(interests_of([("a", :buy, 5), ("a", :sell, 5)]), [("a", "a", 9)]) == []
}

test "a larger talk comes before an older one, and the oldest counterpart is chosen" {
  rooms: List<Room> = [("a", "c", 999), ("b", "c", 999)]
  expect outcome(interests_of([("a", :buy, 40), ("b", :buy, 90), ("c", :sell, 90)]), rooms)
    == ["1 meets 2"]
  expect outcome(interests_of([("a", :buy, 50), ("b", :buy, 90), ("c", :sell, 40)]), rooms)
    == ["2 meets 0"]
  expect outcome(interests_of([("a", :buy, 50), ("b", :buy, 50), ("c", :sell, 50)]), rooms)
    == ["0 meets 2"]
}

test "two talks don't share the same room, whichever way they go" {
  waiting = interests_of([("a", :buy, 60), ("b", :sell, 60), ("b", :buy, 50), ("a", :sell, 50)])
  expect outcome(waiting, [("a", "b", 109)]) == ["0 meets 1"]
  expect outcome(waiting, [("a", "b", 110)]) == ["0 meets 1", "2 meets 3"]
}

test "interests that passed each other over don't meet again" {
  var waiting = interests_of([("a", :buy, 5), ("b", :sell, each(4, 5, 6))])
  waiting[1].passed_over.add(0)
  expect outcome(waiting, [("a", "b", 9)]) == []
}
