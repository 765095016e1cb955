import ./terms { Grams, Side }

type Wish = (Firm, Side, Grams)
type Room = (Firm, Firm, Int)

// Each interest's serial is its position.
fn interests_of(wishes: [Wish]) -> List<Interest> {
  List.filled_by(wishes.size, serial => {
    (firm, side, grams) = wishes[serial]
    Interest { serial, firm, number: serial, side, grams }
  })
}

fn room_in(rooms: [Room], a: Firm, b: Firm) -> Int {
  rooms.first_where(((x, y, _)) => (x == a and y == b) or (x == b and y == a))?.2 else 0
}

// Describes each introduction by its serials, the smaller interest's first.
fn outcome(waiting: [Interest], rooms: [Room], go_betweens: [Firm] = []) -> List<Text> {
  search(waiting, go_betweens, (a, b) => room_in(rooms, a, b)).map(made => {
    meeting = "{made.smaller.serial} meets {made.larger.serial}"
    if made.via is some(via) { "{meeting} via {via}" } else { meeting }
  })
}

test "the smaller interest has to fit the room in full" {
  waiting = interests_of([("a", :buy, 900), ("b", :sell, 400)])
  expect outcome(waiting, [("a", "b", 400)]) == ["1 meets 0"]
  expect outcome(waiting, [("a", "b", 399)]) == []
  expect outcome([], []) == []
}

test "two buyers don't meet, and a firm doesn't meet itself" {
  expect outcome(interests_of([("a", :buy, 5), ("b", :buy, 5)]), [("a", "b", 9)]) == []
  expect outcome(interests_of([("a", :buy, 5), ("a", :sell, 5)]), [("a", "a", 9)]) == []
}

test "a larger talk comes before an older one, and the oldest counterpart is chosen" {
  rooms: List<Room> = [("a", "c", 999), ("b", "c", 999)]
  expect outcome(interests_of([("a", :buy, 40), ("b", :buy, 90), ("c", :sell, 90)]), rooms)
    == ["1 meets 2"]
  expect outcome(interests_of([("a", :buy, 50), ("b", :buy, 90), ("c", :sell, 40)]), rooms)
    == ["2 meets 0"]
  expect outcome(interests_of([("a", :buy, 50), ("b", :buy, 50), ("c", :sell, 50)]), rooms)
    == ["0 meets 2"]
}

test "two talks don't share the same room, whichever way they go" {
  waiting = interests_of([("a", :buy, 60), ("b", :sell, 60), ("b", :buy, 50), ("a", :sell, 50)])
  expect outcome(waiting, [("a", "b", 109)]) == ["0 meets 1"]
  expect outcome(waiting, [("a", "b", 110)]) == ["0 meets 1", "2 meets 3"]
}

test "interests that passed each other over don't meet again" {
  var waiting = interests_of([("a", :buy, 5), ("b", :sell, each(4, 5, 6))])
  waiting[1].passed_over.add(0)
  expect outcome(waiting, [("a", "b", 9)]) == []
}

test "the smaller interest has to reach the larger's least size, by any route" {
  var waiting = interests_of([("a", :buy, 900), ("b", :sell, 400)])
  (rooms, route): (List<Room>, Text) =
    each(([("a", "b", 900)], "1 meets 0"), ([("a", "v", 900), ("v", "b", 900)], "1 meets 0 via v"))
  waiting[0].least = 400
  expect outcome(waiting, rooms, ["v"]) == [route]
  waiting[0].least = 401
  expect outcome(waiting, rooms, ["v"]) == []
}

test "an older interest whose least size is too large doesn't hold up a newer one" {
  var waiting = interests_of([("a", :buy, 90), ("b", :buy, 90), ("a", :buy, 90), ("c", :sell, 40)])
  waiting[0].least = 41
  expect outcome(waiting, [("a", "c", 99), ("b", "c", 99)]) == ["3 meets 1"]
}

test "a go-between has to be willing, and have room on both sides" {
  waiting = interests_of([("a", :buy, 5), ("b", :sell, 5)])
  expect outcome(waiting, [("a", "v", 5), ("v", "b", 5)], ["v"]) == ["0 meets 1 via v"]
  expect outcome(waiting, [("a", "v", 5), ("v", "b", 5)], ["a", "b", "w"]) == []
  expect outcome(waiting, [("a", "v", 4), ("v", "b", 5)], ["v"]) == []
  expect outcome(waiting, [("a", "v", 5), ("v", "b", 4)], ["v"]) == []
  expect outcome(waiting, [("a", "v", 5), ("v", "w", 5), ("w", "b", 5)], ["v", "w"]) == []
}

test "a go-between is used only if the direct room is short of the full amount" {
  waiting = interests_of([("a", :buy, 5), ("b", :sell, 5)])
  expect outcome(waiting, [("a", "b", 5), ("a", "v", 9), ("v", "b", 9)], ["v"]) == ["0 meets 1"]
  expect outcome(waiting, [("a", "b", 4), ("a", "v", 9), ("v", "b", 9)], ["v"])
    == ["0 meets 1 via v"]
}

test "a direct talk comes before an older and larger one through a go-between" {
  waiting = interests_of([("a", :buy, 90), ("b", :sell, 90), ("c", :sell, 10)])
  expect outcome(waiting, [("a", "c", 10), ("a", "v", 90), ("v", "b", 90)], ["v"]) == ["2 meets 0"]
}

test "a go-between's talk doesn't take the room that a direct one needs" {
  waiting = interests_of([("a", :buy, 10), ("v", :sell, 10), ("a", :buy, 90), ("b", :sell, 90)])
  expect outcome(waiting, [("a", "v", 99), ("v", "b", 90)], ["v"]) == ["0 meets 1"]
  expect outcome(waiting, [("a", "v", 100), ("v", "b", 90)], ["v"])
    == ["0 meets 1", "2 meets 3 via v"]
}

test "the go-between with the most room is chosen" {
  waiting = interests_of([("a", :buy, 5), ("b", :sell, 5)])
  rooms: List<Room> = [("a", "v", 99), ("v", "b", 6), ("a", "w", 7), ("w", "b", 7)]
  expect outcome(waiting, rooms, ["v", "w"]) == ["0 meets 1 via w"]
}
