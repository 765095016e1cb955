// Decides who is introduced to whom. It works on a copy of the facts, and changes nothing.
//
// Interests take their turns largest first, and oldest first among equals. Each is introduced for
// its whole amount, to the oldest interest that's at least as large and within reach, if that
// amount suits both least sizes. Every direct introduction is made before any go-between is tried,
// so that none loses its room to one.
part matching_proofs

import ./bugs
import ./introductions {
  are_fair, can_meet, fits, has_distinct_serials, has_match, Introduction, is_taken, may_meet,
  room_taken, sizes_agree,
}
import ./terms { Firm, Interest, Side }

// Returns every introduction that can be made. `waiting` is oldest first, and `room` says how many
// more grams two firms will both trade with each other.
pub fn search(
  waiting: [Interest],
  go_betweens: [Firm],
  room: pure fn(Firm, Firm) -> Int,
) -> List<Introduction> {
  proved require every a: Firm, b: Firm { room(a, b) == room(b, a) }

  // Each one is fair, given the facts and the introductions before it.
  claim if has_distinct_serials(waiting) { are_fair(result, waiting, go_betweens, room) }

  // Nobody is left waiting who could be introduced.
  claim if has_distinct_serials(waiting) {
    not has_match(result, waiting, room, none)
      and every via in go_betweens { not has_match(result, waiting, room, via) }
  }

  var book = Book.of(waiting, go_betweens, room)
  book.introduce_all()
  prove if book.is_faithful() {
    not book.has_true_match(none) and every via in go_betweens { not book.has_true_match(via) }
  } by {
    book.misses_no_match()
  }

  book.made
}

// The search compares every pair of interests, so it knows firms by number and not by name.
type Seat = Size
data Entry { interest: Interest, seat: Seat, is_waiting: Bool = true }

type Book {
  firms: List<Firm>,  // The name of each seat.
  entries: List<Entry>,
  buys: List<Size>,  // The positions of the entries on each side, oldest first.
  sells: List<Size>,
  go_betweens: List<Seat>,
  rooms: List<List<Int>>,  // The room between two seats is under the higher, and then the lower.
  made: List<Introduction> = [],
  given: ProofOnly<Given>,  // The facts as they were before anything was made.
}

fn Book.of(waiting: [Interest], willing: [Firm], room: pure fn(Firm, Firm) -> Int) -> Book {
  proved require every a: Firm, b: Firm { room(a, b) == room(b, a) }
  claim result.is_well_formed() and result.made.is_empty()
  claim if has_distinct_serials(waiting) { result.is_faithful() }
  claim identical(result.given.waiting, waiting) and result.given.go_betweens == willing
  claim every it in waiting {
    every b in result.firms {
      it.firm == b
        or (result.given.room(it.firm, b) == room(it.firm, b)
          and result.given.room(b, it.firm) == room(b, it.firm))
    }
  }

  var seats = Map<Firm, Seat>(), entries = List<Entry>()
  for done, interest in waiting {
    invariant numbers_its_keys(seats) and entries.size == done
    invariant every i, entry in entries {
      identical(entry.interest, waiting[i])
        and entry.is_waiting
        and seats.get(entry.interest.firm) == entry.seat
    }

    entries.push(Entry { interest, seat: seats.get_or_insert(interest.firm, seats.size) })
  }

  dealers = seats.size  // Any later seat is only a go-between, and two of those never deal.
  var go_betweens = List<Seat>()
  for done, firm in willing {
    invariant numbers_its_keys(seats) and go_betweens.size == done
    invariant every entry in entries {
      seats.get(entry.interest.firm) == entry.seat and entry.seat < dealers
    }

    invariant every i, seat in go_betweens { seats.get(willing[i]) == seat }

    go_betweens.push(seats.get_or_insert(firm, seats.size))
  }

  firms = seats.keys()
  rooms = List.filled_by(firms.size, high => {
    List.filled_by(high, low => if low < dealers { room(firms[high], firms[low]) } else { 0 })
  })

  spec given = Given { waiting, go_betweens: willing, firms, rooms }
  (buys, sells) = (positions_of(waiting, :buy), positions_of(waiting, :sell))
  Book { firms, entries, buys, sells, go_betweens, rooms, given: proof_only(given) }
}

fn positions_of(waiting: [Interest], side: Side) -> List<Size> {
  claim are_positions(result, waiting, side)

  List<Size>.filled_by(waiting.size, at => at).filter(at => waiting[at].side == side)
}

// The position of the oldest entry that could take all of `smaller`, and is in reach.
inline fn Book.find_larger(self, smaller: Entry, is_in_reach: pure fn(Seat) -> Bool) -> Size? {
  if not smaller.is_waiting { return none }
  others = if smaller.interest.side is :buy { @sells[..] } else { @buys[..] }
  others.first_where(at => {
    larger = @entries[at]

    // `may_meet` tests the sizes too, but they're so cheap that they go ahead of the room.
    smaller.interest.grams <= larger.interest.grams
      and sizes_agree(smaller.interest, larger.interest)
      and is_in_reach(larger.seat)
      and larger.is_waiting
      and may_meet(smaller.interest, larger.interest)
  })
}

// A firm has no room with itself.
fn Book.room(self, a: Seat, b: Seat) -> Int {
  if a == b { 0 } else { @rooms[max(a, b)][min(a, b)] }
}

fn Book.turns(self) -> List<Int> {
  claim every at in 0..@entries.size { result.has(at) }

  List.filled_by(@entries.size, at => at).sorted_by(at => -@entries[at].interest.grams)
}

fn Book.introduce_all(edit self) {
  proved require @is_well_formed()
  claim @is_well_formed() and identical(@given, old @given)
  claim if old @is_faithful() { @is_faithful() }

  // Nobody is left waiting who could be introduced.
  claim not @has_direct_match() and not @has_go_between_match()

  @introduce_directly()
  @introduce_through_go_betweens()
}

fn Book.introduce_directly(edit self) {
  proved require @is_well_formed()
  claim @is_well_formed() and identical(@given, old @given)
  claim if old @is_faithful() { @is_faithful() }
  claim not @has_direct_match()

  turns = @turns()
  for done, turn in turns {
    invariant @is_well_formed() and identical(@given, old @given)
    invariant every k in 0..done {
      every j in 0..@entries.size { not @is_match(turns[k], j, none) }
    }

    smaller = @entries[turn]
    larger = @find_larger(smaller, seat => smaller.interest.grams <= @room(smaller.seat, seat))
      else continue

    @introduce(turn, larger, via: none)
  }
}

fn Book.introduce_through_go_betweens(edit self) {
  proved require @is_well_formed() and not @has_direct_match()
  claim @is_well_formed() and identical(@given, old @given)
  claim if old @is_faithful() { @is_faithful() }
  claim not @has_direct_match() and not @has_go_between_match()

  turns = @turns()
  for done, turn in turns {
    invariant @is_well_formed() and identical(@given, old @given)
    invariant if old @is_faithful() { @is_faithful() }
    invariant @entries.size == old @entries.size and not @has_direct_match()
    invariant every k in 0..done {
      every j in 0..@entries.size { not @is_go_between_match(turns[k], j) }
    }

    if @find_go_between(@entries[turn]) is some((larger, via)) { @introduce(turn, larger, via) }
  }
}

// Returns the counterpart's position, and the go-between that has the most room for the two.
fn Book.find_go_between(self, smaller: Entry) -> (Size, Seat)? {
  proved require @is_well_formed() and @firms.get(smaller.seat) == smaller.interest.firm
  claim bugs.found never called
  claim never panics except [bugs.found]
  claim if result is some((larger, via)) {
    @go_betweens.has(via) and @entries.get(larger) is some(entry) and @can_meet(smaller, entry, via)
  } else {
    every entry in @entries {
      every via in @go_betweens { not @can_meet(smaller, entry, via) }
    }
  }

  if @find_larger(smaller, _ => true) is none { return none }
  grams = smaller.interest.grams
  nearby = @go_betweens.filter(via => grams <= @room(smaller.seat, via))
  is_in_reach = List.filled_by(@firms.size, seat => nearby.any(via => grams <= @room(via, seat)))
  larger = try @find_larger(smaller, seat => is_in_reach[seat])

  far_seat = @entries[larger].seat
  widest = nearby.max_by(via => min(@room(smaller.seat, via), @room(via, far_seat)))
  (larger, widest else bugs.found("a go-between put that seat in reach"))
}

fn Book.introduce(edit self, smaller: Int, larger: Int, via: Seat?) {
  // A go-between is one of the willing firms, and is used only when nobody could meet directly.
  proved require if via is some(middle) { @go_betweens.has(middle) and not @has_direct_match() }
  proved require @is_well_formed() and @is_match(smaller, larger, via)
  claim @is_well_formed() and identical(@given, old @given)
  claim if old @is_faithful() { @is_faithful() }
  claim never panics

  // It makes no new match, and uses up the smaller interest.
  claim not @entries[smaller].is_waiting
  claim every i: Int, j: Int {
    (if @is_match(i, j, none) { old @is_match(i, j, none) })
      and if @is_go_between_match(i, j) { old @is_go_between_match(i, j) }
  }

  spec was = self
  (near, far, grams) =
    (@entries[smaller].seat, @entries[larger].seat, @entries[smaller].interest.grams)
  if via is some(middle) {
    @use_room(near, middle, grams)
    @use_room(middle, far, grams)
  } else {
    @use_room(near, far, grams)
  }

  @entries[smaller].is_waiting = false
  @entries[larger].is_waiting = false
  @made.push(Introduction {
    smaller: @entries[smaller].interest,
    larger: @entries[larger].interest,
    via: via.map(seat => @firms[seat]),
  })

  spec given = was.given
  spec next = @made[@made.size - 1]
  prove if was.is_faithful() {
    next.may_follow(was.made, given.waiting, given.go_betweens, (a, b) => given.room(a, b))
  } by {
    was.matches_agree(smaller, larger, via)
    was.misses_no_match()
  }
}

fn Book.use_room(edit self, a: Seat, b: Seat, grams: Int) { @rooms[max(a, b)][min(a, b)] -= grams }

// ## What the claims mean by a match

spec fn Book.has_room(self, a: Seat, b: Seat, grams: Int) -> Bool {
  a != b
    and @rooms.get(max(a, b)) is some(row)
    and row.get(min(a, b)) is some(room)
    and grams <= room
}

// Whether the two could meet now for all of the first, directly or through this seat.
spec fn Book.can_meet(self, a: Entry, b: Entry, via: Seat?) -> Bool {
  a.is_waiting
    and b.is_waiting
    and introductions.suit(a.interest, b.interest)
    and if via is some(middle) {
      @has_room(a.seat, middle, a.interest.grams) and @has_room(middle, b.seat, a.interest.grams)
    } else {
      @has_room(a.seat, b.seat, a.interest.grams)
    }
}

// The same, for the entries at these positions.
spec fn Book.is_match(self, i: Int, j: Int, via: Seat?) -> Bool {
  @entries.get(i) is some(a) and @entries.get(j) is some(b) and @can_meet(a, b, via)
}

spec fn Book.is_go_between_match(self, i: Int, j: Int) -> Bool {
  any via in @go_betweens { @is_match(i, j, via) }
}

spec fn Book.has_direct_match(self) -> Bool {
  any i: Int, j: Int { @is_match(i, j, none) }
}

spec fn Book.has_go_between_match(self) -> Bool {
  any i: Int, j: Int { @is_go_between_match(i, j) }
}
