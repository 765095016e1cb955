// The book knows firms by seat, and edits its copy of the facts as it goes. This shows that the
// copy is always the facts that it was given, less what its introductions have taken.
part of matching

spec data Given {
  waiting: List<Interest>,
  go_betweens: List<Firm>,
  firms: List<Firm>,
  rooms: List<List<Int>>,
}

spec fn Given.room(self, a: Firm, b: Firm) -> Int {
  (i, j) = (@firms.find(a) else 0, @firms.find(b) else 0)
  if @rooms.get(max(i, j)) is some(row) { row.get(min(i, j)) else 0 } else { 0 }
}

spec fn are_positions(positions: [Size], waiting: [Interest], side: Side) -> Bool {
  (every at in positions { at < waiting.size }) and every at in 0..waiting.size {
    if waiting[at].side == side {
      any it in positions { it == at }
    }
  }
}

// Each seat is one firm, and the entries and go-betweens are those that were given.
spec fn Book.is_well_formed(self) -> Bool {
  @firms == @given.firms
    and (every i in 0..@firms.size {
      every j in 0..i { @firms[i] != @firms[j] }
    })
    and @rooms.size == @firms.size
    and (every high, row in @rooms { row.size == high })
    and @entries.size == @given.waiting.size
    and (every i, entry in @entries {
      identical(entry.interest, @given.waiting[i]) and @firms.get(entry.seat) == entry.interest.firm
    })
    and are_positions(@buys, @given.waiting, :buy)
    and are_positions(@sells, @given.waiting, :sell)
    and @go_betweens.size == @given.go_betweens.size
    and every i, seat in @go_betweens { @firms.get(seat) == @given.go_betweens[i] }
}

// Who is waiting, and how much room there is, follow from what has been made, and that was fair.
spec fn Book.is_faithful(self) -> Bool {
  given = @given
  @is_well_formed()
    and has_distinct_serials(given.waiting)
    and (every entry in @entries {
      entry.is_waiting == not is_taken(@made, entry.interest.serial)
    })
    and (every high in 0..@firms.size {
      every low in 0..high {
        @rooms[high][low]
          == given.room(@firms[high], @firms[low]) - room_taken(@made, @firms[high], @firms[low])
      }
    })
    and are_fair(@made, given.waiting, given.go_betweens, (a, b) => given.room(a, b))
}

spec fn numbers_its_keys(seats: Map<Firm, Seat>) -> Bool {
  every i, entry in seats.entry_list() { entry.value == i }
}

// Whether there is a match by the given facts, whatever the copy says.
spec fn Book.has_true_match(self, via: Firm?) -> Bool {
  given = @given
  has_match(@made, given.waiting, (a, b) => given.room(a, b), via)
}

proof fn Book.rooms_agree(self, i: Seat, j: Seat, grams: Int) {
  require @is_faithful(), i < @firms.size, j < @firms.size

  spec given = @given
  claim @has_room(i, j, grams)
    == fits(@made, (a, b) => given.room(a, b), @firms[i], @firms[j], grams)

  // The copy keeps each pair once, which is enough since a talk takes room both ways.
  prove room_taken(@made, @firms[i], @firms[j]) == room_taken(@made, @firms[j], @firms[i])
}

proof fn Book.matches_agree(self, i: Int, j: Int, via: Seat?) {
  require @is_faithful(), 0 <= i < @entries.size, 0 <= j < @entries.size
  require if via is some(middle) { middle < @firms.size }

  spec given = @given
  claim @is_match(i, j, via) == can_meet(
    @made,
    (a, b) => given.room(a, b),
    given.waiting[i],
    given.waiting[j],
    if via is some(middle) { @firms[middle] } else { none },
  )

  (near, far, grams) = (@entries[i].seat, @entries[j].seat, @entries[i].interest.grams)

  // They can only differ in the room on a leg.
  if via is some(middle) {
    @rooms_agree(near, middle, grams)
    @rooms_agree(middle, far, grams)
  } else {
    @rooms_agree(near, far, grams)
  }
}

proof fn Book.misses_no_match(self) {
  require @is_faithful()
  claim if not @has_direct_match() { not @has_true_match(none) }
  claim if not @has_go_between_match() {
    every via in @given.go_betweens { not @has_true_match(via) }
  }

  given = @given
  prove every i in 0..given.waiting.size {
    every j in 0..given.waiting.size {
      if can_meet(@made, (a, b) => given.room(a, b), given.waiting[i], given.waiting[j], none) {
        @is_match(i, j, none)
      }
    }
  } by {
    @matches_agree(i, j, none)
  }

  // The same goes for each go-between.
  prove every k in 0..given.go_betweens.size {
    every i in 0..given.waiting.size {
      every j in 0..given.waiting.size {
        if can_meet(
          @made,
          (a, b) => given.room(a, b),
          given.waiting[i],
          given.waiting[j],
          given.go_betweens[k],
        ) {
          @is_go_between_match(i, j)
        }
      }
    }
  }
}
