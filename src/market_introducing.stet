// Opening a talk for every two waiting interests that can meet.
part of market

// Any two waiting interests that could meet have to include one of these dealers'.
fn Market.introduce_waiting(edit self, dealers: Set<Firm>) {
  // As each talk opens, it has its room. If it has a go-between, that firm is willing, and no two
  // waiting interests could meet directly.
  claim before Market.open_talk(market, next, _, _) {
    if old @is_valid() {
      market.is_valid()
        and market.can_open(next)
        and if old @is_at_rest_but_for(dealers) { next.via is none or not market.has_match(none) }
    }
  }

  claim if old @is_valid() { @is_valid() }
  claim if old @is_valid() and old @is_at_rest_but_for(dealers) { @is_at_rest() }
  claim if old @is_valid() { bugs.found never called }
  claim @ledger.has_records_of(old @ledger)
  claim @desks.has_calls_of(old @desks)
  claim if old @is_valid() { @has_ended(old self, _ => false) }

  spec was = self
  willing = @desks.go_betweens()
  waiting = @shortlist(dealers, willing)
  made = matching.search(waiting, willing, (a, b) => @ledger.room(a, b))
  prove if was.is_valid() {
    was.gave(waiting, willing) and introductions.has_distinct_serials(waiting)
  }

  prove if was.is_valid() {
    introductions.are_fair(made, waiting, willing, (a, b) => was.ledger.true_room(a, b))
  }

  numbers = @announce(made)
  deadline = Clock.monotonic() + time_to_talk
  for done, introduction in made {
    invariant @ledger.has_records_of(was.ledger)
    invariant if was.is_valid() { @is_valid() and @follows(was, made[..done]) }
    invariant if was.is_valid() { @has_opened(was, numbers) and @gave_out(was, numbers) }

    prove if was.is_valid() {
      @can_open(introduction)
        and if was.is_at_rest_but_for(dealers) { introduction.via is none or not @has_match(none) }
    } by {
      @fair_may_open(was, made[..done], introduction, waiting, willing)
    }

    prove if was.is_valid() {
      @has_free_number(introduction.smaller, numbers)
        and @has_free_number(introduction.larger, numbers)
    } by {
      @number_is_free(was, numbers, introduction.smaller)
      @number_is_free(was, numbers, introduction.larger)
    }

    @open_talk(introduction, numbers, deadline)
  }

  prove if was.is_valid() and was.is_at_rest_but_for(dealers) { @is_at_rest() } by {
    @matches_agree(was, made, waiting, willing)
  }
}

fn Market.shortlist(self, dealers: Set<Firm>, willing: [Firm]) -> List<Interest> {
  proved require every firm: Firm { willing.has(firm) == @desks.is_willing(firm) }
  claim if @is_valid() {
    @gave(result, willing) and introductions.has_distinct_serials(result)
  }

  claim if @is_valid() and @is_at_rest_but_for(dealers) { @has_every_match_in(result) }

  shortlist.around(dealers, @all_waiting(), willing, (a, b) => @ledger.room(a, b))
}

// Tells each dealer of its new talks, and returns their numbers under its interests' serials. It
// goes by the age of the dealer's own interests, since the search's order has direct talks first.
fn Market.announce(edit self, made: [Introduction]) -> Map<Int, Int> {
  spec are_waiting = every it in made {
    (old self).is_waiting(it.smaller) and (old self).is_waiting(it.larger)
  }

  claim @desks.has_calls_of(old @desks)
  claim if are_waiting { @gave_out(old self, result) }
  claim if (old @desks).is_valid() { @desks.is_valid() }
  claim if old @is_valid() and are_waiting { bugs.found never called }
  claim every it in made {
    result.has(it.smaller.serial) and result.has(it.larger.serial)
  }

  introduced = made
    .flat_map(it => [(it.smaller, it.grams()), (it.larger, it.grams())])
    .sorted_by(((it, _)) => it.serial)
  prove if are_waiting {
    every it in introduced { @is_waiting(it.0) }
  }

  var numbers = Map<Int, Int>()
  for done, (interest, grams) in introduced {
    invariant @desks.has_calls_of(old @desks)
    invariant if (old @desks).is_valid() { @desks.is_valid() }
    invariant if are_waiting { @gave_out(old self, numbers) }
    invariant every i in 0..done { numbers.has(introduced[i].0.serial) }

    number = @desks.next_number(interest.firm)
    @desks.tell(interest.firm, :introduced(number, interest.side, grams, interest.number))
    numbers[interest.serial] = number
  }

  numbers
}

fn Market.open_talk(
  edit self,
  introduction: Introduction,
  numbers: Map<Int, Int>,
  deadline: MonotonicTime,
) {
  proved require numbers.has(introduction.smaller.serial)
    and numbers.has(introduction.larger.serial)
  claim if old @is_valid() and old @can_open(introduction) { bugs.found never called }
  claim if old @is_valid()
      and old @can_open(introduction)
      and old @has_free_number(introduction.smaller, numbers)
      and old @has_free_number(introduction.larger, numbers) {
    @is_valid()
  }

  claim any id: Int {
    (old @ledger).talks.row(id) is none
      and @ledger.talks.differs_only_at((old @ledger).talks, id)
      and @ledger.talks.row(id) is some(talk)
      and if old @can_open(introduction) {
        old @has_numbered(talk.buyer, numbers) and old @has_numbered(talk.seller, numbers)
      }
  }

  claim @ledger.has_records_of(old @ledger)
  claim every serial: Int {
    if serial == introduction.smaller.serial or serial == introduction.larger.serial {
      @waiting.row(serial) is none
    } else {
      identical(@waiting.row(serial), (old @waiting).row(serial))
    }
  }

  claim every a: Firm, b: Firm {
    @ledger.true_room(a, b)
      == (old @ledger).true_room(a, b)
        - if introduction.links(a, b) { introduction.grams() } else { 0 }
  }

  Introduction { smaller, larger, via } = introduction
  (buying, selling) = if smaller.side is :buy { (smaller, larger) } else { (larger, smaller) }
  @waiting.remove(buying.serial)
  @waiting.remove(selling.serial)
  buyer = Party { interest: buying, talk_number: numbers[buying.serial] }
  seller = Party { interest: selling, talk_number: numbers[selling.serial] }
  @ledger.open_talk(Talk { buyer, seller, via, grams: introduction.grams(), deadline })
}
