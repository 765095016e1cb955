// Talks that end with no deal.
part of market

pub fn Market.leave(edit self, firm: Firm, number: Int) {
  claim if old @has_talk(firm, number) { succeeds } else { fails Refusal.no_talk }
  claim if fails { identical(self, old self) }
  claim if old @is_valid() and succeeds {
    @has_ended(old self, talk => talk.is_known_as(firm, number)) and not @has_talk(firm, number)
  }

  claim if old @is_valid() and succeeds { @is_valid() }
  claim if old @is_valid() and old @is_at_rest() and succeeds { @is_at_rest() }
  claim if old @is_valid() { bugs.found never called }
  claim @ledger.has_records_of(old @ledger)

  dealers = @end_talks([@find_talk(firm, number)], ended_by: [firm])
  prove if old @is_valid() and old @is_at_rest() { @is_at_rest_but_for(dealers) } by {
    @others_stay_at_rest(old self, dealers)
  }

  @introduce_waiting(dealers)
}

pub fn Market.overdue_talks(self, now: MonotonicTime) -> List<Talk> {
  claim @ledger.lists(result, talk => talk.deadline <= now)
  claim if @ledger.keys_talks_by_id() { are_distinct(result) }

  talks = @ledger.talks.all().values()
  spec entries = @ledger.talks.entries()
  prove talks.size == entries.size
  prove every i in 0..talks.size { identical(@ledger.talks.row(entries[i].0), some(talks[i])) }
  prove @ledger.lists(talks, _ => true)
  talks.filter(talk => talk.deadline <= now)
}

pub fn Market.end_overdue_talks(edit self, now: MonotonicTime) {
  claim before Market.introduce_waiting(market, dealers) {
    if old @is_valid() and old @is_at_rest() { market.is_ready_to_search(dealers) }
  }

  claim if old @is_valid() { @has_ended(old self, talk => talk.deadline <= now) }
  claim @desks.has_calls_of(old @desks)
  claim if old @is_valid() { @is_valid() }
  claim if old @is_valid() and old @is_at_rest() { @is_at_rest() }
  claim if old @is_valid() { bugs.found never called }
  claim @ledger.has_records_of(old @ledger)

  dealers = @end_talks(@overdue_talks(now), ended_by: [])
  prove if old @is_valid() and old @is_at_rest() { @is_at_rest_but_for(dealers) } by {
    @others_stay_at_rest(old self, dealers)
  }

  @introduce_waiting(dealers)
}

// Each dealer is told in the order of its own talk numbers. The order of `talks` could show which
// of them had a go-between, or whose interest is older. Returns the firms that have room back.
fn Market.end_talks(edit self, talks: [Talk], ended_by: [Firm]) -> Set<Firm> {
  claim if old @can_end(talks) { @has_helped_only(old self, result) }
  claim every serial: Int {
    if (old @waiting).row(serial) is some(interest) {
      identical(@waiting.row(serial), some(interest))
    }
  }

  claim if talks.is_empty() { identical(self, old self) }
  claim every ended in talks {
    if (old @ledger).talks.row(ended.id()) is some(talk) {
      @has_waiting(talk.buyer.interest) and @has_waiting(talk.seller.interest)
    }
  }

  claim if old @is_valid() { @is_valid() }
  claim if old @is_valid() and old @can_end(talks) { bugs.found never called }
  claim @ledger.has_records_of(old @ledger)
  claim @desks.has_calls_of(old @desks) and @desks.has_numbers_of(old @desks)
  claim every a: Firm, b: Firm {
    @ledger.grams_through(a, b) <= (old @ledger).grams_through(a, b)
  }

  claim every id: Int {
    if talks.any(talk => talk.id() == id) {
      @ledger.talks.row(id) is none
    } else {
      identical(@ledger.talks.row(id), (old @ledger).talks.row(id))
    }
  }

  var firms = Set<Firm>()
  for done, talk in talks {
    invariant if old @can_end(talks) { @has_helped_only(old self, firms) }
    invariant every id: Int {
      if talks[..done].any(it => it.id() == id) {
        @ledger.talks.row(id) is none
      } else {
        identical(@ledger.talks.row(id), (old @ledger).talks.row(id))
      }
    }

    invariant if old @is_valid() { @is_valid() }
    invariant every a: Firm, b: Firm {
      @ledger.grams_through(a, b) <= (old @ledger).grams_through(a, b)
    }

    @end_talk(talk.id(), ended_by)
    firms.extend(talk.firms())
  }

  parties = talks.flat_map(talk => talk.parties()).sorted_by(it => it.talk_number)
  prove if old @is_valid() and old @can_end(talks) {
    every party in parties { @desks.is_on_line(party.interest.firm) }
  }

  spec ended = self
  for party in parties {
    invariant @desks.has_calls_of(ended.desks) and @desks.has_numbers_of(ended.desks)
    invariant if ended.desks.is_valid() { @desks.is_valid() }

    @desks.tell(party.interest.firm, :ended(party.talk_number))
  }

  firms
}

// Both interests wait again, and can meet again only if it was their go-between who ended the talk.
// The newer one has the record of that, so its list is never longer than the market was when it
// arrived.
fn Market.end_talk(edit self, id: Int, ended_by: [Firm]) {
  claim (old @ledger).talks.row(id) is some(talk)
    and @has_helped_only(old self, Set.of(talk.firms()))
  claim if old @is_valid() { @is_valid() }
  claim if old @is_valid() and (old @ledger).talks.row(id) is not none { bugs.found never called }
  claim @ledger.has_records_of(old @ledger)
  claim @ledger.talks.row(id) is none and @ledger.talks.differs_only_at((old @ledger).talks, id)
  claim every a: Firm, b: Firm {
    @ledger.grams_through(a, b) <= (old @ledger).grams_through(a, b)
  }

  claim if (old @ledger).talks.row(id) is some(talk) {
    @has_waiting(talk.buyer.interest) and @has_waiting(talk.seller.interest)
  }

  claim every serial: Int {
    if (old @waiting).row(serial) is some(interest) {
      identical(@waiting.row(serial), some(interest))
    }
  }

  talk = @ledger.close_talk(id)
  (a, b) = (talk.buyer.interest, talk.seller.interest)
  older = if a.serial < b.serial { a } else { b }
  var newer = if a.serial < b.serial { b } else { a }
  if not (talk.via is some(via) and ended_by.has(via)) { newer.passed_over.add(older.serial) }
  @wait(older)
  @wait(newer)
}
