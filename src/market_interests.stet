// Interests in buying or selling, and the table in which they wait.
part of market

// The oldest is first.
fn Market.all_waiting(self) -> List<Interest> {
  claim if @has_valid_waiting() { introductions.has_distinct_serials(result) }
  claim if @has_valid_waiting() {
    every interest in result { @is_waiting(interest) }
  }

  claim every serial: Int {
    if @waiting.row(serial) is some(row) {
      any it in result { identical(it, row) }
    }
  }

  spec entries = @waiting.entries()
  all = @waiting.all().values()
  prove all.size == entries.size
  all
}

fn Market.waiting_of(self, firm: Firm) -> List<Interest> {
  claim every interest in result {
    interest.firm == firm and any serial: Int { identical(@waiting.row(serial), some(interest)) }
  }

  claim every serial: Int {
    if @waiting.row(serial) is some(row) and row.firm == firm {
      any it in result { identical(it, row) }
    }
  }

  @waiting.all_with_key(it => it.firm, firm).values()
}

fn Market.wait(edit self, take interest: Interest) {
  claim if (old @waiting).row(interest.serial) is none { bugs.found never called }
  claim if old @is_valid() and old @can_wait(interest) { @is_valid() }
  claim (old @waiting).row(interest.serial) is none
    and identical(@waiting.row(interest.serial), some(interest))
  claim @waiting.differs_only_at(old @waiting, interest.serial)

  if @waiting.has(interest.serial) { bugs.found("an interest waits in one place") }
  @waiting.put(interest.serial, interest)
}

fn Market.remove_waiting(edit self, firm: Firm) {
  claim if old @is_valid() {
    @is_valid() and every serial: Int { @waiting.row(serial)?.firm != firm }
  }

  claim every serial: Int {
    @waiting.row(serial) is none or identical(@waiting.row(serial), (old @waiting).row(serial))
  }

  for interest in @waiting_of(firm) { @waiting.remove(interest.serial) }
}

pub fn Market.count_interests(self, firm: Firm) -> Int {
  @waiting_of(firm).size + @ledger.talks_of(firm).size
}

// Returns the interest's number.
pub fn Market.add_interest(edit self, firm: Firm, side: Side, grams: Grams, least: Grams) -> Int {
  claim if old @count_interests(firm) >= max_interests {
    fails Refusal.many
  } else {
    succeeds and result == (old @desks).last_number(firm) + 1
  }

  claim before Market.wait(_, it) {
    (it.firm, it.side, it.grams, it.least) == (firm, side, grams, least)
  }

  claim if fails { identical(self, old self) }
  claim if old @is_valid() and succeeds { @has_ended(old self, _ => false) }
  claim if old @is_valid() and succeeds { @is_valid() }
  claim if old @is_valid() and old @is_at_rest() and succeeds { @is_at_rest() }
  claim if old @is_valid() and (old @desks).is_on_line(firm) { bugs.found never called }
  claim @ledger.has_records_of(old @ledger)

  if @count_interests(firm) >= max_interests { fail Refusal.many }

  serial = counts.next(@counters.get("serial") else 0)
  @counters.put("serial", serial)
  number = @desks.next_number(firm)
  @wait(Interest { serial, firm, number, side, grams, least })
  dealers = Set.of([firm])
  prove if old @is_valid() and old @is_at_rest() { @is_at_rest_but_for(dealers) }

  @introduce_waiting(dealers)
  number
}

pub fn Market.withdraw(edit self, firm: Firm, number: Int) {
  claim if old @is_valid() {
    if old @has_interest(firm, number) { succeeds } else { fails Refusal.no_interest }
  }

  claim if old @is_valid() and fails { identical(self, old self) }
  claim if old @is_valid() and succeeds { @has_ended(old self, talk => talk.is_for(firm, number)) }
  claim if old @is_valid() and succeeds { @is_valid() }
  claim if old @is_valid() and old @is_at_rest() and succeeds { @is_at_rest() }
  claim if old @is_valid() { bugs.found never called }
  claim @ledger.has_records_of(old @ledger)

  talks = @ledger.talks_of(firm)
  its_talks = talks.filter(talk => talk.party_of(firm).interest.number == number)
  prove if @is_valid() { @can_end(its_talks) } by {
    filter_keeps_distinct(talks, talk => talk.party_of(firm).interest.number == number)
  }

  dealers = @end_talks(its_talks, ended_by: [firm])
  prove if old @is_valid() {
    @is_valid() and @has_ended(old self, talk => talk.is_for(firm, number))
  }

  prove if old @is_valid() {
    every talk in its_talks { @has_waiting(talk.party_of(firm).interest) }
  }

  interest = @waiting_of(firm).first_where(it => it.number == number) else fail Refusal.no_interest
  @waiting.remove(interest.serial)
  prove if old @is_valid() { @is_valid() }
  prove if old @is_valid() and old @is_at_rest() { @is_at_rest_but_for(dealers) } by {
    @others_stay_at_rest(old self, dealers)
  }

  @introduce_waiting(dealers)
}
