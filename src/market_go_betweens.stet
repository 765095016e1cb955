// Saying whether a firm will stand between others.
part of market

pub fn Market.set_go_between(edit self, firm: Firm, is_willing: Bool) {
  claim if old @is_valid() {
    @has_ended(old self, talk => not is_willing and talk.via == firm)
  }

  claim if old @is_valid() { @is_valid() }
  claim if old @is_valid() and old @is_at_rest() { @is_at_rest() }
  claim if old @is_valid() and (old @desks).is_on_line(firm) { bugs.found never called }
  claim @ledger.has_records_of(old @ledger)

  dealers = if is_willing {
    @neighbors_of(firm)
  } else {
    @end_talks(@ledger.talks_through(firm), ended_by: [firm])
  }

  prove if old @is_valid() and not is_willing {
    every id: Int { @ledger.talks.row(id)?.via != firm }
  }

  @desks.set_go_between(firm, is_willing)
  prove if old @is_valid() { @is_valid() }
  prove if old @is_valid() and old @is_at_rest() { @is_at_rest_but_for(dealers) } by {
    if not is_willing { @others_stay_at_rest(old self, dealers) }
  }

  @introduce_waiting(dealers)
}

// The firms with a waiting interest that would fit in their room with this one.
fn Market.neighbors_of(self, firm: Firm) -> Set<Firm> {
  claim if @ledger.is_sound() {
    every serial: Int {
      if @waiting.row(serial) is some(it) and @ledger.has_room(it.firm, firm, it.grams) {
        result.has(it.firm)
      }
    }
  }

  Set.of(@all_waiting().filter(it => it.grams <= @ledger.room(it.firm, firm)).map(it => it.firm))
}
