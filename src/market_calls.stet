// Firms dialing in, hanging up and taking their notices.
part of market

// A firm has one call at a time. The newest wins, so that a dead line can't lock a firm out.
pub fn Market.dial_in(edit self, caller: Caller) {
  claim before Market.introduce_waiting(market, dealers) {
    if old @is_valid() and old @is_at_rest() { market.is_ready_to_search(dealers) }
  }

  claim if old @is_valid() {
    @has_ended(old self, talk => talk.involves(caller.firm)) and not @ledger.involves(caller.firm)
  }

  // A call starts with its firm unwilling to stand between others.
  claim every firm: Firm {
    @desks.is_willing(firm) == (firm != caller.firm and (old @desks).is_willing(firm))
  }

  claim if old @is_valid() { @is_valid() }
  claim if old @is_valid() and old @is_at_rest() { @is_at_rest() }
  claim if old @is_valid() { bugs.found never called }
  claim @ledger.has_records_of(old @ledger)

  @end_calls([caller.firm])
  @desks.open(caller)
}

// The calls all leave before any new talk starts, so that none of them gets one.
pub fn Market.hang_up(edit self, callers: [Caller]) {
  claim before Market.introduce_waiting(market, dealers) {
    if old @is_valid() and old @is_at_rest() { market.is_ready_to_search(dealers) }
  }

  claim before Market.introduce_waiting(market, _) {
    every caller in callers {
      if (old @desks).is_current(caller) { not market.desks.is_on_line(caller.firm) }
    }
  }

  // It ends every talk that one of the firms has any part in, unless that firm has since dialed in
  // again. Every other call goes on.
  spec leaving = (old @desks).firms_on(callers)
  claim if leaving.is_empty() { identical(self, old self) }
  claim if old @is_valid() { @has_ended(old self, talk => talk.involves_any(leaving)) }
  claim every firm: Firm {
    @desks.is_on_line(firm) == ((old @desks).is_on_line(firm) and not leaving.has(firm))
  }

  claim every firm: Firm {
    if @desks.is_willing(firm) { (old @desks).is_willing(firm) }
  }

  claim if old @is_valid() { @is_valid() }
  claim if old @is_valid() and old @is_at_rest() { @is_at_rest() }
  claim if old @is_valid() { bugs.found never called }
  claim @ledger.has_records_of(old @ledger)

  firms = @desks.firms_on(callers)
  if not firms.is_empty() { @end_calls(firms) }
}

fn Market.end_calls(edit self, firms: [Firm]) {
  claim if old @is_valid() { @has_ended(old self, talk => talk.involves_any(firms)) }
  claim if old @is_valid() { @is_valid() }
  claim if old @is_valid() and old @is_at_rest() { @is_at_rest() }
  claim if old @is_valid() { bugs.found never called }
  claim @ledger.has_records_of(old @ledger)
  claim every firm: Firm {
    @desks.is_on_line(firm) == ((old @desks).is_on_line(firm) and not firms.has(firm))
      and @desks.is_willing(firm) == ((old @desks).is_willing(firm) and not firms.has(firm))
  }

  talks = @ledger.talks_involving(firms)
  prove if @is_valid() { @can_end(talks) }
  dealers = @end_talks(talks, ended_by: firms)
  prove if old @is_valid() {
    every id: Int {
      not (@ledger.talks.row(id) is some(talk) and talk.involves_any(firms))
    }
  }

  spec ended = self
  for done, firm in firms {
    invariant if old @is_valid() { @is_valid() }
    invariant @has_helped_only(ended, Set<Firm>())
    invariant every it: Firm {
      @desks.is_on_line(it) == (ended.desks.is_on_line(it) and not firms[..done].has(it))
        and @desks.is_willing(it) == (ended.desks.is_willing(it) and not firms[..done].has(it))
        and (firms.has(it) or @desks.last_number(it) == ended.desks.last_number(it))
    }

    @remove_waiting(firm)
    @desks.close(firm)
  }

  prove if old @is_valid() { @is_valid() }
  prove if old @is_valid() and old @is_at_rest() { @is_at_rest_but_for(dealers) } by {
    @others_stay_at_rest(old self, dealers)
  }

  @introduce_waiting(dealers)
}

pub fn Market.take_notices(edit self, firm: Firm) -> List<Notice> {
  claim if (old @desks).is_on_line(firm) { bugs.found never called }
  claim @desks.has_calls_of(old @desks) and identical(@ledger, old @ledger)
  claim not @desks.has_notices_for(firm)
  claim if old @is_valid() { @is_valid() }
  claim if old @is_at_rest() { @is_at_rest() }

  @desks.take_notices(firm)
}
