// Limits and holds, and the talks that a lower limit or a new hold ends.
part of market

// The talks that end when a firm lowers its limit on another, or puts it on hold, which leaves them
// this many grams for talks. They include all of its own, since if only those with `other` ended,
// it would learn who they were with. It can't see the talks that it stands between, so of those,
// only the ones with `other` end, and only if together they don't fit.
fn Market.talks_at_stake(self, firm: Firm, other: Firm, grams_left: Int) -> List<Talk> {
  claim if @is_valid() { @can_end(result) }
  claim if @is_valid() {
    do_fit = @ledger.grams_through(firm, other) <= grams_left
    @ledger.lists(result, talk => talk.has_dealer(firm) or (not do_fit and talk.links(firm, other)))
  }

  own = @ledger.talks_of(firm)
  through = @ledger.talks_through(firm)
  with_other = through.filter(talk => talk.has_dealer(other))
  prove if @is_valid() { @can_end(with_other) } by {
    filter_keeps_distinct(through, talk => talk.has_dealer(other))
  }

  prove if @is_valid() {
    with_other.sum(talk => talk.grams) == @ledger.grams_through(firm, other)
  } by {
    @ledger.talks_through_add_up(firm, other, with_other)
  }

  if with_other.sum(talk => i128(talk.grams)) <= grams_left { own } else { own + with_other }
}

pub fn Market.set_limit(edit self, firm: Firm, other: Firm, limit: Total) {
  claim if limit < (old @ledger).line(firm, other).unsettled {
    fails Refusal.dealt
  } else {
    succeeds
  }

  // A lower limit ends the firm's own talks. Those that it stands in with `other` end only if they
  // don't fit.
  spec is_lower = limit < (old @ledger).limit(firm, other)
  spec is_too_low = limit < (old @ledger).least_limit_for(firm, other)
  claim if old @is_valid() and succeeds {
    @has_ended(
      old self,
      talk => is_lower and (talk.has_dealer(firm) or (is_too_low and talk.links(firm, other))),
    )
  }

  // No firm can disturb a talk between two others with a limit that it's already within.
  claim if old @is_valid() and succeeds and (old @ledger).is_within(firm, other, limit) {
    every id: Int {
      if (old @ledger).talks.row(id) is some(talk) and not talk.has_dealer(firm) {
        identical(@ledger.talks.row(id), some(talk))
      }
    }
  }

  claim if fails { identical(self, old self) }
  claim if old @is_valid() and succeeds { @is_valid() }
  claim if old @is_valid() and old @is_at_rest() and succeeds { @is_at_rest() }
  claim if old @is_valid() { bugs.found never called }
  claim @ledger.extends(old @ledger) and @ledger.honors_holds_of(old @ledger)
  claim @ledger.has_holds_of(old @ledger)
  claim if succeeds {
    every a: Firm, b: Firm {
      @ledger.limit(a, b)
        == if a == firm and b == other { limit } else { (old @ledger).limit(a, b) }
    }
  }

  proof @ledger.talks_through_are_counted(firm, other)

  // The ledger refuses a limit that's below what's unsettled, so such a limit mustn't end a talk.
  line = @ledger.line(firm, other)
  var dealers = Set.of([firm, other])
  if line.unsettled <= limit < line.limit {
    dealers = @end_talks(@talks_at_stake(firm, other, limit - line.unsettled), ended_by: [firm])
    prove if old @is_valid() { @ledger.is_within(firm, other, limit) } by {
      @ledger.only_stands_between(firm, other)
    }
  }

  @ledger.set_limit(firm, other, limit)

  // Saying this before the search makes the proof steadier.
  prove if old @is_valid() {
    @is_valid()
      and @has_ended(
        old self,
        talk => is_lower and (talk.has_dealer(firm) or (is_too_low and talk.links(firm, other))),
      )
  }

  prove if old @is_valid() and old @is_at_rest() { @is_at_rest_but_for(dealers) } by {
    @others_stay_at_rest(old self, dealers)
  }

  @introduce_waiting(dealers)
}

pub fn Market.set_hold(edit self, firm: Firm, other: Firm, is_on_hold: Bool) {
  claim if old @is_valid() {
    is_new = is_on_hold and not (old @ledger).has_on_hold(firm, other)
    @has_ended(old self, talk => is_new and (talk.has_dealer(firm) or talk.links(firm, other)))
  }

  claim if is_on_hold == (old @ledger).has_on_hold(firm, other) { identical(self, old self) }
  claim if old @is_valid() { @is_valid() }
  claim if old @is_valid() and old @is_at_rest() { @is_at_rest() }
  claim if old @is_valid() { bugs.found never called }
  claim @ledger.has_set_hold(old @ledger, firm, other, is_on_hold)
  claim @ledger.has_limits_of(old @ledger) and @ledger.has_deals_of(old @ledger)

  if is_on_hold == @ledger.line(firm, other).is_on_hold { return }

  proof @ledger.talks_through_are_counted(firm, other)
  dealers = if is_on_hold {
    @end_talks(@talks_at_stake(firm, other, grams_left: 0), ended_by: [firm])
  } else {
    Set.of([firm, other])
  }

  prove if old @is_valid() and is_on_hold { not @ledger.has_link(firm, other) }
  @ledger.set_hold(firm, other, is_on_hold)
  prove if old @is_valid() {
    @is_valid()
      and @has_ended(
        old self,
        talk => is_on_hold and (talk.has_dealer(firm) or talk.links(firm, other)),
      )
  }

  prove if old @is_valid() and old @is_at_rest() { @is_at_rest_but_for(dealers) } by {
    @others_stay_at_rest(old self, dealers)
  }

  @introduce_waiting(dealers)
}
