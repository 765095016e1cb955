// Limits and holds, and the talks that a lower limit or a new hold ends.
//
// Either one ends all of its owner's own talks, since if only those with the other firm ended, the
// owner would learn who they were with. It can't see the talks that it stands between, so of those,
// only the ones with the other firm are at stake.
part of market

// ## Limits

// A lower limit ends the talks that its owner stands in with `other` only if they don't fit it.
spec fn Market.limit_ends(self, talk: Talk, firm: Firm, other: Firm, limit: Int) -> Bool {
  is_too_low = limit < @ledger.least_limit_for(firm, other)
  limit < @ledger.limit(firm, other)
    and (talk.has_dealer(firm) or (is_too_low and talk.links(firm, other)))
}

pub fn Market.set_limit(edit self, firm: Firm, other: Firm, limit: Total) {
  claim if limit < (old @ledger).line(firm, other).unsettled {
    fails Refusal.dealt
  } else {
    succeeds
  }

  claim if old @is_valid() and succeeds {
    @has_ended(old self, talk => (old self).limit_ends(talk, firm, other, limit))
  }

  // No firm can disturb a talk between two others with a limit that it's already within.
  claim if old @is_valid() and succeeds and (old @ledger).is_within(firm, other, limit) {
    every id: Int {
      if (old @ledger).talks.row(id) is some(talk) and not talk.has_dealer(firm) {
        identical(@ledger.talks.row(id), some(talk))
      }
    }
  }

  claim if fails { identical(self, old self) }
  claim if old @is_valid() and succeeds { @is_valid() }
  claim if old @is_valid() and old @is_at_rest() and succeeds { @is_at_rest() }
  claim if old @is_valid() { bugs.found never called }
  claim @ledger.extends(old @ledger) and @ledger.honors_holds_of(old @ledger)
  claim @ledger.has_holds_of(old @ledger)
  claim if succeeds {
    every a: Firm, b: Firm {
      @ledger.limit(a, b)
        == if a == firm and b == other { limit } else { (old @ledger).limit(a, b) }
    }
  }

  @ledger.check_limit(firm, other, limit)  // A limit that's refused mustn't end a talk.

  proof @ledger.talks_through_are_counted(firm, other)
  var dealers = Set.of([firm, other])
  if limit < @ledger.line(firm, other).limit {
    dealers = @end_talks(@talks_ended_by_lowering(firm, other, limit), ended_by: [firm])
    prove if old @is_valid() { @ledger.is_within(firm, other, limit) } by {
      @ledger.only_stands_between(firm, other)
    }
  }

  @ledger.set_limit(firm, other, limit)

  // Saying this before the search makes the proof steadier.
  prove if old @is_valid() {
    @is_valid() and @has_ended(old self, talk => (old self).limit_ends(talk, firm, other, limit))
  }

  prove if old @is_valid() and old @is_at_rest() { @is_at_rest_but_for(dealers) } by {
    @others_stay_at_rest(old self, dealers)
  }

  @introduce_waiting(dealers)
}

fn Market.talks_ended_by_lowering(self, firm: Firm, other: Firm, limit: Total) -> List<Talk> {
  claim if @is_valid() { @can_end(result) }
  claim if @is_valid() and limit < @ledger.limit(firm, other) {
    @ledger.lists(result, talk => @limit_ends(talk, firm, other, limit))
  }

  own = @ledger.talks_of(firm)
  stood_in = @ledger.talks_stood_in(firm, other)
  grams_left = limit - @ledger.line(firm, other).unsettled
  if stood_in.sum(talk => i128(talk.grams)) <= grams_left { own } else { own + stood_in }
}

// ## Holds

// A new hold ends every talk that its owner stands in with `other`.
spec fn Market.hold_ends(self, talk: Talk, firm: Firm, other: Firm, is_on_hold: Bool) -> Bool {
  is_new = is_on_hold and not @ledger.has_on_hold(firm, other)
  is_new and (talk.has_dealer(firm) or talk.links(firm, other))
}

pub fn Market.set_hold(edit self, firm: Firm, other: Firm, is_on_hold: Bool) {
  claim if old @is_valid() {
    @has_ended(old self, talk => (old self).hold_ends(talk, firm, other, is_on_hold))
  }

  claim if is_on_hold == (old @ledger).has_on_hold(firm, other) { identical(self, old self) }
  claim if old @is_valid() { @is_valid() }
  claim if old @is_valid() and old @is_at_rest() { @is_at_rest() }
  claim if old @is_valid() { bugs.found never called }
  claim @ledger.has_set_hold(old @ledger, firm, other, is_on_hold)
  claim @ledger.has_limits_of(old @ledger) and @ledger.has_deals_of(old @ledger)

  if is_on_hold == @ledger.line(firm, other).is_on_hold { return }

  dealers = if is_on_hold {
    @end_talks(@talks_ended_by_hold(firm, other), ended_by: [firm])
  } else {
    Set.of([firm, other])
  }

  prove if old @is_valid() and is_on_hold { not @ledger.has_link(firm, other) }
  @ledger.set_hold(firm, other, is_on_hold)
  prove if old @is_valid() {
    @is_valid()
      and @has_ended(old self, talk => (old self).hold_ends(talk, firm, other, is_on_hold))
  }

  prove if old @is_valid() and old @is_at_rest() { @is_at_rest_but_for(dealers) } by {
    @others_stay_at_rest(old self, dealers)
  }

  @introduce_waiting(dealers)
}

fn Market.talks_ended_by_hold(self, firm: Firm, other: Firm) -> List<Talk> {
  claim if @is_valid() { @can_end(result) }
  claim if not @ledger.has_on_hold(firm, other) {
    @ledger.lists(result, talk => @hold_ends(talk, firm, other, is_on_hold: true))
  }

  @ledger.talks_of(firm) + @ledger.talks_stood_in(firm, other)
}
