// Giving a figure for a deal, which may free room for waiting interests.
part of market

// Sets the firm's figure for a deal, by default to its whole amount, and returns what's settled.
pub fn Market.settle(edit self, firm: Firm, number: Int, figure: Total?) -> Total {
  claim if (old @ledger).deal(firm, number) is some(deal) {
    given = figure else deal.grams
    if given > deal.grams {
      fails Refusal.bad
    } else if given < deal.mine and given < deal.theirs {
      fails Refusal.settled
    } else {
      succeeds and result == min(given, deal.theirs)
    }
  } else {
    fails Refusal.no_deal
  }

  claim if fails { identical(self, old self) }
  claim if old @is_valid() and succeeds {
    @ledger.has_set_figure(old @ledger, firm, number, figure)
  }

  claim if old @is_valid() and succeeds { @has_ended(old self, _ => false) }
  claim if old @is_valid() and succeeds { @is_valid() }
  claim if old @is_valid() and old @is_at_rest() and succeeds { @is_at_rest() }
  claim if old @is_valid() { bugs.found never called }
  claim @ledger.only_settles(old @ledger) and @ledger.has_holds_of(old @ledger)
  claim @ledger.has_limits_of(old @ledger) and @desks.has_calls_of(old @desks)

  deal = @ledger.find_deal(firm, number)
  mine = figure else deal.grams
  if mine == deal.mine { return deal.settled() }

  twin = @ledger.settle(firm, number, mine)
  @desks.tell_if_on_line(deal.other, :figures(twin.number, deal.theirs, mine))
  prove if old @is_valid() { @is_valid() }
  dealers = Set.of([firm, deal.other])
  prove if old @is_valid() and old @is_at_rest() { @is_at_rest_but_for(dealers) } by {
    @others_stay_at_rest(old self, dealers)
  }

  @introduce_waiting(dealers)
  twin.deal.settled()
}
