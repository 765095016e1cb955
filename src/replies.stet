// Carries out a request, and words its reply.
import ./bugs
import ./ledger { Ledger }
import ./market { Market }
import ./notices
import ./requests { Command, Query }
import ./terms { Firm }

const deals_per_page = 1_000

pub fn answer(market: Market, firm: Firm, others: [Firm], query: Query) -> Text {
  claim before Ledger.deals_after(_, owner, _, _) { owner == firm }
  claim before Ledger.unsettled_after(_, owner, _, _) { owner == firm }

  match query {
    :limits => listing(others.map(other => {
      line = market.ledger.line(firm, other)
      "{other} {line.limit} {line.unsettled}"
    }))
    :holds => listing(others.filter(other => market.ledger.line(firm, other).is_on_hold))
    :deals(after) =>
      listing(market.ledger.deals_after(firm, after, deals_per_page).map(notices.deal_text))
    :unsettled(after) => listing(
      market.ledger.unsettled_after(firm, after, deals_per_page)
        .map(it => { "{notices.deal_text(it)} {it.deal.mine} {it.deal.theirs}" })
    )
  }
}

pub fn carry_out(edit market: Market, firm: Firm, command: Command, now: Moment) -> Text {
  claim if (old market).is_valid() and (old market).desks.is_on_line(firm) {
    bugs.found never called
  }

  claim if succeeds and (old market).is_valid() and (old market).is_at_rest() {
    market.is_valid() and market.is_at_rest()
  }

  claim if fails and (old market).is_valid() { identical(market, old market) }

  claim before Market.introduce_waiting(changed, dealers) {
    if (old market).is_valid() and (old market).is_at_rest() { changed.is_ready_to_search(dealers) }
  }

  // Only a SETTLE touches a deal, and the only figure that it changes is its sender's own.
  claim if command is :settle(_, _) {
    market.ledger.only_settles((old market).ledger)
  } else {
    market.ledger.extends((old market).ledger)
  }

  claim if command is :settle(deal, figure) and (old market).is_valid() and succeeds {
    market.ledger.has_set_figure((old market).ledger, firm, deal, figure)
  }

  // A command that's confirmed was carried out for its sender, by the method that proves its rule.
  claim if succeeds {
    match command {
      :set_limit(other, limit) => Market.set_limit(_, firm, other, limit) returned _
      :set_hold(other, is_on_hold) => Market.set_hold(_, firm, other, is_on_hold) returned _
      :set_go_between(is_willing) => Market.set_go_between(_, firm, is_willing) returned _
      :add_interest(side, grams, least) =>
        Market.add_interest(_, firm, side, grams, least) returned _
      :withdraw(interest) => Market.withdraw(_, firm, interest) returned _
      :leave(talk) => Market.leave(_, firm, talk) returned _
      :offer(talk, price) => Market.offer(_, firm, talk, price) returned _
      :accept(talk, price) => Market.accept(_, firm, talk, price, now) returned _
      :settle(deal, figure) => Market.settle(_, firm, deal, figure) returned _
    }
  }

  // A firm becomes willing to stand between others only by saying so itself.
  claim if succeeds {
    every other: Firm {
      market.desks.is_willing(other)
        == if command is :set_go_between(is_willing) and other == firm {
          is_willing
        } else {
          (old market).desks.is_willing(other)
        }
    }
  }

  // A command changes no limit but the one that it names, which is its sender's own.
  claim if succeeds {
    every owner: Firm, other: Firm {
      market.ledger.limit(owner, other)
        == if command is :set_limit(named, limit) and owner == firm and other == named {
          limit
        } else {
          (old market).ledger.limit(owner, other)
        }
    }
  }

  // The same goes for holds.
  claim if succeeds {
    if command is :set_hold(other, is_on_hold) {
      market.ledger.has_set_hold((old market).ledger, firm, other, is_on_hold)
    } else {
      market.ledger.has_holds_of((old market).ledger)
    }
  }

  claim if (old market).is_valid() { market.ledger.honors_holds_of((old market).ledger) }

  match command {
    :set_limit(other, limit) => market.set_limit(firm, other, limit)
    :set_hold(other, is_on_hold) => market.set_hold(firm, other, is_on_hold)
    :set_go_between(is_willing) => market.set_go_between(firm, is_willing)
    :add_interest(side, grams, least) => return "OK {market.add_interest(firm, side, grams, least)}"
    :withdraw(interest) => market.withdraw(firm, interest)
    :leave(talk) => market.leave(firm, talk)
    :offer(talk, price) => market.offer(firm, talk, price)
    :accept(talk, price) => market.accept(firm, talk, price, now)
    :settle(deal, figure) => return "OK {market.settle(firm, deal, figure)}"
  }

  "OK"
}

fn listing(lines: [Text]) -> Text {
  var reply = "OK {lines.size}"
  for line in lines { reply.add("\n{line}") }
  reply
}
