// Carries out a request, and words its reply.
import ./market { Market }
import ./requests { Command, Query }
import ./terms { Firm }

pub fn answer(market: Market, firm: Firm, others: [Firm], query: Query) -> Text {
  match query {
    :limits => listing(others.map(other => "{other} {market.ledger.line(firm, other).limit}"))
  }
}

pub fn carry_out(edit market: Market, firm: Firm, command: Command) -> Text {
  match command {
    :set_limit(other, limit) => market.set_limit(firm, other, limit)
    :add_interest(side, grams) => return "OK {market.add_interest(firm, side, grams)}"
    :withdraw(interest) => market.withdraw(firm, interest)
    :leave(talk) => market.leave(firm, talk)
  }

  "OK"
}

fn listing(lines: [Text]) -> Text {
  var reply = "OK {lines.size}"
  for line in lines { reply.add("\n{line}") }
  reply
}
