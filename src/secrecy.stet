// Proves that a reply depends only on what its firm may know. Nothing calls this code. It says
// nothing of notices, which secrecy.tests compares.
import ./market { Market }
import ./refusal { Refusal }
import ./replies
import ./requests { Command }
import ./terms { Firm, Price }

// The two markets agree on the firm's own limits, holds, interests and talk numbers, and on the
// offers made to it. They may differ in anything else, such as who is in each talk, and other
// firms' limits and holds.
spec fn look_alike(a: Market, b: Market, firm: Firm) -> Bool {
  has_same_lines(a, b, firm)
    and a.desks.last_number(firm) == b.desks.last_number(firm)
    and a.count_interests(firm) == b.count_interests(firm)
    and every number: Int {
      a.has_interest(firm, number) == b.has_interest(firm, number)
        and a.has_talk(firm, number) == b.has_talk(firm, number)
        and every price: Price {
          a.has_offer(firm, number, price) == b.has_offer(firm, number, price)
        }
    }
}

spec fn has_same_lines(a: Market, b: Market, firm: Firm) -> Bool {
  every other: Firm { a.ledger.line(firm, other) == b.ledger.line(firm, other) }
}

// They agree on whether the firm has a deal with that number, and on its amount and two figures.
spec fn has_same_figures(a: Market, b: Market, firm: Firm, number: Int) -> Bool {
  (x, y) = (a.ledger.deal(firm, number), b.ledger.deal(firm, number))
  (x?.grams, x?.mine, x?.theirs) == (y?.grams, y?.mine, y?.theirs)
}

type Outcome = replied(Text) | refused(Refusal)

fn outcome(edit market: Market, firm: Firm, command: Command, now: Moment) -> Outcome {
  :replied(replies.carry_out(edit market, firm, command, now) catch reason {
    return :refused(reason)
  })
}

// `fails nothing` makes sure that refusals are compared too.
pub fn a_command_gives_nothing_away(
  edit a: Market,
  edit b: Market,
  firm: Firm,
  command: Command,
  now: Moment,
) -> Bool fails nothing {
  proved require a.is_valid() and b.is_valid() and look_alike(a, b, firm)
  proved require if command is :settle(number, _) { has_same_figures(a, b, firm, number) }
  claim result

  outcome(edit a, firm, command, now) == outcome(edit b, firm, command, now)
}

pub proof fn limits_and_holds_give_nothing_away(a: Market, b: Market, firm: Firm, others: [Firm]) {
  require has_same_lines(a, b, firm)
  claim replies.answer(a, firm, others, :limits) == replies.answer(b, firm, others, :limits)
  claim replies.answer(a, firm, others, :holds) == replies.answer(b, firm, others, :holds)

  filter_same(
    others,
    it => a.ledger.line(firm, it).is_on_hold,
    it => b.ledger.line(firm, it).is_on_hold,
  )
}
