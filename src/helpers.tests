// Drives a market as calls.stet does, but without a network or a disk.
import uuid
import ./desks { Caller }
import ./market { Market }
import ./replies
import ./requests
import ./terms { Firm }

pub fn respond(edit market: Market, firms: [Firm], firm: Firm, line: Str) -> Text {
  others = firms.filter(other => other != firm)
  {
    match requests.parse(line, others) {
      :query(query) => replies.answer(market, firm, others, query)
      :command(command) => replies.carry_out(edit market, firm, command, Moment.epoch())
    }
  } catch reason {
    "ERR {reason.name}"
  }
}

pub fn dial_in(edit market: Market, firm: Firm) { _ = start_call(edit market, firm) }

pub fn start_call(edit market: Market, firm: Firm) -> Caller {
  caller = Caller { firm, call: uuid.v4(Random.bytes(16)) }
  market.dial_in(caller)
  caller
}

pub fn take_lines(edit market: Market, firm: Firm) -> List<Text> {
  market.take_notices(firm).map(notice => notice.line())
}
