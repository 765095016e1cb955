// Drives a market as calls.stet does, but without a network or a disk.
import uuid
import ./desks { Caller }
import ./market { Market }
import ./replies
import ./requests
import ./terms { Firm }

// A refused command's draft is discarded.
pub fn respond(edit market: Market, firms: [Firm], firm: Firm, line: Str) -> Text {
  others = firms.filter(other => other != firm)
  var draft = copy market
  reply = {
    match requests.parse(line, others) {
      :query(query) => replies.answer(draft, firm, others, query)
      :command(command) => replies.carry_out(edit draft, firm, command, Moment.epoch())
    }
  } catch reason {
    return "ERR {reason.name}"
  }

  market = draft
  reply
}

pub fn dial_in(edit market: Market, firm: Firm) {
  market.dial_in(Caller { firm, call: uuid.v4(Random.bytes(16)) })
}

pub fn take_lines(edit market: Market, firm: Firm) -> List<Text> {
  market.take_notices(firm).map(notice => notice.line())
}
