// Parses a line into a request. README.md lists the commands.
import ./refusal { Refusal }
import ./terms { Firm, Grams, Money, Price, Side, Total }

pub type Request = query(Query) | command(Command)

pub type Query = limits | holds | deals(after: Int) | unsettled(after: Int)

pub type Command =
  | set_limit(other: Firm, limit: Total)
  | set_hold(other: Firm, is_on_hold: Bool)
  | set_go_between(is_willing: Bool)
  | add_interest(side: Side, grams: Grams, least: Grams)
  | withdraw(interest: Int)
  | leave(talk: Int)
  | offer(talk: Int, price: Price)
  | accept(talk: Int, price: Price)
  | settle(deal: Int, figure: Total?)  // With no figure, it's for the whole amount.

// Returns the token, if the line is a LOGIN. It's the rest of the line, since it may hold spaces.
pub fn parse_login(line: [u8]) -> Text? {
  text = try line.utf8()
  ["LOGIN", _, ..] = text.words().list() else return none
  text.trim().trim_prefix("LOGIN").trim()
}

// `others` is every firm but the one that sent the line.
pub fn parse(line: [u8], others: [Firm]) -> Request {
  text = line.utf8() else fail Refusal.unknown
  match text.words().list() {
    ["LIMITS"] => :query(:limits)
    ["HOLDS"] => :query(:holds)
    ["DEALS"] => :query(:deals(0))
    ["DEALS", after] => :query(:deals(parse_number(after)))
    ["UNSETTLED"] => :query(:unsettled(0))
    ["UNSETTLED", after] => :query(:unsettled(parse_number(after)))
    ["LIMIT", other, limit] => :command(:set_limit(parse_firm(other, others), parse_total(limit)))
    ["HOLD", other, "ON"] => :command(:set_hold(parse_firm(other, others), true))
    ["HOLD", other, "OFF"] => :command(:set_hold(parse_firm(other, others), false))
    ["BETWEEN", "ON"] => :command(:set_go_between(true))
    ["BETWEEN", "OFF"] => :command(:set_go_between(false))
    ["BUY", grams] => :command(parse_interest(:buy, grams))
    ["SELL", grams] => :command(parse_interest(:sell, grams))
    ["BUY", grams, "MIN", least] => :command(parse_interest(:buy, grams, least))
    ["SELL", grams, "MIN", least] => :command(parse_interest(:sell, grams, least))
    ["WITHDRAW", interest] => :command(:withdraw(parse_number(interest)))
    ["LEAVE", talk] => :command(:leave(parse_number(talk)))
    ["OFFER", talk, price] => :command(:offer(parse_number(talk), parse_price(price)))
    ["ACCEPT", talk, price] => :command(:accept(parse_number(talk), parse_price(price)))
    ["SETTLE", deal] => :command(:settle(parse_number(deal), none))
    ["SETTLE", deal, figure] => :command(:settle(parse_number(deal), parse_total(figure)))
    else => fail Refusal.unknown
  }
}

fn parse_interest(side: Side, grams_word: Str, least_word: Str = "1") -> Command {
  (grams, least) = (parse_grams(grams_word), parse_grams(least_word))
  if least > grams { fail Refusal.bad }
  :add_interest(side, grams, least)
}

fn parse_firm(word: Str, others: [Firm]) -> Firm {
  others.first_where(other => other == word) else fail Refusal.no_firm
}

fn parse_number(word: Str) -> Int { word.parse_digits(10) else fail Refusal.bad }

fn parse_total(word: Str) -> Total { Total.of(parse_number(word)) else fail Refusal.bad }

fn parse_grams(word: Str) -> Grams { Grams.of(parse_number(word)) else fail Refusal.bad }

fn parse_price(word: Str) -> Price {
  // Money.read takes exponents too, which would turn a slip such as 85e2 into a price.
  if not word.bytes.all(c => c is '0'..='9' | '.') { fail Refusal.bad }
  Price.of(Money.read(word) else fail Refusal.bad) else fail Refusal.bad
}
