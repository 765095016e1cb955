// Plays random sessions against the market and against a slow model, which is written from SPEC.md
// and NOTES.md and calls none of the market's code. Every firm has to hear the same from both, so a
// name or a number that leaks into any line fails the test too.
import sim
import ./helpers { respond, start_call, take_lines }
import ./desks { Caller }

const firms: List<Firm> = ["a", "b", "c", "d"]

// ## The model

data Wish { age: Int, firm: Text, number: Int, word: Text, grams: Int, least: Int }
data End { wish: Wish, talk: Int = 0, offer: Int? = none }  // Talk 0 is unannounced.
data Meeting { ends: List<End>, via: Text?, grams: Int }    // The buyer's end is first.
data Option { small: Wish, large: Wish, via: Text?, room: Int }

// Both firms share one of these for a deal. Each list has the buyer's item first.
data Trade { firms: List<Text>, numbers: List<Int>, figures: List<Int>, grams: Int, price: Int }

type Model {
  limits: Map<(Text, Text), Int> = Map(),
  holds: Set<(Text, Text)> = Set(),
  trades: List<Trade> = [],
  willing: Set<Text> = Set(),
  wishes: List<Wish> = [],
  meetings: List<Meeting> = [],
  parted: Set<(Int, Int)> = Set(),
  numbers: Map<Text, Int> = Map(),
  age: Int = 0,
  ended: List<End> = [],  // Their firms have yet to be told.
  heard: Map<Text, List<Text>> = Map(),
}

// Each of these firms buys from the next.
fn Meeting.chain(self) -> List<Text> {
  var chain = @ends.map(end => end.wish.firm)
  if @via is some(via) { chain.insert(1, via) }
  chain
}

fn Meeting.links(self, firm: Str, other: Str) -> Bool {
  chain = @chain()
  chain.find(firm) is some(i) and chain.find(other) is some(j) and (i - j).abs() == 1
}

fn Meeting.has_end(self, firm: Str) -> Bool { @ends.any(end => end.wish.firm == firm) }

fn Trade.settled(self) -> Int { min(@figures[0], @figures[1]) }

fn Model.limit(self, firm: Text, other: Text) -> Int { @limits.get((firm, other)) else 0 }

fn Model.unsettled(self, firm: Str, other: Str) -> Int {
  @trades
    .filter(it => it.firms == [firm, other] or it.firms == [other, firm])
    .sum(it => it.grams - it.settled())
}

fn Model.room(self, a: Text, b: Text) -> Int {
  in_talks = @meetings.filter(it => it.links(a, b)).sum(it => it.grams)
  if @holds.has((a, b)) or @holds.has((b, a)) { return -in_talks }
  min(@limit(a, b), @limit(b, a)) - @unsettled(a, b) - in_talks
}

fn Model.tell(edit self, firm: Text, line: Text) { @heard.get_or_insert(firm, []).push(line) }

fn Model.take_heard(edit self, firm: Text) -> List<Text> { @heard.swap_remove(firm) else [] }

fn Model.next_number(edit self, firm: Text) -> Int {
  @numbers.increment(firm)
  @numbers[firm]
}

fn Model.best_option(self) -> Option? {
  var options = List<Option>()
  for small in @wishes {
    for large in @wishes {
      if small.firm == large.firm or small.word == large.word or small.grams > large.grams {
        continue
      }

      if [small, large].any(it => small.grams < it.least) { continue }
      if @parted.has((small.age, large.age)) or @parted.has((large.age, small.age)) { continue }
      options.push(Option { small, large, via: none, room: @room(small.firm, large.firm) })
      for via in firms.filter(it => @willing.has(it) and it != small.firm and it != large.firm) {
        room = min(@room(small.firm, via), @room(via, large.firm))
        options.push(Option { small, large, via, room })
      }
    }
  }

  options
    .filter(it => it.room >= it.small.grams)
    .min_by(it => (it.via is not none, -it.small.grams, it.small.age, it.large.age, -it.room))
}

// This follows every step.
fn Model.come_to_rest(edit self) {
  for end in replace(edit @ended, []).sorted_by(it => it.talk) {
    @tell(end.wish.firm, "* ENDED {end.talk}")
  }

  while @best_option() is some(Option { small, large, via, .. }) {
    @wishes.retain(it => it.age != small.age and it.age != large.age)
    ends = [small, large].sorted_by(it => it.word[..]).map(wish => End { wish })
    @meetings.push(Meeting { ends, via, grams: small.grams })
  }

  @announce_meetings()
}

fn Model.announce_meetings(edit self) {
  unannounced = @meetings.flat_map(it => it.ends.filter(end => end.talk == 0).map(end => end.wish))
  for wish in unannounced.sorted_by(it => it.number) {
    talk = @next_number(wish.firm)
    at = @meetings.find_where(it => it.ends.has(End { wish })) else panic("it was just found")
    @meetings[at].ends[if wish.word == "BUY" { 0 } else { 1 }].talk = talk
    @tell(wish.firm, "* TALK {talk} {wish.word} {@meetings[at].grams} FOR {wish.number}")
  }
}

fn Model.end_meetings(edit self, for_good: Bool, ends: fn(Meeting) -> Bool) {
  for meeting in @meetings.filter(ends) {
    if for_good {
      @parted.add((meeting.ends[0].wish.age, meeting.ends[1].wish.age))
    }

    for end in meeting.ends {
      @wishes.push(end.wish)
      @ended.push(end)
    }
  }

  @meetings.retain(it => not ends(it))
}

// Nobody meets until the model next comes to rest.
fn Model.hang_up(edit self, firm: Text) {
  @end_meetings(for_good: true, it => it.has_end(firm))
  @end_meetings(for_good: false, it => it.via == firm)
  @wishes.retain(it => it.firm != firm)
  @ended.retain(it => it.wish.firm != firm)
  @willing.swap_remove(firm)
  @numbers[firm] = 0
}

fn Model.count_trades(self, firm: Text) -> Int { @trades.count(it => it.firms.has(firm)) }

fn Model.agree(edit self, meeting: Meeting, price: Int) {
  chain = meeting.chain()
  for i in 1..chain.size {
    pair = copy chain[i - 1..i + 1]
    numbers = pair.map(firm => @count_trades(firm) + 1)
    @trades.push(Trade { firms: pair, numbers, figures: [0, 0], grams: meeting.grams, price })
    for side, word in ["BUY", "SELL"] {
      (firm, number, other) = (pair[side], numbers[side], pair[1 - side])
      source = meeting.ends.filter(it => it.wish.firm == firm).map(it => " FROM {it.talk}").join("")
      deal = "{number} {word} {meeting.grams} {price} {other} {Moment.epoch()}"
      @tell(firm, "* DEAL {deal}{source}")
    }
  }

  for end in meeting.ends.filter(it => it.wish.grams > meeting.grams) {
    var left = Wish { ..end.wish, grams: end.wish.grams - meeting.grams }
    if left.grams < left.least { left.least = left.grams }
    @wishes.push(left)
  }
}

fn Model.haggle(edit self, firm: Text, verb: Str, talk: Int, price: Int) -> Text {
  at = @meetings.find_where(it => it.ends.any(end => end.wish.firm == firm and end.talk == talk))
    else return "ERR no_talk"
  meeting = copy @meetings[at]
  mine = if meeting.ends[0].wish.firm == firm { 0 } else { 1 }
  theirs = meeting.ends[1 - mine]
  match verb {
    "LEAVE" => @end_meetings(for_good: true, it => it == meeting)
    "OFFER" => {
      @meetings[at].ends[mine].offer = price
      @tell(theirs.wish.firm, "* OFFER {theirs.talk} {price}")
    }
    else => {
      if theirs.offer != price { return "ERR no_offer" }
      @agree(@meetings.remove(at), price)
    }
  }

  "OK"
}

fn Model.set_limit(edit self, firm: Text, other: Text, limit: Int) -> Text {
  if firm == other { return "ERR no_firm" }
  if limit < @unsettled(firm, other) { return "ERR dealt" }
  if limit < @limit(firm, other) {
    @end_meetings(for_good: true, it => it.has_end(firm))
    stood_in = @meetings.filter(it => it.via == firm and it.has_end(other))
    if stood_in.sum(it => it.grams) + @unsettled(firm, other) > limit {
      @end_meetings(for_good: false, it => stood_in.has(it))
    }
  }

  @limits[(firm, other)] = limit
  "OK"
}

fn Model.set_hold(edit self, firm: Text, other: Text, word: Str) -> Text {
  if firm == other { return "ERR no_firm" }
  if word == "OFF" {
    @holds.swap_remove((firm, other))
  } else if @holds.add((firm, other)) {
    @end_meetings(for_good: true, it => it.has_end(firm))
    @end_meetings(for_good: false, it => it.links(firm, other))
  }

  "OK"
}

fn Model.held_by(self, firm: Text) -> List<Firm> { firms.filter(it => @holds.has((firm, it))) }

fn Model.add_wish(edit self, firm: Text, word: Str, grams: Int, least: Int) -> Text {
  if not (1 <= least <= grams) { return "ERR bad" }
  if @wishes.count(it => it.firm == firm) + @meetings.count(it => it.has_end(firm)) == 20 {
    return "ERR many"
  }

  @age += 1
  number = @next_number(firm)
  @wishes.push(Wish { age: @age, firm, number, word, grams, least })
  "OK {number}"
}

fn Model.withdraw(edit self, firm: Text, number: Int) -> Text {
  @end_meetings(
    for_good: true,
    it => it.ends.any(end => end.wish.firm == firm and end.wish.number == number),
  )
  at = @wishes.find_where(it => it.firm == firm and it.number == number)
    else return "ERR no_interest"
  _ = @wishes.remove(at)
  "OK"
}

fn Model.settle(edit self, firm: Text, number: Int, given: Int?) -> Text {
  for at, trade in copy @trades {
    me = trade.firms.find(firm) else continue
    if trade.numbers[me] != number { continue }

    figure = given else trade.grams
    if figure > trade.grams { return "ERR bad" }
    if figure < trade.settled() { return "ERR settled" }
    if figure != trade.figures[me] {
      @trades[at].figures[me] = figure
      them = 1 - me
      @tell(trade.firms[them], "* SETTLE {trade.numbers[them]} {trade.figures[them]} {figure}")
    }

    return "OK {@trades[at].settled()}"
  }

  "ERR no_deal"
}

fn Model.list_unsettled(self, firm: Text, after: Int) -> Text {
  var lines = List<Text>()
  for trade in @trades {
    me = trade.firms.find(firm) else continue
    if trade.numbers[me] <= after or trade.figures == [trade.grams, trade.grams] { continue }
    terms =
      "{["BUY", "SELL"][me]} {trade.grams} {trade.price} {trade.firms[1 - me]} {Moment.epoch()}"
    lines.push("\n{trade.numbers[me]} {terms} {trade.figures[me]} {trade.figures[1 - me]}")
  }

  "OK {lines.size}" + lines.join("")
}

fn Model.respond(edit self, firm: Text, line: Str) -> Text {
  match line.words().list() {
    ["LIMITS"] => {
      others = firms.filter(it => it != firm)
      "OK 3" + others.map(it => "\n{it} {@limit(firm, it)} {@unsettled(firm, it)}").join("")
    }
    ["LIMIT", other, limit] => @set_limit(firm, other, int(limit))
    ["HOLD", other, word] => @set_hold(firm, other, word)
    ["HOLDS"] => "OK {@held_by(firm).size}" + @held_by(firm).map(it => "\n{it}").join("")
    ["BETWEEN", "ON"] => {
      @willing.add(firm)
      "OK"
    }
    ["BETWEEN", "OFF"] => {
      @willing.swap_remove(firm)
      @end_meetings(for_good: false, it => it.via == firm)
      "OK"
    }
    ["WITHDRAW", number] => @withdraw(firm, int(number))
    ["LEAVE", talk] => @haggle(firm, "LEAVE", int(talk), 0)
    ["UNSETTLED", after] => @list_unsettled(firm, int(after))
    ["SETTLE", deal] => @settle(firm, int(deal), none)
    ["SETTLE", deal, figure] => @settle(firm, int(deal), int(figure))
    [verb, talk, price] => @haggle(firm, verb, int(talk), int(price))
    [word, grams] => @add_wish(firm, word, int(grams), 1)
    [word, grams, "MIN", least] => @add_wish(firm, word, int(grams), int(least))
    else => panic("the test made that line")
  }
}

fn int(word: Str) -> Int { word.to_int() else panic("the test made that number") }

// ## The sessions

// Half of them have a least size, which is now and then too large.
fn random_amount() -> Text {
  grams = 1 + Sim.below(6)
  if Sim.below(2) == 0 { "{grams}" } else { "{grams} MIN {1 + Sim.below(grams + 1)}" }
}

fn random_figure() -> Text {
  if Sim.below(2) == 0 { "" } else { " {Sim.below(5)}" }
}

// Most holds are soon lifted, so that they don't starve the session of deals.
fn random_hold(held: [Firm]) -> Text {
  if held.first() is some(other) and Sim.below(4) > 0 { return "HOLD {other} OFF" }
  "HOLD {sim.one_of(firms)} {sim.one_of(["ON", "OFF"])}"
}

// Most of the numbers are those of the firm's open talks, so that deals are common.
fn random_line(model: Model, firm: Firm) -> Text {
  mine = model.meetings.flat_map(it => it.ends.filter(end => end.wish.firm == firm))
  talk = mine.get(Sim.below(mine.size + 1))?.talk else Sim.below(9)
  match Sim.below(28) {
    0..=2 => "LIMIT {sim.one_of(firms)} {Sim.below(30)}"
    3..=4 => "BUY {random_amount()}"
    5..=6 => "SELL {random_amount()}"
    7..=8 => "BETWEEN {sim.one_of(["ON", "ON", "ON", "OFF"])}"
    9 => "WITHDRAW {Sim.below(9)}"
    10 => "LEAVE {talk}"
    11 => "LIMITS"
    12..=15 => "OFFER {talk} {1 + Sim.below(2)}"
    16..=19 => "SETTLE {Sim.below(model.count_trades(firm) + 2)}{random_figure()}"
    20 => "UNSETTLED {Sim.below(3)}"
    21..=22 => random_hold(model.held_by(firm))
    23 => "HOLDS"
    else => "ACCEPT {talk} {1 + Sim.below(2)}"
  }
}

fn opening_lines() -> List<(Firm, Text)> {
  firms.flat_map(firm => firms.map(other => (firm, "LIMIT {other} {sim.one_of([2, 8, 20, 20])}")))
}

test "every firm hears exactly what the model says it should, in the same order" {
  set_time_limit(120s)
  simulate(only: [], () => {
    var market = Market.new(), model = Model {}
    var calls = Map<Firm, Caller>(), past_calls = List<Caller>()
    for firm in firms { calls[firm] = start_call(edit market, firm) }
    for (firm, line) in opening_lines() {
      expect respond(edit market, firms, firm, line) == model.respond(firm, line)
    }

    for _ in 0..400 {
      firm = sim.one_of(firms)
      match Sim.below(80) {
        0 => {
          past_calls.push(calls[firm])
          calls[firm] = start_call(edit market, firm)
          model.hang_up(firm)
        }
        1 => {
          market.end_overdue_talks(Clock.monotonic() + 5m)
          model.end_meetings(for_good: true, _ => true)
        }
        2 => {
          // One or two firms hang up together, and then dial in again. A replaced call's end
          // changes nothing.
          leavers = Set.of([firm, sim.one_of(firms)]).keys()
          market.hang_up(past_calls + leavers.map(it => calls[it]))
          for leaver in leavers {
            calls[leaver] = start_call(edit market, leaver)
            model.hang_up(leaver)
          }
        }
        else => {
          line = random_line(model, firm)
          expect respond(edit market, firms, firm, line) == model.respond(firm, line)
        }
      }

      model.come_to_rest()
      for hearer in firms {
        expect take_lines(edit market, hearer) == model.take_heard(hearer)
      }

      expect firms.all(a => firms.all(b => model.room(a, b) >= 0))
    }
  })
}
