// Plays the same random session in two worlds, which differ only in what Ann mustn't learn, and
// compares all that she hears. No model says what that should be, so none can share a leak.
import sim
import ./helpers { dial_in, respond, take_lines }
import ./market { Market }
import ./terms { Firm }

const others: List<Firm> = ["b", "c", "d", "e", "f", "g"]
const firms: List<Firm> = ["ann", "b", "c", "d", "e", "f", "g"]

// No session uses this much room. A firm that runs short with one other can guess who that is
// (README.md), so scenes/secrecy.tests tries tight limits one talk at a time.
const ample = 10_000

type Role = ann | seller | buyer

// A firm that trades with Ann, either directly or through a go-between of its own.
data Route { firm: Firm, via: Firm? }

fn Route.neighbor(self) -> Firm { @via else @firm }

// What Ann has been told of one of her deals.
data Heard { name: Text, grams: Int, settled: Int = 0 }

type World {
  market: Market = Market.new(),
  seller: Route,
  buyer: Route,
  bystanders: (Firm, Firm),  // They deal only with each other.
  deals: List<Heard> = [],   // Ann's, in order.
}

fn random_world() -> World {
  var cast = copy others
  for i in 0..cast.size { cast.swap(i, i + Sim.below(cast.size - i)) }
  var world = World {
    seller: Route { firm: cast[0], via: if Sim.below(2) == 0 { cast[1] } else { none } },
    buyer: Route { firm: cast[2], via: if Sim.below(2) == 0 { cast[3] } else { none } },
    bystanders: (cast[4], cast[5]),
  }

  for firm in firms { dial_in(edit world.market, firm) }
  for other in others { world.must("ann", "LIMIT {other} {ample}") }
  for route in [copy world.seller, copy world.buyer] { world.open(route) }
  world.allow(cast[4], cast[5])
  world.allow(cast[5], cast[4])
  world
}

fn World.must(edit self, firm: Firm, line: Str) {
  expect respond(edit @market, firms, firm, line).starts_with("OK")
}

fn World.allow(edit self, firm: Firm, other: Firm) {
  @must(firm, "LIMIT {other} {ample + Sim.below(ample)}")
}

fn World.open(edit self, route: Route) {
  @allow(route.neighbor(), "ann")
  via = route.via else return
  @allow(route.firm, via)
  @allow(via, route.firm)
  @must(via, "BETWEEN ON")
}

fn World.firm(self, role: Role) -> Firm {
  match role {
    :ann => "ann"
    :seller => @seller.firm
    :buyer => @buyer.firm
  }
}

// This moves anything that the relay counts across firms.
fn World.let_bystanders_deal(edit self) {
  (buyer, seller) = copy @bystanders
  for firm in [buyer, seller] { dial_in(edit @market, firm) }
  @must(buyer, "BUY 3")
  @must(seller, "SELL 3")
  @must(seller, "OFFER 2 9")
  @must(buyer, "ACCEPT 2 9")
  for firm in [buyer, seller] { @must(firm, "SETTLE 1") }
}

// Takes out of a line what Ann is meant to learn from a deal. It has to name the firm next to her,
// and LIMITS may add up what she's been told is unsettled. HOLDS names the neighbors that she
// holds.
fn World.without_deals(edit self, line: Str) -> Text {
  match line.words().list() {
    ["*", "DEAL", _, side, grams, _, name, ..] => {
      @deals.push(Heard { name, grams: int(grams) })
      @without_name(line, side, name)
    }
    ["*", "SETTLE", deal, mine, theirs] => {
      @deals[int(deal) - 1].settled = min(int(mine), int(theirs))
      line
    }
    [_, side, _, _, name, _, ..] if side is "BUY" | "SELL" => @without_name(line, side, name)
    [name] if name != "OK" => {
      expect name == @seller.neighbor() or name == @buyer.neighbor()
      "NEIGHBOR"
    }
    [name, limit, unsettled] if name != "*" =>
      "{name} {limit} {int(unsettled) - @unsettled_with(name)}"
    else => line
  }
}

fn World.unsettled_with(self, name: Str) -> Int {
  @deals.filter(it => it.name == name).sum(it => it.grams - it.settled)
}

fn World.without_name(self, line: Str, side: Str, name: Str) -> Text {
  expect name == if side == "BUY" { @seller.neighbor() } else { @buyer.neighbor() }
  line.replace(" {name} ", " NEIGHBOR ")
}

fn int(word: Str) -> Int { word.to_int() else panic("the relay wrote a number there") }

type Step =
  | say(Role, Text)
  | dial_again(Role)
  | time_out
  | settle_with_ann(Role, index: Int, figure: Text)  // By the firm next to her on that route.
  | settle_beyond(Role, index: Int)  // By a go-between and its other dealer, if the route has one.
  | hold_route(Role, word: Text)  // By Ann, on the firm next to her on that route.
  | hold_ann(Role, word: Text)  // By that dealer, on Ann or on its go-between.

fn World.route(self, role: Role) -> Route {
  if role is :seller { @seller } else { @buyer }
}

// Gives a figure for one of the firm's deals with the other, if it has that many.
fn World.settle(edit self, firm: Firm, other: Firm, index: Int, figure: Str) {
  deals = @market.ledger.deals_after(firm, 0, 1_000).filter(it => it.deal.other == other)
  number = deals.get(index)?.number else return
  _ = respond(edit @market, firms, firm, "SETTLE {number}{figure}")
}

// Returns all that Ann hears.
fn World.play(edit self, step: Step) -> List<Text> {
  var heard = List<Text>()
  match step {
    :say(role, line) => {
      reply = respond(edit @market, firms, @firm(role), line)
      if role is :ann { heard = reply.lines().map(it => it) }
      if role is :ann and line.words().list() is ["SETTLE", deal, ..] {
        if reply.strip_prefix("OK ") is some(grams) { @deals[int(deal) - 1].settled = int(grams) }
      }
    }
    :dial_again(role) => dial_in(edit @market, @firm(role))
    :time_out => @market.end_overdue_talks(Clock.monotonic() + 5m)
    :settle_with_ann(role, index, figure) => @settle(@route(role).neighbor(), "ann", index, figure)
    :settle_beyond(role, index) => {
      Route { firm, via } = @route(role)
      if via is some(middle) {
        @settle(firm, middle, index, "")
        @settle(middle, firm, index, "")
      }
    }
    :hold_route(role, word) => @must("ann", "HOLD {@route(role).neighbor()} {word}")
    :hold_ann(role, word) => @must(@firm(role), "HOLD {@route(role).via else "ann"} {word}")
  }

  (heard + take_lines(edit @market, "ann")).map(line => @without_deals(line))
}

// Most of the numbers are those of the firm's open talks, so that deals are common.
fn random_step(world: World) -> Step {
  role = sim.one_of([Role.ann, :ann, :seller, :buyer])
  firm = world.firm(role)
  numbers = world.market.ledger.talks_of(firm).map(it => it.party_of(firm).talk_number)
  talk = numbers.get(Sim.below(numbers.size + 1)) else Sim.below(9)
  side = match role {
    :ann => sim.one_of(["BUY", "SELL"])
    :seller => "SELL"
    :buyer => "BUY"
  }

  figure = sim.one_of(["", " 1", " 2"])
  word = sim.one_of(["ON", "OFF", "OFF", "OFF"])
  match Sim.below(55) {
    0 => :dial_again(role)
    1 => :time_out
    2..=4 if role is :ann => :say(role, "LIMIT {sim.one_of(others)} {ample + Sim.below(9)}")
    5 => :say(role, "BETWEEN OFF")
    6..=7 => :say(role, sim.one_of(["LIMITS", "DEALS"]))
    8..=9 => :say(role, "WITHDRAW {Sim.below(9)}")
    10..=12 => :say(role, "LEAVE {talk}")
    13..=20 => :say(role, "OFFER {talk} {1 + Sim.below(2)}")
    21..=28 => :say(role, "ACCEPT {talk} {1 + Sim.below(2)}")
    29..=32 => :say(role, "{side} {3 + Sim.below(4)} MIN {1 + Sim.below(4)}")
    33..=38 if role is :ann => :say(role, "SETTLE {Sim.below(world.deals.size + 2)}{figure}")
    33..=38 => :settle_with_ann(role, Sim.below(2), figure)
    39..=40 => :settle_beyond(role, Sim.below(2))
    41..=42 => :say(:ann, sim.one_of(["LIMITS", "UNSETTLED"]))
    43..=46 if role is :ann => :hold_route(sim.one_of([Role.seller, :buyer]), word)
    43..=46 => :hold_ann(role, word)
    47 => :say(:ann, "HOLDS")
    else => :say(role, "{side} {1 + Sim.below(6)}")
  }
}

fn without_new_talks(lines: [Text]) -> List<Text> {
  lines.filter(it => not it.starts_with("* TALK"))
}

test "a dealer hears the same whoever is on the other side, and whoever stands between" {
  set_time_limit(120s)
  simulate(only: [], () => {
    var quiet = random_world(), busy = random_world()
    for _ in 0..110 {
      if Sim.below(20) == 0 { busy.let_bystanders_deal() }
      step = random_step(quiet)
      expect quiet.play(step) == busy.play(step)
    }

    for role in [Role.seller, :buyer] {
      expect quiet.play(:hold_route(role, "OFF")) == busy.play(:hold_route(role, "OFF"))
    }

    // This firm may be next to her in just one world. Like a limit, a hold on it then decides which
    // new talks can start, but it mustn't decide which ones end.
    hold = Step.say(:ann, "HOLD {sim.one_of(others)} ON")
    expect without_new_talks(quiet.play(hold)) == without_new_talks(busy.play(hold))
  })
}
