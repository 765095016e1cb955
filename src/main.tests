// The helpers that the tests in scenes/ share. They run the real main on a simulated network, disk
// and clock. Each firm has a connection of its own name.
import tasks
import time
import server/scenarios { checkpoint, close, send_sigterm, wait, write_bytes, write_bytes_until }

with scenarios

pub const firms: List<Text> = ["ann", "bob", "cy", "dee"]

// ## Starting the relay

fn token_of(firm: Str) -> Text { "the-secret-token-of-{firm}" }

pub fn tokens_for(names: [Text]) -> Text { names.map(firm => "{firm}:{token_of(firm)}").join(",") }

const usual_tokens: Text = tokens_for(firms)

pub fn with_server(
  tokens: Str = usual_tokens,
  flags: [Text] = [],
  files: [(Str, [u8])] = [],
  scenario: fn(),
) {
  settings = flags + ["--listen", "127.0.0.1:8090", "TOKENS={tokens}"]
  scenarios.run(main, settings: settings.map(it => it[..]), files: files, scenario)
}

// Starts the relay with every firm signed in.
pub fn with_dealers(pace: Int? = none, scenario: fn()) {
  flags: List<Text> = if pace is some(per_second) { ["--pace", "{per_second}"] } else { [] }
  with_server(flags: flags, () => {
    for firm in firms { sign_in(firm) }
    scenario()
  })
}

// The relay has to refuse these settings. Returns what it says about them.
pub fn complaint_about(tokens: Str = usual_tokens, flags: Str = "") -> Text {
  var outcome = scenarios.CommandResult {}
  scenarios.run(main, autostart: false, settings: ["TOKENS={tokens}"], () => {
    outcome = scenarios.run_command("--listen 127.0.0.1:8090 {flags}")
  })

  expect outcome.exit_code == 2
  outcome.stderr
}

// ## Sending and hearing

// Returns the lines that arrive within a second. A deal's time is shown as TIME.
fn exchange(connection: Str, text: Str) -> List<Text> {
  reply = write_bytes(connection, text, 1s).bytes().utf8_lossy()
  reply.lines().map(line => {
    line.split(' ').map(word => if time.parse(word) is none { word } else { "TIME" }).join(" ")
  })
}

pub fn send(connection: Str, line: Str) -> List<Text> { exchange(connection, "{line}\n") }

pub fn receive(connection: Str) -> List<Text> { exchange(connection, "") }

pub fn hear_nothing(hearers: [Text]) {
  for firm in hearers { expect receive(firm) == [] }
}

pub fn drop_notices() {
  for firm in firms { _ = receive(firm) }
}

pub fn login(firm: Str) -> Text { "LOGIN {token_of(firm)}" }

pub fn sign_in(firm: Str) { expect send(firm, login(firm)) == ["OK {firm}"] }

pub fn dial_again(firm: Str) {
  close(firm)
  sign_in(firm)
}

pub fn first_limit(firm: Str) -> Text { send(firm, "LIMITS")[1] }

// ## Races

// A firm, and what it sends.
pub type Sending = (Str, Str)

// Two firms send at once, in every order that the simulation finds. Returns all that each hears.
pub fn race(first: Sending, second: Sending) -> (List<Text>, List<Text>) {
  simulate(only: [], () => send_apart(first, second, 0s))
}

// The first is sent this long after the second, or before it if that's negative.
pub fn send_apart(first: Sending, second: Sending, gap: Duration) -> (List<Text>, List<Text>) {
  tasks.all(() => send_after(gap, first), () => send_after(0s - gap, second))
}

fn send_after(delay: Duration, sending: Sending) -> List<Text> {
  (firm, line) = sending
  if delay > 0s { wait(delay) }
  send(firm, line) + receive(firm)
}

// ## Setting a scene

// Each of the two firms sets this limit on the other.
pub fn allow(a: Str, b: Str, grams: Int) {
  expect send(a, "LIMIT {b} {grams}") == ["OK"] and send(b, "LIMIT {a} {grams}") == ["OK"]
}

// This firm has that much room with Ann and with Bob, and is willing to be their go-between.
pub fn stand_between(via: Str, grams: Int) {
  for dealer in ["ann", "bob"] { allow(dealer, via, grams) }
  expect send(via, "BETWEEN ON") == ["OK"]
}

// Ann buys this much and Bob sells it. Each one's interest is 1, and its talk is 2.
pub fn start_talk(grams: Int) {
  expect send("ann", "BUY {grams}") == ["OK 1"]
  expect send("bob", "SELL {grams}") == ["OK 1", "* TALK 2 SELL {grams} FOR 1"]
  expect receive("ann") == ["* TALK 2 BUY {grams} FOR 1"]
}

// Ann or Bob makes this offer in that talk, and the other reads it.
pub fn offer_85(dealer: Str) {
  expect send(dealer, "OFFER 2 85") == ["OK"]
  expect receive(if dealer == "ann" { "bob" } else { "ann" }) == ["* OFFER 2 85"]
}

// Ann and Bob agree this talk at 85. Each knows it by the same number.
pub fn agree(talk: Int) {
  expect send("bob", "OFFER {talk} 85").has("OK") and send("ann", "ACCEPT {talk} 85").has("OK")
  drop_notices()
}

pub fn ann_buys_from_bob(grams: Int) {
  start_talk(grams)
  agree(2)
}

// Ann has bought this much from Bob, which has used up their limits on each other.
pub fn with_a_deal(grams: Int, scenario: fn()) {
  with_dealers(() => {
    allow("ann", "bob", grams)
    ann_buys_from_bob(grams)
    scenario()
  })
}

// ## Secrecy

test "a dealer hears the same whatever least size its counterpart has" {
  with_dealers(() => {
    allow("ann", "bob", 100)
    expect send("bob", "SELL 500{each("", " MIN 1", " MIN 37", " MIN 100")}") == ["OK 1"]
    expect send("ann", "BUY 100\nOFFER 2 85") == ["OK 1", "* TALK 2 BUY 100 FOR 1", "OK"]
    expect send("bob", "ACCEPT 2 85")
      == ["* TALK 2 SELL 100 FOR 1", "* OFFER 2 85", "OK", "* DEAL 1 SELL 100 85 ann TIME FROM 2"]
    expect receive("ann") == ["* DEAL 1 BUY 100 85 bob TIME FROM 2"]
  })
}

test "talks that end together don't show by their order which had a go-between" {
  with_dealers(() => {
    stand_between("cy", 100)
    for i, seller in [each("bob", "cy"), each("bob", "cy")] {
      expect send("ann", "BUY 10") == ["OK {2 * i + 1}"]
      _ = send(seller, "SELL 10")
      expect receive("ann") == ["* TALK {2 * i + 2} BUY 10 FOR {2 * i + 1}"]
    }

    close("cy")
    expect receive("ann") == ["* ENDED 2", "* ENDED 4"]
  })
}

test "talks that end together don't show by their order whose interest is older" {
  with_dealers(() => {
    for buyer in ["bob", "cy"] { allow("ann", buyer, 100) }
    bids = [("bob", "BUY 10"), ("cy", "BUY 20")]
    first = each(0, 1)
    for (buyer, line) in [bids[first], bids[1 - first]] { expect send(buyer, line) == ["OK 1"] }
    expect send("ann", "SELL 20") == ["OK 1", "* TALK 2 SELL 20 FOR 1"]
    expect send("ann", "SELL 10") == ["OK 3", "* TALK 4 SELL 10 FOR 3"]
    expect send("ann", "LIMIT bob 0") == ["OK", "* ENDED 2", "* ENDED 4", "* TALK 5 SELL 10 FOR 3"]
  })
}

test "talks that start together don't show by their order which has a go-between" {
  with_dealers(() => {
    allow("bob", "cy", 100)
    expect send("cy", "LIMIT ann 100\nBETWEEN ON") == ["OK", "OK"]
    expect send("ann", "BUY 10\nBUY 20") == ["OK 1", "OK 2"]
    for grams in [10, 20] { _ = send(each("bob", "cy"), "SELL {grams}") }

    expect send("ann", "LIMIT cy 100") == ["OK", "* TALK 3 BUY 10 FOR 1", "* TALK 4 BUY 20 FOR 2"]
  })
}

// Who sells to Ann, and who stands between them.
const routes: List<(Text, Text?)> = [
  ("bob", none),
  ("cy", none),
  ("bob", "cy"),
  ("cy", "bob"),
  ("bob", "dee"),
]

// Opens a talk by this route that takes all of Ann's room, and returns what she hears as one of the
// dealers makes a move.
fn heard_by_route(seller: Str, via: Str?, mover: Str, move: Str) -> List<Text> {
  var heard = List<Text>()
  with_dealers(() => {
    for other in ["bob", "cy", "dee"] { heard += send("ann", "LIMIT {other} 100") }
    _ = send(via else seller, "LIMIT ann 100")
    if via is some(middle) {
      allow(seller, middle, 100)
      _ = send(middle, "BETWEEN ON")
    }

    heard += send("ann", "BUY 100")
    expect send(seller, "SELL 100\nOFFER 2 85") == ["OK 1", "* TALK 2 SELL 100 FOR 1", "OK"]
    heard += send("ann", "OFFER 2 84")
    match (mover, move) {
      ("ann", _) => heard += send("ann", move)
      (_, "hang up") => close(seller)
      (_, "go quiet") => wait(5m)
      else => _ = send(seller, move)
    }

    heard += receive("ann")
  })

  // A deal may name the firm next to her, and no other.
  heard.map(line => if line.starts_with("* DEAL") {
    line.replace(via else seller, "X")
  } else {
    line
  })
}

test "whatever a dealer tries, it hears the same by every route" {
  set_time_limit(120s)
  (mover, move) = each(
    ("ann", "LIMITS\nDEALS\nBUY 100\nSELL 100\nBETWEEN ON\nBETWEEN OFF"),
    ("ann", "LIMIT bob 101\nLIMIT cy 101\nLIMIT dee 101"),
    ("ann", "LIMIT bob 99\nLIMITS"),
    ("ann", "LIMIT cy 0\nLIMITS"),
    ("ann", "HOLD bob ON\nLIMITS\nHOLDS"),
    ("ann", "HOLD bob OFF\nHOLD cy ON\nHOLD cy OFF"),
    ("ann", "OFFER 1 1\nOFFER 3 1\nLEAVE 1\nWITHDRAW 2\nACCEPT 2 84\nACCEPT 2 85"),
    ("ann", "LEAVE 2\nLIMITS\nDEALS"),
    ("ann", "WITHDRAW 1"),
    ("ann", "SETTLE 1\nUNSETTLED\nACCEPT 2 85\nSETTLE 1 101\nSETTLE 1 40\nSETTLE 2"),
    ("seller", "ACCEPT 2 84"),
    ("seller", "LEAVE 2"),
    ("seller", "LIMIT ann 5\nLIMIT ann 0"),
    ("seller", "HOLD ann ON"),
    ("seller", "hang up"),
    ("seller", "go quiet"),
  )
  heard = routes.map(((seller, via)) => heard_by_route(seller, via, mover, move))
  for by_route in heard { expect by_route == heard[0] }
}

// ## Pace

// Sends the requests in one go, and returns a line for each, and how long those took to arrive.
fn timed_exchange(firm: Str, requests: Str) -> (List<Text>, Duration) {
  began = checkpoint().at
  reply = write_bytes_until(firm, requests, 2m, it => {
    it.bytes().count(byte => byte == '\n') >= requests.count("\n")
  })

  // A scene's read takes 150 ms even if the reply comes at once.
  took = Duration.from_ms(checkpoint().at - began) - 150ms
  (reply.bytes().utf8_lossy().lines().map(line => line), took)
}

fn time_for_deals(firm: Str, count: Int) -> Duration {
  (heard, took) = timed_exchange(firm, "DEALS\n".repeat(count))
  expect heard == List.filled(count, "OK 0")
  took
}

fn is_about(took: Duration, expected: Duration) -> Bool { (took - expected).ms().abs() < 50 }

test "a firm's first 200 requests don't wait, the rest go at 20 a second, and others aren't held up" {
  with_dealers(() => {
    wait(each(0s, 1m))  // An allowance doesn't grow past 200.
    (bobs, anns) = tasks.all(
      () => time_for_deals("bob", 300),
      () => {
        wait(1s)
        time_for_deals("ann", 200)
      },
    )

    expect is_about(bobs, 5s) and anns < 40ms
  })
}

test "the pace sets the refill, and an allowance of ten times that" {
  (per_second, count, expected) = each((1, 10, 0s), (1, 15, 5s), (100, 1_200, 2s), (1_000, 300, 0s))
  with_dealers(pace: per_second, () => { expect is_about(time_for_deals("bob", count), expected) })
}

test "the relay doesn't start with a pace that's out of range" {
  value = each("0", "-1", "1000001", "1.5", "fast")
  expect complaint_about(flags: "--pace {value}").contains("--pace")
}

test "dialing again doesn't wait, and doesn't refill the allowance" {
  with_dealers(() => {
    began = checkpoint().at
    expect time_for_deals("bob", 200) < 40ms
    if each(true, false) { close("bob") }
    (heard, took) = timed_exchange("second", "{login("bob")}\n")
    expect heard == ["OK bob"] and took < 40ms

    refilled_for = Duration.from_ms(checkpoint().at - began)
    expect is_about(time_for_deals("second", 100), 5s - refilled_for)
  })
}

test "a refused request spends the allowance too" {
  with_dealers(() => {
    (line, reply) = each(("", "ERR unknown"), ("BUY 0", "ERR bad"), ("LEAVE 1", "ERR no_talk"))
    (heard, took) = timed_exchange("bob", "{line}\n".repeat(240))
    expect heard == List<Text>.filled(240, reply) and is_about(took, 2s)
  })
}

test "requests keep their order, and a wait that outlasts every timeout doesn't end the call" {
  with_dealers(pace: 1, () => {
    requests = List.filled_by(50, i => "BUY 1\nWITHDRAW {i + 1}\n").join("")
    (heard, took) = timed_exchange("bob", requests + "DEA")
    expect heard == List.filled_by(50, i => i + 1).flat_map(number => ["OK {number}", "OK"])
    expect is_about(took, 90s)

    wait(20s)
    expect send("bob", "LS") == ["OK 0"]
  })
}

// Leaves Bob with a minute's requests waiting, at a pace of one a second. He's in a talk with Ann.
fn with_bob_waiting(scenario: fn()) {
  with_dealers(pace: 1, () => {
    allow("ann", "bob", 100)
    start_talk(100)
    wait(10s)
    expect exchange("bob", "DEALS\n".repeat(70)) == List.filled(10, "OK 0")
    scenario()
  })
}

test "a firm that's waiting hears its notices at once, and they cost it nothing" {
  with_bob_waiting(() => {
    for price in 1..=3 {
      expect send("ann", "OFFER 2 {price}") == ["OK"]
      expect receive("bob") == ["* OFFER 2 {price}"]
    }

    (heard, took) = timed_exchange("bob", "")
    expect heard == ["OK 0"] and took < 500ms
  })
}

test "a firm that's waiting can hang up or dial again, which ends its talk" {
  with_bob_waiting(() => {
    if each(true, false) {
      close("bob")
    } else {
      expect send("second", login("bob")) == ["OK bob"]
      expect receive("bob") == ["* BYE replaced"]
    }

    expect write_bytes("ann", "", 2s).bytes() == "* ENDED 2\n"
  })
}

test "a shutdown doesn't wait for a firm's turn" {
  with_bob_waiting(() => {
    since = checkpoint()
    send_sigterm()
    expect since.exit_codes() == [0]
    expect checkpoint().at - since.at < 500
    expect receive("bob").last() == "* BYE closing"
  })
}

// ## Floods

// Bob has made more offers than the relay will keep for Ann, who has stopped reading.
fn with_ann_far_behind(scenario: fn()) {
  with_dealers(pace: 1_000_000, () => {
    allow("ann", "bob", 150)
    start_talk(100)
    offer_85("bob")
    offers = "OFFER 2 999999999.9999\n".repeat(1_000)
    for _ in 0..14 { expect exchange("bob", offers) == List.filled(1_000, "OK") }
    scenario()
  })
}

test "a dealer who stops reading is cut off, and doesn't hold up the other side" {
  set_time_limit(120s)
  with_ann_far_behind(() => {
    heard = write_bytes_until("ann", "", 10s, reply => reply.is_closed())
    expect heard.bytes().ends_with("* OFFER 2 999999999.9999\n* BYE behind\n")
    expect receive("bob") == ["* ENDED 2"]
  })
}

test "a dealer who has missed notices gets no reply after them, and its request isn't carried out" {
  set_time_limit(120s)
  with_ann_far_behind(() => {
    heard = write_bytes_until("ann", "HOLD bob ON\n", 10s, reply => reply.is_closed())
    expect heard.bytes().ends_with("* BYE behind\n") and not heard.bytes().contains("OK")
    dial_again("ann")
    expect send("ann", "HOLDS") == ["OK 0"]
  })
}

type Move =
  | offer
  | sell
  | withdraw
  | leave
  | step_out
  | step_in
  | lower_limit
  | squeeze
  | raise_limit
  | settle
  | hold
  | lift_hold

// Bob's line for this move, as the request with that index.
fn Move.line(self, index: Int) -> Text {
  match self {
    :offer => "OFFER 2 85"
    :sell => "SELL 10"
    :withdraw => "WITHDRAW {index}"
    :leave => "LEAVE {index + 1}"
    :step_out => "BETWEEN OFF"
    :step_in => "BETWEEN ON"
    :lower_limit => "LIMIT ann {100_000 - index}"
    :squeeze => "LIMIT ann 789"  // This doesn't cover his deal with her and 19 talks.
    :raise_limit => "LIMIT ann 100000"
    :settle => "SETTLE 1 {index + 1}"
    :hold => "HOLD ann ON"
    :lift_hold => "HOLD ann OFF"
  }
}

// How far a dealer would fall behind over this time, at worst, if it read 1,000 lines a second. It
// takes no credit for what the network can hold.
fn worst_backlog(firm: Str, span: Duration) -> Int {
  var backlog = 0, worst = 0, read_at = checkpoint().at
  end = read_at + span.ms()
  while read_at < end {
    lines = write_bytes(firm, "", 100ms).bytes().count(byte => byte == '\n')
    now = checkpoint().at
    backlog = max(0, backlog - (now - read_at)) + lines
    worst = max(worst, backlog)
    read_at = now
  }

  worst
}

test "whatever a firm repeats, a rival who reads 1,000 lines a second keeps up" (
  first: Move,
  rest: List<Move>,
) {
  set_time_limit(120s)
  with_dealers(() => {
    for dealer in ["ann", "dee"] { allow(dealer, "bob", 100_000) }
    ann_buys_from_bob(600)
    for firm in ["ann", "bob"] { dial_again(firm) }
    _ = exchange("ann", "BUY 10\n".repeat(20))
    _ = exchange("dee", "SELL 10\n".repeat(each(19, 20)))
    expect send("bob", "BETWEEN ON") == ["OK"]

    moves = [first] + rest
    flood = List.filled_by(600, i => "{moves[i % moves.size].line(i)}\n").join("")
    (_, anns, dees) = tasks.all(
      () => exchange("bob", flood),
      () => worst_backlog("ann", 21s),
      () => worst_backlog("dee", 21s),
    )

    expect anns < 10_000 and dees < 10_000
  })
}
