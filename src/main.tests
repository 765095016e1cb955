// The helpers that the tests in scenes/ share. They run the real main on a simulated network, disk
// and clock. Each firm has a connection of its own name.
import tasks
import time
import server/scenarios { close, wait, write_bytes }

pub const firms: List<Text> = ["ann", "bob", "cy", "dee"]

// ## Starting the relay

fn token_of(firm: Str) -> Text { "the-secret-token-of-{firm}" }

pub fn tokens_for(names: [Text]) -> Text { names.map(firm => "{firm}:{token_of(firm)}").join(",") }

const usual_tokens: Text = tokens_for(firms)

pub fn with_server(
  tokens: Str = usual_tokens,
  flags: [Text] = [],
  files: [(Str, [u8])] = [],
  scenario: fn(),
) {
  settings = flags + ["--listen", "127.0.0.1:8090", "TOKENS={tokens}"]
  scenarios.run(main, settings: settings.map(it => it[..]), files: files, scenario)
}

// Starts the relay with every firm signed in.
pub fn with_dealers(pace: Int? = none, scenario: fn()) {
  flags: List<Text> = if pace is some(per_second) { ["--pace", "{per_second}"] } else { [] }
  with_server(flags: flags, () => {
    for firm in firms { sign_in(firm) }
    scenario()
  })
}

// The relay has to refuse these settings. Returns what it says about them.
pub fn complaint_about(tokens: Str = usual_tokens, flags: Str = "") -> Text {
  var outcome = scenarios.CommandResult {}
  scenarios.run(main, autostart: false, settings: ["TOKENS={tokens}"], () => {
    outcome = scenarios.run_command("--listen 127.0.0.1:8090 {flags}")
  })

  expect outcome.exit_code == 2
  outcome.stderr
}

// ## Sending and hearing

// Returns the lines that arrive within a second. A deal's time is shown as TIME.
pub fn exchange(connection: Str, text: Str) -> List<Text> {
  reply = write_bytes(connection, text, 1s).bytes().utf8_lossy()
  reply.lines().map(line => {
    line.split(' ').map(word => if time.parse(word) is none { word } else { "TIME" }).join(" ")
  })
}

pub fn send(connection: Str, line: Str) -> List<Text> { exchange(connection, "{line}\n") }

pub fn receive(connection: Str) -> List<Text> { exchange(connection, "") }

pub fn hear_nothing(hearers: [Text]) {
  for firm in hearers { expect receive(firm) == [] }
}

pub fn drop_notices() {
  for firm in firms { _ = receive(firm) }
}

pub fn login(firm: Str) -> Text { "LOGIN {token_of(firm)}" }

pub fn sign_in(firm: Str) { expect send(firm, login(firm)) == ["OK {firm}"] }

pub fn dial_again(firm: Str) {
  close(firm)
  sign_in(firm)
}

pub fn first_limit(firm: Str) -> Text { send(firm, "LIMITS")[1] }

// ## Races

// A firm, and what it sends.
pub type Sending = (Str, Str)

// Two firms send at once, in every order that the simulation finds. Returns all that each hears.
pub fn race(first: Sending, second: Sending) -> (List<Text>, List<Text>) {
  simulate(only: [], () => send_apart(first, second, 0s))
}

// The first is sent this long after the second, or before it if that's negative.
pub fn send_apart(first: Sending, second: Sending, gap: Duration) -> (List<Text>, List<Text>) {
  tasks.all(() => send_after(gap, first), () => send_after(0s - gap, second))
}

fn send_after(delay: Duration, sending: Sending) -> List<Text> {
  (firm, line) = sending
  if delay > 0s { wait(delay) }
  send(firm, line) + receive(firm)
}

// ## Setting a scene

// Each of the two firms sets this limit on the other.
pub fn allow(a: Str, b: Str, grams: Int) {
  expect send(a, "LIMIT {b} {grams}") == ["OK"] and send(b, "LIMIT {a} {grams}") == ["OK"]
}

// This firm has that much room with Ann and with Bob, and is willing to be their go-between.
pub fn stand_between(via: Str, grams: Int) {
  for dealer in ["ann", "bob"] { allow(dealer, via, grams) }
  expect send(via, "BETWEEN ON") == ["OK"]
}

// Ann buys this much and Bob sells it. Each one's interest is 1, and its talk is 2.
pub fn start_talk(grams: Int) {
  expect send("ann", "BUY {grams}") == ["OK 1"]
  expect send("bob", "SELL {grams}") == ["OK 1", "* TALK 2 SELL {grams} FOR 1"]
  expect receive("ann") == ["* TALK 2 BUY {grams} FOR 1"]
}

// Ann or Bob makes this offer in that talk, and the other reads it.
pub fn offer_85(dealer: Str) {
  expect send(dealer, "OFFER 2 85") == ["OK"]
  expect receive(if dealer == "ann" { "bob" } else { "ann" }) == ["* OFFER 2 85"]
}

// Ann and Bob agree this talk at 85. Each knows it by the same number.
pub fn agree(talk: Int) {
  expect send("bob", "OFFER {talk} 85").has("OK") and send("ann", "ACCEPT {talk} 85").has("OK")
  drop_notices()
}

pub fn ann_buys_from_bob(grams: Int) {
  start_talk(grams)
  agree(2)
}

// Ann has bought this much from Bob, which has used up their limits on each other.
pub fn with_a_deal(grams: Int, scenario: fn()) {
  with_dealers(() => {
    allow("ann", "bob", grams)
    ann_buys_from_bob(grams)
    scenario()
  })
}
