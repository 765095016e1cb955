// Dealers who are sent notices faster than they read them.
import tasks
import server/scenarios { checkpoint, write_bytes, write_bytes_until }
import ../main {
  allow, ann_buys_from_bob, dial_again, exchange, offer_85, receive, send, start_talk, with_dealers,
}

with scenarios

// Bob has made more offers than the relay will keep for Ann, who has stopped reading.
fn with_ann_far_behind(scenario: fn()) {
  with_dealers(pace: 1_000_000, () => {
    allow("ann", "bob", 150)
    start_talk(100)
    offer_85("bob")
    offers = "OFFER 2 999999999.9999\n".repeat(1_000)
    for _ in 0..14 { expect exchange("bob", offers) == List.filled(1_000, "OK") }
    scenario()
  })
}

test "a dealer who stops reading is cut off, and doesn't hold up the other side" {
  set_time_limit(120s)
  with_ann_far_behind(() => {
    heard = write_bytes_until("ann", "", 10s, reply => reply.is_closed())
    expect heard.bytes().ends_with("* OFFER 2 999999999.9999\n* BYE behind\n")
    expect receive("bob") == ["* ENDED 2"]
  })
}

test "a dealer who has missed notices gets no reply after them, and its request isn't carried out" {
  set_time_limit(120s)
  with_ann_far_behind(() => {
    heard = write_bytes_until("ann", "HOLD bob ON\n", 10s, reply => reply.is_closed())
    expect heard.bytes().ends_with("* BYE behind\n") and not heard.bytes().contains("OK")
    dial_again("ann")
    expect send("ann", "HOLDS") == ["OK 0"]
  })
}

type Move =
  | offer
  | sell
  | withdraw
  | leave
  | step_out
  | step_in
  | lower_limit
  | squeeze
  | raise_limit
  | settle
  | hold
  | lift_hold

// Bob's line for this move, as the request with that index.
fn Move.line(self, index: Int) -> Text {
  match self {
    :offer => "OFFER 2 85"
    :sell => "SELL 10"
    :withdraw => "WITHDRAW {index}"
    :leave => "LEAVE {index + 1}"
    :step_out => "BETWEEN OFF"
    :step_in => "BETWEEN ON"
    :lower_limit => "LIMIT ann {100_000 - index}"
    :squeeze => "LIMIT ann 789"  // This doesn't cover his deal with her and 19 talks.
    :raise_limit => "LIMIT ann 100000"
    :settle => "SETTLE 1 {index + 1}"
    :hold => "HOLD ann ON"
    :lift_hold => "HOLD ann OFF"
  }
}

// How far a dealer would fall behind over this time, at worst, if it read 1,000 lines a second. It
// takes no credit for what the network can hold.
fn worst_backlog(firm: Str, span: Duration) -> Int {
  var backlog = 0, worst = 0, read_at = checkpoint().at
  end = read_at + span.ms()
  while read_at < end {
    lines = write_bytes(firm, "", 100ms).bytes().count(byte => byte == '\n')
    now = checkpoint().at
    backlog = max(0, backlog - (now - read_at)) + lines
    worst = max(worst, backlog)
    read_at = now
  }

  worst
}

test "whatever a firm repeats, a rival who reads 1,000 lines a second keeps up" (
  first: Move,
  rest: List<Move>,
) {
  set_time_limit(120s)
  with_dealers(() => {
    for dealer in ["ann", "dee"] { allow(dealer, "bob", 100_000) }
    ann_buys_from_bob(600)
    for firm in ["ann", "bob"] { dial_again(firm) }
    _ = exchange("ann", "BUY 10\n".repeat(20))
    _ = exchange("dee", "SELL 10\n".repeat(each(19, 20)))
    expect send("bob", "BETWEEN ON") == ["OK"]

    moves = [first] + rest
    flood = List.filled_by(600, i => "{moves[i % moves.size].line(i)}\n").join("")
    (_, anns, dees) = tasks.all(
      () => exchange("bob", flood),
      () => worst_backlog("ann", 21s),
      () => worst_backlog("dee", 21s),
    )

    expect anns < 10_000 and dees < 10_000
  })
}
