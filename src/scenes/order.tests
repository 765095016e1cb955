// The order of notices and replies, when two firms send at about the same time.
import server/scenarios { set_disk_fault }
import ../main {
  allow, offer_85, race, receive, send, send_apart, start_talk, with_a_deal, with_dealers,
}

with scenarios

test "when both firms settle at once, neither hears its old figure after its new one" {
  with_a_deal(400, () => {
    set_disk_fault(each(:ok, :slow(20ms)), optional: true)
    (anns, bobs) = race(("ann", "SETTLE 1"), ("bob", "SETTLE 1"))
    expect [anns, bobs].sorted() == [["* SETTLE 1 0 400", "OK 400"], ["OK 0", "* SETTLE 1 400 400"]]
  })
}

test "a deal that's made just before a request is told before its reply" {
  deal = "* DEAL 1 BUY 400 85 bob TIME FROM 2"
  (line, if_later, if_earlier) = each(
    ("HOLD bob ON", "OK", "OK, * ENDED 2"),
    ("LEAVE 2", "ERR no_talk", "OK, * ENDED 2"),
    ("DEALS", "OK 1, 1 BUY 400 85 bob TIME", "OK 0, * DEAL 1 BUY 400 85 bob TIME FROM 2"),
  )

  with_dealers(() => {
    allow("ann", "bob", 1_000)
    start_talk(400)
    offer_85("ann")
    heard = race(("ann", line), ("bob", "ACCEPT 2 85")).0.join(", ")
    expect heard == "{deal}, {if_later}" or heard == if_earlier
  })
}

// Either dealer can send any of these once they have deal 1, and have each offered 85 in talk 4.
table Ask   | line: Str {
  accept    | "ACCEPT 4 85"
  offer     | "OFFER 4 86"
  leave     | "LEAVE 4"
  withdraw  | "WITHDRAW 3"
  buy       | "BUY 10"
  sell      | "SELL 10"
  hold      | "HOLD cy ON"
  lower     | "LIMIT OTHER 500"
  too_low   | "LIMIT OTHER 399"
  settle    | "SETTLE 1"
  limits    | "LIMITS"
  deals     | "DEALS"
  unsettled | "UNSETTLED"
  nonsense  | "HELLO"
}

fn heard_in_race(anns: Ask, bobs: Ask, gap: Duration) -> (List<Text>, List<Text>) {
  var heard = (List<Text>(), List<Text>())
  with_a_deal(400, () => {
    allow("ann", "bob", 1_000)
    expect send("ann", "BUY 400") == ["OK 3"] and send("bob", "SELL 400\nOFFER 4 85").has("OK")
    expect send("ann", "OFFER 4 85").has("OK") and receive("bob") == ["* OFFER 4 85"]
    set_disk_fault(:slow(20ms), optional: true)
    (hers, his) = (anns.line.replace("OTHER", "bob"), bobs.line.replace("OTHER", "ann"))
    heard = send_apart(("ann", hers), ("bob", his), gap)
  })

  heard
}

type GapInMs = Int where -25 <= it <= 25

test "requests that overlap are heard just as if one had been sent well after the other" (
  anns: Ask,
  bobs: Ask,
  gap: GapInMs,
) {
  set_time_limit(120s)
  in_turn = [-500ms, 500ms].map(long_gap => heard_in_race(anns, bobs, long_gap))
  expect in_turn.has(heard_in_race(anns, bobs, Duration.from_ms(gap)))
}
