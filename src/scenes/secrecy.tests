// What a dealer mustn't be able to tell from what it hears. ../secrecy.tests plays longer sessions.
import server/scenarios { close, wait }
import ../main { allow, receive, send, stand_between, with_dealers }

with scenarios

test "a dealer hears the same whatever least size its counterpart has" {
  with_dealers(() => {
    allow("ann", "bob", 100)
    expect send("bob", "SELL 500{each("", " MIN 1", " MIN 37", " MIN 100")}") == ["OK 1"]
    expect send("ann", "BUY 100\nOFFER 2 85") == ["OK 1", "* TALK 2 BUY 100 FOR 1", "OK"]
    expect send("bob", "ACCEPT 2 85")
      == ["* TALK 2 SELL 100 FOR 1", "* OFFER 2 85", "OK", "* DEAL 1 SELL 100 85 ann TIME FROM 2"]
    expect receive("ann") == ["* DEAL 1 BUY 100 85 bob TIME FROM 2"]
  })
}

test "talks that end together don't show by their order which had a go-between" {
  with_dealers(() => {
    stand_between("cy", 100)
    for i, seller in [each("bob", "cy"), each("bob", "cy")] {
      expect send("ann", "BUY 10") == ["OK {2 * i + 1}"]
      _ = send(seller, "SELL 10")
      expect receive("ann") == ["* TALK {2 * i + 2} BUY 10 FOR {2 * i + 1}"]
    }

    close("cy")
    expect receive("ann") == ["* ENDED 2", "* ENDED 4"]
  })
}

test "talks that end together don't show by their order whose interest is older" {
  with_dealers(() => {
    for buyer in ["bob", "cy"] { allow("ann", buyer, 100) }
    bids = [("bob", "BUY 10"), ("cy", "BUY 20")]
    first = each(0, 1)
    for (buyer, line) in [bids[first], bids[1 - first]] { expect send(buyer, line) == ["OK 1"] }
    expect send("ann", "SELL 20") == ["OK 1", "* TALK 2 SELL 20 FOR 1"]
    expect send("ann", "SELL 10") == ["OK 3", "* TALK 4 SELL 10 FOR 3"]
    expect send("ann", "LIMIT bob 0") == ["OK", "* ENDED 2", "* ENDED 4", "* TALK 5 SELL 10 FOR 3"]
  })
}

test "talks that start together don't show by their order which has a go-between" {
  with_dealers(() => {
    allow("bob", "cy", 100)
    expect send("cy", "LIMIT ann 100\nBETWEEN ON") == ["OK", "OK"]
    expect send("ann", "BUY 10\nBUY 20") == ["OK 1", "OK 2"]
    for grams in [10, 20] { _ = send(each("bob", "cy"), "SELL {grams}") }

    expect send("ann", "LIMIT cy 100") == ["OK", "* TALK 3 BUY 10 FOR 1", "* TALK 4 BUY 20 FOR 2"]
  })
}

// Who sells to Ann, and who stands between them.
const routes: List<(Text, Text?)> = [
  ("bob", none),
  ("cy", none),
  ("bob", "cy"),
  ("cy", "bob"),
  ("bob", "dee"),
]

// Opens a talk by this route that takes all of Ann's room, and returns what she hears as one of the
// dealers makes a move.
fn heard_by_route(seller: Str, via: Str?, mover: Str, move: Str) -> List<Text> {
  var heard = List<Text>()
  with_dealers(() => {
    for other in ["bob", "cy", "dee"] { heard += send("ann", "LIMIT {other} 100") }
    _ = send(via else seller, "LIMIT ann 100")
    if via is some(middle) {
      allow(seller, middle, 100)
      _ = send(middle, "BETWEEN ON")
    }

    heard += send("ann", "BUY 100")
    expect send(seller, "SELL 100\nOFFER 2 85") == ["OK 1", "* TALK 2 SELL 100 FOR 1", "OK"]
    heard += send("ann", "OFFER 2 84")
    match (mover, move) {
      ("ann", _) => heard += send("ann", move)
      (_, "hang up") => close(seller)
      (_, "go quiet") => wait(5m)
      else => _ = send(seller, move)
    }

    heard += receive("ann")
  })

  // A deal may name the firm next to her, and no other.
  heard.map(line => if line.starts_with("* DEAL") {
    line.replace(via else seller, "X")
  } else {
    line
  })
}

test "whatever a dealer tries, it hears the same by every route" {
  set_time_limit(120s)
  (mover, move) = each(
    ("ann", "LIMITS\nDEALS\nBUY 100\nSELL 100\nBETWEEN ON\nBETWEEN OFF"),
    ("ann", "LIMIT bob 101\nLIMIT cy 101\nLIMIT dee 101"),
    ("ann", "LIMIT bob 99\nLIMITS"),
    ("ann", "LIMIT cy 0\nLIMITS"),
    ("ann", "HOLD bob ON\nLIMITS\nHOLDS"),
    ("ann", "HOLD bob OFF\nHOLD cy ON\nHOLD cy OFF"),
    ("ann", "OFFER 1 1\nOFFER 3 1\nLEAVE 1\nWITHDRAW 2\nACCEPT 2 84\nACCEPT 2 85"),
    ("ann", "LEAVE 2\nLIMITS\nDEALS"),
    ("ann", "WITHDRAW 1"),
    ("ann", "SETTLE 1\nUNSETTLED\nACCEPT 2 85\nSETTLE 1 101\nSETTLE 1 40\nSETTLE 2"),
    ("seller", "ACCEPT 2 84"),
    ("seller", "LEAVE 2"),
    ("seller", "LIMIT ann 5\nLIMIT ann 0"),
    ("seller", "HOLD ann ON"),
    ("seller", "hang up"),
    ("seller", "go quiet"),
  )
  heard = routes.map(((seller, via)) => heard_by_route(seller, via, mover, move))
  for by_route in heard { expect by_route == heard[0] }
}
