// Putting a firm on hold, and lifting the hold.
import server/scenarios { kill, power_loss, set_disk_fault, start }
import ../main {
  agree, allow, ann_buys_from_bob, dial_again, firms, first_limit, hear_nothing, offer_85, race,
  receive, send, stand_between, start_talk, with_dealers,
}

with scenarios

test "a held firm gets no talk, however much is settled, until the hold is lifted" {
  with_dealers(() => {
    allow("ann", "bob", 1_000)
    ann_buys_from_bob(400)
    expect send("ann", "HOLD bob ON") == ["OK"]
    hear_nothing(firms)
    expect send("ann", "BUY 400") == ["OK 3"] and send("bob", "SELL 400") == ["OK 3"]
    expect send("ann", "SETTLE 1") == ["OK 0"]
    expect send("bob", "SETTLE 1") == ["* SETTLE 1 0 400", "OK 400"]
    expect receive("ann") == ["* SETTLE 1 400 400"]
    expect first_limit("ann") == "bob 1000 0"

    expect send("ann", "HOLD bob OFF") == ["OK", "* TALK 4 BUY 400 FOR 3"]
    expect receive("bob") == ["* TALK 4 SELL 400 FOR 3"]
  })
}

test "each firm lifts only its own hold, and interests meet once neither has one" {
  with_dealers(() => {
    allow("ann", "bob", 400)
    expect send("ann", "HOLD bob ON\nHOLD bob ON\nBUY 400") == ["OK", "OK", "OK 1"]
    expect send("bob", "SELL 400") == ["OK 1"]
    expect send("ann", "LIMIT bob 900") == ["OK"]
    expect send("bob", "HOLD ann OFF\nHOLDS") == ["OK", "OK 0"]
    expect send("bob", "HOLD ann ON") == ["OK"] and send("ann", "HOLD bob OFF") == ["OK"]
    hear_nothing(firms)

    expect send("bob", "HOLD ann OFF") == ["OK", "* TALK 2 SELL 400 FOR 1"]
    expect receive("ann") == ["* TALK 2 BUY 400 FOR 1"]
  })
}

test "a dealer can still meet a held firm through a third" {
  with_dealers(() => {
    for (a, b) in [("ann", "bob"), ("ann", "cy"), ("bob", "cy")] { allow(a, b, 400) }
    expect send("cy", "BETWEEN ON") == ["OK"] and send("ann", "HOLD bob ON") == ["OK"]
    ann_buys_from_bob(400)
    expect send("ann", "DEALS") == ["OK 1", "1 BUY 400 85 cy TIME"]
    expect send("bob", "DEALS") == ["OK 1", "1 SELL 400 85 cy TIME"]
  })
}

test "a dealer has no talk through a go-between while either has the other on hold" {
  with_dealers(() => {
    (firm, other) = each(("ann", "cy"), ("cy", "ann"), ("bob", "cy"), ("cy", "bob"))
    stand_between("cy", 400)
    expect send(firm, "HOLD {other} ON") == ["OK"]
    expect send("ann", "BUY 400") == ["OK 1"] and send("bob", "SELL 400") == ["OK 1"]
    hear_nothing(firms)

    heard = send(firm, "HOLD {other} OFF") + receive("ann") + receive("bob")
    expect heard.sorted() == ["* TALK 2 BUY 400 FOR 1", "* TALK 2 SELL 400 FOR 1", "OK"]
  })
}

test "a go-between's hold ends its talk with that firm, and the dealers meet through another" {
  with_dealers(() => {
    stand_between("cy", 1_000)
    stand_between("dee", 400)
    expect send("ann", "BUY 400") == ["OK 1"]
    expect send("bob", "SELL 400\nOFFER 2 85") == ["OK 1", "* TALK 2 SELL 400 FOR 1", "OK"]
    expect send("cy", "HOLD dee ON") == ["OK"]
    expect receive("ann") == ["* TALK 2 BUY 400 FOR 1", "* OFFER 2 85"]

    expect send("cy", "HOLD ann ON") == ["OK"]
    expect receive("ann") == ["* ENDED 2", "* TALK 3 BUY 400 FOR 1"]
    expect receive("bob") == ["* ENDED 2", "* TALK 3 SELL 400 FOR 1"]
    expect send("ann", "ACCEPT 2 85") == ["ERR no_talk"]
    agree(3)
    expect send("ann", "DEALS") == ["OK 1", "1 BUY 400 85 dee TIME"]
    expect send("bob", "DEALS") == ["OK 1", "1 SELL 400 85 dee TIME"]
  })
}

test "a new hold on any firm ends a dealer's talk for good, and its offer with it" {
  with_dealers(() => {
    allow("bob", "cy", 150)
    allow("ann", "bob", 150)
    start_talk(100)
    offer_85("bob")
    other = each("ann", "cy", "dee")
    expect send("bob", "HOLD {other} ON") == ["OK", "* ENDED 2"]
    expect send("ann", "ACCEPT 2 85") == ["* ENDED 2", "ERR no_talk"]
    expect send("bob", "HOLD {other} OFF") == ["OK"]
    hear_nothing(firms)
  })
}

test "after a hold has ended her talk, a dealer meets the same counterpart with a new interest" {
  with_dealers(() => {
    allow("ann", "bob", 1_000)
    start_talk(400)
    expect send("ann", "HOLD cy ON") == ["OK", "* ENDED 2"]
    expect send("ann", "HOLD cy OFF") == ["OK"] and send("ann", "WITHDRAW 1") == ["OK"]
    expect send("ann", "BUY 400") == ["OK 3", "* TALK 4 BUY 400 FOR 3"]
    expect receive("bob") == ["* ENDED 2", "* TALK 3 SELL 400 FOR 1"]
  })
}

test "repeating or lifting a hold ends no talk" {
  with_dealers(() => {
    expect send("ann", "HOLD cy ON") == ["OK"]
    allow("ann", "bob", 150)
    start_talk(100)
    offer_85("bob")
    expect send("ann", "HOLD cy ON\nHOLD bob OFF\nHOLD cy OFF") == ["OK", "OK", "OK"]
    expect send("ann", "ACCEPT 2 85") == ["OK", "* DEAL 1 BUY 100 85 bob TIME FROM 2"]
  })
}

test "holds are listed in the order of limits, and outlast a call or a restart" {
  with_dealers(() => {
    allow("ann", "bob", 400)
    for line in ["HOLD dee ON", "HOLD cy ON", "HOLD bob ON", "HOLD cy OFF"] {
      expect send("ann", line) == ["OK"]
    }

    event = each("hang up", "kill", "power loss")
    if event != "hang up" {
      if event == "kill" { kill() } else { power_loss() }
      start([])
    }

    for firm in ["ann", "bob"] { dial_again(firm) }
    expect send("ann", "HOLDS") == ["OK 2", "bob", "dee"]
    expect send("ann", "BUY 400") == ["OK 1"] and send("bob", "SELL 400") == ["OK 1"]
    hear_nothing(["ann", "bob"])
  })
}

test "a hold names another firm, and is ON or OFF" {
  with_dealers(() => {
    for line in ["HOLD ann ON", "HOLD zed OFF"] { expect send("ann", line) == ["ERR no_firm"] }
    for line in [
      "HOLD", "HOLD bob", "HOLD bob MAYBE", "HOLD zed MAYBE", "HOLD bob ON 1", "HOLDS 1",
    ] {
      expect send("ann", line) == ["ERR unknown"]
    }

    expect send("ann", "HOLDS") == ["OK 0"]
  })
}

test "whatever fails, a hold or a lifting that was confirmed is kept, and no other hold changes" {
  with_dealers(() => {
    expect send("ann", "HOLD cy ON") == ["OK"] and send("cy", "HOLD ann ON") == ["OK"]
    (line, wanted) = each(("HOLD bob ON", "OK 2, bob, cy"), ("HOLD cy OFF", "OK 0"))
    heard = simulate(() => send("ann", line))

    for firm in ["ann", "cy"] { dial_again(firm) }
    saved = send("ann", "HOLDS").join(", ")
    expect saved == wanted or (saved == "OK 1, cy" and not heard.has("OK"))
    expect send("cy", "HOLDS") == ["OK 1", "ann"]
  })
}

test "with the disk full, a new hold isn't confirmed, but no offer is left standing" {
  with_dealers(() => {
    allow("ann", "bob", 150)
    start_talk(100)
    offer_85("bob")
    set_disk_fault(:full)
    expect send("bob", "HOLD ann ON") == ["* BYE down"]
    expect send("ann", "ACCEPT 2 85") == ["* ENDED 2", "ERR no_talk"]
    dial_again("bob")
    expect send("bob", "HOLDS") == ["OK 0"]
  })
}

test "when a firm is put on hold as it accepts, the deal comes before the hold or not at all" {
  with_dealers(() => {
    holder = each("bob", "cy")
    if holder == "cy" { stand_between("cy", 100) } else { allow("ann", "bob", 100) }
    start_talk(100)
    offer_85("bob")
    (anns, holders) = race(("ann", "ACCEPT 2 85"), (holder, "HOLD ann ON\nDEALS"))

    if anns.has("OK") {
      expect holders.has("1 SELL 100 85 ann TIME")
    } else {
      expect anns == ["* ENDED 2", "ERR no_talk"]
      expect holders.has("OK 0") and send(holder, "DEALS") == ["OK 0"]
    }
  })
}
