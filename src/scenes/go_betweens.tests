// Talks and deals through a go-between.
import server/scenarios { close }
import ../main {
  agree, allow, ann_buys_from_bob, dial_again, drop_notices, firms, hear_nothing, offer_85, race,
  receive, send, sign_in, stand_between, start_talk, tokens_for, with_dealers, with_server,
}

with scenarios

test "each side deals with the go-between, and hears what it would in a direct talk" {
  with_dealers(() => {
    stand_between("cy", 100)
    start_talk(100)
    expect send("bob", "OFFER 2 85") == ["OK"]
    expect receive("cy") == []
    expect send("ann", "ACCEPT 2 85")
      == ["* OFFER 2 85", "OK", "* DEAL 1 BUY 100 85 cy TIME FROM 2"]
    expect receive("bob") == ["* DEAL 1 SELL 100 85 cy TIME FROM 2"]
    expect receive("cy") == ["* DEAL 1 SELL 100 85 ann TIME", "* DEAL 2 BUY 100 85 bob TIME"]
    expect send("cy", "LIMITS") == ["OK 3", "ann 100 100", "bob 100 100", "dee 0 0"]
  })
}

test "a firm with room on both sides doesn't stand between until it says so" {
  with_dealers(() => {
    for dealer in ["ann", "bob"] { allow(dealer, "cy", 100) }
    expect send("ann", "BUY 100") == ["OK 1"] and send("bob", "SELL 100") == ["OK 1"]
    expect receive("ann") == []
    expect send("cy", "BETWEEN ON") == ["OK"]
    expect receive("ann") == ["* TALK 2 BUY 100 FOR 1"]
  })
}

test "firms are listed and go-betweens with equal room are chosen by name, whatever TOKENS' order" {
  with_server(tokens: tokens_for(["dee", "bob", "cy", "ann"]), () => {
    for firm in firms { sign_in(firm) }
    expect send("ann", "LIMITS") == ["OK 3", "bob 0 0", "cy 0 0", "dee 0 0"]
    for via in ["dee", "cy"] { stand_between(via, 1_000) }
    ann_buys_from_bob(400)
    expect send("ann", "DEALS") == ["OK 1", "1 BUY 400 85 cy TIME"]
  })
}

test "when a go-between steps out, the talk ends and the dealers meet through another" {
  with_dealers(() => {
    stand_between("cy", 100)
    start_talk(100)
    stand_between("dee", 100)
    expect send("bob", "OFFER 2 85") == ["OK"]
    expect send("cy", "LIMIT dee 5\nLIMIT dee 0") == ["OK", "OK"]
    expect receive("ann") == ["* OFFER 2 85"]

    match each("BETWEEN OFF", "LIMIT ann 99", "LIMIT bob 0", "hang up") {
      "hang up" => close("cy")
      line => expect send("cy", line) == ["OK"]
    }

    expect receive("ann") == ["* ENDED 2", "* TALK 3 BUY 100 FOR 1"]
    expect send("ann", "ACCEPT 2 85\nACCEPT 3 85") == ["ERR no_talk", "ERR no_offer"]
  })
}

test "whatever fails, a go-between has both of its deals or neither" {
  with_dealers(() => {
    stand_between("cy", 100)
    start_talk(100)
    expect send("bob", "OFFER 2 85") == ["OK"]
    heard = simulate(() => send("ann", "ACCEPT 2 85") + receive("bob") + receive("cy"))

    parties = ["ann", "bob", "cy"]
    for firm in parties { dial_again(firm) }
    counts = parties.map(firm => send(firm, "DEALS")[0])
    was_told = heard.any(line => line == "OK" or line.starts_with("* DEAL"))
    expect counts == ["OK 1", "OK 1", "OK 2"]
      or (counts == ["OK 0", "OK 0", "OK 0"] and not was_told)
  })
}

test "when a go-between steps out as a dealer accepts, all three agree on what happened" {
  with_dealers(() => {
    stand_between("cy", 100)
    start_talk(100)
    offer_85("bob")
    move = each("BETWEEN OFF", "LIMIT ann 0")
    (anns, cys) = race(("ann", "ACCEPT 2 85"), ("cy", "{move}\nDEALS"))

    if anns.has("OK") {
      expect cys.has("OK 2") and receive("bob") == ["* DEAL 1 SELL 100 85 cy TIME FROM 2"]
    } else {
      expect anns == ["* ENDED 2", "ERR no_talk"] and cys == ["OK", "OK 0"]
      expect receive("bob") == ["* ENDED 2"]
    }
  })
}

// Ann has an offer standing with Bob through Cy, which has more room than Dee.
fn with_two_go_betweens(scenario: fn()) {
  with_dealers(() => {
    stand_between("cy", 5_000)
    stand_between("dee", 1_000)
    start_talk(400)
    offer_85("ann")
    scenario()
  })
}

test "a go-between's lower limit leaves a talk and its offer standing, if they still fit" {
  with_two_go_betweens(() => {
    expect send("cy", "LIMIT ann 4999\nLIMIT ann 400") == ["OK", "OK"]
    hear_nothing(firms)
    expect send("bob", "ACCEPT 2 85") == ["OK", "* DEAL 1 SELL 400 85 cy TIME FROM 2"]
    expect receive("ann") == ["* DEAL 1 BUY 400 85 cy TIME FROM 2"]
  })
}

test "a go-between's talks with a firm all end once they and its deals don't fit its limit" {
  with_two_go_betweens(() => {
    expect send("bob", "ACCEPT 2 85").has("OK")
    for grams in [300, 200] { _ = send("ann", "BUY {grams}") + send("bob", "SELL {grams}") }

    drop_notices()
    expect send("cy", "LIMIT ann 900") == ["OK"]
    hear_nothing(firms)
    expect send("cy", "LIMIT ann 899") == ["OK"]
    expect receive("ann")
      == ["* ENDED 4", "* ENDED 6", "* TALK 7 BUY 300 FOR 3", "* TALK 8 BUY 200 FOR 5"]

    for talk in [7, 8] { agree(talk) }
    expect send("ann", "DEALS 1") == ["OK 2", "2 BUY 300 85 dee TIME", "3 BUY 200 85 dee TIME"]
  })
}

test "a go-between's own talk ends when it lowers a limit, and doesn't count toward the fit" {
  with_two_go_betweens(() => {
    expect send("ann", "BUY 100") == ["OK 3"]
    expect send("cy", "SELL 100") == ["OK 1", "* TALK 2 SELL 100 FOR 1"]
    expect receive("ann") == ["* TALK 4 BUY 100 FOR 3"]

    expect send("cy", "LIMIT ann 400") == ["OK", "* ENDED 2"]
    expect receive("ann") == ["* ENDED 4"] and receive("bob") == []
    expect send("bob", "ACCEPT 2 85") == ["OK", "* DEAL 1 SELL 400 85 cy TIME FROM 2"]
  })
}
