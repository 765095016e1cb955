// How talks start, and how they end without a deal.
import tasks
import server/scenarios { close }
import ../main { allow, login, receive, send, start_talk, with_dealers }

with scenarios

test "dealers meet as soon as both of their limits allow it" {
  with_dealers(() => {
    expect send("ann", "LIMIT bob 100") == ["OK"]
    expect send("ann", "BUY 250") == ["OK 1"]
    expect send("bob", "SELL 100") == ["OK 1"]
    expect send("bob", "LIMIT ann 99") == ["OK"]
    expect send("bob", "LIMIT ann 100") == ["OK", "* TALK 2 SELL 100 FOR 1"]
    expect receive("ann") == ["* TALK 2 BUY 100 FOR 1"]
  })
}

test "however a talk is abandoned, the other side hears the same, and has its room back" {
  with_dealers(() => {
    allow("ann", "bob", 100)
    start_talk(100)
    match each("LEAVE 2", "WITHDRAW 1", "hang up", "dial again") {
      "hang up" => close("bob")
      "dial again" => expect send("second", login("bob")) == ["OK bob"]
      line => expect send("bob", line) == ["OK", "* ENDED 2"]
    }

    expect receive("ann") == ["* ENDED 2"]
    expect send("ann", "LEAVE 2") == ["ERR no_talk"]
    expect send("third", login("bob")) == ["OK bob"]
    expect send("third", "SELL 100") == ["OK 1", "* TALK 2 SELL 100 FOR 1"]
    expect receive("ann") == ["* TALK 3 BUY 100 FOR 1"]
  })
}

test "a dealer who leaves a talk meets the next counterpart" {
  with_dealers(() => {
    for other in ["bob", "cy"] { allow("ann", other, 100) }
    start_talk(100)
    expect send("cy", "SELL 70") == ["OK 1"]
    expect send("ann", "LEAVE 2") == ["OK", "* ENDED 2", "* TALK 3 BUY 70 FOR 1"]
  })
}

test "a firm's limits look the same during a talk, and lowering any of them ends it" {
  with_dealers(() => {
    for other in ["bob", "cy"] { allow("ann", other, 100) }
    limits = send("ann", "LIMITS")
    start_talk(100)
    expect send("ann", "LIMITS") == limits
    expect send("ann", "LIMIT {each("bob", "cy")} 0") == ["OK", "* ENDED 2"]
  })
}

test "a firm has 20 interests at most, counting those in talks" {
  with_dealers(() => {
    allow("ann", "bob", 100)
    start_talk(100)
    for number in 3..22 { expect send("ann", "BUY 1") == ["OK {number}"] }
    expect send("ann", "BUY 1") == ["ERR many"]
    expect send("ann", "WITHDRAW 3") == ["OK"]
    expect send("ann", "BUY 1") == ["OK 22"]
  })
}

test "when several dealers answer one interest at once, only one is introduced" {
  with_dealers(() => {
    sellers = ["bob", "cy", "dee"]
    for seller in sellers { allow("ann", seller, 100) }
    expect send("ann", "BUY 100") == ["OK 1"]
    heard = simulate(only: [], () => tasks.map(sellers, seller => send(seller, "SELL 100")))
    expect heard.sorted() == [["OK 1"], ["OK 1"], ["OK 1", "* TALK 2 SELL 100 FOR 1"]]
    expect receive("ann") == ["* TALK 2 BUY 100 FOR 1"]
  })
}
