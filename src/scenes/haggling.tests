// Offers, and the deals that come of them.
import server/scenarios { move_clock, power_loss, set_disk_fault, start, wait }
import ../main { allow, dial_again, offer_85, race, receive, send, start_talk, with_dealers }

with scenarios

test "dealers haggle without names, and learn them when they agree" {
  with_dealers(() => {
    allow("ann", "bob", 150)
    start_talk(100)
    expect send("bob", "OFFER 2 085.500") == ["OK"]
    expect send("ann", "OFFER 2 85") == ["* OFFER 2 85.5", "OK"]
    expect send("bob", "OFFER 2 85.2525") == ["* OFFER 2 85", "OK"]
    expect send("ann", "ACCEPT 2 85.5") == ["* OFFER 2 85.2525", "ERR no_offer"]
    expect send("ann", "ACCEPT 2 85") == ["ERR no_offer"]
    expect send("ann", "ACCEPT 2 85.2525") == ["OK", "* DEAL 1 BUY 100 85.2525 bob TIME FROM 2"]
    expect receive("bob") == ["* DEAL 1 SELL 100 85.2525 ann TIME FROM 2"]

    expect send("ann", "LIMITS") == ["OK 3", "bob 150 100", "cy 0 0", "dee 0 0"]
    expect send("ann", "LIMIT bob 99") == ["ERR dealt"]
    expect send("ann", "WITHDRAW 1") == ["ERR no_interest"]
    expect send("ann", "DEALS") == ["OK 1", "1 BUY 100 85.2525 bob TIME"]
    expect send("ann", "DEALS 1") == ["OK 0"]
    expect send("cy", "DEALS") == ["OK 0"]
  })
}

test "offers that cross make no deal until one is accepted" {
  with_dealers(() => {
    allow("ann", "bob", 1_000)
    start_talk(400)
    offer_85("bob")
    expect send("ann", "OFFER 2 86") == ["OK"] and receive("bob") == ["* OFFER 2 86"]
    expect send("ann", "DEALS") == ["OK 0"]
    expect send("bob", "ACCEPT 2 86") == ["OK", "* DEAL 1 SELL 400 86 ann TIME FROM 2"]
    expect receive("ann") == ["* DEAL 1 BUY 400 86 bob TIME FROM 2"]
  })
}

test "what's left of an interest meets the next counterpart" {
  with_dealers(() => {
    for other in ["bob", "cy"] { allow("ann", other, 500) }
    expect send("ann", "BUY 250") == ["OK 1"]
    expect send("bob", "SELL 100\nOFFER 2 85") == ["OK 1", "* TALK 2 SELL 100 FOR 1", "OK"]
    expect send("cy", "SELL 400") == ["OK 1"]
    _ = receive("ann")
    expect send("ann", "ACCEPT 2 85")
      == ["OK", "* DEAL 1 BUY 100 85 bob TIME FROM 2", "* TALK 3 BUY 150 FOR 1"]
  })
}

test "when one side accepts as the other leaves or accepts, they agree on what happened" {
  with_dealers(() => {
    allow("ann", "bob", 150)
    start_talk(100)
    offer_85("bob")
    expect send("ann", "OFFER 2 84") == ["OK"]
    bobs_move = each("LEAVE 2", "ACCEPT 2 84")
    _ = race(("ann", "ACCEPT 2 85"), ("bob", bobs_move))

    bought = send("ann", "DEALS")
    expect bought.size <= 2
    expect send("bob", "DEALS")
      == bought.map(line => line.replace("BUY", "SELL").replace("bob", "ann"))
  })
}

test "a talk ends after five minutes, whatever is offered and wherever the date is set" {
  with_dealers(() => {
    allow("ann", "bob", 150)
    start_talk(100)
    offer_85("bob")
    move_clock(each(-1h, 1h))
    wait(290s)
    expect send("bob", "OFFER 2 86") == ["OK"]
    expect receive("ann") == ["* OFFER 2 86"]

    wait(10s)
    expect receive("bob") == ["* ENDED 2"]
    expect send("ann", "ACCEPT 2 86") == ["* ENDED 2", "ERR no_talk"]
    expect send("bob", "SELL 100") == ["OK 3", "* TALK 4 SELL 100 FOR 3"]
  })
}

test "a restart ends the open talks and frees their room" {
  with_dealers(() => {
    allow("ann", "bob", 150)
    start_talk(100)
    offer_85("bob")
    power_loss()
    start([])
    for firm in ["ann", "bob"] { dial_again(firm) }
    start_talk(100)
  })
}

test "with the disk full, no deal is made, no name is told, and a hang-up still ends its talk" {
  with_dealers(() => {
    allow("ann", "bob", 150)
    start_talk(100)
    offer_85("bob")
    set_disk_fault(:full)
    expect send("ann", "ACCEPT 2 85") == ["* BYE down"]
    expect receive("bob") == ["* ENDED 2"]
    expect send("bob", "DEALS") == ["OK 0"]
  })
}

// This runs many times, with a crash, a power loss or a failing disk at each step in turn.
test "whatever fails, a deal is saved for both firms or neither, and one that was told is kept" {
  with_dealers(() => {
    allow("ann", "bob", 150)
    start_talk(100)
    offer_85("bob")
    heard = simulate(() => send("ann", "ACCEPT 2 85") + receive("bob"))

    for firm in ["ann", "bob"] { dial_again(firm) }
    saved = send("ann", "DEALS") + send("bob", "DEALS") + [send("ann", "LIMITS")[1]]
    was_kept =
      saved == ["OK 1", "1 BUY 100 85 bob TIME", "OK 1", "1 SELL 100 85 ann TIME", "bob 150 100"]
    was_told = heard.any(line => line == "OK" or line.starts_with("* DEAL"))
    expect was_kept or (saved == ["OK 0", "OK 0", "bob 150 0"] and not was_told)
  })
}
