// Setting, listing and saving limits.
import server/scenarios { power_loss, send_sigterm, start }
import ../main {
  allow, ann_buys_from_bob, dial_again, firms, first_limit, send, tokens_for, with_dealers,
}

with scenarios

test "a firm sees only its own limits, and they survive a power failure" {
  with_dealers(() => {
    expect send("ann", "LIMIT bob 500") == ["OK"]
    expect send("bob", "LIMITS") == ["OK 3", "ann 0 0", "cy 0 0", "dee 0 0"]

    power_loss()
    start([])
    dial_again("ann")
    expect send("ann", "LIMITS") == ["OK 3", "bob 500 0", "cy 0 0", "dee 0 0"]
  })
}

test "whatever fails, a limit that was confirmed is kept, and no other limit changes" {
  with_dealers(() => {
    allow("ann", "bob", 500)
    heard = simulate(() => send("ann", "LIMIT bob 200"))

    for firm in ["ann", "bob"] { dial_again(firm) }
    saved = send("ann", "LIMITS")[1]
    expect saved == "bob 200 0" or (saved == "bob 500 0" and not heard.has("OK"))
    expect send("bob", "LIMITS")[1] == "ann 500 0"
  })
}

fn restart_for(names: [Text]) {
  send_sigterm()
  start(["TOKENS={tokens_for(names)}"])
  for firm in names { dial_again(firm) }
}

test "a firm that's left out of TOKENS has its limits, holds and deals when it's put back" {
  with_dealers(() => {
    allow("ann", "bob", 1_000)
    ann_buys_from_bob(400)
    expect send("ann", "HOLD bob ON") == ["OK"]

    restart_for(["ann", "cy", "dee"])
    expect send("ann", "LIMITS") == ["OK 2", "cy 0 0", "dee 0 0"]
    expect send("ann", "HOLDS") == ["OK 0"]
    expect send("ann", "LIMIT bob 5") == ["ERR no_firm"]
    expect send("ann", "DEALS") == ["OK 1", "1 BUY 400 85 bob TIME"]
    expect send("ann", "SETTLE 1") == ["OK 0"]

    restart_for(firms)
    expect first_limit("ann") == "bob 1000 400"
    expect send("ann", "HOLDS") == ["OK 1", "bob"]
    expect send("bob", "UNSETTLED") == ["OK 1", "1 SELL 400 85 ann TIME 0 400"]
  })
}
