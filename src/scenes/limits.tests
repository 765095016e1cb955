// Setting, listing and saving limits.
import server/scenarios { power_loss, start }
import ../main { allow, dial_again, send, with_dealers }

with scenarios

test "a firm sees only its own limits, and they survive a power failure" {
  with_dealers(() => {
    expect send("ann", "LIMIT bob 500") == ["OK"]
    expect send("bob", "LIMITS") == ["OK 3", "ann 0 0", "cy 0 0", "dee 0 0"]

    power_loss()
    start([])
    dial_again("ann")
    expect send("ann", "LIMITS") == ["OK 3", "bob 500 0", "cy 0 0", "dee 0 0"]
  })
}

test "whatever fails, a limit that was confirmed is kept, and no other limit changes" {
  with_dealers(() => {
    allow("ann", "bob", 500)
    heard = simulate(() => send("ann", "LIMIT bob 200"))

    for firm in ["ann", "bob"] { dial_again(firm) }
    saved = send("ann", "LIMITS")[1]
    expect saved == "bob 200 0" or (saved == "bob 500 0" and not heard.has("OK"))
    expect send("bob", "LIMITS")[1] == "ann 500 0"
  })
}
