// Interests that have a least size.
import server/scenarios
import ../main { allow, firms, hear_nothing, receive, send, with_dealers }

with scenarios

test "a seller who's too small is passed over, and doesn't tie up the buyer" {
  with_dealers(() => {
    for other in ["bob", "cy"] { allow("ann", other, 100_000) }
    expect send("ann", "BUY 50000 MIN 10000") == ["OK 1"]
    expect send("bob", "SELL 9999") == ["OK 1"]
    hear_nothing(firms)
    expect send("cy", "SELL 10000") == ["OK 1", "* TALK 2 SELL 10000 FOR 1"]
    expect receive("ann") == ["* TALK 2 BUY 10000 FOR 1"]
  })
}

test "a direct seller who's too small doesn't stop a talk through a go-between" {
  with_dealers(() => {
    for (a, b) in [("ann", "bob"), ("ann", "dee"), ("cy", "dee")] { allow(a, b, 100_000) }
    expect send("dee", "BETWEEN ON") == ["OK"]
    expect send("bob", "SELL 1") == ["OK 1"] and send("cy", "SELL 50000") == ["OK 1"]
    expect send("ann", "BUY 50000 MIN 2") == ["OK 1", "* TALK 2 BUY 50000 FOR 1"]
    expect receive("cy") == ["* TALK 2 SELL 50000 FOR 1"]
    hear_nothing(["bob", "dee"])
  })
}

test "when a deal leaves less than the least size, what's left becomes the least size" {
  with_dealers(() => {
    allow("ann", "bob", 100_000)
    expect send("ann", "SELL 1000 MIN 600") == ["OK 1"]
    expect send("bob", "BUY 700\nOFFER 2 85") == ["OK 1", "* TALK 2 BUY 700 FOR 1", "OK"]
    expect receive("ann") == ["* TALK 2 SELL 700 FOR 1", "* OFFER 2 85"]
    expect send("ann", "ACCEPT 2 85") == ["OK", "* DEAL 1 SELL 700 85 bob TIME FROM 2"]
    expect receive("bob") == ["* DEAL 1 BUY 700 85 ann TIME FROM 2"]

    expect send("bob", "BUY 299") == ["OK 3"] and send("bob", "BUY 5000 MIN 301") == ["OK 4"]
    hear_nothing(firms)
    expect send("bob", "BUY 300") == ["OK 5", "* TALK 6 BUY 300 FOR 5"]
    expect receive("ann") == ["* TALK 3 SELL 300 FOR 1"]
  })
}

test "a least size is whole grams, from 1 up to the interest's amount" {
  with_dealers(() => {
    for line in ["BUY 100 MIN 0", "BUY 100 MIN 101", "SELL 100 MIN 1.5", "SELL 0 MIN 1"] {
      expect send("ann", line) == ["ERR bad"]
    }

    for line in ["BUY 100 MIN", "BUY 100 MAX 5", "SELL 100 5", "SELL 100 MIN 5 6"] {
      expect send("ann", line) == ["ERR unknown"]
    }

    expect send("ann", "BUY 100 MIN 100") == ["OK 1"]
    expect send("ann", "SELL 1000000000000 MIN 1000000000000") == ["OK 2"]
  })
}
