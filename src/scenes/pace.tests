// Each firm's allowance, and what happens while its requests wait.
import tasks
import server/scenarios { checkpoint, close, send_sigterm, wait, write_bytes, write_bytes_until }
import ../main { allow, complaint_about, exchange, login, receive, send, start_talk, with_dealers }

with scenarios

// Sends the requests in one go, and returns a line for each, and how long those took to arrive.
fn timed_exchange(firm: Str, requests: Str) -> (List<Text>, Duration) {
  began = checkpoint().at
  reply = write_bytes_until(firm, requests, 2m, it => {
    it.bytes().count(byte => byte == '\n') >= requests.count("\n")
  })

  // A scene's read takes 150 ms even if the reply comes at once.
  took = Duration.from_ms(checkpoint().at - began) - 150ms
  (reply.bytes().utf8_lossy().lines().map(line => line), took)
}

fn time_for_deals(firm: Str, count: Int) -> Duration {
  (heard, took) = timed_exchange(firm, "DEALS\n".repeat(count))
  expect heard == List.filled(count, "OK 0")
  took
}

fn is_about(took: Duration, expected: Duration) -> Bool { (took - expected).ms().abs() < 50 }

test "a firm's first 200 requests don't wait, the rest go at 20 a second, and others aren't held up" {
  with_dealers(() => {
    wait(each(0s, 1m))  // An allowance doesn't grow past 200.
    (bobs, anns) = tasks.all(
      () => time_for_deals("bob", 300),
      () => {
        wait(1s)
        time_for_deals("ann", 200)
      },
    )

    expect is_about(bobs, 5s) and anns < 40ms
  })
}

test "the pace sets the refill, and an allowance of ten times that" {
  (per_second, count, expected) = each((1, 10, 0s), (1, 15, 5s), (100, 1_200, 2s), (1_000, 300, 0s))
  with_dealers(pace: per_second, () => { expect is_about(time_for_deals("bob", count), expected) })
}

test "the relay doesn't start with a pace that's out of range" {
  value = each("0", "-1", "1000001", "1.5", "fast")
  expect complaint_about(flags: "--pace {value}").contains("--pace")
}

test "dialing again doesn't wait, and doesn't refill the allowance" {
  with_dealers(() => {
    began = checkpoint().at
    expect time_for_deals("bob", 200) < 40ms
    if each(true, false) { close("bob") }
    (heard, took) = timed_exchange("second", "{login("bob")}\n")
    expect heard == ["OK bob"] and took < 40ms

    refilled_for = Duration.from_ms(checkpoint().at - began)
    expect is_about(time_for_deals("second", 100), 5s - refilled_for)
  })
}

test "a refused request spends the allowance too" {
  with_dealers(() => {
    (line, reply) = each(("", "ERR unknown"), ("BUY 0", "ERR bad"), ("LEAVE 1", "ERR no_talk"))
    (heard, took) = timed_exchange("bob", "{line}\n".repeat(240))
    expect heard == List<Text>.filled(240, reply) and is_about(took, 2s)
  })
}

test "requests keep their order, and a wait that outlasts every timeout doesn't end the call" {
  with_dealers(pace: 1, () => {
    requests = List.filled_by(50, i => "BUY 1\nWITHDRAW {i + 1}\n").join("")
    (heard, took) = timed_exchange("bob", requests + "DEA")
    expect heard == List.filled_by(50, i => i + 1).flat_map(number => ["OK {number}", "OK"])
    expect is_about(took, 90s)

    wait(20s)
    expect send("bob", "LS") == ["OK 0"]
  })
}

// Leaves Bob with a minute's requests waiting, at a pace of one a second. He's in a talk with Ann.
fn with_bob_waiting(scenario: fn()) {
  with_dealers(pace: 1, () => {
    allow("ann", "bob", 100)
    start_talk(100)
    wait(10s)
    expect exchange("bob", "DEALS\n".repeat(70)) == List.filled(10, "OK 0")
    scenario()
  })
}

test "a firm that's waiting hears its notices at once, and they cost it nothing" {
  with_bob_waiting(() => {
    for price in 1..=3 {
      expect send("ann", "OFFER 2 {price}") == ["OK"]
      expect receive("bob") == ["* OFFER 2 {price}"]
    }

    (heard, took) = timed_exchange("bob", "")
    expect heard == ["OK 0"] and took < 500ms
  })
}

test "a firm that's waiting can hang up or dial again, which ends its talk" {
  with_bob_waiting(() => {
    if each(true, false) {
      close("bob")
    } else {
      expect send("second", login("bob")) == ["OK bob"]
      expect receive("bob") == ["* BYE replaced"]
    }

    expect write_bytes("ann", "", 2s).bytes() == "* ENDED 2\n"
  })
}

test "a shutdown doesn't wait for a firm's turn" {
  with_bob_waiting(() => {
    since = checkpoint()
    send_sigterm()
    expect since.exit_codes() == [0]
    expect checkpoint().at - since.at < 500
    expect receive("bob").last() == "* BYE closing"
  })
}
