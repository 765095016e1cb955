// How a call starts and ends, and what the relay makes of bad lines and settings.
import server/scenarios { checkpoint, close, send_sigterm, wait, write_bytes }
import ../main {
  allow, complaint_about, login, receive, send, start_talk, tokens_for, with_dealers, with_server,
}

with scenarios

test "a caller who doesn't sign in is cut off, and the lines after that aren't run" {
  with_server(() => {
    for i, first in ["LOGIN wrong", "LOGIN", "LIMITS", ""] {
      reply = write_bytes("stranger-{i}", "{first}\n{login("ann")}\n", 1s)
      expect reply.bytes() == "ERR login\n"
      expect reply.is_closed()
    }
  })
}

test "a token may be a phrase" {
  phrase = "a long  phrase with spaces in it"
  with_server(tokens: "ann:{phrase}", () => { expect send("ann", "LOGIN {phrase}") == ["OK ann"] })
}

test "a firm's new call replaces its old one" {
  with_dealers(() => {
    expect send("second", login("ann")) == ["OK ann"]
    reply = write_bytes("ann", "", 1s)
    expect reply.bytes() == "* BYE replaced\n" and reply.is_closed()

    close("ann")
    wait(5s)
    expect send("second", "LIMIT bob 1") == ["OK"]
  })
}

test "a silent stranger is cut off, and a silent dealer isn't" {
  with_dealers(() => {
    expect receive("stranger") == []
    wait(2m)
    expect write_bytes("stranger", "", 1s).is_closed()
    expect send("ann", "LIMIT bob 1") == ["OK"]
  })
}

test "the relay doesn't start with a malformed name" {
  expect complaint_about(tokens: tokens_for(["Ann"])).contains("a firm's name")
}

test "the relay doesn't start in the clear when it's given half of a TLS identity" {
  expect complaint_about(flags: "{each("--cert", "--key")} a.pem").contains("go together")
}

test "a bad request is told why, and the call goes on" {
  with_dealers(() => {
    for (line, reason) in [
      ("HELLO", "unknown"),
      ("", "unknown"),
      ("LIMIT bob", "unknown"),
      ("LIMIT zed 5", "no_firm"),
      ("LIMIT ann 5", "no_firm"),
      ("LIMIT bob -5", "bad"),
      ("LIMIT bob 1.5", "bad"),
      ("BUY 0", "bad"),
      ("SELL 1000000000001", "bad"),
      ("WITHDRAW 1", "no_interest"),
      ("LEAVE 1", "no_talk"),
      ("OFFER 1 85", "no_talk"),
      ("ACCEPT 1 85", "no_talk"),
      ("OFFER 1 0", "bad"),
      ("OFFER 1 -85", "bad"),
      ("OFFER 1 85.00001", "bad"),
      ("OFFER 1 1000000000.0001", "bad"),
      ("OFFER 1 call-ann", "bad"),
      ("DEALS x", "bad"),
      ("LIMIT bob 1000000000001", "bad"),
      ("LIMIT bob 99999999999999999999", "bad"),
    ] {
      expect send("ann", line) == ["ERR {reason}"]
    }
  })
}

test "a line that's too long ends the call" {
  with_dealers(() => { expect send("ann", "x".repeat(600)) == ["* BYE too_long"] })
}

test "spacing and leading zeros don't matter, but case and signs do, in a line of up to 512 bytes" {
  with_dealers(() => {
    expect send("ann", " BUY\t007 \r") == ["OK 1"]
    expect send("ann", "buy 7") == ["ERR unknown"]
    expect send("ann", "BUY +7") == ["ERR bad"]
    expect send("ann", "BUY 7".pad_end(512)) == ["OK 2"]
    expect send("ann", "BUY 7".pad_end(513)) == ["* BYE too_long"]
  })
}

test "a line that isn't finished in 30 seconds ends the call, and isn't carried out" {
  with_dealers(() => {
    allow("ann", "bob", 1_000)
    start_talk(400)
    expect not write_bytes("ann", "OFFER 2 8", 29s).is_closed()
    reply = write_bytes("ann", "", 2s)
    expect reply.is_closed() and reply.bytes().is_empty()
    expect receive("bob") == ["* ENDED 2"]
  })
}

test "a second relay doesn't start on the same data, and the first goes on" {
  with_dealers(() => {
    expect scenarios.run_command("--listen 127.0.0.1:8091").exit_code == 3
    expect send("ann", "LIMIT bob 5") == ["OK"]
  })
}

test "a shutdown says goodbye, and doesn't wait for an idle dealer" {
  with_dealers(() => {
    since = checkpoint()
    send_sigterm()
    expect since.exit_codes() == [0]
    expect checkpoint().at - since.at < 3000
    expect receive("ann") == ["* BYE closing"]
  })
}
