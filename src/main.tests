// These tests run the real main on a simulated network, disk and clock. Each firm has a connection
// of its own name.
import server/scenarios { checkpoint, close, power_loss, send_sigterm, start, wait, write_bytes }

with scenarios

const firms: List<Text> = ["ann", "bob", "cy", "dee"]

fn token_of(firm: Str) -> Text { "the-secret-token-of-{firm}" }

fn with_server(scenario: fn()) {
  tokens = firms.map(firm => "{firm}:{token_of(firm)}").join(",")
  scenarios.run(main, settings: ["--listen", "127.0.0.1:8090", "TOKENS={tokens}"], scenario)
}

// Starts the server with every firm signed in.
fn with_dealers(scenario: fn()) {
  with_server(() => {
    for firm in firms { sign_in(firm) }
    scenario()
  })
}

fn exchange(connection: Str, text: Str) -> List<Text> {
  write_bytes(connection, text, 1s).bytes().utf8_lossy().lines().map(line => "{line}")
}

// Sends a line, and returns the lines that arrive within a second.
fn send(connection: Str, line: Str) -> List<Text> { exchange(connection, "{line}\n") }

fn receive(connection: Str) -> List<Text> { exchange(connection, "") }

fn sign_in(firm: Str) { expect send(firm, "LOGIN {token_of(firm)}") == ["OK {firm}"] }

fn dial_again(firm: Str) {
  close(firm)
  sign_in(firm)
}

// ## Signing in

test "a caller who doesn't sign in is cut off, and the lines after that aren't run" {
  with_server(() => {
    for i, first in ["LOGIN wrong", "LOGIN", "LIMITS", ""] {
      reply = write_bytes("stranger-{i}", "{first}\nLOGIN {token_of("ann")}\n", 1s)
      expect reply.bytes() == "ERR login\n"
      expect reply.is_closed()
    }
  })
}

test "a firm's new call replaces its old one" {
  with_dealers(() => {
    expect send("second", "LOGIN {token_of("ann")}") == ["OK ann"]
    reply = write_bytes("ann", "", 1s)
    expect reply.bytes() == "* BYE replaced\n" and reply.is_closed()

    close("ann")
    wait(5s)
    expect send("second", "LIMIT bob 1") == ["OK"]
  })
}

test "a silent stranger is cut off, and a silent dealer isn't" {
  with_dealers(() => {
    expect receive("stranger") == []
    wait(2m)
    expect write_bytes("stranger", "", 1s).is_closed()
    expect send("ann", "LIMIT bob 1") == ["OK"]
  })
}

test "the relay doesn't start with a malformed name" {
  scenarios.run(main, autostart: false, settings: ["TOKENS=Ann:{token_of("ann")}"], () => {
    expect scenarios.run_command("--listen 127.0.0.1:8090").exit_code == 2
  })
}

test "a line that's too long ends the call" {
  with_dealers(() => { expect send("ann", "x".repeat(600)) == ["* BYE too_long"] })
}

test "a shutdown says goodbye, and doesn't wait for an idle dealer" {
  with_dealers(() => {
    since = checkpoint()
    send_sigterm()
    expect since.exit_codes() == [0]
    expect checkpoint().at - since.at < 3000
    expect receive("ann") == ["* BYE closing"]
  })
}

// ## Limits

test "a firm sees only its own limits, and they survive a power failure" {
  with_dealers(() => {
    expect send("ann", "LIMIT bob 500") == ["OK"]
    expect send("bob", "LIMITS") == ["OK 3", "ann 0", "cy 0", "dee 0"]

    power_loss()
    start([])
    dial_again("ann")
    expect send("ann", "LIMITS") == ["OK 3", "bob 500", "cy 0", "dee 0"]
  })
}

test "a bad request is told why, and the call goes on" {
  with_dealers(() => {
    for (line, reason) in [
      ("HELLO", "unknown"),
      ("", "unknown"),
      ("LIMIT bob", "unknown"),
      ("LIMIT zed 5", "no_firm"),
      ("LIMIT ann 5", "no_firm"),
      ("LIMIT bob -5", "bad"),
      ("LIMIT bob 1.5", "bad"),
      ("LIMIT bob 1000000000001", "bad"),
      ("LIMIT bob 99999999999999999999", "bad"),
    ] {
      expect send("ann", line) == ["ERR {reason}"]
    }
  })
}
