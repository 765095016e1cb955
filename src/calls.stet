// Handles one dealer's connection. A command gets its reply only once it's safely on disk.
import error
import net
import server/auth_throttle
import server/config
import server/listener
import server/rules
import ./market { database }
import ./refusal { Refusal }
import ./replies
import ./requests
import ./terms { Firm }

const max_line_size = 512

pub const options: listener.Options = listener.Options {
  idle_timeout: 30s,  // This only applies until the caller has signed in.
  request_read_timeout: 30s,
  shutdown_timeout: 4s,
  files_per_connection: 0,
}

// The firms that may dial in.
pub type Members { tokens: config.Tokens, firms: List<Firm> }

pub fn Members.from_env() -> Members {
  tokens = config.tokens_from_env("TOKENS")
  firms = tokens.names().map(name => {
    Firm.of(name) else fail config.invalid("TOKENS", "a firm's name is 1 to 32 of a-z, 0-9 and -")
  })

  Members { tokens, firms }
}

pub fn handle_connection(edit connection: listener.Connection, members: Members) {
  firm = sign_in(edit connection, members) else return
  connection.idle_timeout = forever  // A dealer may wait all day. TCP keepalive drops a dead line.
  serve_dealer(
    edit connection,
    firm,
    members.firms.filter(other => other != firm),
  ) catch error.Error(failure) {
    Log.line("can't make a change: {failure}")
    connection.send("* BYE down\n")
  }
}

// The first line has to sign in, since a caller who sends anything else may be speaking another
// protocol.
fn sign_in(edit connection: listener.Connection, members: Members) -> Firm? {
  connection.mark_idle()
  token = requests.parse_login(connection.read_line(max_line_size)) else {
    connection.send("ERR login\n")
    return none
  }

  match auth_throttle.verify_token_text(connection.socket, token, members.tokens) {
    :valid(name) => return Firm.of(name) else panic("the names were checked at startup")
    :invalid => connection.send("ERR login\n")
    :try_later => connection.send("ERR later\n")
  }

  none
}

fn serve_dealer(edit connection: listener.Connection, firm: Firm, others: [Firm]) {
  connection.send("OK {firm}\n")
  loop {
    connection.mark_idle()
    line = connection.read_line(max_line_size)
    reply = respond(firm, others, line) catch Refusal(reason) { "ERR {reason.name}" }
    connection.send("{reply}\n")
  }
}

fn respond(firm: Firm, others: [Firm], line: [u8]) -> Text {
  match requests.parse(line, others) {
    :query(query) => replies.answer(database.state(), firm, others, query)
    :command(command) => database.change(
      rules.no_caller(),
      (market, _) => replies.carry_out(edit market, firm, command),
    )
  }
}

pub fn send_goodbye(socket: net.Conn, reason: listener.EndReason) {
  match reason {
    :full => _ = Net.write(socket, "* BYE full\n")
    :draining => _ = Net.write(socket, "* BYE closing\n")
    :too_long => _ = Net.write(socket, "* BYE too_long\n")
    :idle | :stopped(_) | :closed | :aborted => {}
  }
}
