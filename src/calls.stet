// Handles one dealer's connection. Nobody hears of a change until it's safely on disk.
import error
import net
import tls
import uuid
import server/auth_throttle
import server/config
import server/listener
import ./departures
import ./desks { Caller }
import ./market { database, Market }
import ./pace { Allowances }
import ./refusal { Refusal }
import ./replies
import ./requests { Command, Query }
import ./terms { Firm }

const max_line_size = 512
const shutdown_check_interval = 50ms

pub const options: listener.Options = listener.Options {
  idle_timeout: 30s,  // This only applies until the caller has signed in.
  request_read_timeout: 30s,
  shutdown_timeout: 4s,
  files_per_connection: 0,
}

// The firms that may dial in.
pub type Members { tokens: config.Tokens, pub readonly firms: List<Firm> }

pub fn Members.from_env() -> Members {
  tokens = config.tokens_from_env("TOKENS")
  firms = tokens.names().map(name => {
    Firm.of(name) else fail config.invalid("TOKENS", "a firm's name is 1 to 32 of a-z, 0-9 and -")
  })

  Members { tokens, firms }
}

// However a connection ends, even in a panic, dropping this takes its firm out of the market.
unique type Call { caller: Caller } cleanup departures.hang_up(caller)

type CutOff =
  | replaced  // The firm has dialed in again on another connection.
  // It has been reading too slowly, and may have missed notices after these.
  | behind(unsent: Text)

pub fn handle_connection(
  edit connection: listener.Connection,
  identity: tls.Identity?,
  members: Members,
) {
  if identity is some(ours) {
    connection.start_tls(socket => Tls.accept(socket, ours, [], none) is :secured)
  }

  firm = sign_in(edit connection, members) else return
  connection.idle_timeout = forever  // A dealer may wait all day. TCP keepalive drops a dead line.
  caller = Caller { firm, call: uuid.v4(Random.bytes(16)) }
  others = members.firms.filter(other => other != firm)
  serve_dealer(edit connection, caller, others) catch e {
    match e {
      listener.EndReason(reason) => fail reason
      CutOff(:replaced) => connection.send("* BYE replaced\n")
      CutOff(:behind(unsent)) => connection.send("{unsent}* BYE behind\n")
      error.Error(failure) => {
        Log.line("can't make a change: {failure}")
        connection.send("* BYE down\n")
      }
    }
  }
}

// The first line has to sign in, since a caller who sends anything else may be speaking another
// protocol.
fn sign_in(edit connection: listener.Connection, members: Members) -> Firm? {
  connection.mark_idle()
  token = requests.parse_login(connection.read_line(max_line_size)) else {
    connection.send("ERR login\n")
    return none
  }

  match auth_throttle.verify_token_text(connection.socket, token, members.tokens) {
    :valid(name) => return Firm.of(name) else panic("the names were checked at startup")
    :invalid => connection.send("ERR login\n")
    :try_later => connection.send("ERR later\n")
  }

  none
}

fn serve_dealer(edit connection: listener.Connection, caller: Caller, others: [Firm]) {
  // Each request has a turn of its own.
  claim before respond(_, _, _) { respond.calls.size < wait_for_turn.calls.size }

  _call = Call { caller }  // It's dropped before any BYE is sent.
  departures.change((market, tx) => {
    tx.allow_when_full()  // A dealer who was cut off has to be able to check its deals.
    market.dial_in(caller)
  })

  connection.send("OK {caller.firm}\n")
  loop {
    send_notices(edit connection, caller)
    news = database.watch(market => not market.desks.is_up_to_date(caller))
    connection.mark_idle()
    line = connection.read_line_or(max_line_size, news.key, () => news.is_due()) else continue
    wait_for_turn(edit connection, caller)
    connection.send(respond(caller, others, line))
  }
}

// Spends one of the firm's allowance. While it has none, its notices still go out, and its later
// requests stay unread.
fn wait_for_turn(edit connection: listener.Connection, caller: Caller) {
  claim if succeeds { last Allowances.spend(caller.firm) returned :allowed }

  while Allowances.spend(caller.firm) is :wait(delay) {
    if listener.is_draining() {
      connection.mark_idle()
      fail listener.EndReason.draining
    }

    connection.flush()
    news = database.watch(market => not market.desks.is_up_to_date(caller))

    // A shutdown doesn't end this wait. A caller that has finished sending may still be reading, so
    // that doesn't end the call.
    _ = connection.wait_for(news.key, min(delay, shutdown_check_interval), () => news.is_due())
    send_notices(edit connection, caller)
  }
}

pub fn send_goodbye(socket: net.Conn, reason: listener.EndReason) {
  match reason {
    :full => _ = Net.write(socket, "* BYE full\n")
    :draining => _ = Net.write(socket, "* BYE closing\n")
    :too_long => _ = Net.write(socket, "* BYE too_long\n")
    :idle | :stopped(_) | :closed | :aborted => {}
  }
}

// ## Notices and replies

// What a call wants of the market, along with its notices.
type Errand = look(Look) | command(Command)

// These leave the market as it is.
type Look = notices_only | listing(query: Query, others: [Firm]) | malformed(Refusal)

fn send_notices(edit connection: listener.Connection, caller: Caller) {
  lines = notices_then_reply(caller, :look(:notices_only))
  if not lines.is_empty() { connection.send(lines) }
}

fn respond(caller: Caller, others: [Firm], line: [u8]) -> Text {
  departures.clear_out()  // Even a listing comes after the endings that those calls cause.
  notices_then_reply(caller, errand_for(line, others))
}

fn errand_for(line: [u8], others: [Firm]) -> Errand {
  request = requests.parse(line, others) catch reason { return :look(:malformed(reason)) }
  match request {
    :query(query) => :look(:listing(query, others))
    :command(command) => :command(command)
  }
}

// Returns the notices of all that has happened so far, and then the reply. Both come from one
// change, so nothing can happen between them. The notices that a command causes are left for later.
fn notices_then_reply(caller: Caller, errand: Errand) -> Text {
  // A look doesn't wait for the disk unless there are notices to take.
  if errand is :look(look) {
    saved = database.state()
    if saved.desks.is_up_to_date(caller) { return look.reply(saved, caller.firm) }
  }

  departures.change((market, tx) => {
    if errand is :look(_) { tx.allow_when_full() }
    earlier = catch_up_or_cut_off(edit market, caller)
    reply = match errand {
      :look(look) => look.reply(market, caller.firm)
      :command(command) => command_reply(edit market, caller.firm, command, tx.now)
    }

    earlier + reply
  })
}

// Takes the caller's notices and returns their lines, or fails with the reason that its call ends.
fn catch_up_or_cut_off(edit market: Market, caller: Caller) -> Text {
  if market.desks.is_up_to_date(caller) { return "" }
  if not market.desks.is_current(caller) { fail CutOff.replaced }
  notices = market.take_notices(caller.firm)
  lines = notices.map(notice => "{notice.line()}\n").join("")
  if notices.size == desks.max_unsent { fail CutOff.behind(lines) }
  lines
}

fn Look.reply(self, market: Market, firm: Firm) -> Text {
  match self {
    :notices_only => ""
    :listing(query, others) => "{replies.answer(market, firm, others, query)}\n"
    :malformed(reason) => refusal_line(reason)
  }
}

fn command_reply(edit market: Market, firm: Firm, command: Command, now: Moment) -> Text {
  reply = replies.carry_out(edit market, firm, command, now) catch reason {
    return refusal_line(reason)
  }

  "{reply}\n"
}

fn refusal_line(reason: Refusal) -> Text { "ERR {reason.name}\n" }
