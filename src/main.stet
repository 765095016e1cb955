// TOKENS=firm:token,... relay --listen HOST:PORT [--data DIR] [--pace N] [--cert FILE --key FILE]
//
// A broker's relay, which introduces gold dealers within their limits. README.md has the protocol.
import cli
import net
import system
import tasks
import tls
import server/config
import server/listener
import server/saved_state
import ./calls { Members }
import ./departures { Departures, EndedCalls }
import ./desks { Desks }
import ./ledger { Ledger }
import ./market { database, Market }
import ./pace { Allowances, Pace }
import ./panics
import ./replies
import ./secrecy
import ./timer

// A connection speaks and listens only for the firm that it has signed in as.
claim before replies.carry_out(_, firm, _, _) inside calls.handle_connection {
  calls.sign_in returned some(firm)
}

claim before replies.answer(_, firm, _, _) inside calls.handle_connection {
  calls.sign_in returned some(firm)
}

claim before Market.take_notices(_, firm) inside calls.handle_connection {
  calls.sign_in returned some(firm)
}

// A reply never comes from a market that still has notices for its firm, which would be older.
claim before replies.carry_out(market, firm, _, _) { not market.desks.has_notices_for(firm) }
claim before replies.answer(market, firm, _, _) { not market.desks.has_notices_for(firm) }

// A limit is only ever set on a connection that has signed in as the firm that owns it.
claim before Ledger.set_limit(_, owner, _, _) inside calls.handle_connection {
  calls.sign_in returned some(owner)
}

// So is a hold, and its lifting.
claim before Ledger.set_hold(_, owner, _, _) inside calls.handle_connection {
  calls.sign_in returned some(owner)
}

// So is a figure.
claim before Ledger.settle(_, owner, _, _) inside calls.handle_connection {
  calls.sign_in returned some(owner)
}

// Only a deal's notice can hold a name. A firm is told of none but its own, once that's agreed.
claim before Desks.tell(_, firm, notice) inside replies.carry_out,
  Market.dial_in,
  Market.hang_up,
  Market.end_overdue_talks {
    if notice is :dealt(told, _) {
      told.deal.firm == firm and any Ledger.accept returned deals { deals.has(told) }
    }
  }

// A new figure is told only to the deal's other firm, as that firm's own record now has it.
claim before Desks.tell(_, firm, notice) inside replies.carry_out,
  Market.dial_in,
  Market.hang_up,
  Market.end_overdue_talks {
    if notice is :figures(number, mine, theirs) {
      any Ledger.settle returned twin {
        (twin.deal.firm, twin.number, twin.deal.mine, twin.deal.theirs)
          == (firm, number, mine, theirs)
      }
    }
  }

// Every change first removes the calls that are known to have ended.
claim never uses saved_state.Database.change except [departures.change]

// Talks open in one place, which proves that a direct one comes first.
claim never uses Ledger.open_talk except [Market.open_talk]
claim never uses Market.open_talk except [Market.introduce_waiting]

// Holds, offers, deals and figures are made only by the methods that prove whose they are.
claim never uses Ledger.set_hold except [Market.set_hold]
claim never uses Ledger.offer except [Market.offer]
claim never uses Ledger.accept except [Market.accept]
claim never uses Ledger.settle except [Market.settle]

data Options is cli.Cli {
  listen: net.Address,      // where dealers connect
  data: cli.File?,          // the folder for the limits, holds and deals (data by default)
  pace: Pace = pace.usual,  // how many requests a second each firm may send
  cert: cli.File?,          // a TLS certificate, with its chain
  key: cli.File?,           // its private key
}

fn load_identity(options: Options) -> tls.Identity? {
  match (options.cert, options.key) {
    (some(cert), some(key)) => config.load_identity(cert.path(), key.path())
    (none, none) => none
    else => fail cli.invalid("relay", "--cert and --key go together")
  }
}

fn run_listener(address: net.Address, identity: tls.Identity?, members: Members) {
  has_listened = listener.serve(
    address.host,
    address.port,
    calls.options,
    port => Console.line("listening on {address.line_with_port(port)}"),
    connection => calls.handle_connection(edit connection, identity, members),
    calls.send_goodbye,
    background: timer.run,
  )
  if not has_listened { tasks.quit(1) }
}

// The exit code is 2 for a bad setting, 3 if the data is in use, 4 if it's damaged, and 1 for any
// other failure.
fn main() {
  system.private_file_modes()  // so that this machine's other users can't read the limits
  options = cli.read<Options>("relay")
  members = Members.from_env()
  identity = load_identity(options)
  data: Path = options.data?.path() else "data"
  with saved_state.Store = database.open_in(data, saved_state.Options {}) {
    with Allowances = pace.full_allowances(members.firms, options.pace), Departures = EndedCalls() {
      database.upkeep().run(() => run_listener(options.listen, identity, members))
    }
  }
}
