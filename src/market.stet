// All of the relay's state. The parts have what a dealer can do to it. A command is refused before
// it has edited anything, since the change that it's part of is kept either way.
//
// A proof starts from any rows at all, so most claims are about a market that `is_valid`. A new one
// is, and `rules` proves that every change keeps it so.
part market_calls, market_limits, market_go_betweens, market_interests, market_introducing
part market_endings, market_haggling, market_settling, market_rules

import server/saved_state
import server/store
import ./bugs
import ./counts
import ./desks { Caller, Desks }
import ./introductions { Introduction, is_taken, room_taken }
import ./ledger { Ledger }
import ./matching
import ./notices { Notice }
import ./refusal { Refusal }
import ./shortlist
import ./talks { are_distinct, filter_keeps_distinct, Party, Talk }
import ./terms { Firm, Grams, Interest, Price, Side, Total }

const max_interests = 20  // For each firm, counting those that are in talks.
const time_to_talk = 5m

data WaitingIndexes { firm: store.Index<Firm> }

WaitingIndexes is store.Indexes<Int, Interest> {
  fn add_keys(edit self, _serial: Int, interest: Interest) { @firm.add(interest.firm) }
}

// market_rules.stet says what's true between changes. Nothing that's waiting then could be
// introduced, so each method that adds an interest or makes room ends with `introduce_waiting`, and
// tells it which dealers that could help.
pub type Market {
  pub readonly ledger: Ledger = Ledger(),
  pub readonly desks: Desks = Desks(),
  waiting: store.Table<Int, Interest, store.Unsaved, WaitingIndexes> = store.Table(),
  // As a plain field, a counter would be saved, and each step of it would wake every call.
  counters: store.Table<Text, Int, store.Unsaved> = store.Table(),
}

pub Market is store.Tables

pub Market is saved_state.Stored {
  fn rules(before: Market, after: Market, edit tx: saved_state.Tx) {
    kept_deals = tx.keeps_rule(
      "a deal keeps its terms, and what's settled is never undone",
      after.ledger.keeps_deals_of(before.ledger),
    )
    proved require kept_deals

    // No change, now or added later, can take a firm past a limit, open a talk for less than a
    // least size, leave one with a go-between that has stepped out, or leave two interests waiting
    // that could meet.
    proved require if before.is_valid() and before.is_at_rest() {
      after.is_valid() and after.is_at_rest()
    }

    // Nor can one give a firm a new deal with a firm that it has on hold.
    proved require if before.is_valid() { after.ledger.honors_holds_of(before.ledger) }
  }
}

pub proof fn a_new_market_is_valid() { claim Market {}.is_valid() and Market {}.is_at_rest() }

// A restart keeps only the limits, holds and deals, with their figures.
pub proof fn a_restarted_market_is_valid(was: Market) {
  require was.is_valid()

  spec restarted = Market { ledger: was.ledger.saved_part() }
  claim restarted.is_valid() and restarted.is_at_rest()
}

pub const database = saved_state.Database<Market>.new()

pub fn Market.new() -> Market { Market {} }
