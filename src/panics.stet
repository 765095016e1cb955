// Each change claims that it doesn't call `bugs.found` in a valid market. This proves that it has
// no other way to panic, apart from a count that passes 2^63 and the store's checks on itself.
// Nothing calls this code.
import server/store
import ./bugs
import ./counts
import ./desks { Caller }
import ./market { Market }
import ./replies
import ./requests { Command }
import ./terms { Firm }

// Every way in which calls.stet and timer.stet change the market.
pub type Change =
  | dial_in(Caller)
  | hang_up(List<Caller>)
  | take_notices(Firm)
  | command(Firm, Command, Moment)
  | end_overdue_talks(MonotonicTime)

pub fn only_a_bug_panics(edit market: Market, change: Change) {
  claim never panics except [
    bugs.found,
    counts.next,
    store.panic_missing_row,
    store.panic_row_is_left_out,
    store.panic_key_has_wrong_type,
    store.panic_index_is_not_built,
    store.panic_too_many_rows,
    store.RawIndexes.check_has_all_entries,
    store.Range.bounds,
  ]

  match change {
    :dial_in(caller) => market.dial_in(caller)
    :hang_up(callers) => market.hang_up(callers)
    :take_notices(firm) => _ = market.take_notices(firm)
    :command(firm, command, now) => _ = replies.carry_out(edit market, firm, command, now)
    :end_overdue_talks(now) => market.end_overdue_talks(now)
  }
}
