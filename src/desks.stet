// The firms that are on the line now, and the notices that they have yet to be sent. None of this
// is saved, since a restart ends every call.
import uuid
import server/store
import ./notices { Notice }
import ./terms { Firm }

// A dealer who falls this far behind gets no more notices, and is cut off after these.
pub const max_unsent = 10_000

// One connection of a firm that has signed in.
pub data Caller { firm: Firm, call: uuid.Uuid }

data Desk { call: uuid.Uuid, last_number: Int = 0, unsent: Int = 0, is_go_between: Bool = false }

pub type Desks {
  desks: store.Table<Firm, Desk, store.Unsaved> = store.Table(),
  notices: store.Table<(Firm, Int), Notice, store.Unsaved> = store.Table(),
}

pub Desks is store.Tables

pub fn Desks.new() -> Desks { Desks {} }

pub fn Desks.open(edit self, caller: Caller) {
  @desks.insert(caller.firm, Desk { call: caller.call })
}

pub fn Desks.close(edit self, firm: Firm) {
  if not @desks.has(firm) { return }
  _ = @take_notices(firm)
  @desks.remove(firm)
}

// This is false once the firm has dialed in again on another connection.
pub fn Desks.is_current(self, caller: Caller) -> Bool {
  @desks.get(caller.firm)?.call == caller.call
}

// Returns the number for a firm's next interest or talk.
pub fn Desks.next_number(edit self, firm: Firm) -> Int {
  edit desk = @desks.get_to_edit(firm) else panic("a firm in the market is on the line")
  desk.last_number += 1
  desk.last_number
}

// ## Go-betweens

pub fn Desks.set_go_between(edit self, firm: Firm, is_willing: Bool) {
  edit desk = @desks.get_to_edit(firm) else panic("a firm in the market is on the line")
  desk.is_go_between = is_willing
}

pub fn Desks.go_betweens(self) -> List<Firm> {
  @desks.all().filter_map(row => if row.value().is_go_between { row.key() } else { none })
}

// ## Notices

pub fn Desks.tell(edit self, firm: Firm, notice: Notice) {
  edit desk = @desks.get_to_edit(firm) else panic("a firm in the market is on the line")
  if desk.unsent == max_unsent { return }
  @notices.insert((firm, desk.unsent), notice)
  desk.unsent += 1
}

// Whether the caller has notices waiting, or has been replaced.
pub fn Desks.has_news(self, caller: Caller) -> Bool {
  desk = @desks.get(caller.firm) else return true
  desk.call != caller.call or desk.unsent > 0
}

pub fn Desks.take_notices(edit self, firm: Firm) -> List<Notice> {
  edit desk = @desks.get_to_edit(firm) else panic("only a firm on the line has notices")
  desk.unsent = 0
  @notices.remove_range(:under(firm)).map(((_, notice)) => notice)
}
