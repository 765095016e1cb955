// The firms that are on the line now, and the notices that they have yet to be sent. None of this
// is saved, since a restart ends every call.
import uuid
import server/store
import ./bugs
import ./counts
import ./notices { Notice }
import ./terms { Firm }

// A dealer who falls this far behind gets no more notices, and is cut off after these.
pub const max_unsent = 10_000

// One connection of a firm that has signed in.
pub data Caller { firm: Firm, call: uuid.Uuid }

data Desk { call: uuid.Uuid, last_number: Int = 0, unsent: Int = 0, is_go_between: Bool = false }

pub type Desks {
  desks: store.Table<Firm, Desk, store.Unsaved> = store.Table(),
  notices: store.Table<(Firm, Int), Notice, store.Unsaved> = store.Table(),
}

pub Desks is store.Tables

pub fn Desks.new() -> Desks { Desks {} }

// A firm's notices are numbered below its count of them.
pub spec fn Desks.is_valid(self) -> Bool {
  every firm: Firm, at: Int {
    if @notices.row((firm, at)) is not none { @desks.row(firm) is some(desk) and at < desk.unsent }
  }
}

pub spec fn Desks.is_on_line(self, firm: Firm) -> Bool { @desks.row(firm) is not none }

// Whether the firm is on the line, and has said during this call that it will stand between others.
pub spec fn Desks.is_willing(self, firm: Firm) -> Bool {
  @desks.row(firm) is some(desk) and desk.is_go_between
}

pub spec fn Desks.has_notices_for(self, firm: Firm) -> Bool {
  (@desks.row(firm)?.unsent else 0) > 0
}

pub spec fn Desks.last_number(self, firm: Firm) -> Int { @desks.row(firm)?.last_number else 0 }

pub spec fn Desks.has_numbers_of(self, was: Desks) -> Bool {
  every firm: Firm { @last_number(firm) == was.last_number(firm) }
}

pub spec fn Desks.has_calls_of(self, was: Desks) -> Bool {
  every firm: Firm {
    @is_on_line(firm) == was.is_on_line(firm) and @is_willing(firm) == was.is_willing(firm)
  }
}

pub fn Desks.open(edit self, caller: Caller) {
  if @desks.has(caller.firm) { bugs.found("a firm has one call at a time") }
  @desks.put(caller.firm, Desk { call: caller.call })
}

pub fn Desks.close(edit self, firm: Firm) {
  claim bugs.found never called
  claim if old @is_valid() { @is_valid() }
  claim @desks.row(firm) is none
  claim every other: Firm {
    other == firm or @desks.row(other) == (old @desks).row(other)
  }

  if not @desks.has(firm) { return }
  _ = @take_notices(firm)
  @desks.remove(firm)
}

// This is false once the firm has dialed in again on another connection.
pub fn Desks.is_current(self, caller: Caller) -> Bool {
  claim if result { @is_on_line(caller.firm) }

  @desks.get(caller.firm)?.call == caller.call
}

// The firms whose current call is one of these.
pub fn Desks.firms_on(self, callers: [Caller]) -> List<Firm> {
  claim every firm: Firm {
    result.has(firm) == any caller in callers { caller.firm == firm and @is_current(caller) }
  }

  callers.filter(caller => @is_current(caller)).map(caller => caller.firm)
}

// Returns the number for a firm's next interest or talk.
pub fn Desks.next_number(edit self, firm: Firm) -> Int {
  claim if old @is_valid() { @is_valid() }
  claim if old @is_on_line(firm) { bugs.found never called }
  claim @has_calls_of(old self)
  claim result == old @last_number(firm) + 1
  claim every it: Firm {
    @last_number(it) == if it == firm { result } else { old @last_number(it) }
  }

  desk = @desk(firm)
  number = counts.next(desk.last_number)
  @desks.put(firm, Desk { ..desk, last_number: number })
  number
}

fn Desks.desk(self, firm: Firm) -> Desk {
  @desks.get(firm) else bugs.found("a firm in the market is on the line")
}

// ## Go-betweens

pub fn Desks.set_go_between(edit self, firm: Firm, is_willing: Bool) {
  @desks.put(firm, Desk { ..@desk(firm), is_go_between: is_willing })
}

pub fn Desks.go_betweens(self) -> List<Firm> {
  claim every firm: Firm { result.has(firm) == @is_willing(firm) }

  @desks.all().to_list().filter_map(((firm, desk)) => if desk.is_go_between { firm } else { none })
}

// ## Notices

pub fn Desks.tell(edit self, firm: Firm, notice: Notice) {
  claim if old @is_valid() { @is_valid() }
  claim if old @is_valid() and old @is_on_line(firm) { bugs.found never called }
  claim @has_calls_of(old self) and @has_numbers_of(old self)

  desk = @desk(firm)
  if desk.unsent >= max_unsent { return }
  if @notices.has((firm, desk.unsent)) { bugs.found("no notice is overwritten") }
  @notices.put((firm, desk.unsent), notice)
  @desks.put(firm, Desk { ..desk, unsent: desk.unsent + 1 })
}

// No notice is kept for a later call.
pub fn Desks.tell_if_on_line(edit self, firm: Firm, notice: Notice) {
  if @desks.has(firm) { @tell(firm, notice) }
}

// Whether this is still its firm's call, and no notice is waiting for it.
pub fn Desks.is_up_to_date(self, caller: Caller) -> Bool {
  claim if result { not @has_notices_for(caller.firm) }

  desk = @desks.get(caller.firm) else return false
  desk.call == caller.call and desk.unsent <= 0
}

pub fn Desks.take_notices(edit self, firm: Firm) -> List<Notice> {
  claim @desks.differs_only_at(old @desks, firm)
  claim not @has_notices_for(firm) and every at: Int { @notices.row((firm, at)) is none }
  claim if old @is_valid() { @is_valid() }
  claim if old @is_on_line(firm) { bugs.found never called }
  claim @has_calls_of(old self) and @has_numbers_of(old self)

  @desks.put(firm, Desk { ..@desk(firm), unsent: 0 })
  @notices.remove_range(:under(firm)).map(((_, notice)) => notice)
}
