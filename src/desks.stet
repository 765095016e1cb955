// The firms that are on the line now. None of this is saved, since a restart ends every call.
import uuid
import server/store
import ./terms { Firm }

// One connection of a firm that has signed in.
pub data Caller { firm: Firm, call: uuid.Uuid }

data Desk { call: uuid.Uuid }

pub type Desks { desks: store.Table<Firm, Desk, store.Unsaved> = store.Table() }

pub Desks is store.Tables

pub fn Desks.new() -> Desks { Desks {} }

pub fn Desks.open(edit self, caller: Caller) {
  @desks.insert(caller.firm, Desk { call: caller.call })
}

pub fn Desks.close(edit self, firm: Firm) { @desks.remove(firm) }

// This is false once the firm has dialed in again on another connection.
pub fn Desks.is_current(self, caller: Caller) -> Bool {
  @desks.get(caller.firm)?.call == caller.call
}
