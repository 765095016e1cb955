// Why a request was refused. The dealer gets "ERR" and the case's name, so renaming a case changes
// the protocol. None of these may depend on who is on the other side of a talk, or on another
// firm's limits or holds.
pub type Refusal =
  | unknown      // There's no such command, or it has the wrong number of words.
  | bad          // A word is malformed or out of range.
  | no_firm      // No other firm has that name.
  | dealt        // The limit is less than what's unsettled with that firm.
  | no_offer     // That isn't the price that the other side is offering.
  | many         // The firm has too many interests open.
  | no_interest  // The firm has no open interest with that number.
  | no_talk      // The firm has no open talk with that number.
  | no_deal      // The firm has no deal with that number.
  | settled      // The figure is less than what's already settled.
