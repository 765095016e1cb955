// Everything that the relay tells a dealer unasked. A notice can't hold a name, and an ending gives
// no reason, since that could point to the other side.
import ./terms { Grams, Side }

pub type Notice = introduced(talk: Int, side: Side, grams: Grams, interest: Int) | ended(talk: Int)

pub fn Notice.line(self) -> Text {
  match self {
    :introduced(talk, side, grams, interest) => "* TALK {talk} {side.word()} {grams} FOR {interest}"
    :ended(talk) => "* ENDED {talk}"
  }
}
