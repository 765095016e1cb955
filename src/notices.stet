// Everything that the relay tells a dealer unasked. Only a deal can hold a name, and an ending
// gives no reason, since that could point to the other side.
import ./ledger { Deal, NumberedDeal }
import ./terms { Grams, Price, Side, Total }

pub type Notice =
  | introduced(talk: Int, side: Side, grams: Grams, interest: Int)
  | offered(talk: Int, price: Price)
  | ended(talk: Int)
  | dealt(deal: NumberedDeal, talk: Int?)  // A go-between had no part in the talk.
  | figures(deal: Int, mine: Total, theirs: Total)

pub fn Notice.line(self) -> Text {
  match self {
    :introduced(talk, side, grams, interest) => "* TALK {talk} {side.word()} {grams} FOR {interest}"
    :offered(talk, price) => "* OFFER {talk} {price_text(price)}"
    :ended(talk) => "* ENDED {talk}"
    :dealt(deal, some(talk)) => "* DEAL {deal_text(deal)} FROM {talk}"
    :dealt(deal, none) => "* DEAL {deal_text(deal)}"
    :figures(deal, mine, theirs) => "* SETTLE {deal} {mine} {theirs}"
  }
}

pub fn deal_text(numbered: NumberedDeal) -> Text {
  Deal { other, side, grams, price, agreed_at, .. } = numbered.deal
  "{numbered.number} {side.word()} {grams} {price_text(price)} {other} {agreed_at}"
}

// A price is always spelled the same way, so a dealer's habits don't show through it.
fn price_text(price: Price) -> Text { price.text().without_trailing_zeros() }
