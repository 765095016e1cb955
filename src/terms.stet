// The market's names and amounts. Each one's range is part of its type, so it's checked once, where
// it's read from a request or from the disk.

pub const max_grams = 1_000_000_000_000  // This is more gold than has ever been mined.

pub type Firm = Text where is_firm_name(it)
pub type Grams = Int where 1 <= it <= max_grams
pub type Total = Int where 0 <= it <= max_grams  // A limit, or how much of one is in use.

pub type Money = Decimal(4)
pub type Price = Money where 0 < it <= 1_000_000_000  // For one gram, in the market's currency.

pub type Side = buy | sell

pub fn Side.opposite(self) -> Side {
  if self is :buy { :sell } else { :buy }
}

pub fn Side.word(self) -> Text { @name.upper_ascii() }

pub data Interest {
  serial: Int,  // Its place in the order of arrival. No dealer is told this.
  firm: Firm,
  number: Int,  // What its own firm calls it.
  side: Side,
  grams: Grams,
  least: Grams = 1,               // The smallest talk that it will enter. No dealer is shown this.
  passed_over: Set<Int> = Set(),  // The serials of the interests that it mustn't meet again.
}

fn is_firm_name(text: Str) -> Bool {
  1 <= text.size <= 32 and text.bytes.all(c => c is 'a'..='z' | '0'..='9' | '-')
}
