// The market's names and amounts. Each one's range is part of its type, so it's checked once, where
// it's read from a request or from the disk.

pub const max_grams = 1_000_000_000_000  // This is more gold than has ever been mined.

pub type Firm = Text where is_firm_name(it)
pub type Total = Int where 0 <= it <= max_grams  // A limit, or how much of one is in use.

fn is_firm_name(text: Str) -> Bool {
  1 <= text.size <= 32 and text.bytes.all(c => c is 'a'..='z' | '0'..='9' | '-')
}
