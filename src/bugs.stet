// The checks at run time that only a bug could fail. They all panic here, so that a claim can say
// that none does.
pub fn found(broken_rule: Literal) -> never { panic(broken_rule) }
