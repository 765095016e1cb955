// Counts one more interest or talk. This would panic if a count passed 2^63, which no proof can
// rule out. So it's a function of its own, which the claim in panics.stet can excuse by name
// without excusing any other sum.
pub fn next(count: Int) -> Int { count + 1 }
