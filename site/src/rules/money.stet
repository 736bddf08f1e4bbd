// Money is counted in farthings. The Admiralty pays one for each new inch, which is £66 a mile.

pub const penny = 4
pub const shilling = 12 * penny
pub const pound = 20 * shilling

// This spells out a penny's four farthings, so that a slip in `penny` can't change the claims along
// with the code that they judge.
pub spec fn is_a_penny_or_more(farthings: Int) -> Bool { farthings >= 4 }
