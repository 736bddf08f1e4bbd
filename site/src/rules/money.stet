// Money is counted in farthings. The Admiralty pays one for each new inch, which is £66 a mile.

pub const penny = 4
pub const shilling = 12 * penny
pub const pound = 20 * shilling
