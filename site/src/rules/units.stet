// Lengths are counted in inches.

pub const foot = 12
pub const yard = 3 * foot
pub const mile = 1760 * yard
