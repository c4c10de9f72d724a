// The measures that the rest of the rules are written in.

pub type Percent = Int where 0 <= it <= 100, "Enter a charge from 0 to 100."

// A moment, as whole minutes since 1970 began in UTC.
pub type Minute = Int

// A Minute that's saved. The bound keeps a damaged backup from overflowing a sum.
pub type Stamp = Int where 0 <= it <= 4_000_000_000

pub const hour = 60
pub const day = 24 * hour
