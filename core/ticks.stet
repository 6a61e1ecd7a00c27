// Inside the package, a time is a count of ticks. A tick is a microsecond, and tick 0 begins a
// Monday shortly before the year 0, so no time is negative and a remainder is a place in the week.

pub const day = 86_400_000_000
pub const week = 7 * day

// The end of time, which is more than two weeks after the year 9999.
pub const horizon = 521_780 * week

pub type Tick = Int where 0 <= it <= horizon
