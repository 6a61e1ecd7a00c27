// Inside the package, a time is a count of ticks. A tick is a microsecond, and tick 0 begins a
// Monday shortly before the year 0, so no time is negative and a remainder is a place in the week.

pub const day = 86_400_000_000
