// Times within the planned day.

// Seconds from the midnight that starts the day. A pass can rise before that midnight or set after
// the next, so the only limit is one that lets any two times be subtracted.
pub type Second = Int where -1_000_000_000_000_000_000 <= it <= 1_000_000_000_000_000_000

// The seconds from `start` up to, but not including, `end`.
pub data Span { start: Second, end: Second } where start <= end

pub const seconds_per_day = 86_400

pub fn Span.length(self) -> Int { @end - @start }
