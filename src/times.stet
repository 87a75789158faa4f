// Times within the planned day.

// Seconds from the midnight that starts the day. A pass can rise before that midnight or set after
// the next, but a time that's more than a day beyond either is a mistake.
pub type Second = Int where earliest_time <= it <= latest_time

pub const earliest_time = -86_400
pub const latest_time = 172_800

// The seconds from `start` up to, but not including, `end`.
pub data Span { start: Second, end: Second } where start <= end

pub spec fn is_in_any(spans: [Span], second: Int) -> Bool {
  any span in spans { span.start <= second < span.end }
}

// No span is empty, and each ends before the next starts, so their lengths count no second twice.
pub spec fn are_in_order(spans: [Span]) -> Bool {
  every span in spans { span.start < span.end }
    and every i in 1..spans.size { spans[i - 1].end <= spans[i].start }
}

pub const whole_day = Span { start: 0, end: 86_400 }

pub fn Span.length(self) -> Int { @end - @start }

// Returns the shortest span that takes in both.
pub fn Span.stretched_to(self, other: Span) -> Span {
  Span { start: min(@start, other.start), end: max(@end, other.end) }
}

// Returns the seconds that are in both, or none if there are no such seconds.
pub fn Span.overlap(self, other: Span) -> Span? {
  (start, end) = (max(@start, other.start), min(@end, other.end))
  if start < end { Span { start, end } } else { none }
}

// Returns `time` if it's in the span, and otherwise the span's first or last second.
pub fn Span.nearest(self, time: Second) -> Second {
  require @start < @end

  time.clamp(@start, @end - 1)
}

// Writes a time as 07:05:00. The hours go on past 24 after the day, and are negative before it.
pub fn clock_text(time: Second) -> Text {
  sign = if time < 0 { "-" } else { "" }
  (hours, minutes, seconds) = split(time.abs())
  "{sign}{hours.zero_pad(2)}:{minutes.zero_pad(2)}:{seconds.zero_pad(2)}"
}

// Writes a whole minute as 07:05.
pub fn minute_text(time: Second) -> Text {
  require time >= 0 and time % 60 == 0

  (hours, minutes, _) = split(time)
  "{hours.zero_pad(2)}:{minutes.zero_pad(2)}"
}

// Writes a number of seconds as 1h 05m 00s, without any units that would be leading zeros.
pub fn length_text(length: Int) -> Text {
  require length >= 0

  (hours, minutes, seconds) = split(length)
  if hours > 0 {
    return "{hours}h {minutes.zero_pad(2)}m {seconds.zero_pad(2)}s"
  }

  if minutes > 0 { "{minutes}m {seconds.zero_pad(2)}s" } else { "{seconds}s" }
}

fn split(seconds: Int) -> (Int, Int, Int) { (seconds / 3600, seconds / 60 % 60, seconds % 60) }

expect clock_text(0) == "00:00:00" and clock_text(86_399) == "23:59:59"
expect clock_text(86_700) == "24:05:00" and clock_text(-61) == "-00:01:01"
expect minute_text(25_500) == "07:05" and minute_text(86_400) == "24:00"
expect length_text(0) == "0s" and length_text(59) == "59s" and length_text(60) == "1m 00s"
expect length_text(3599) == "59m 59s" and length_text(90_061) == "25h 01m 01s"
