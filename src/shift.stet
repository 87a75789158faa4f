// The hours that an operator works, as in 06:00-14:00.
import ./times { Second, Span, minute_text }

// A shift is whole minutes, has a length and doesn't cross midnight.
pub data Shift { span: Span }
  where 0 <= span.start < span.end <= 86_400 and span.start % 60 == 0 and span.end % 60 == 0

pub const format_rule: Literal =
  "has to be HH:MM-HH:MM, from 00:00 to 24:00, with the earlier time first"

pub Shift is Shown {
  fn text(self) -> Text { "{minute_text(@span.start)}-{minute_text(@span.end)}" }
}

pub Shift is FromText {
  misfit = format_rule

  fn read(text: Str) -> Shift? {
    (from, some(to)) = text.cut('-') else return none
    (start, end) = (try read_time(from), try read_time(to))
    if start >= end { return none }
    Shift { span: Span { start, end } }
  }
}

// Reads HH:MM, from 00:00 to 24:00.
fn read_time(text: Str) -> Second? {
  (hours, some(minutes)) = text.cut(':') else return none
  (hour, minute) = (try two_digits(hours), try two_digits(minutes))
  time = hour * 3600 + minute * 60
  if minute < 60 and time <= 86_400 { time } else { none }
}

fn two_digits(text: Str) -> Int? {
  if text.size == 2 { text.parse_digits(10) } else { none }
}
