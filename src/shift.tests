test "a shift is read as the seconds from its first time up to its second" {
  (text, start, end) = each(
    ("06:00-14:00", 21_600, 50_400),
    ("00:00-24:00", 0, 86_400),
    ("09:30-09:31", 34_200, 34_260),
    ("23:59-24:00", 86_340, 86_400),
  )
  shift = Shift.read(text) else panic("it's refused")
  expect shift.span == Span { start, end } and "{shift}" == text
}

test "a shift has a length, and doesn't cross midnight" {
  expect Shift.read(each("14:00-06:00", "06:00-06:00", "22:00-00:00", "24:00-24:00")) is none
}

test "a shift is two times and nothing else" {
  text = each("", "-", "6-14", "06:00", "06:00-", "06:00-14:00-22:00", "06:00–14:00", "06:00 14:00")
  expect Shift.read(text) is none
}

test "each time is HH:MM, from 00:00 to 24:00" {
  time = each("6:00", "06:0", "006:00", "0600", "06.00", "06:00:00", "+6:00", "06:+1", " 6:00")
  expect Shift.read("{time}-23:00") is none and Shift.read("00:00-{time}") is none
  expect Shift.read(each("06:60-14:00", "22:00-24:01", "22:00-25:00", "06:00-14:00 ")) is none
}

test "any two digits are read as the hours or the minutes, if they're in range" {
  for hour in 0..100 {
    for minute in 0..100 {
      is_time = (hour < 24 and minute < 60) or (hour == 24 and minute == 0)
      time = read_time("{hour.zero_pad(2)}:{minute.zero_pad(2)}")
      expect time == if is_time { (hour * 60 + minute) * 60 } else { none }
    }
  }
}
