// Mission time, in whole minutes since the rehearsal began. It's written as H:MM.

pub const last_minute = 9999 * 60 + 59

pub type Minute = Int where 0 <= it <= last_minute

pub fn parse(text: Str) -> Minute? {
  (hours_text, rest) = text.cut(':')
  minutes_text = try rest
  hours = try hours_text.parse_digits(10)
  minutes = try minutes_text.parse_digits(10)
  if minutes_text.size != 2 or minutes >= 60 or hours > last_minute / 60 { return none }
  Minute.of(Int(hours) * 60 + Int(minutes))
}

pub fn format(minutes: Int) -> Text {
  require minutes >= 0

  "{minutes / 60}:{(minutes % 60).zero_pad(2)}"
}

expect parse("1:05") == 65
expect parse("9999:59") == last_minute
expect format(605) == "10:05"

test "anything but H:MM is refused" {
  text = each("", "5", "1:5", "1:60", "1:005", ":30", "-1:00", "1:+5", "10000:00", "1:00:00")
  expect parse(text) is none
  expect parse("9223372036854775807:00") is none
}

test "a time reads back as it was written" (minute: Minute) {
  expect parse(format(minute)) == minute
}
