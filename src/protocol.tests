expect parse_login("login  Secret-Token ") == "Secret-Token"
expect parse_login("LOGIN") is none
expect parse_login("ADD 1:00 sample") is none

expect parse_command("ADD 1:00 turn -180") == some(:add(60, :turn(-180)))
expect parse_command("add 0:21 PHOTO 100") == some(:add(21, :photo(100)))
expect parse_command("  ADD  2:03  sample ") == some(:add(123, :sample))

test "a step that's malformed or out of range isn't a command" {
  action = each("", "turn", "turn 0", "turn 181", "photo 0", "photo 101", "sample 1", "dance")
  expect parse_command("ADD 1:00 {action}") is none
  expect parse_command("ADD soon sample") is none
}

test "a sequence may be in either case, with or without spaces around its commas" {
  comma = each(",", ", ", " ,", "  ,\t")
  items: List<Str> = ["turn 90", "PHOTO 20", "Wait 60", "sample", "wait 1", "turn -90"]
  cues: Sequence = [
    Cue { offset: 0, action: :turn(90) },
    Cue { offset: 1, action: :photo(20) },
    Cue { offset: 62, action: :sample },
    Cue { offset: 64, action: :turn(-90) },
  ]
  expect parse_command("Sequence 1:28 {items.join(comma)}") == some(:sequence(88, cues))
}

test "a sequence has 2 to 20 steps, and its waits don't count" {
  steps = each(0..=22)
  items = List.filled_by(steps, _ => "sample").join(each(", ", ", wait 60, "))
  expect (parse_command("SEQUENCE 1:00 {items}") is not none) == (2 <= steps <= 20)
}

test "a wait is 1 to 60 minutes, directly between two steps" {
  items = each(
    "wait 1, sample, sample",
    "sample, sample, wait 1",
    "sample, wait 1, wait 1, sample",
    "sample, wait 0, sample",
    "sample, wait 61, sample",
    "sample, wait -1, sample",
    "sample, wait, sample",
    "sample, wait 1 2, sample",
  )
  expect parse_command("SEQUENCE 1:00 {items}") is none
  expect parse_command("ADD 1:00 wait 1") is none
}

test "a sequence with a comma out of place, or a bad step or time, isn't a command" {
  items = each(
    ", sample, sample",
    "sample, sample,",
    "sample,, sample",
    "sample sample",
    "sample, sample wait 1, sample",
    "sample, turn 0",
    "sample, photo, 1",
  )
  expect parse_command("SEQUENCE 1:00 {items}") is none
  expect parse_command("SEQUENCE {each("", "1:00,", "10000:00")} sample, sample") is none
}

test "a clock setting that's out of range isn't a command" {
  expect parse_command(each("DELAY 0:00", "SPEED -1", "SPEED 3601", "SKIP 10000:00")) is none
}

test "a report has to give levels that the spacecraft could have" {
  expect parse_command("REPORT 1:00 {each("done 0 0", "failed 1000 2000")}") is not none
  expect parse_command("REPORT 1:00 done {each("-1 0", "0 -1", "1001 0", "0 2001", "5")}") is none
  expect parse_command("REPORT 1:00 fine 5 5") is none
}

test "no line makes the parser panic" (line: List<u8>) {
  _ = parse_login(line)
  _ = parse_command(line)
}
