expect parse_login("login  Secret-Token ") == "Secret-Token"
expect parse_login("LOGIN") is none
expect parse_login("ADD 1:00 sample") is none

expect parse_command("ADD 1:00 turn -180") == some(:add(60, :turn(-180)))
expect parse_command("add 0:21 PHOTO 100") == some(:add(21, :photo(100)))
expect parse_command("  ADD  2:03  sample ") == some(:add(123, :sample))

test "a step that's malformed or out of range isn't a command" {
  action = each("", "turn", "turn 0", "turn 181", "photo 0", "photo 101", "sample 1", "dance")
  expect parse_command("ADD 1:00 {action}") is none
  expect parse_command("ADD soon sample") is none
}

test "a clock setting that's out of range isn't a command" {
  expect parse_command(each("DELAY 0:00", "SPEED -1", "SPEED 3601", "SKIP 10000:00")) is none
}

test "a report has to give levels that the spacecraft could have" {
  expect parse_command("REPORT 1:00 {each("done 0 0", "failed 1000 2000")}") is not none
  expect parse_command("REPORT 1:00 done {each("-1 0", "0 -1", "1001 0", "0 2001", "5")}") is none
  expect parse_command("REPORT 1:00 fine 5 5") is none
}

test "no line makes the parser panic" (line: List<u8>) {
  _ = parse_login(line)
  _ = parse_command(line)
}
