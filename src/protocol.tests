expect parse("REGISTER sat ann-2 1 0")
  == :register("sat", Entry { id: "ann-2", size: 1, years: 0 }, none)

expect parse(" REGISTER  sat a 100 100 ")
  == :register("sat", Entry { id: "a", size: 100, years: 100 }, none)

test "every valid entry is accepted" (size: Meters, years: Years) {
  id: Name = each("a", "-", "0", "abcdefghijklmnopqrstuvwxyz", "0123456789-", "z".repeat(32))
  expect parse("REGISTER {id} {id} {size} {years}")
    == :register(id, Entry { id, size, years }, none)
}

test "a name has only lowercase letters, digits and hyphens" {
  for byte in 0..=255 {
    is_allowed = "abcdefghijklmnopqrstuvwxyz0123456789-".bytes.has(u8(byte))
    line = concat(["STATUS a", [u8(byte)], "z"])
    if is_allowed { expect parse(line) succeeds } else { expect parse(line) fails :bad }
  }
}

test "a code is 16 to 32 lowercase letters, digits and hyphens" {
  for size in 1..=40 {
    line = "ENROLL ann 12 {"c".repeat(size)} word"
    if 16 <= size <= 32 { expect parse(line) succeeds } else { expect parse(line) fails :bad }
  }

  for byte in 0..=255 {
    is_allowed = "abcdefghijklmnopqrstuvwxyz0123456789-".bytes.has(u8(byte))
    line = concat(["ENROLL ann 12 apple-apple", [u8(byte)], "apple word"])
    if is_allowed { expect parse(line) succeeds } else { expect parse(line) fails :bad }
  }
}

test "a closing time may have an offset" {
  expect parse("OPEN sat 1970-01-01T01:01:00+01:00 word")
    == :open("sat", Moment.epoch() + 1m, :anyone, "word")
}

test "a token may be the word roll" {
  at = "1970-01-01T00:00:00Z"
  expect parse("OPEN sat {at} roll") == :open("sat", Moment.epoch(), :anyone, "roll")
  expect parse("OPEN sat {at} roll roll") == :open("sat", Moment.epoch(), :roll, "roll")
}

test "an argument that's missing, extra, malformed or out of range is refused" {
  line = each(
    "OPEN sat 2027-03-01T10:00:00Z",
    "OPEN sat 2027-03-01T10:00:00 word",
    "OPEN sat 2027-02-30T10:00:00Z word",
    "OPEN sat 2027-03-01T10:00:00Z word ROLL",
    "OPEN sat 2027-03-01T10:00:00Z roll word",
    "OPEN sat 2027-03-01T10:00:00Z word roll roll",
    "STATUS",
    "ENTRIES sat 2",
    "REGISTER sat ann 3",
    "REGISTER sat ann 3 1 1",
    "REGISTER Sat ann 3 1",
    "REGISTER sat Ann 3 1",
    "REGISTER sat zoë 3 1",
    "REGISTER sat {"a".repeat(33)} 3 1",
    "REGISTER sat ann 0 1",
    "REGISTER sat ann 101 1",
    "REGISTER sat ann 2.5 1",
    "REGISTER sat ann 3 -1",
    "REGISTER sat ann 3 101",
    "REGISTER sat ann 3 18446744073709551617",
    "REGISTER sat ann 3 1 Apple-apple-apple",
    "REGISTER sat ann 3 1 apple-apple-apple word",
    "RESIZE",
    "RESIZE sat ann 3 apple",
    "RESIZE sat Ann 3 apple-apple-apple",
    "RESIZE sat ann 3 12 apple-apple-apple",
    "ENROLL ann 12 apple-apple-apple",
    "ENROLL ann 12 apple-apple-apple word word",
    "ENROLL Ann 12 apple-apple-apple word",
    "ENROLL ann 101 apple-apple-apple word",
    "PITCH p1 3",
    "PITCH p1 3 word word",
    "PITCH P1 3 word",
    "PITCH p1 -1 word",
    "PITCH p1 101 word",
    "PLAN sat",
    "PITCHES",
    "WAITING sat ann",
    "RELEASES",
    "RELEASE sat ann",
    "RELEASE sat ann apple",
    "RELEASE sat ann apple-apple-apple word",
    "VACATE sat ann",
    "VACATE sat Ann word",
    "RESULT sat",
    "RESULT sat Ann",
  )
  expect parse(line) fails :bad
}

expect parse("") fails :unknown
expect parse("register sat ann 3 1") fails :unknown
expect parse([0xff]) fails :unknown

test "no line makes the parser panic" (line: List<u8>) {
  _ = parse(line) catch _ { return }
}
