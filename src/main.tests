// Tests the whole server's start and its connections. The rest of its tests are in scenes/.
import server/scenarios { checkpoint, send_sigterm, start, write_bytes }
import ./scenes/steps { ask, expect_hang_up, open_draw, start_with_daily_limit, token, with_server }

with scenarios

// ## Starting

table Filler     | text: Str | is_allowed: Bool {
  nothing        | ""        | true
  punctuation    | `",:=`    | true
  accent         | "é"       | true
  no_break_space | "\u{a0}"  | true
  space          | " "       | false
  tab            | "\t"      | false
  line_break     | "\n"      | false
  escape         | "\u{1b}"  | false
}

type RunSize = Int where 0 <= it <= 400

// The server has to refuse the token and say why, or else accept it on the longest lines.
fn expect_to_start_only_if(is_usable: Bool, chosen: Str) {
  with_server(() => {
    send_sigterm()
    since = checkpoint()
    start(["ORGANIZER_TOKEN={chosen}"])
    if is_usable {
      name = "n".repeat(32)
      expect ask("ENROLL {name} 100 {"c".repeat(32)} {chosen}", from: "organizer") == "OK"
      expect ask("OPEN {name} 2027-03-01T11:00:00.000000000+01:00 {chosen} roll", from: "organizer")
        .starts_with("OK ")
    } else {
      expect since.exit_codes() == [2]
      expect since.output() == ""
      expect since.was_logged("ORGANIZER_TOKEN: it has to be one word of 16 to 400 bytes")

      start(["ORGANIZER_TOKEN=0123456789abcdef"])
      expect ask("PITCH p1 6 0123456789abcdef") == "OK"
    }

    // A token of a few bytes could be in any line by chance.
    expect not since.was_logged("kkk") and (chosen.size < 4 or not since.was_logged(chosen))
  })
}

test "the server starts with just the tokens that a client can send, and can't guess" (
  before: RunSize,
  filler: Filler,
  after: RunSize,
) {
  chosen = "{"k".repeat(before)}{filler.text}{"k".repeat(after)}"
  expect_to_start_only_if(filler.is_allowed and 16 <= chosen.size <= 400, chosen)
}

test "a token is one word of 16 to 400 bytes, however many characters that is" {
  sized = [2, 15, 16, 400, 401, 500, 20_000].flat_map(size => {
    ["kk", "é"].map(first => (16 <= size <= 400, first + "k".repeat(size - 2)))
  })

  unusable = ["4821", "0123456789abcde", "correct horse battery staple"]
  (is_usable, chosen) = each(sized + unusable.map(text => (false, copy text)))
  expect_to_start_only_if(is_usable, chosen)
}

test "the server doesn't start with a daily limit that's out of range" {
  with_server(() => {
    send_sigterm()
    since = checkpoint()
    start_with_daily_limit(each(0, 1_000_001))
    expect since.exit_codes() == [2]
    expect since.output() == ""
  })
}

// ## Connections

test "wrong tokens are denied however many there are, and don't count toward the daily limit" {
  with_server(() => {
    start_with_daily_limit(1)
    for guess in ["guess", "0123456789abcdef0123456789abcdef"] {
      for _ in 0..40 { expect_hang_up("PITCH p1 6 {guess}", "ERR denied") }
    }

    expect ask("PITCH p1 6 {token}") == "OK"
    expect ask("REGISTER none a 1 1") == "ERR missing"
  })
}

test "a blank line ends a batch, and a line may end in CR LF" {
  with_server(() => {
    expect_hang_up("PLAN\n\nPITCH p1 6 {token}", "OK 0\nERR unknown")
    expect ask("PLAN\r") == "OK 0"
  })
}

test "a line that isn't a command closes the connection, and the lines after it aren't run" {
  with_server(() => {
    expect_hang_up("HELLO\nOPEN sat 2027-03-02T10:00:00Z {token}", "ERR unknown")
    _ = open_draw("sat")
  })
}

test "an id that isn't UTF-8 is a bad argument, and the lines after it are still run" {
  with_server(() => {
    _ = open_draw("sat")
    zoe_in_latin_1 = concat(["REGISTER sat zo", [u8(0xeb)], " 3 1\n"])
    reply = write_bytes("office", concat([zoe_in_latin_1, "REGISTER sat ann 3 12\n"]), 1s)
    expect reply.bytes() == "ERR bad\nOK\n"
    expect not reply.is_closed()
  })
}

test "a line that's too long closes the connection" {
  with_server(() => {
    expect ask("PLAN{" ".repeat(508)}") == "OK 0"
    expect_hang_up("PLAN{" ".repeat(509)}", "ERR too_long")
    expect_hang_up("OPEN {"a".repeat(600)}", "ERR too_long")
  })
}

test "a connection is closed after five minutes of silence, or a line that takes 30 seconds" {
  (sent, limit) = each(("", 5m), ("STATUS s", 30s))
  with_server(() => {
    expect ask("STATUS sat") == "ERR missing"
    expect not write_bytes("visitor", sent, limit - 2s).is_closed()
    expect write_bytes("visitor", "", 4s).is_closed()
  })
}

test "a shutdown doesn't wait for an idle client" {
  with_server(() => {
    _ = open_draw("sat")
    since = checkpoint()
    send_sigterm()
    expect since.exit_codes() == [0]
    expect checkpoint().at - since.at < 1000
  })
}
