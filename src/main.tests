// These tests run the real main on a simulated network, disk and clock. Each one starts just after
// 09:00 UTC on 2027-03-01.
import codec
import tasks
import server/scenarios {
  checkpoint, move_clock, send_sigterm, set_disk_fault, start, start_build, wait, write_bytes,
}
import ./scenes/steps {
  ask, ask_at_once, close_draws, closing_time, code_ending, code_of, enroll, expect_hang_up,
  list_of, next_week, on_a_failing_disk, open_draw, open_later_draw, open_roll_draw,
  recompute_order, reconnect, restart, revealed_key, rows_in, rows_of, set_pitches, skip_to,
  start_with_daily_limit, stop, times_logged, token, under_faults, upgrade, value_of, with_server,
}

with scenarios

// ## Starting

table Filler     | text: Str | is_allowed: Bool {
  nothing        | ""        | true
  punctuation    | `",:=`    | true
  accent         | "é"       | true
  no_break_space | "\u{a0}"  | true
  space          | " "       | false
  tab            | "\t"      | false
  line_break     | "\n"      | false
  escape         | "\u{1b}"  | false
}

type RunSize = Int where 0 <= it <= 400

// The server has to refuse the token and say why, or else accept it on the longest lines.
fn expect_to_start_only_if(is_usable: Bool, chosen: Str) {
  with_server(() => {
    send_sigterm()
    since = checkpoint()
    start(["ORGANIZER_TOKEN={chosen}"])
    if is_usable {
      name = "n".repeat(32)
      expect ask("ENROLL {name} 100 {"c".repeat(32)} {chosen}", from: "organizer") == "OK"
      expect ask("OPEN {name} 2027-03-01T11:00:00.000000000+01:00 {chosen} roll", from: "organizer")
        .starts_with("OK ")
    } else {
      expect since.exit_codes() == [2]
      expect since.output() == ""
      expect since.was_logged("ORGANIZER_TOKEN: it has to be one word of 16 to 400 bytes")

      start(["ORGANIZER_TOKEN=0123456789abcdef"])
      expect ask("PITCH p1 6 0123456789abcdef") == "OK"
    }

    // A token of a few bytes could be in any line by chance.
    expect not since.was_logged("kkk") and (chosen.size < 4 or not since.was_logged(chosen))
  })
}

test "the server starts with just the tokens that a client can send, and can't guess" (
  before: RunSize,
  filler: Filler,
  after: RunSize,
) {
  chosen = "{"k".repeat(before)}{filler.text}{"k".repeat(after)}"
  expect_to_start_only_if(filler.is_allowed and 16 <= chosen.size <= 400, chosen)
}

test "a token is one word of 16 to 400 bytes, however many characters that is" {
  sized = [2, 15, 16, 400, 401, 500, 20_000].flat_map(size => {
    ["kk", "é"].map(first => (16 <= size <= 400, first + "k".repeat(size - 2)))
  })

  unusable = ["4821", "0123456789abcde", "correct horse battery staple"]
  (is_usable, chosen) = each(sized + unusable.map(text => (false, copy text)))
  expect_to_start_only_if(is_usable, chosen)
}

// ## Opening

test "each draw has a commitment of its own, which is logged" {
  with_server(() => {
    since = checkpoint()
    commitment = open_draw("sat")
    expect commitment.size == 64
    expect since.was_logged(commitment)
    expect open_draw("next-sat") != commitment
    expect not since.was_logged(token)
  })
}

test "opening a draw again changes neither its key nor its closing time" {
  with_server(() => {
    commitment = open_draw("sat")
    restart(:power_loss)
    expect ask("OPEN sat 2027-03-01T11:00:00Z {token}", from: "again") == "ERR exists"
    expect ask("OPEN sat {closing_time} {token}", from: "again") == "OK {commitment}"
  })
}

test "a draw can't close in the past" {
  with_server(() => {
    expect ask("OPEN sat 2027-03-01T08:59:00Z {token}", from: "organizer") == "ERR past"
  })
}

test "organizers who open one draw at once get the same commitment" {
  with_server(() => {
    request = "OPEN sat {closing_time} {token}"
    replies = ask_at_once([request, request])
    expect value_of(replies[0]) == value_of(replies[1])
  })
}

test "a wrong token opens nothing, and closes the connection" {
  with_server(() => {
    expect_hang_up("OPEN sat 2027-03-02T10:00:00Z guess", "ERR denied")
    _ = open_draw("sat")
  })
}

// ## Enrolling

test "an enrollment is logged with its id and years, and its code is neither logged nor saved" {
  with_server(() => {
    since = checkpoint()
    enroll("ann", 12, code_of("ann"))
    enroll("ann", 13, code_of("new"))
    expect since.was_logged(`enrolled id="ann" years=12`)
    expect since.was_logged(`enrolled id="ann" years=13`)
    for secret in [code_ending, token] {
      expect not since.was_logged(secret)
      expect scenarios.count_files_containing(secret) == 0
    }
  })
}

test "a wrong token enrolls nobody, and closes the connection" {
  with_server(() => {
    since = checkpoint()
    expect ask("ENROLL cy 1 only-fifteen-15 {token}", from: "stranger") == "ERR bad"
    expect_hang_up("ENROLL cy 1 {code_of("new")} wrong", "ERR denied")
    expect not since.was_logged("enrolled")
  })
}

// ## Registering

test "an entry can be sent again but not changed, and is logged once" {
  with_server(() => {
    _ = open_draw("sat")
    since = checkpoint()
    expect ask("REGISTER sat ann 3 12", from: "ann") == "OK"
    expect ask("REGISTER sat ann 3 12", from: "ann") == "OK"
    expect ask("REGISTER sat ann 3 0", from: "bo") == "ERR taken"
    expect ask("REGISTER sat ann 4 12", from: "bo") == "ERR taken"
    expect since.log_lines().count(line => line.contains("registered")) == 1
    expect since.was_logged(`registered draw="sat" id="ann" size=3 years=12`)
  })
}

test "each draw has its own entries and its own window" {
  with_server(() => {
    expect ask("REGISTER sat ann 3 12", from: "ann") == "ERR missing"
    _ = open_draw("sat")
    open_later_draw("next-sat")
    expect ask("REGISTER sat ann 3 12", from: "ann") == "OK"

    move_clock(1h)
    expect ask("REGISTER sat bo 3 0", from: "bo") == "ERR closed"
    expect ask("REGISTER next-sat ann 4 12", from: "ann") == "OK"
  })
}

test "when two vendors want one id at once, only one gets it" {
  with_server(() => {
    _ = open_draw("sat")
    replies = ask_at_once(["REGISTER sat ann 3 0", "REGISTER sat ann 3 1"])

    expect replies.sorted() == ["ERR taken", "OK"]
  })
}

test "an address that has reached its daily limit has to wait, even on a new connection" {
  with_server(() => {
    start_with_daily_limit(2)
    open_later_draw("sat")
    for id in ["ann", "bo"] { expect ask("REGISTER sat {id} 3 0", from: "office") == "OK" }
    expect ask("REGISTER sat cy 3 0", from: "cy") == "ERR limit"
    expect ask("ENTRIES sat", from: "cy") == "OK 2 / ann 3 0 / bo 3 0"

    wait(25h)
    expect ask("REGISTER sat cy 3 0", from: "cy-later") == "OK"
  })
}

test "a refused REGISTER counts toward the limit, a malformed one doesn't, and a restart resets it" {
  with_server(() => {
    start_with_daily_limit(2)
    _ = open_draw("sat")
    expect ask("REGISTER sat ann 0 0", from: "ann") == "ERR bad"
    expect ask("REGISTER sun ann 3 0", from: "ann") == "ERR missing"
    expect ask("REGISTER sat ann 3 0", from: "ann") == "OK"
    expect ask("REGISTER sat bo 3 0", from: "ann") == "ERR limit"

    start_with_daily_limit(2)
    expect ask("REGISTER sat bo 3 0", from: "bo") == "OK"
  })
}

// ## Reading

test "anyone can read a draw's commitment, closing time and entries" {
  with_server(() => {
    expect ask("{each("STATUS", "ENTRIES", "KEY", "ORDER")} sat") == "ERR missing"
    commitment = open_draw("sat")
    expect ask("ENTRIES sat") == "OK 0"

    expect ask("REGISTER sat bo 6 0", from: "bo") == "OK"
    expect ask("REGISTER sat ann 3 12", from: "ann") == "OK"
    expect ask("STATUS sat") == "OK open {commitment} {closing_time} 2"
    expect ask("ENTRIES sat") == "OK 2 / bo 6 0 / ann 3 12"
  })
}

test "the entries are in the same rows after a restart" {
  with_server(() => {
    _ = open_draw("sat")
    rows = List.filled_by(250, number => "v{number * 7 % 250} 3 {number % 30}")
    for row in rows { expect ask("REGISTER sat {row}", from: "vendors") == "OK" }

    restart(each(:sigterm, :power_loss))
    expect ask("REGISTER sat ann 3 12", from: "ann") == "OK"
    expect ask("ENTRIES sat") == list_of(rows + ["ann 3 12"])
  })
}

test "an entry that can't be saved isn't confirmed or listed" {
  with_server(() => {
    _ = open_draw("sat")
    set_disk_fault(:full)
    expect ask("REGISTER sat ann 3 12", from: "ann") == "ERR down"
    expect ask("ENTRIES sat") == "OK 0"
  })
}

// This runs many times, with a crash, a power loss or a disk fault at each write and sync in turn.
test "whatever fails, a confirmed entry is kept, and sending it again doesn't repeat it" {
  with_server(() => {
    commitment = open_draw("sat")
    reply = under_faults(() => ask("REGISTER sat ann 3 12", from: "ann"))

    listing = ask("ENTRIES sat")
    expect listing == "OK 1 / ann 3 12" or (listing == "OK 0" and reply != "OK")

    wait(1m)
    expect ask("REGISTER sat ann 3 12", from: "ann-again") == "OK"
    restart(:power_loss)
    expect ask("STATUS sat") == "OK open {commitment} {closing_time} 1"
  })
}

// ## Closing

test "after the close, anyone can check the key and recompute the order" {
  with_server(() => {
    commitment = open_draw("sat")
    vendors = each(0, 1, 201)
    requests = List.filled_by(vendors, i => "REGISTER sat v{i} {1 + i % 7} {i % 30}")
    if vendors > 0 { _ = ask(requests.join("\n"), from: "vendors") }
    close_draws()

    expect ask("STATUS sat", from: "auditor") == "OK closed {commitment} {closing_time} {vendors}"
    expected = recompute_order(revealed_key(commitment), ask("ENTRIES sat", from: "auditor"))
    expect ask("ORDER sat", from: "auditor") == expected
  })
}

// With random keys, the chance that some bit is the same in all 40 is about 1 in 4 billion.
test "every bit of a key varies from draw to draw, and no two of its bytes go together" {
  with_server(() => {
    commitments = List.filled_by(40, number => open_draw("draw-{number}"))
    close_draws()
    keys = List.filled_by(40, number => revealed_key(commitments[number], "draw-{number}"))

    expect Set.of(keys).size == 40
    for at in 0..16 {
      for bit in 0..8 {
        expect 0 < keys.count(key => ((key[at] >> bit) & 1) == 1) < 40
      }

      for earlier in 0..at { expect keys.any(key => key[earlier] != key[at]) }
    }
  })
}

test "the key and the order are kept back until the close, which is logged unasked" {
  with_server(() => {
    since = checkpoint()
    commitment = open_draw("sat")
    expect ask("REGISTER sat ann 3 12", from: "ann") == "OK"
    skip_to(3s)
    wait(2s)
    expect ask("KEY sat") == "ERR early"
    expect ask("ORDER sat") == "ERR early"
    early_log = since.log_lines().join("\n")

    wait(2s)
    expect since.was_logged(`closed draw="sat" entries=1`)
    key = codec.hex(revealed_key(commitment))
    expect since.was_logged("key revealed draw=\"sat\" key=\"{key}\"")
    expect not early_log.contains(key)
  })
}

// A draw may have been saved though its OPEN failed, so that failure mustn't show the key either.
test "whatever fails as a draw is opened, neither its key nor the token is given away" {
  with_server(() => {
    since = checkpoint()
    request = "OPEN sat {closing_time} {token}"
    reply = on_a_failing_disk(() => ask(request, from: "organizer"))
    commitment = value_of(ask(request, from: "again"))
    if reply.starts_with("OK") { expect reply == "OK {commitment}" }
    told = "{reply}\n{since.output()}\n{since.log_lines().join("\n")}"

    close_draws()
    key = revealed_key(commitment)
    for secret in [codec.hex(key), codec.base64(key), "{key.map(byte => Int(byte))}", token] {
      expect not told.contains(secret)
    }
  })
}

test "closing one draw doesn't reveal another's key" {
  with_server(() => {
    open_later_draw("next-sat")
    commitment = open_draw("sat")
    close_draws()
    _ = revealed_key(commitment)
    expect ask("KEY next-sat") == "ERR early"
  })
}

test "setting the clock back doesn't reopen a draw, even after a restart" {
  with_server(() => {
    commitment = open_draw("sat")
    close_draws()
    _ = revealed_key(commitment)

    stop(each(:sigterm, :power_loss))
    skip_to(30m)
    start([])
    expect ask("REGISTER sat ann 3 12", from: "ann") == "ERR closed"
    expect ask("OPEN sat {closing_time} {token}", from: "ann") == "OK {commitment}"
    expect ask("ORDER sat", from: "ann") == "OK 0"
  })
}

test "draws whose time came while the server was down close when it starts" {
  with_server(() => {
    commitment = open_draw("sat")
    _ = open_draw("sun")
    send_sigterm()
    skip_to(-1h)
    start([])
    expect ask("REGISTER sat ann 3 12", from: "ann") == "ERR closed"
    _ = revealed_key(commitment)
    expect ask("ORDER sun", from: "ann") == "OK 0"
  })
}

test "the key isn't revealed until the close is on disk" {
  with_server(() => {
    commitment = open_draw("sat")
    since = checkpoint()
    set_disk_fault(:full)
    skip_to(0s)
    wait(5s)
    expect ask("KEY sat") == "ERR early"
    expect not since.was_logged("key revealed")

    set_disk_fault(:ok)
    wait(1m)
    _ = revealed_key(commitment)
  })
}

test "vendors who race the close are in the order exactly if they were told OK" {
  with_server(() => {
    _ = open_draw("sat")
    skip_to(1s)
    replies = simulate(only: [], () => tasks.map_index(4, i => {
      wait([0s, 999ms, 1s, 3s][i])
      ask("REGISTER sat v{i} 3 0", from: "vendor-{i}")
    }))

    order = ask("ORDER sat", from: "auditor")
    for i, reply in replies {
      expect reply == if order.contains(" v{i} ") { "OK" } else { "ERR closed" }
    }

    expect replies[0] == "OK" and replies[3] == "ERR closed"
  })
}

test "whatever fails around the close, what was published stands" {
  with_server(() => {
    commitment = open_draw("sat")
    expect ask("REGISTER sat ann 3 12", from: "ann") == "OK"
    skip_to(1s)
    (receipt, published) = under_faults(() => {
      reply = ask("REGISTER sat bo 6 0", from: "bo")
      wait(2s)
      (reply, ask("ORDER sat"))
    })

    wait(1m)
    order = ask("ORDER sat", from: "reader")
    expect order == recompute_order(revealed_key(commitment), ask("ENTRIES sat", from: "reader"))
    expect order.contains(" ann 3 12 ")
    if receipt == "OK" { expect order.contains(" bo 6 0 ") }

    // A crash may have cut the list short.
    if published.starts_with("OK") { expect order.starts_with(published) }
  })
}

// ## Roll draws

test "a roll draw admits vendors only with their current code and the roll's years" {
  with_server(() => {
    since = checkpoint()
    enroll("ann", 12, code_of("ann"))
    enroll("bo", 0, code_of("bo"))
    commitment = open_roll_draw("sat")
    expect ask("REGISTER sat ann 3 12 {code_of("ann")}", from: "vendor") == "OK"
    expect ask("STATUS sat", from: "vendor") == "OK open {commitment} {closing_time} 1 roll"

    // None of these refusals hangs up.
    unlisted: List<Text> = [
      "bo 6 0",
      "bo 6 40 {code_of("ann")}",
      "cy 3 0 {code_of("bo")}",
      "ann 3 12",
    ]
    for entry in unlisted {
      expect ask("REGISTER sat {entry}", from: "vendor") == "ERR unlisted"
    }

    expect ask("REGISTER sat bo 6 40 {code_of("bo")}", from: "vendor") == "ERR years"
    expect ask("ENTRIES sat", from: "vendor") == "OK 1 / ann 3 12"

    // Enrolling ann again changes her code, and not her entry.
    enroll("ann", 13, code_of("new"))
    expect ask("REGISTER sat ann 3 12 {code_of("ann")}", from: "vendor") == "ERR unlisted"
    expect ask("REGISTER sat ann 3 12 {code_of("new")}", from: "vendor") == "OK"
    expect ask("REGISTER sat ann 3 13 {code_of("new")}", from: "vendor") == "ERR taken"
    expect ask("ENTRIES sat", from: "vendor") == "OK 1 / ann 3 12"

    // Any other draw ignores the roll.
    expect ask("OPEN sat {closing_time} {token}", from: "organizer") == "ERR exists"
    other_commitment = open_draw("sun")
    expect ask("REGISTER sun ann 3 50", from: "vendor") == "OK"
    expect ask("REGISTER sun cy 3 0 {code_of("bo")}", from: "vendor") == "OK"
    expect ask("STATUS sun", from: "vendor") == "OK open {other_commitment} {closing_time} 2"
    expect ask("ENROLL cy 1 only-fifteen-15 {token}", from: "organizer") == "ERR bad"
    expect ask("ENROLL cy 1 {code_of("new")} wrong", from: "stranger") == "ERR denied"

    restart(each(:kill, :sigterm))
    expect ask("REGISTER sat cy 3 1 {code_of("new")}") == "ERR unlisted"
    expect ask("REGISTER sat bo 6 0 {code_of("bo")}") == "OK"
    close_draws()
    order = recompute_order(revealed_key(commitment), "OK 2 / ann 3 12 / bo 6 0")
    expect ask("ORDER sat") == order
    expect ask("REGISTER sat cy 3 1") == "ERR closed"
    expect ask("STATUS sat") == "OK closed {commitment} {closing_time} 2 roll"

    expect ask("ENROLL bo 50 {code_of("bo")} {token}") == "OK"
    expect ask("ORDER sat") == order
    expect not since.was_logged(code_ending) and not since.output().contains(code_ending)
  })
}

test "a draw can be opened again only with the same admission" {
  with_server(() => {
    commitment = open_roll_draw("sat")
    expect open_roll_draw("sat") == commitment
    _ = open_draw("sun")
    expect ask("OPEN sun {closing_time} {token} roll", from: "organizer") == "ERR exists"
  })
}

test "when a vendor registers as they're enrolled again, their code and years go together" {
  with_server(() => {
    enroll("ann", 12, code_of("ann"))
    _ = open_roll_draw("sat")
    requests: List<Text> = [
      "ENROLL ann 13 {code_of("new")} {token}",
      "REGISTER sat ann 3 12 {code_of("ann")}",
      "REGISTER sat ann 3 13 {code_of("ann")}",
      "REGISTER sat ann 3 12 {code_of("new")}",
    ]
    replies = ask_at_once(requests)

    is_in = replies[1] == "OK"
    expect replies[0] == "OK" and (is_in or replies[1] == "ERR unlisted")
    expect replies[2] != "OK" and (is_in or replies[3] != "OK")
    expect ask("ENTRIES sat") == if is_in { "OK 1 / ann 3 12" } else { "OK 0" }
  })
}

test "whatever fails, a confirmed ENROLL is kept whole, and no code is given away" {
  with_server(() => {
    since = checkpoint()
    enroll("ann", 12, code_of("ann"))
    _ = open_roll_draw("sat")
    (reply, receipt) = on_a_failing_disk(
      () => (
        ask("ENROLL ann 13 {code_of("new")} {token}", from: "organizer"),
        ask("REGISTER sat ann 3 13 {code_of("new")}", from: "ann"),
      )
    )
    restart(:power_loss)

    if receipt == "OK" { expect ask("ENTRIES sat") == "OK 1 / ann 3 13" }

    with_new_code = ask("REGISTER sat ann 3 13 {code_of("new")}")
    with_old_code = ask("REGISTER sat ann 3 12 {code_of("ann")}")
    if with_new_code == "OK" {
      expect with_old_code == "ERR unlisted"
    } else {
      expect reply != "OK" and with_new_code == "ERR unlisted" and with_old_code == "OK"
    }

    told = "{reply}\n{receipt}\n{since.output()}\n{since.log_lines().join("\n")}"
    for secret in [code_ending, token] { expect not told.contains(secret) }
  })
}

test "guesses at a code count toward the daily limit" {
  with_server(() => {
    start_with_daily_limit(2)
    enroll("ann", 12, code_of("ann"))
    _ = open_roll_draw("sat")
    for guess in [code_of("bo"), code_of("new")] {
      expect ask("REGISTER sat ann 3 12 {guess}", from: "stranger") == "ERR unlisted"
    }

    expect ask("REGISTER sat ann 3 12 {each(code_of("ann"), code_of("bo"))}", from: "stranger")
      == "ERR limit"
  })
}

// ## The plan

fn lay_out_four_pitches() {
  expect ask("PLAN") == "OK 0"
  set_pitches(["p1 6", "p2 9", "p3 4", "p10 3", "p2 3", "p4 8", "p4 0", "p5 0"])
  expect ask("PLAN") == "OK 4 / p1 6 / p10 3 / p2 3 / p3 4"
}

test "the organizer adds, changes and removes pitches, and nobody else can" {
  with_server(() => {
    lay_out_four_pitches()
    expect ask("PITCH p6 101 {token}", from: "organizer") == "ERR bad"
    expect_hang_up("PITCH p6 3 wrong", "ERR denied")

    restart(each(:sigterm, :power_loss))
    expect ask("PLAN") == "OK 4 / p1 6 / p10 3 / p2 3 / p3 4"
  })
}

test "each change to the plan is logged, and a PITCH that changes nothing isn't" {
  with_server(() => {
    since = checkpoint()
    set_pitches(["p1 6", "p1 6", "p1 100", "p1 0", "p1 0"])
    expect since.was_logged(`pitch set pitch="p1" size=6`)
    expect since.was_logged(`pitch set pitch="p1" size=100`)
    expect since.was_logged(`pitch removed pitch="p1"`)
    expect times_logged(since, "pitch=") == 3
  })
}

const years_on_roll: Map<Text, Int> = Map.of_pairs([
  ("ann", 12),
  ("bo", 0),
  ("cy", 12),
  ("di", 3),
  ("ed", 7),
  ("flo", 1),
  ("gus", 20),
  ("hal", 5),
])

// Opens the roll draw "sat" with the four pitches, and enters seven vendors. That leaves out hal.
fn enter_seven_vendors() {
  lay_out_four_pitches()
  for id, years in years_on_roll { enroll(id, years, code_of(id)) }
  Random.bytes.answer_next(List.filled_by(16, at => u8(at)))
  commitment = open_roll_draw("sat")
  set_pitches(["p1 0", "p9 12"])
  expect open_roll_draw("sat") == commitment

  expect ask("REGISTER sat bo 7 1 {code_of("bo")}") == "ERR years"
  expect ask("REGISTER sat bo 7 0 {code_of("bo")}") == "ERR size"
  for (id, size) in [
    ("ann", 3),
    ("bo", 6),
    ("cy", 3),
    ("di", 4),
    ("ed", 2),
    ("flo", 5),
    ("gus", 3),
  ] {
    expect ask("REGISTER sat {id} {size} {years_on_roll[id]} {code_of(id)}") == "OK"
  }

  expect ask("REGISTER sat bo 7 0 {code_of("bo")}") == "ERR taken"
}

test "a stall has to fit one of the pitches that its draw was opened with" {
  with_server(() => {
    enter_seven_vendors()
    _ = open_draw("sun")
    restart(each(:sigterm, :power_loss))
    expect ask("REGISTER sat hal 7 5 {code_of("hal")}") == "ERR size"
    expect ask("REGISTER sun hal 13 5") == "ERR size"
    expect ask("REGISTER sun hal 12 5") == "OK"
  })
}

// ## Handing out the pitches

// Closes "sat" with the key of README.md's example, so that the order is gus, flo, bo, ed, ann, di,
// cy.
fn close_with_seven_vendors() {
  enter_seven_vendors()
  close_draws()
  expect ask("KEY sat") == "OK 000102030405060708090a0b0c0d0e0f"
}

test "until the close, a draw shows just its pitches, and nobody can give up" {
  with_server(() => {
    too_early: List<Text> = [
      "WAITING sat",
      "RELEASES sat",
      "RESULT sat hal",
      "RESULT sat ann",
      "RELEASE sat ann {code_of("bo")}",
      "VACATE sat ann {token}",
    ]
    for request in too_early + ["PITCHES sat"] { expect ask(request) == "ERR missing" }

    enter_seven_vendors()
    expect ask("PITCHES sat") == "OK 4 / p1 6 / p10 3 / p2 3 / p3 4"
    for request in too_early { expect ask(request) == "ERR early" }
  })
}

test "at the close, each vendor in turn gets the smallest free pitch that fits, or waits" {
  with_server(() => {
    close_with_seven_vendors()
    expect ask("RESULT sat hal") == "ERR absent"
    expect ask("PITCHES sat") == "OK 4 / p1 6 flo / p10 3 gus / p2 3 ed / p3 4 ann"
    expect ask("WAITING sat") == "OK 3 / 3 bo 6 / 6 di 4 / 7 cy 3"
    expect ask("RESULT sat gus") == "OK 1 pitch p10"
    expect ask("RESULT sat cy") == "OK 7 waiting 3"
    expect ask("RELEASES sat") == "OK 0"
  })
}

// ## Giving up

fn published_draw() -> List<Text> {
  ["STATUS", "ENTRIES", "KEY", "ORDER"].map(verb => ask("{verb} sat"))
}

test "a pitch that's given up goes to the first waiting vendor who fits it, and nobody else moves" {
  with_server(() => {
    since = checkpoint()
    close_with_seven_vendors()
    at_the_close = published_draw()

    // None of these refusals hangs up.
    expect ask("RELEASE sat gus {code_of("ann")}") == "ERR unlisted"
    expect ask("RELEASE sat zed {code_of("zed")}") == "ERR unlisted"
    expect ask("RELEASE sat hal {code_of("hal")}") == "ERR absent"
    expect ask("VACATE sat hal {token}") == "ERR absent"

    // p10 is too small for bo and di.
    expect ask("RELEASE sat gus {code_of("gus")}") == "OK"
    expect ask("RESULT sat gus") == "OK 1 out"
    expect ask("RESULT sat cy") == "OK 7 pitch p10"
    expect ask("VACATE sat gus {token}") == "OK"
    expect ask("RELEASES sat") == "OK 1 / gus vendor"

    // p2 is too small for di, and ann isn't moved to make room.
    expect ask("VACATE sat bo {token}") == "OK"
    expect ask("RESULT sat di") == "OK 6 waiting 1"
    enroll("ed", 7, code_of("new"))
    expect ask("RELEASE sat ed {code_of("ed")}") == "ERR unlisted"
    expect ask("RELEASE sat ed {code_of("new")}") == "OK"
    expect ask("PITCHES sat") == "OK 4 / p1 6 flo / p10 3 cy / p2 3 / p3 4 ann"
    expect ask("WAITING sat") == "OK 1 / 6 di 4"

    restart(each(:kill, :sigterm))
    expect ask("VACATE sat flo {token}") == "OK"
    expect ask("PITCHES sat") == "OK 4 / p1 6 di / p10 3 cy / p2 3 / p3 4 ann"
    expect ask("WAITING sat") == "OK 0"
    expect ask("RELEASES sat") == "OK 4 / gus vendor / bo organizer / ed vendor / flo organizer"
    expect ask("PLAN") == "OK 4 / p10 3 / p2 3 / p3 4 / p9 12"
    expect published_draw() == at_the_close
    for secret in [code_ending, token] {
      expect not since.was_logged(secret)
      expect scenarios.count_files_containing(secret) == 0
    }
  })
}

test "each release is logged once, with what became of the pitch" {
  with_server(() => {
    close_with_seven_vendors()
    since = checkpoint()
    for id in ["gus", "gus", "ed"] { expect ask("RELEASE sat {id} {code_of(id)}") == "OK" }
    expect ask("VACATE sat bo {token}") == "OK"

    expect since.log_lines().size == 5
    expect since.was_logged(`released draw="sat" id="gus" by="vendor"`)
    expect since.was_logged(`pitch passed on draw="sat" pitch="p10" id="cy"`)
    expect since.was_logged(`released draw="sat" id="ed" by="vendor"`)
    expect since.was_logged(`pitch left free draw="sat" pitch="p2"`)
    expect since.was_logged(`released draw="sat" id="bo" by="organizer"`)
  })
}

test "a wrong token takes nobody out, and closes the connection" {
  with_server(() => {
    close_with_seven_vendors()
    expect_hang_up("VACATE {each("sat", "sun")} gus {code_of("gus")}", "ERR denied")
    expect ask("RESULT sat gus") == "OK 1 pitch p10"
  })
}

test "with no pitches everyone waits, and without the roll only the organizer takes them out" {
  with_server(() => {
    enroll("ann", 12, code_of("ann"))
    _ = open_draw("sun")
    expect ask("REGISTER sun ann 100 12") == "OK"
    close_draws()
    expect ask("PITCHES sun") == "OK 0"
    expect ask("RESULT sun ann") == "OK 1 waiting 1"
    expect ask("RELEASE sun ann {code_of("ann")}") == "ERR unlisted"
    expect ask("VACATE sun ann {token}") == "OK"
    expect ask("RESULT sun ann") == "OK 1 out"
  })
}

test "RELEASE shares the daily limit with REGISTER, and VACATE is outside it" {
  with_server(() => {
    start_with_daily_limit(2)
    enroll("ann", 12, code_of("ann"))
    _ = open_roll_draw("sat")
    expect ask("REGISTER sat ann 3 12 {code_of("ann")}") == "OK"
    close_draws()
    expect ask("VACATE sat bo {token}") == "ERR absent"
    expect ask("RELEASE sat ann short") == "ERR bad"
    expect ask("RELEASE sat ann {code_of("bo")}") == "ERR unlisted"

    expect ask("RELEASE {each("sat", "sun")} ann {code_of("ann")}") == "ERR limit"
    expect ask("REGISTER sat ann 3 12 {code_of("ann")}") == "ERR limit"
    expect ask("RESULT sat ann") == "OK 1 waiting 1"
    expect ask("VACATE sat ann {token}") == "OK"
  })
}

test "when vendors give up at once, the pitches end up as RELEASES says they should" {
  with_server(() => {
    close_with_seven_vendors()
    requests: List<Text> = [
      "RELEASE sat gus {code_of("gus")}",
      "VACATE sat gus {token}",
      "RELEASE sat cy {code_of("cy")}",
      "RELEASE sat flo {code_of("flo")}",
      "VACATE sat bo {token}",
    ]
    replies = ask_at_once(requests)
    expect replies.all(reply => reply == "OK")

    releases = rows_of("RELEASES sat")
    expect releases.map(words => words[0]).sorted() == ["bo", "cy", "flo", "gus"]
    var model = hand_out_in_model(Map.of_pairs([("p1", 6), ("p10", 3), ("p2", 3), ("p3", 4)]))
    for words in releases { model.take_out(words[0], words[1]) }
    expect_to_match(model)
  })
}

test "whatever fails, a confirmed release is kept whole, and nobody else loses a pitch" {
  with_server(() => {
    close_with_seven_vendors()
    since = checkpoint()
    request = "RELEASE sat gus {code_of("gus")}"
    reply = on_a_failing_disk(() => ask(request, from: "gus"))
    restart(:power_loss)

    holder = if reply != "OK" and ask("RELEASES sat") == "OK 0" { "gus" } else { "cy" }
    expect ask("PITCHES sat") == "OK 4 / p1 6 flo / p10 3 {holder} / p2 3 ed / p3 4 ann"
    expect ask(request) == "OK"
    expect ask("RELEASES sat") == "OK 1 / gus vendor"
    expect not since.was_logged(code_of("gus"))
  })
}

// ## Correcting a size

// Sends a RESIZE for the draw "sat", with the vendor's first code.
fn resize(id: Str, size: Int) -> Text { ask("RESIZE sat {id} {size} {code_of(id)}") }

// Opens the roll draw "sat" with three pitches, and enters ann, bo and cy. That leaves out hal.
fn enter_three_vendors() {
  set_pitches(["p1 6", "p2 3", "p3 4"])
  for id in ["ann", "bo", "cy", "hal"] { enroll(id, years_on_roll[id], code_of(id)) }
  Random.bytes.answer_next(List.filled_by(16, at => u8(at)))
  _ = open_roll_draw("sat")
  for (id, size) in [("ann", 6), ("bo", 6), ("cy", 2)] {
    expect ask("REGISTER sat {id} {size} {years_on_roll[id]} {code_of(id)}") == "OK"
  }
}

test "a vendor corrects their size with their current code, and it decides their pitch" {
  with_server(() => {
    since = checkpoint()
    enter_three_vendors()
    corrected = "OK 3 / ann 3 12 / bo 6 0 / cy 2 12"
    expect resize("ann", 3) == "OK"
    expect ask("ENTRIES sat") == corrected
    expect resize("ann", 3) == "OK"
    expect since.was_logged(`resized draw="sat" id="ann" old_size=6 new_size=3`)
    expect times_logged(since, "resized") == 1

    expect ask("REGISTER sat ann 3 12 {code_of("ann")}") == "OK"
    expect ask("REGISTER sat ann 6 12 {code_of("ann")}") == "ERR taken"
    expect ask("STATUS sat").ends_with(" 3 roll")

    // None of these refusals hangs up.
    for size in [0, 101] { expect resize("ann", size) == "ERR bad" }
    expect ask("RESIZE sat ann 3") == "ERR bad"
    expect ask("RESIZE none ann 3 {code_of("ann")}") == "ERR missing"
    expect ask("RESIZE sat ann 7 {code_of("bo")}") == "ERR unlisted"
    expect resize("zed", 3) == "ERR unlisted"
    expect resize("hal", 7) == "ERR absent"
    expect resize("ann", 7) == "ERR size"
    expect ask("ENTRIES sat") == corrected

    // The entry keeps its years, though the roll's have changed.
    enroll("cy", 13, code_of("new"))
    expect resize("cy", 4) == "ERR unlisted"
    expect ask("RESIZE sat cy 4 {code_of("new")}") == "OK"
    restart(each(:kill, :sigterm))
    expect ask("ENTRIES sat") == "OK 3 / ann 3 12 / bo 6 0 / cy 4 12"

    close_draws()
    expect ask("PITCHES sat") == "OK 3 / p1 6 bo / p2 3 ann / p3 4 cy"
    expect ask("WAITING sat") == "OK 0"
    expect ask("ORDER sat") == list_of([
      "1 bo 6 0 167318588081542902250",
      "2 ann 3 12 87561781762951618078",
      "3 cy 4 12 57980115019499553826",
    ])
    expect not since.was_logged(code_ending)
    expect scenarios.count_files_containing(code_ending) == 0
  })
}

test "only a roll draw takes corrections, and with no pitches any size will do" {
  with_server(() => {
    enroll("ann", 12, code_of("ann"))
    _ = open_draw("sun")
    _ = open_roll_draw("mon")
    for name in ["sun", "mon"] {
      expect ask("REGISTER {name} ann 3 12 {code_of("ann")}") == "OK"
    }

    expect ask("RESIZE sun ann 4 {code_of("ann")}") == "ERR unlisted"
    expect ask("RESIZE mon ann 100 {code_of("ann")}") == "OK"
    expect ask("ENTRIES sun") == "OK 1 / ann 3 12"
    expect ask("ENTRIES mon") == "OK 1 / ann 100 12"
  })
}

test "RESIZE shares the daily limit with REGISTER, unless it's malformed" {
  with_server(() => {
    start_with_daily_limit(3)
    enroll("ann", 12, code_of("ann"))
    _ = open_roll_draw("sat")
    expect ask("REGISTER sat ann 3 12 {code_of("ann")}") == "OK"
    expect resize("ann", 0) == "ERR bad"
    expect ask("RESIZE sat ann 4 {code_of("bo")}") == "ERR unlisted"
    expect resize("ann", 4) == "OK"
    expect resize("ann", 5) == "ERR limit"
    expect ask("RESIZE none ann 5 {code_of("ann")}") == "ERR limit"
    expect ask("ENTRIES sat") == "OK 1 / ann 4 12"
  })
}

test "after the close, no correction changes what was published" {
  with_server(() => {
    close_with_seven_vendors()
    at_the_close = published_draw()
    since = checkpoint()

    // gus would outgrow p10, and bo would wait for pitches that later vendors hold.
    expect resize("gus", 6) == "ERR closed"
    expect resize("bo", 2) == "ERR closed"

    // A request that would change nothing anyway gets the same answer as before the close.
    expect resize("gus", 3) == "OK"
    expect ask("RESIZE sat gus 3 {code_of("bo")}") == "ERR unlisted"
    expect resize("hal", 3) == "ERR absent"
    expect resize("gus", 7) == "ERR size"

    expect published_draw() == at_the_close
    expect ask("PITCHES sat") == "OK 4 / p1 6 flo / p10 3 gus / p2 3 ed / p3 4 ann"
    expect since.log_lines().is_empty()
  })
}

test "when corrections race each other and a new code, the log leads to the size that's shown" {
  with_server(() => {
    enter_three_vendors()
    since = checkpoint()
    requests: List<Text> = [
      "RESIZE sat ann 3 {code_of("ann")}",
      "RESIZE sat ann 3 {code_of("ann")}",
      "ENROLL ann 13 {code_of("new")} {token}",
      "RESIZE sat ann 4 {code_of("new")}",
    ]
    replies = ask_at_once(requests)
    expect replies[2] == "OK" and replies.all(reply => reply == "OK" or reply == "ERR unlisted")

    // The old code stops working before the new one starts, so 3 can't follow 4.
    var sizes: List<Int> = [6]
    if replies[0] == "OK" or replies[1] == "OK" { sizes.push(3) }
    if replies[3] == "OK" { sizes.push(4) }
    expect times_logged(since, "resized") == sizes.size - 1
    for at in 1..sizes.size {
      expect since.was_logged("old_size={sizes[at - 1]} new_size={sizes[at]}")
    }

    expect ask("ENTRIES sat") == "OK 3 / ann {sizes[sizes.size - 1]} 12 / bo 6 0 / cy 2 12"
  })
}

test "a correction that races the close is in the order exactly if it was told OK" {
  with_server(() => {
    enter_three_vendors()
    skip_to(1s)
    replies = simulate(only: [], () => tasks.map_index(3, i => {
      wait([0s, 999ms, 3s][i])
      id = ["ann", "bo", "cy"][i]
      ask("RESIZE sat {id} 1 {code_of(id)}", from: id)
    }))

    order = ask("ORDER sat")
    for i, id in ["ann", "bo", "cy"] {
      expect replies[i] == if order.contains(" {id} 1 ") { "OK" } else { "ERR closed" }
    }

    expect replies[0] == "OK" and replies[2] == "ERR closed"
  })
}

test "whatever fails, a confirmed correction is kept, and no code is given away" {
  with_server(() => {
    enter_three_vendors()
    since = checkpoint()
    reply = on_a_failing_disk(() => ask("RESIZE sat ann 3 {code_of("ann")}", from: "ann"))
    restart(:power_loss)

    listing = ask("ENTRIES sat")
    size = if reply != "OK" and listing.contains("ann 6") { 6 } else { 3 }
    expect listing == "OK 3 / ann {size} 12 / bo 6 0 / cy 2 12"
    expect resize("ann", 3) == "OK"
    expect not reply.contains(code_of("ann")) and not since.was_logged(code_of("ann"))
  })
}

// ## Pitches against a plain model

data ModelVendor { place: Int, id: Text, size: Int }

data ModelPitches {
  sizes: Map<Text, Int>,
  holders: Map<Text, ModelVendor> = Map(),
  waiting: List<ModelVendor> = [],
  out: List<(ModelVendor, Text)> = [],
}

// Follows README.md's recipe, from the reply to "ORDER sat".
fn hand_out_in_model(sizes: Map<Text, Int>) -> ModelPitches {
  var model = ModelPitches { sizes }
  smallest_first = sizes.map((name, size) => (size, copy name)).sorted()
  for at, words in rows_of("ORDER sat") {
    vendor = ModelVendor {
      place: at + 1,
      id: words[1],
      size: words[2].to_int() else panic("a size"),
    }

    match smallest_first.first_where(
      ((size, name)) => size >= vendor.size and not model.holders.has(name)
    ) {
      some((_, name)) => model.holders[name] = vendor
      none => model.waiting.push(vendor)
    }
  }

  model
}

fn ModelPitches.take_out(edit self, id: Str, releaser: Str) {
  if @waiting.find_where(vendor => vendor.id == id) is some(at) {
    @out.push((@waiting.remove(at), copy releaser))
  }

  for name, holder in copy @holders {
    if holder.id != id { continue }
    @out.push((holder, copy releaser))
    @holders.swap_remove(name)
    if @waiting.find_where(vendor => vendor.size <= @sizes[name]) is some(at) {
      @holders[name] = @waiting.remove(at)
    }
  }
}

fn expect_to_match(model: ModelPitches) {
  expect ask("PITCHES sat") == list_of(model.sizes.keys().sorted().map(name => {
    "{name} {model.sizes[name]} {model.holders.get(name)?.id else ""}".trim_end()
  }))

  expect ask("WAITING sat") == list_of(model.waiting.map(it => "{it.place} {it.id} {it.size}"))
  expect ask("RELEASES sat")
    == list_of(model.out.map(((vendor, releaser)) => "{vendor.id} {releaser}"))
  for name, vendor in model.holders {
    expect ask("RESULT sat {vendor.id}") == "OK {vendor.place} pitch {name}"
  }

  for at, vendor in model.waiting {
    expect ask("RESULT sat {vendor.id}") == "OK {vendor.place} waiting {at + 1}"
  }

  for (vendor, _) in model.out {
    expect ask("RESULT sat {vendor.id}") == "OK {vendor.place} out"
  }
}

type PitchNumber = Int where 8 <= it <= 12
type PitchSize = Int where 0 <= it <= 4
type PlanChanges = List<(PitchNumber, PitchSize)> where it.size <= 12
type StallSize = Int where 1 <= it <= 4
type VendorNumber = Int where 0 <= it <= 6
type Corrections = List<(VendorNumber, StallSize)> where it.size <= 5
type Departure = release(VendorNumber) | vacate(VendorNumber) | restart | power_cut | upgrade
type Departures = List<Departure> where it.size <= 10

test "the pitches agree with a plain model, through releases and restarts" (
  changes: PlanChanges,
  stalls: [StallSize; 7],
  corrections: Corrections,
  departures: Departures,
) {
  with_server(() => {
    code = code_of("shared")
    var sizes = Map<Text, Int>(), entered = Map<Int, Int>()
    for (number, size) in changes {
      set_pitches(["p{number} {size}"])
      if size == 0 { sizes.swap_remove("p{number}") } else { sizes["p{number}"] = size }
    }

    expect ask("PLAN") == list_of(sizes.keys().sorted().map(name => "{name} {sizes[name]}"))
    _ = open_roll_draw("sat")
    for number, stall in stalls {
      enroll("v{number}", 0, code)
      fits = stall <= (sizes.values().max() else 100)
      expect ask("REGISTER sat v{number} {stall} 0 {code}") == if fits { "OK" } else { "ERR size" }
      if fits { entered[number] = stall }
    }

    for (number, stall) in corrections {
      reply = ask("RESIZE sat v{number} {stall} {code}")
      if not entered.has(number) {
        expect reply == "ERR absent"
      } else if stall > (sizes.values().max() else 100) {
        expect reply == "ERR size"
      } else {
        expect reply == "OK"
        entered[number] = stall
      }
    }

    close_draws()
    expect rows_of("ORDER sat").map(words => "{words[1]} {words[2]}").sorted()
      == entered.map((number, stall) => "v{number} {stall}")
    var model = hand_out_in_model(sizes), build = 0
    expect_to_match(model)
    for departure in departures {
      match departure {
        :release(number) | :vacate(number) => {
          (request, releaser) = if departure is :release(_) {
            ("RELEASE sat v{number} {code}", "vendor")
          } else {
            ("VACATE sat v{number} {token}", "organizer")
          }

          expect ask(request) == if entered.has(number) { "OK" } else { "ERR absent" }
          model.take_out("v{number}", releaser)
        }
        :restart => restart(:sigterm)
        :power_cut => restart(:power_loss)
        :upgrade => upgrade(edit build)
      }

      expect_to_match(model)
    }
  })
}

// ## Stopping

test "a close that's being saved as the server is stopped is still logged" {
  with_server(() => {
    commitment = open_draw("sat")
    since = checkpoint()
    set_disk_fault(:slow(2s))
    skip_to(0s)
    wait(1100ms)
    send_sigterm()
    expect since.exit_codes() == [0]

    set_disk_fault(:ok)
    start([])
    key = codec.hex(revealed_key(commitment))
    expect since.was_logged(`closed draw="sat" entries=0`)
    expect since.was_logged("key revealed draw=\"sat\" key=\"{key}\"")
  })
}

test "a shutdown doesn't wait for the rest of a batch, or for all the draws that are due" {
  with_server(() => {
    for number in 0..40 { _ = open_draw("draw-{number}") }
    open_later_draw("sun")
    set_disk_fault(:slow(500ms))
    skip_to(0s)
    batch = List.filled_by(200, number => "REGISTER sun v{number} 3 0\n").join("")
    _ = write_bytes("vendors", batch, 10ms)
    since = checkpoint()
    send_sigterm()
    expect since.exit_codes() == [0]
    expect checkpoint().at - since.at < 10_000
  })
}

type SyncSeconds = Int where 1 <= it <= 8
type HalfSeconds = Int where 0 <= it <= 12
type BatchSize = Int where 0 <= it <= 12

test "whenever the server is stopped, its log has each saved change once, and no other" (
  sync_time: SyncSeconds,
  stop_after: HalfSeconds,
  vendors: BatchSize,
  opens_another: Bool,
) {
  with_server(() => {
    since = checkpoint()
    for name in ["fri", "sat"] { _ = open_draw(name) }
    open_later_draw("sun")
    skip_to(2s)

    set_disk_fault(:slow(1s * sync_time), optional: true)
    batch = List.filled_by(vendors, number => "REGISTER sun v{number} 3 0\n").join("")
    _ = write_bytes("vendors", batch, 10ms)
    if opens_another {
      _ = write_bytes("organizer", "OPEN mon {next_week} {token}\n", 10ms)
    }

    wait(500ms * stop_after)
    send_sigterm()
    set_disk_fault(:ok)
    start([])
    wait(5s)

    rows = rows_in(ask("ENTRIES sun", from: "auditor"))
    expect rows == List.filled_by(rows.size, number => "v{number} 3 0")
    expect times_logged(since, "registered") == rows.size
    for name in ["fri", "sat"] {
      key = value_of(ask("KEY {name}", from: "auditor"))
      expect times_logged(since, "closed draw=\"{name}\"") == 1
      expect times_logged(since, "key revealed draw=\"{name}\" key=\"{key}\"") == 1
    }

    is_open = ask("STATUS mon", from: "auditor") != "ERR missing"
    expect times_logged(since, `opened draw="mon"`) == if is_open { 1 } else { 0 }
  })
}

// ## Upgrading

test "a stop that can't save the data for another build says so, and doesn't exit with 0" {
  with_server(() => {
    _ = open_draw("sat")
    expect ask("REGISTER sat ann 3 12") == "OK"
    since = checkpoint()
    set_disk_fault(each(:full, :error))
    send_sigterm()
    expect since.exit_codes() == [1]
    expect since.was_logged("the data isn't ready for another build")

    // This is the way out that the message gives.
    set_disk_fault(:ok)
    start([])
    send_sigterm()
    expect since.exit_codes() == [1, 0]
    start_build(1, [])
    reconnect()
    expect ask("ENTRIES sat") == "OK 1 / ann 3 12"
  })
}

fn everything_shown() -> List<Text> {
  verbs = ["STATUS", "ENTRIES", "KEY", "ORDER", "PITCHES", "WAITING", "RELEASES"]
  [ask("PLAN")] + ["sat", "sun"].flat_map(name => verbs.map(verb => ask("{verb} {name}")))
}

test "whatever fails during a stop, an exit code of 0 means that another build has everything" {
  with_server(() => {
    close_with_seven_vendors()
    expect ask("VACATE sat gus {token}") == "OK"
    _ = value_of(ask("OPEN sun {next_week} {token} roll"))
    expect ask("REGISTER sun hal 3 5 {code_of("hal")}") == "OK"
    shown = everything_shown()

    since = checkpoint()
    under_faults(() => send_sigterm())
    if since.exit_codes().last() == 0 { start_build(1, []) } else { start([]) }
    reconnect()
    expect everything_shown() == shown
    expect ask("RESIZE sun hal 4 {code_of("hal")}") == "OK"
  })
}

test "a stop waits for a slow disk, and isn't put off by one that was full before" {
  with_server(() => {
    _ = open_draw("sat")
    expect ask("REGISTER sat ann 3 12", from: "ann") == "OK"
    set_disk_fault(:full)
    expect ask("REGISTER sat bo 6 0", from: "bo") == "ERR down"
    set_disk_fault(each(:ok, :slow(3s)))
    since = checkpoint()
    send_sigterm()
    expect since.exit_codes() == [0]

    set_disk_fault(:ok)
    start_build(1, [])
    expect ask("ENTRIES sat") == "OK 1 / ann 3 12"
  })
}

test "a stop that's still waiting for the disk when it's killed hasn't exited with 0" {
  with_server(() => {
    _ = open_draw("sat")
    set_disk_fault(:slow(25s))
    since = checkpoint()
    send_sigterm()  // This kills the server after 30 seconds.
    expect since.exit_codes().is_empty()
  })
}

// A build that saved the market whole left this log at a SIGTERM, beside an empty one.
const whole_log = "0a0a0a0a0a0a0a0a0a0a0a0a0a0a0a0a0a0a0a0a0a0a0a0a0a0a0a0a0a0a0a0a"
  + "0a0a0a0a0a0a0a0a0a0a0a0a0a0a33343931313731393631202332203437300a0a32313832363037323338203020"
  + "53837107e12bd970644373617487b305bb63d9702e8779a0abed74f6823411646d61016200c0e353a202501dba42"
  + "83d85ddbc4fcfa43616e6e0c0362141f6efa97133349ce2083d85ddbc4fcfa42626f000362091fd2bbb4a440d0d0"
  + "3c812c67a102df30fcfa42703106c0e12b50b6173a0122ebebd47ae4a0eb5aea5a306443616e6e83d85ddbc4fcfa"
  + "43616e6e0c0342626f83d85ddbc4fcfa42626f00031e80cc88fbbb7d64064373756e87b305bb63d9702e8779a0ab"
  + "ed74f6823411646d61e060e0812c67a102df30fcfa42703106c0e12b502a6569f5129cbcb0fbbb61bdd62acfa6c5"
  + "6443616e6e83d85ddbc4fcfa43616e6e0c0442626f83d85ddbc4fcfa42626f00031e00487fe52e69068124556443"
  + "616e6e82dbc492e80c5820d683eefe4e55849adc92697067fb4a421a43ecd5cbac9ade9131b380ceb1f5a12c4262"
  + "6f82dbc492e8005820065711fd7b60f48a94cbeb0f23135f7452362ffe77667d62934bd17067dffe4f812c67a102"
  + "df30fcfa427031060a0a323138343231333439362031200a"

const code_in_whole_log = "apple-apple-apple"  // ann's

test "data that an earlier build saved whole still opens, and survives the next upgrade" {
  with_server(() => {
    send_sigterm()
    scenarios.write_file("data/state_machine.0", "\n{"-".repeat(62)}\n")
    scenarios.write_file("data/state_machine.1", codec.from_hex(whole_log) else panic("it's hex"))
    start_build(1, [])
    if each(false, true) { start_build(2, []) }

    expect everything_shown() == [
      "OK 1 / p1 6",
      "OK closed 2df00adf5b9040330b90dd1486a4638f6939439a5d8738d12973a75ebca77c13"
        + " 2027-01-07T17:15:14.000Z 2 roll",
      "OK 2 / ann 3 12 / bo 3 0",
      "OK b6173a0122ebebd47ae4a0eb5aea5a30",
      "OK 2 / 1 ann 3 12 371298788812328008302 / 2 bo 3 0 170402928076877249490",
      "OK 1 / p1 6 bo",
      "OK 0",
      "OK 1 / ann vendor",
      "OK open 3190c24683349aa68e3e974c9653a56c6e1a9d2f112445f4257d0c84fb2b9d62"
        + " 2027-03-08T10:00:00.000Z 2 roll",
      "OK 2 / ann 4 12 / bo 3 0",
      "ERR early",
      "ERR early",
      "OK 1 / p1 6",
      "ERR early",
      "ERR early",
    ]
    expect ask("RESULT sat ann") == "OK 1 out" and ask("RESULT sat bo") == "OK 2 pitch p1"
    expect ask("RESIZE sun ann 5 {code_in_whole_log}") == "OK"
  })
}

// ## Against a plain model

type Day = sat | sun
type Vendor = ann | bo | cy
type Seniority = Int where 0 <= it <= 1
type Frontage = Int where 3 <= it <= 4

// A code is known by the word that it's made from.
type CodeWord = first | second

type Action =
  | open(Day, is_for_roll: Bool)
  | enroll(Vendor, Seniority, CodeWord)
  | register(Day, Vendor, Seniority, CodeWord?)
  | resize(Day, Vendor, Frontage, CodeWord)
  | an_hour_on
  | an_hour_back
  | restart
  | power_cut
  | upgrade

type Actions = List<Action> where it.size <= 12

data ModelDraw {
  commitment: Text,
  is_for_roll: Bool,
  is_closed: Bool = false,
  rows: List<Text> = [],
}

type ModelRoll = Map<Vendor, (Seniority, CodeWord)>

// The hour that each draw closes at.
fn closing_hour(day: Day) -> Int {
  if day == :sat { 10 } else { 11 }
}

fn closing_time_of(day: Day) -> Text { "2027-03-01T{closing_hour(day)}:00:00.000Z" }

fn roll_word(is_for_roll: Bool) -> Str {
  if is_for_roll { " roll" } else { "" }
}

fn enroll_in_both(edit roll: ModelRoll, vendor: Vendor, years: Seniority, code_word: CodeWord) {
  expect ask("ENROLL {vendor.name} {years} {code_of(code_word.name)} {token}", from: "auditor")
    == "OK"
  roll[vendor] = (years, code_word)
}

fn open_in_both(edit model: Map<Day, ModelDraw>, day: Day, is_for_roll: Bool, hour: Int) {
  reply =
    ask("OPEN {day.name} {closing_time_of(day)} {token}{roll_word(is_for_roll)}", from: "auditor")
  if model.get(day) is some(found) {
    expect reply
      == if found.is_for_roll == is_for_roll { "OK {found.commitment}" } else { "ERR exists" }
  } else if hour >= closing_hour(day) {
    expect reply == "ERR past"
  } else {
    model[day] = ModelDraw { commitment: value_of(reply), is_for_roll }
  }
}

// Returns the reply that the server should give.
fn register_in(
  edit model: Map<Day, ModelDraw>,
  roll: ModelRoll,
  day: Day,
  vendor: Vendor,
  years: Seniority,
  code_word: CodeWord?,
) -> Text {
  row = "{vendor.name} 3 {years}"
  edit found = model.get(day) else return "ERR missing"
  if found.is_closed { return "ERR closed" }
  if found.is_for_roll and (code_word is none or roll.get(vendor)?.1 != code_word) {
    return "ERR unlisted"
  }

  if found.rows.any(other => other == row) { return "OK" }
  if found.rows.any(other => other.starts_with(vendor.name)) { return "ERR taken" }
  if found.is_for_roll and roll[vendor].0 != years { return "ERR years" }
  found.rows.push(row)
  "OK"
}

// Returns the reply that the server should give.
fn resize_in(
  edit model: Map<Day, ModelDraw>,
  roll: ModelRoll,
  day: Day,
  vendor: Vendor,
  size: Frontage,
  code_word: CodeWord,
) -> Text {
  edit found = model.get(day) else return "ERR missing"
  if not found.is_for_roll or roll.get(vendor)?.1 != code_word { return "ERR unlisted" }
  at = found.rows.find_where(row => row.starts_with(vendor.name)) else return "ERR absent"
  [id, _, years] = found.rows[at].words().list() else panic("a row has three words")
  corrected = "{id} {size} {years}"
  if found.is_closed and corrected != found.rows[at] { return "ERR closed" }
  found.rows[at] = corrected
  "OK"
}

fn expect_to_read(day: Day, found: ModelDraw) {
  stage = if found.is_closed { "closed" } else { "open" }
  expect ask("STATUS {day.name}", from: "auditor")
    == "OK {stage} {found.commitment} {closing_time_of(day)} {found.rows.size}"
      + roll_word(found.is_for_roll)

  listing = list_of(found.rows)
  expect ask("ENTRIES {day.name}", from: "auditor") == listing
  if found.is_closed {
    expect ask("ORDER {day.name}", from: "auditor")
      == recompute_order(revealed_key(found.commitment, day.name), listing)
  } else {
    expect ask("KEY {day.name}", from: "auditor") == "ERR early"
    expect ask("ORDER {day.name}", from: "auditor") == "ERR early"
  }
}

test "the server agrees with a plain model, through restarts and changes of the clock" (
  actions: Actions,
  starts_with_roll_draw: Bool,
  starts_with_entry: Bool,
) {
  with_server(() => {
    var model = Map<Day, ModelDraw>(), roll: ModelRoll = Map(), hour = 9, build = 0
    enroll_in_both(edit roll, :ann, 0, :first)
    enroll_in_both(edit roll, :bo, 1, :first)
    open_in_both(edit model, :sat, starts_with_roll_draw, hour)
    first: List<Action> = if starts_with_entry { [:register(:sat, :ann, 0, :first)] } else { [] }
    for action in first + actions {
      match action {
        :open(day, is_for_roll) => open_in_both(edit model, day, is_for_roll, hour)
        :enroll(vendor, years, code_word) => enroll_in_both(edit roll, vendor, years, code_word)
        :register(day, vendor, years, code_word) => {
          code = code_word.map(word => code_of(word.name)) else ""
          expect ask("REGISTER {day.name} {vendor.name} 3 {years} {code}", from: "auditor")
            == register_in(edit model, roll, day, vendor, years, code_word)
        }
        :resize(day, vendor, size, code_word) => {
          expect ask(
            "RESIZE {day.name} {vendor.name} {size} {code_of(code_word.name)}",
            from: "auditor",
          ) == resize_in(edit model, roll, day, vendor, size, code_word)
        }
        :an_hour_on | :an_hour_back => {
          hours = if action == :an_hour_on { 1 } else { -1 }
          hour += hours
          move_clock(1h * hours)
          wait(2s)
        }
        :restart => restart(:sigterm)
        :power_cut => restart(:power_loss)
        :upgrade => upgrade(edit build)
      }

      for day in model.keys() {
        if hour >= closing_hour(day) { model[day].is_closed = true }
        expect_to_read(day, model[day])
      }
    }
  })
}

// ## Connections

test "a line that isn't a command closes the connection, and the lines after it aren't run" {
  with_server(() => {
    expect_hang_up("HELLO\nOPEN sat 2027-03-02T10:00:00Z {token}", "ERR unknown")
    _ = open_draw("sat")
  })
}

test "an id that isn't UTF-8 is a bad argument, and the lines after it are still run" {
  with_server(() => {
    _ = open_draw("sat")
    zoe_in_latin_1 = concat(["REGISTER sat zo", [u8(0xeb)], " 3 1\n"])
    reply = write_bytes("office", concat([zoe_in_latin_1, "REGISTER sat ann 3 12\n"]), 1s)
    expect reply.bytes() == "ERR bad\nOK\n"
    expect not reply.is_closed()
  })
}

test "a line that's too long closes the connection" {
  with_server(() => expect_hang_up("OPEN {"a".repeat(600)}", "ERR too_long"))
}

test "a connection is closed after five minutes of silence, or a line that takes 30 seconds" {
  (sent, limit) = each(("", 5m), ("STATUS s", 30s))
  with_server(() => {
    expect ask("STATUS sat") == "ERR missing"
    expect not write_bytes("visitor", sent, limit - 2s).is_closed()
    expect write_bytes("visitor", "", 4s).is_closed()
  })
}

test "a shutdown doesn't wait for an idle client" {
  with_server(() => {
    _ = open_draw("sat")
    since = checkpoint()
    send_sigterm()
    expect since.exit_codes() == [0]
    expect checkpoint().at - since.at < 1000
  })
}
