// Tests the roll, and the draws that admit only the vendors on it.
import server/scenarios { checkpoint }
import ./steps {
  ask, ask_at_once, close_draws, closing_time, code_ending, code_of, enroll, expect_hang_up,
  on_a_failing_disk, open_draw, open_roll_draw, recompute_order, restart, revealed_key,
  start_with_daily_limit, token, with_server,
}

with scenarios

// ## Enrolling

test "an enrollment is logged with its id and years, and its code is neither logged nor saved" {
  with_server(() => {
    since = checkpoint()
    enroll("ann", 12, code_of("ann"))
    enroll("ann", 13, code_of("new"))
    expect since.was_logged(`enrolled id="ann" years=12`)
    expect since.was_logged(`enrolled id="ann" years=13`)
    for secret in [code_ending, token] {
      expect not since.was_logged(secret)
      expect scenarios.count_files_containing(secret) == 0
    }
  })
}

test "a wrong token enrolls nobody, and closes the connection" {
  with_server(() => {
    since = checkpoint()
    expect ask("ENROLL cy 1 only-fifteen-15 {token}", from: "stranger") == "ERR bad"
    expect_hang_up("ENROLL cy 1 {code_of("new")} wrong", "ERR denied")
    expect not since.was_logged("enrolled")
  })
}

// ## Roll draws

test "a roll draw admits vendors only with their current code and the roll's years" {
  with_server(() => {
    since = checkpoint()
    enroll("ann", 12, code_of("ann"))
    enroll("bo", 0, code_of("bo"))
    commitment = open_roll_draw("sat")
    expect ask("REGISTER sat ann 3 12 {code_of("ann")}", from: "vendor") == "OK"
    expect ask("STATUS sat", from: "vendor") == "OK open {commitment} {closing_time} 1 roll"

    // None of these refusals hangs up.
    unlisted: List<Text> = [
      "bo 6 0",
      "bo 6 40 {code_of("ann")}",
      "cy 3 0 {code_of("bo")}",
      "ann 3 12",
    ]
    for entry in unlisted {
      expect ask("REGISTER sat {entry}", from: "vendor") == "ERR unlisted"
    }

    expect ask("REGISTER sat bo 6 40 {code_of("bo")}", from: "vendor") == "ERR years"
    expect ask("ENTRIES sat", from: "vendor") == "OK 1 / ann 3 12"

    // Enrolling ann again changes her code, and not her entry.
    enroll("ann", 13, code_of("new"))
    expect ask("REGISTER sat ann 3 12 {code_of("ann")}", from: "vendor") == "ERR unlisted"
    expect ask("REGISTER sat ann 3 12 {code_of("new")}", from: "vendor") == "OK"
    expect ask("REGISTER sat ann 3 13 {code_of("new")}", from: "vendor") == "ERR taken"
    expect ask("ENTRIES sat", from: "vendor") == "OK 1 / ann 3 12"

    // Any other draw ignores the roll.
    expect ask("OPEN sat {closing_time} {token}", from: "organizer") == "ERR exists"
    other_commitment = open_draw("sun")
    expect ask("REGISTER sun ann 3 50", from: "vendor") == "OK"
    expect ask("REGISTER sun cy 3 0 {code_of("bo")}", from: "vendor") == "OK"
    expect ask("STATUS sun", from: "vendor") == "OK open {other_commitment} {closing_time} 2"
    expect ask("ENROLL cy 1 only-fifteen-15 {token}", from: "organizer") == "ERR bad"
    expect ask("ENROLL cy 1 {code_of("new")} wrong", from: "stranger") == "ERR denied"

    restart(each(:kill, :sigterm))
    expect ask("REGISTER sat cy 3 1 {code_of("new")}") == "ERR unlisted"
    expect ask("REGISTER sat bo 6 0 {code_of("bo")}") == "OK"
    close_draws()
    order = recompute_order(revealed_key(commitment), "OK 2 / ann 3 12 / bo 6 0")
    expect ask("ORDER sat") == order
    expect ask("REGISTER sat cy 3 1") == "ERR closed"
    expect ask("STATUS sat") == "OK closed {commitment} {closing_time} 2 roll"

    expect ask("ENROLL bo 50 {code_of("bo")} {token}") == "OK"
    expect ask("ORDER sat") == order
    expect not since.was_logged(code_ending) and not since.output().contains(code_ending)
  })
}

test "a draw can be opened again only with the same admission" {
  with_server(() => {
    commitment = open_roll_draw("sat")
    expect open_roll_draw("sat") == commitment
    _ = open_draw("sun")
    expect ask("OPEN sun {closing_time} {token} roll", from: "organizer") == "ERR exists"
  })
}

test "when a vendor registers as they're enrolled again, their code and years go together" {
  with_server(() => {
    enroll("ann", 12, code_of("ann"))
    _ = open_roll_draw("sat")
    requests: List<Text> = [
      "ENROLL ann 13 {code_of("new")} {token}",
      "REGISTER sat ann 3 12 {code_of("ann")}",
      "REGISTER sat ann 3 13 {code_of("ann")}",
      "REGISTER sat ann 3 12 {code_of("new")}",
    ]
    replies = ask_at_once(requests)

    is_in = replies[1] == "OK"
    expect replies[0] == "OK" and (is_in or replies[1] == "ERR unlisted")
    expect replies[2] != "OK" and (is_in or replies[3] != "OK")
    expect ask("ENTRIES sat") == if is_in { "OK 1 / ann 3 12" } else { "OK 0" }
  })
}

test "whatever fails, a confirmed ENROLL is kept whole, and no code is given away" {
  with_server(() => {
    since = checkpoint()
    enroll("ann", 12, code_of("ann"))
    _ = open_roll_draw("sat")
    (reply, receipt) = on_a_failing_disk(
      () => (
        ask("ENROLL ann 13 {code_of("new")} {token}", from: "organizer"),
        ask("REGISTER sat ann 3 13 {code_of("new")}", from: "ann"),
      )
    )
    restart(:power_loss)

    if receipt == "OK" { expect ask("ENTRIES sat") == "OK 1 / ann 3 13" }

    with_new_code = ask("REGISTER sat ann 3 13 {code_of("new")}")
    with_old_code = ask("REGISTER sat ann 3 12 {code_of("ann")}")
    if with_new_code == "OK" {
      expect with_old_code == "ERR unlisted"
    } else {
      expect reply != "OK" and with_new_code == "ERR unlisted" and with_old_code == "OK"
    }

    told = "{reply}\n{receipt}\n{since.output()}\n{since.log_lines().join("\n")}"
    for secret in [code_ending, token] { expect not told.contains(secret) }
  })
}

test "guesses at a code count toward the daily limit" {
  with_server(() => {
    start_with_daily_limit(2)
    enroll("ann", 12, code_of("ann"))
    _ = open_roll_draw("sat")
    for guess in [code_of("bo"), code_of("new")] {
      expect ask("REGISTER sat ann 3 12 {guess}", from: "stranger") == "ERR unlisted"
    }

    expect ask("REGISTER sat ann 3 12 {each(code_of("ann"), code_of("bo"))}", from: "stranger")
      == "ERR limit"
  })
}
