// Tests the plan, and how a draw's pitches are handed out and given up.
import server/scenarios { checkpoint }
import ./sample {
  close_with_seven_vendors, enter_seven_vendors, lay_out_four_pitches, published_draw,
}
import ./steps {
  ask, close_draws, code_ending, code_of, enroll, expect_hang_up, on_a_failing_disk, open_draw,
  open_roll_draw, restart, set_pitches, start_with_daily_limit, times_logged, token, with_server,
}

with scenarios

// ## The plan

test "the organizer adds, changes and removes pitches, and nobody else can" {
  with_server(() => {
    lay_out_four_pitches()
    expect ask("PITCH p6 101 {token}", from: "organizer") == "ERR bad"
    expect_hang_up("PITCH p6 3 wrong", "ERR denied")

    restart(each(:sigterm, :power_loss))
    expect ask("PLAN") == "OK 4 / p1 6 / p10 3 / p2 3 / p3 4"
  })
}

test "each change to the plan is logged, and a PITCH that changes nothing isn't" {
  with_server(() => {
    since = checkpoint()
    set_pitches(["p1 6", "p1 6", "p1 100", "p1 0", "p1 0"])
    expect since.was_logged(`pitch set pitch="p1" size=6`)
    expect since.was_logged(`pitch set pitch="p1" size=100`)
    expect since.was_logged(`pitch removed pitch="p1"`)
    expect times_logged(since, "pitch=") == 3
  })
}

test "a stall has to fit one of the pitches that its draw was opened with" {
  with_server(() => {
    enter_seven_vendors()
    _ = open_draw("sun")
    restart(each(:sigterm, :power_loss))
    expect ask("REGISTER sat hal 7 5 {code_of("hal")}") == "ERR size"
    expect ask("REGISTER sun hal 13 5") == "ERR size"
    expect ask("REGISTER sun hal 12 5") == "OK"
  })
}

// ## Handing out the pitches

test "until the close, a draw shows just its pitches, and nobody can give up" {
  with_server(() => {
    too_early: List<Text> = [
      "WAITING sat",
      "RELEASES sat",
      "RESULT sat hal",
      "RESULT sat ann",
      "RELEASE sat ann {code_of("bo")}",
      "VACATE sat ann {token}",
    ]
    for request in too_early + ["PITCHES sat"] { expect ask(request) == "ERR missing" }

    enter_seven_vendors()
    expect ask("PITCHES sat") == "OK 4 / p1 6 / p10 3 / p2 3 / p3 4"
    for request in too_early { expect ask(request) == "ERR early" }
  })
}

test "at the close, each vendor in turn gets the smallest free pitch that fits, or waits" {
  with_server(() => {
    close_with_seven_vendors()
    expect ask("RESULT sat hal") == "ERR absent"
    expect ask("PITCHES sat") == "OK 4 / p1 6 flo / p10 3 gus / p2 3 ed / p3 4 ann"
    expect ask("WAITING sat") == "OK 3 / 3 bo 6 / 6 di 4 / 7 cy 3"
    expect ask("RESULT sat gus") == "OK 1 pitch p10"
    expect ask("RESULT sat cy") == "OK 7 waiting 3"
    expect ask("RELEASES sat") == "OK 0"
  })
}

// ## Giving up

test "a pitch that's given up goes to the first waiting vendor who fits it, and nobody else moves" {
  with_server(() => {
    since = checkpoint()
    close_with_seven_vendors()
    at_the_close = published_draw()

    // None of these refusals hangs up.
    expect ask("RELEASE sat gus {code_of("ann")}") == "ERR unlisted"
    expect ask("RELEASE sat zed {code_of("zed")}") == "ERR unlisted"
    expect ask("RELEASE sat hal {code_of("hal")}") == "ERR absent"
    expect ask("VACATE sat hal {token}") == "ERR absent"

    // p10 is too small for bo and di.
    expect ask("RELEASE sat gus {code_of("gus")}") == "OK"
    expect ask("RESULT sat gus") == "OK 1 out"
    expect ask("RESULT sat cy") == "OK 7 pitch p10"
    expect ask("VACATE sat gus {token}") == "OK"
    expect ask("RELEASES sat") == "OK 1 / gus vendor"

    // p2 is too small for di, and ann isn't moved to make room.
    expect ask("VACATE sat bo {token}") == "OK"
    expect ask("RESULT sat di") == "OK 6 waiting 1"
    enroll("ed", 7, code_of("new"))
    expect ask("RELEASE sat ed {code_of("ed")}") == "ERR unlisted"
    expect ask("RELEASE sat ed {code_of("new")}") == "OK"
    expect ask("PITCHES sat") == "OK 4 / p1 6 flo / p10 3 cy / p2 3 / p3 4 ann"
    expect ask("WAITING sat") == "OK 1 / 6 di 4"

    restart(each(:kill, :sigterm))
    expect ask("VACATE sat flo {token}") == "OK"
    expect ask("PITCHES sat") == "OK 4 / p1 6 di / p10 3 cy / p2 3 / p3 4 ann"
    expect ask("WAITING sat") == "OK 0"
    expect ask("RELEASES sat") == "OK 4 / gus vendor / bo organizer / ed vendor / flo organizer"
    expect ask("PLAN") == "OK 4 / p10 3 / p2 3 / p3 4 / p9 12"
    expect published_draw() == at_the_close
    for secret in [code_ending, token] {
      expect not since.was_logged(secret)
      expect scenarios.count_files_containing(secret) == 0
    }
  })
}

test "each release is logged once, with what became of the pitch" {
  with_server(() => {
    close_with_seven_vendors()
    since = checkpoint()
    for id in ["gus", "gus", "ed"] { expect ask("RELEASE sat {id} {code_of(id)}") == "OK" }
    expect ask("VACATE sat bo {token}") == "OK"

    expect since.log_lines().size == 5
    expect since.was_logged(`released draw="sat" id="gus" by="vendor"`)
    expect since.was_logged(`pitch passed on draw="sat" pitch="p10" id="cy"`)
    expect since.was_logged(`released draw="sat" id="ed" by="vendor"`)
    expect since.was_logged(`pitch left free draw="sat" pitch="p2"`)
    expect since.was_logged(`released draw="sat" id="bo" by="organizer"`)
  })
}

test "a wrong token takes nobody out, and closes the connection" {
  with_server(() => {
    close_with_seven_vendors()
    expect_hang_up("VACATE {each("sat", "sun")} gus {code_of("gus")}", "ERR denied")
    expect ask("RESULT sat gus") == "OK 1 pitch p10"
  })
}

test "with no pitches everyone waits, and without the roll only the organizer takes them out" {
  with_server(() => {
    enroll("ann", 12, code_of("ann"))
    _ = open_draw("sun")
    expect ask("REGISTER sun ann 100 12") == "OK"
    close_draws()
    expect ask("PITCHES sun") == "OK 0"
    expect ask("RESULT sun ann") == "OK 1 waiting 1"
    expect ask("RELEASE sun ann {code_of("ann")}") == "ERR unlisted"
    expect ask("VACATE sun ann {token}") == "OK"
    expect ask("RESULT sun ann") == "OK 1 out"
  })
}

test "two draws hand out the same pitch, and giving it up in one leaves the other alone" {
  with_server(() => {
    set_pitches(["p1 6"])
    for name in ["sat", "sun"] {
      _ = open_draw(name)
      expect ask("REGISTER {name} ann 3 0") == "OK"
    }

    close_draws()
    for name in ["sat", "sun"] { expect ask("RESULT {name} ann") == "OK 1 pitch p1" }
    expect ask("VACATE sat ann {token}") == "OK"
    expect ask("PITCHES sat") == "OK 1 / p1 6"
    expect ask("PITCHES sun") == "OK 1 / p1 6 ann"
  })
}

test "RELEASE shares the daily limit with REGISTER, and VACATE is outside it" {
  with_server(() => {
    start_with_daily_limit(2)
    enroll("ann", 12, code_of("ann"))
    _ = open_roll_draw("sat")
    expect ask("REGISTER sat ann 3 12 {code_of("ann")}") == "OK"
    close_draws()
    expect ask("VACATE sat bo {token}") == "ERR absent"
    expect ask("RELEASE sat ann short") == "ERR bad"
    expect ask("RELEASE sat ann {code_of("bo")}") == "ERR unlisted"

    expect ask("RELEASE {each("sat", "sun")} ann {code_of("ann")}") == "ERR limit"
    expect ask("REGISTER sat ann 3 12 {code_of("ann")}") == "ERR limit"
    expect ask("RESULT sat ann") == "OK 1 waiting 1"
    expect ask("VACATE sat ann {token}") == "OK"
  })
}

test "whatever fails, a confirmed release is kept whole, and nobody else loses a pitch" {
  with_server(() => {
    close_with_seven_vendors()
    since = checkpoint()
    request = "RELEASE sat gus {code_of("gus")}"
    reply = on_a_failing_disk(() => ask(request, from: "gus"))
    restart(:power_loss)

    holder = if reply != "OK" and ask("RELEASES sat") == "OK 0" { "gus" } else { "cy" }
    expect ask("PITCHES sat") == "OK 4 / p1 6 flo / p10 3 {holder} / p2 3 ed / p3 4 ann"
    expect ask(request) == "OK"
    expect ask("RELEASES sat") == "OK 1 / gus vendor"
    expect not since.was_logged(code_of("gus"))
  })
}
