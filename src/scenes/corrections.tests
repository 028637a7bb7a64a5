// Tests how a vendor corrects the size of their entry.
import tasks
import server/scenarios { checkpoint, wait }
import ./sample { close_with_seven_vendors, published_draw, years_on_roll }
import ./steps {
  ask, ask_at_once, close_draws, code_ending, code_of, enroll, list_of, on_a_failing_disk,
  open_draw, open_roll_draw, restart, set_pitches, skip_to, start_with_daily_limit, times_logged,
  token, with_server,
}

with scenarios

// Sends a RESIZE for the draw "sat", with the vendor's first code.
fn resize(id: Str, size: Int) -> Text { ask("RESIZE sat {id} {size} {code_of(id)}") }

// Opens the roll draw "sat" with three pitches, and enters ann, bo and cy. That leaves out hal.
fn enter_three_vendors() {
  set_pitches(["p1 6", "p2 3", "p3 4"])
  for id in ["ann", "bo", "cy", "hal"] { enroll(id, years_on_roll[id], code_of(id)) }
  Random.bytes.answer_next(List.filled_by(16, at => u8(at)))
  _ = open_roll_draw("sat")
  for (id, size) in [("ann", 6), ("bo", 6), ("cy", 2)] {
    expect ask("REGISTER sat {id} {size} {years_on_roll[id]} {code_of(id)}") == "OK"
  }
}

test "a vendor corrects their size with their current code, and it decides their pitch" {
  with_server(() => {
    since = checkpoint()
    enter_three_vendors()
    corrected = "OK 3 / ann 3 12 / bo 6 0 / cy 2 12"
    expect resize("ann", 3) == "OK"
    expect ask("ENTRIES sat") == corrected
    expect resize("ann", 3) == "OK"
    expect since.was_logged(`resized draw="sat" id="ann" old_size=6 new_size=3`)
    expect times_logged(since, "resized") == 1

    expect ask("REGISTER sat ann 3 12 {code_of("ann")}") == "OK"
    expect ask("REGISTER sat ann 6 12 {code_of("ann")}") == "ERR taken"
    expect ask("STATUS sat").ends_with(" 3 roll")

    // None of these refusals hangs up.
    for size in [0, 101] { expect resize("ann", size) == "ERR bad" }
    expect ask("RESIZE sat ann 3") == "ERR bad"
    expect ask("RESIZE none ann 3 {code_of("ann")}") == "ERR missing"
    expect ask("RESIZE sat ann 7 {code_of("bo")}") == "ERR unlisted"
    expect resize("zed", 3) == "ERR unlisted"
    expect resize("hal", 7) == "ERR absent"
    expect resize("ann", 7) == "ERR size"
    expect ask("ENTRIES sat") == corrected

    // The entry keeps its years, though the roll's have changed.
    enroll("cy", 13, code_of("new"))
    expect resize("cy", 4) == "ERR unlisted"
    expect ask("RESIZE sat cy 4 {code_of("new")}") == "OK"
    restart(each(:kill, :sigterm))
    expect ask("ENTRIES sat") == "OK 3 / ann 3 12 / bo 6 0 / cy 4 12"

    close_draws()
    expect ask("PITCHES sat") == "OK 3 / p1 6 bo / p2 3 ann / p3 4 cy"
    expect ask("WAITING sat") == "OK 0"
    expect ask("ORDER sat") == list_of([
      "1 bo 6 0 167318588081542902250",
      "2 ann 3 12 87561781762951618078",
      "3 cy 4 12 57980115019499553826",
    ])
    expect not since.was_logged(code_ending)
    expect scenarios.count_files_containing(code_ending) == 0
  })
}

test "only a roll draw takes corrections, and with no pitches any size will do" {
  with_server(() => {
    enroll("ann", 12, code_of("ann"))
    _ = open_draw("sun")
    _ = open_roll_draw("mon")
    for name in ["sun", "mon"] {
      expect ask("REGISTER {name} ann 3 12 {code_of("ann")}") == "OK"
    }

    expect ask("RESIZE sun ann 4 {code_of("ann")}") == "ERR unlisted"
    expect ask("RESIZE mon ann 100 {code_of("ann")}") == "OK"
    expect ask("ENTRIES sun") == "OK 1 / ann 3 12"
    expect ask("ENTRIES mon") == "OK 1 / ann 100 12"
  })
}

test "RESIZE shares the daily limit with REGISTER, unless it's malformed" {
  with_server(() => {
    start_with_daily_limit(3)
    enroll("ann", 12, code_of("ann"))
    _ = open_roll_draw("sat")
    expect ask("REGISTER sat ann 3 12 {code_of("ann")}") == "OK"
    expect resize("ann", 0) == "ERR bad"
    expect ask("RESIZE sat ann 4 {code_of("bo")}") == "ERR unlisted"
    expect resize("ann", 4) == "OK"
    expect resize("ann", 5) == "ERR limit"
    expect ask("RESIZE none ann 5 {code_of("ann")}") == "ERR limit"
    expect ask("ENTRIES sat") == "OK 1 / ann 4 12"
  })
}

test "after the close, no correction changes what was published" {
  with_server(() => {
    close_with_seven_vendors()
    at_the_close = published_draw()
    since = checkpoint()

    // gus would outgrow p10, and bo would wait for pitches that later vendors hold.
    expect resize("gus", 6) == "ERR closed"
    expect resize("bo", 2) == "ERR closed"

    // A request that would change nothing anyway gets the same answer as before the close.
    expect resize("gus", 3) == "OK"
    expect ask("RESIZE sat gus 3 {code_of("bo")}") == "ERR unlisted"
    expect resize("hal", 3) == "ERR absent"
    expect resize("gus", 7) == "ERR size"

    expect published_draw() == at_the_close
    expect ask("PITCHES sat") == "OK 4 / p1 6 flo / p10 3 gus / p2 3 ed / p3 4 ann"
    expect since.log_lines().is_empty()
  })
}

test "when corrections race each other and a new code, the log leads to the size that's shown" {
  with_server(() => {
    enter_three_vendors()
    since = checkpoint()
    requests: List<Text> = [
      "RESIZE sat ann 3 {code_of("ann")}",
      "RESIZE sat ann 3 {code_of("ann")}",
      "ENROLL ann 13 {code_of("new")} {token}",
      "RESIZE sat ann 4 {code_of("new")}",
    ]
    replies = ask_at_once(requests)
    expect replies[2] == "OK" and replies.all(reply => reply == "OK" or reply == "ERR unlisted")

    // The old code stops working before the new one starts, so 3 can't follow 4.
    var sizes: List<Int> = [6]
    if replies[0] == "OK" or replies[1] == "OK" { sizes.push(3) }
    if replies[3] == "OK" { sizes.push(4) }
    expect times_logged(since, "resized") == sizes.size - 1
    for at in 1..sizes.size {
      expect since.was_logged("old_size={sizes[at - 1]} new_size={sizes[at]}")
    }

    expect ask("ENTRIES sat") == "OK 3 / ann {sizes[sizes.size - 1]} 12 / bo 6 0 / cy 2 12"
  })
}

test "a correction that races the close is in the order exactly if it was told OK" {
  with_server(() => {
    enter_three_vendors()
    skip_to(1s)
    replies = simulate(only: [], () => tasks.map_index(3, i => {
      wait([0s, 999ms, 3s][i])
      id = ["ann", "bo", "cy"][i]
      ask("RESIZE sat {id} 1 {code_of(id)}", from: id)
    }))

    order = ask("ORDER sat")
    for i, id in ["ann", "bo", "cy"] {
      expect replies[i] == if order.contains(" {id} 1 ") { "OK" } else { "ERR closed" }
    }

    expect replies[0] == "OK" and replies[2] == "ERR closed"
  })
}

test "whatever fails, a confirmed correction is kept, and no code is given away" {
  with_server(() => {
    enter_three_vendors()
    since = checkpoint()
    reply = on_a_failing_disk(() => ask("RESIZE sat ann 3 {code_of("ann")}", from: "ann"))
    restart(:power_loss)

    listing = ask("ENTRIES sat")
    size = if reply != "OK" and listing.contains("ann 6") { 6 } else { 3 }
    expect listing == "OK 3 / ann {size} 12 / bo 6 0 / cy 2 12"
    expect resize("ann", 3) == "OK"
    expect not reply.contains(code_of("ann")) and not since.was_logged(code_of("ann"))
  })
}
