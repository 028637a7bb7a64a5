// Tests a draw from its opening to its close.
import codec
import tasks
import server/scenarios { checkpoint, move_clock, send_sigterm, set_disk_fault, start, wait }
import ./steps {
  ask, ask_at_once, close_draws, closing_time, expect_hang_up, list_of, on_a_failing_disk,
  open_draw, open_later_draw, recompute_order, restart, revealed_key, skip_to,
  start_with_daily_limit, stop, token, under_faults, value_of, with_server,
}

with scenarios

// ## Opening

test "each draw has a commitment of its own, which is logged" {
  with_server(() => {
    since = checkpoint()
    commitment = open_draw("sat")
    expect commitment.size == 64
    expect since.was_logged(commitment)
    expect open_draw("next-sat") != commitment
    expect not since.was_logged(token)
  })
}

test "opening a draw again changes neither its key nor its closing time" {
  with_server(() => {
    commitment = open_draw("sat")
    restart(:power_loss)
    expect ask("OPEN sat 2027-03-01T11:00:00Z {token}", from: "again") == "ERR exists"
    expect ask("OPEN sat {closing_time} {token}", from: "again") == "OK {commitment}"
  })
}

test "a draw can't close in the past" {
  with_server(() => {
    expect ask("OPEN sat 2027-03-01T08:59:00Z {token}", from: "organizer") == "ERR past"
  })
}

test "organizers who open one draw at once get the same commitment" {
  with_server(() => {
    request = "OPEN sat {closing_time} {token}"
    replies = ask_at_once([request, request])
    expect value_of(replies[0]) == value_of(replies[1])
  })
}

test "a wrong token opens nothing, and closes the connection" {
  with_server(() => {
    expect_hang_up("OPEN sat 2027-03-02T10:00:00Z guess", "ERR denied")
    _ = open_draw("sat")
  })
}

// ## Registering

test "an entry can be sent again but not changed, and is logged once" {
  with_server(() => {
    _ = open_draw("sat")
    since = checkpoint()
    expect ask("REGISTER sat ann 3 12", from: "ann") == "OK"
    expect ask("REGISTER sat ann 3 12", from: "ann") == "OK"
    expect ask("REGISTER sat ann 3 0", from: "bo") == "ERR taken"
    expect ask("REGISTER sat ann 4 12", from: "bo") == "ERR taken"
    expect since.log_lines().count(line => line.contains("registered")) == 1
    expect since.was_logged(`registered draw="sat" id="ann" size=3 years=12`)
  })
}

test "each draw has its own entries and its own window" {
  with_server(() => {
    expect ask("REGISTER sat ann 3 12", from: "ann") == "ERR missing"
    _ = open_draw("sat")
    open_later_draw("next-sat")
    expect ask("REGISTER sat ann 3 12", from: "ann") == "OK"

    move_clock(1h)
    expect ask("REGISTER sat bo 3 0", from: "bo") == "ERR closed"
    expect ask("REGISTER next-sat ann 4 12", from: "ann") == "OK"
  })
}

test "when two vendors want one id at once, only one gets it" {
  with_server(() => {
    _ = open_draw("sat")
    replies = ask_at_once(["REGISTER sat ann 3 0", "REGISTER sat ann 3 1"])

    expect replies.sorted() == ["ERR taken", "OK"]
  })
}

test "an address that has reached its daily limit has to wait, even on a new connection" {
  with_server(() => {
    start_with_daily_limit(2)
    open_later_draw("sat")
    for id in ["ann", "bo"] { expect ask("REGISTER sat {id} 3 0", from: "office") == "OK" }
    expect ask("REGISTER sat cy 3 0", from: "cy") == "ERR limit"
    expect ask("ENTRIES sat", from: "cy") == "OK 2 / ann 3 0 / bo 3 0"

    wait(25h)
    expect ask("REGISTER sat cy 3 0", from: "cy-later") == "OK"
  })
}

test "a refused REGISTER counts toward the limit, a malformed one doesn't, and a restart resets it" {
  with_server(() => {
    start_with_daily_limit(2)
    _ = open_draw("sat")
    expect ask("REGISTER sat ann 0 0", from: "ann") == "ERR bad"
    expect ask("REGISTER sun ann 3 0", from: "ann") == "ERR missing"
    expect ask("REGISTER sat ann 3 0", from: "ann") == "OK"
    expect ask("REGISTER sat bo 3 0", from: "ann") == "ERR limit"

    start_with_daily_limit(2)
    expect ask("REGISTER sat bo 3 0", from: "bo") == "OK"
  })
}

// ## Reading

test "anyone can read a draw's commitment, closing time and entries" {
  with_server(() => {
    expect ask("{each("STATUS", "ENTRIES", "KEY", "ORDER")} sat") == "ERR missing"
    commitment = open_draw("sat")
    expect ask("ENTRIES sat") == "OK 0"

    expect ask("REGISTER sat bo 6 0", from: "bo") == "OK"
    expect ask("REGISTER sat ann 3 12", from: "ann") == "OK"
    expect ask("STATUS sat") == "OK open {commitment} {closing_time} 2"
    expect ask("ENTRIES sat") == "OK 2 / bo 6 0 / ann 3 12"
  })
}

test "the entries are in the same rows after a restart" {
  with_server(() => {
    _ = open_draw("sat")
    rows = List.filled_by(250, number => "v{number * 7 % 250} 3 {number % 30}")
    for row in rows { expect ask("REGISTER sat {row}", from: "vendors") == "OK" }

    restart(each(:sigterm, :power_loss))
    expect ask("REGISTER sat ann 3 12", from: "ann") == "OK"
    expect ask("ENTRIES sat") == list_of(rows + ["ann 3 12"])
  })
}

test "an entry that can't be saved isn't confirmed or listed" {
  with_server(() => {
    _ = open_draw("sat")
    set_disk_fault(:full)
    expect ask("REGISTER sat ann 3 12", from: "ann") == "ERR down"
    expect ask("ENTRIES sat") == "OK 0"
  })
}

// This runs many times, with a crash, a power loss or a disk fault at each write and sync in turn.
test "whatever fails, a confirmed entry is kept, and sending it again doesn't repeat it" {
  with_server(() => {
    commitment = open_draw("sat")
    reply = under_faults(() => ask("REGISTER sat ann 3 12", from: "ann"))

    listing = ask("ENTRIES sat")
    expect listing == "OK 1 / ann 3 12" or (listing == "OK 0" and reply != "OK")

    wait(1m)
    expect ask("REGISTER sat ann 3 12", from: "ann-again") == "OK"
    restart(:power_loss)
    expect ask("STATUS sat") == "OK open {commitment} {closing_time} 1"
  })
}

// ## Closing

test "after the close, anyone can check the key and recompute the order" {
  with_server(() => {
    commitment = open_draw("sat")
    vendors = each(0, 1, 201)
    requests = List.filled_by(vendors, i => "REGISTER sat v{i} {1 + i % 7} {i % 30}")
    if vendors > 0 { _ = ask(requests.join("\n"), from: "vendors") }
    close_draws()

    expect ask("STATUS sat", from: "auditor") == "OK closed {commitment} {closing_time} {vendors}"
    expected = recompute_order(revealed_key(commitment), ask("ENTRIES sat", from: "auditor"))
    expect ask("ORDER sat", from: "auditor") == expected
  })
}

// With random keys, the chance that some bit is the same in all 40 is about 1 in 4 billion.
test "every bit of a key varies from draw to draw, and no two of its bytes go together" {
  with_server(() => {
    commitments = List.filled_by(40, number => open_draw("draw-{number}"))
    close_draws()
    keys = List.filled_by(40, number => revealed_key(commitments[number], "draw-{number}"))

    expect Set.of(keys).size == 40
    for at in 0..16 {
      for bit in 0..8 {
        expect 0 < keys.count(key => ((key[at] >> bit) & 1) == 1) < 40
      }

      for earlier in 0..at { expect keys.any(key => key[earlier] != key[at]) }
    }
  })
}

test "the key and the order are kept back until the close, which is logged unasked" {
  with_server(() => {
    since = checkpoint()
    commitment = open_draw("sat")
    expect ask("REGISTER sat ann 3 12", from: "ann") == "OK"
    skip_to(3s)
    wait(2s)
    expect ask("KEY sat") == "ERR early"
    expect ask("ORDER sat") == "ERR early"
    early_log = since.log_lines().join("\n")

    wait(2s)
    expect since.was_logged(`closed draw="sat" entries=1`)
    key = codec.hex(revealed_key(commitment))
    expect since.was_logged("key revealed draw=\"sat\" key=\"{key}\"")
    expect not early_log.contains(key)
  })
}

// A draw may have been saved though its OPEN failed, so that failure mustn't show the key either.
test "whatever fails as a draw is opened, neither its key nor the token is given away" {
  with_server(() => {
    since = checkpoint()
    request = "OPEN sat {closing_time} {token}"
    reply = on_a_failing_disk(() => ask(request, from: "organizer"))
    commitment = value_of(ask(request, from: "again"))
    if reply.starts_with("OK") { expect reply == "OK {commitment}" }
    told = "{reply}\n{since.output()}\n{since.log_lines().join("\n")}"

    close_draws()
    key = revealed_key(commitment)
    for secret in [codec.hex(key), codec.base64(key), "{key.map(byte => Int(byte))}", token] {
      expect not told.contains(secret)
    }
  })
}

test "closing one draw doesn't reveal another's key" {
  with_server(() => {
    open_later_draw("next-sat")
    commitment = open_draw("sat")
    close_draws()
    _ = revealed_key(commitment)
    expect ask("KEY next-sat") == "ERR early"
  })
}

test "setting the clock back doesn't reopen a draw, even after a restart" {
  with_server(() => {
    commitment = open_draw("sat")
    close_draws()
    _ = revealed_key(commitment)

    stop(each(:sigterm, :power_loss))
    skip_to(30m)
    start([])
    expect ask("REGISTER sat ann 3 12", from: "ann") == "ERR closed"
    expect ask("OPEN sat {closing_time} {token}", from: "ann") == "OK {commitment}"
    expect ask("ORDER sat", from: "ann") == "OK 0"
  })
}

test "draws whose time came while the server was down close when it starts" {
  with_server(() => {
    commitment = open_draw("sat")
    _ = open_draw("sun")
    send_sigterm()
    skip_to(-1h)
    start([])
    expect ask("REGISTER sat ann 3 12", from: "ann") == "ERR closed"
    _ = revealed_key(commitment)
    expect ask("ORDER sun", from: "ann") == "OK 0"
  })
}

test "the key isn't revealed until the close is on disk" {
  with_server(() => {
    commitment = open_draw("sat")
    since = checkpoint()
    set_disk_fault(:full)
    skip_to(0s)
    wait(5s)
    expect ask("KEY sat") == "ERR early"
    expect not since.was_logged("key revealed")

    set_disk_fault(:ok)
    wait(1m)
    _ = revealed_key(commitment)
  })
}

test "vendors who race the close are in the order exactly if they were told OK" {
  with_server(() => {
    _ = open_draw("sat")
    skip_to(1s)
    replies = simulate(only: [], () => tasks.map_index(4, i => {
      wait([0s, 999ms, 1s, 3s][i])
      ask("REGISTER sat v{i} 3 0", from: "vendor-{i}")
    }))

    order = ask("ORDER sat", from: "auditor")
    for i, reply in replies {
      expect reply == if order.contains(" v{i} ") { "OK" } else { "ERR closed" }
    }

    expect replies[0] == "OK" and replies[3] == "ERR closed"
  })
}

test "whatever fails around the close, what was published stands" {
  with_server(() => {
    commitment = open_draw("sat")
    expect ask("REGISTER sat ann 3 12", from: "ann") == "OK"
    skip_to(1s)
    (receipt, published) = under_faults(() => {
      reply = ask("REGISTER sat bo 6 0", from: "bo")
      wait(2s)
      (reply, ask("ORDER sat"))
    })

    wait(1m)
    order = ask("ORDER sat", from: "reader")
    expect order == recompute_order(revealed_key(commitment), ask("ENTRIES sat", from: "reader"))
    expect order.contains(" ann 3 12 ")
    if receipt == "OK" { expect order.contains(" bo 6 0 ") }

    // A crash may have cut the list short.
    if published.starts_with("OK") { expect order.starts_with(published) }
  })
}
