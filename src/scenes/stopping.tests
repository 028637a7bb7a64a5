// Tests what a stop logs and saves, and that the next build has all of it.
import codec
import server/scenarios {
  checkpoint, send_sigterm, set_disk_fault, start, start_build, wait, write_bytes,
}
import ./sample { close_with_seven_vendors, everything_shown }
import ./steps {
  ask, code_of, next_week, open_draw, open_later_draw, reconnect, revealed_key, rows_in, skip_to,
  times_logged, token, under_faults, value_of, with_server,
}

with scenarios

type SyncSeconds = Int where 1 <= it <= 8
type HalfSeconds = Int where 0 <= it <= 12
type BatchSize = Int where 0 <= it <= 12

// ## Stopping

test "a close that's being saved as the server is stopped is still logged" {
  with_server(() => {
    commitment = open_draw("sat")
    since = checkpoint()
    set_disk_fault(:slow(2s))
    skip_to(0s)
    wait(1100ms)
    send_sigterm()
    expect since.exit_codes() == [0]

    set_disk_fault(:ok)
    start([])
    key = codec.hex(revealed_key(commitment))
    expect since.was_logged(`closed draw="sat" entries=0`)
    expect since.was_logged("key revealed draw=\"sat\" key=\"{key}\"")
  })
}

test "a shutdown doesn't wait for the rest of a batch, or for all the draws that are due" {
  with_server(() => {
    for number in 0..40 { _ = open_draw("draw-{number}") }
    open_later_draw("sun")
    set_disk_fault(:slow(500ms))
    skip_to(0s)
    batch = List.filled_by(200, number => "REGISTER sun v{number} 3 0\n").join("")
    _ = write_bytes("vendors", batch, 10ms)
    since = checkpoint()
    send_sigterm()
    expect since.exit_codes() == [0]
    expect checkpoint().at - since.at < 10_000
  })
}

test "whenever the server is stopped, its log has each saved change once, and no other" (
  sync_time: SyncSeconds,
  stop_after: HalfSeconds,
  vendors: BatchSize,
  opens_another: Bool,
) {
  with_server(() => {
    since = checkpoint()
    for name in ["fri", "sat"] { _ = open_draw(name) }
    open_later_draw("sun")
    skip_to(2s)

    set_disk_fault(:slow(1s * sync_time), optional: true)
    batch = List.filled_by(vendors, number => "REGISTER sun v{number} 3 0\n").join("")
    _ = write_bytes("vendors", batch, 10ms)
    if opens_another {
      _ = write_bytes("organizer", "OPEN mon {next_week} {token}\n", 10ms)
    }

    wait(500ms * stop_after)
    send_sigterm()
    set_disk_fault(:ok)
    start([])
    wait(5s)

    rows = rows_in(ask("ENTRIES sun", from: "auditor"))
    expect rows == List.filled_by(rows.size, number => "v{number} 3 0")
    expect times_logged(since, "registered") == rows.size
    for name in ["fri", "sat"] {
      key = value_of(ask("KEY {name}", from: "auditor"))
      expect times_logged(since, "closed draw=\"{name}\"") == 1
      expect times_logged(since, "key revealed draw=\"{name}\" key=\"{key}\"") == 1
    }

    is_open = ask("STATUS mon", from: "auditor") != "ERR missing"
    expect times_logged(since, `opened draw="mon"`) == if is_open { 1 } else { 0 }
  })
}

// ## Upgrading

test "a stop that can't save the data for another build says so, and doesn't exit with 0" {
  with_server(() => {
    _ = open_draw("sat")
    expect ask("REGISTER sat ann 3 12") == "OK"
    since = checkpoint()
    set_disk_fault(each(:full, :error))
    send_sigterm()
    expect since.exit_codes() == [1]
    expect since.was_logged("the data isn't ready for another build")

    // This is the way out that the message gives.
    set_disk_fault(:ok)
    start([])
    send_sigterm()
    expect since.exit_codes() == [1, 0]
    start_build(1, [])
    reconnect()
    expect ask("ENTRIES sat") == "OK 1 / ann 3 12"
  })
}

test "whatever fails during a stop, an exit code of 0 means that another build has everything" {
  with_server(() => {
    close_with_seven_vendors()
    expect ask("VACATE sat gus {token}") == "OK"
    _ = value_of(ask("OPEN sun {next_week} {token} roll"))
    expect ask("REGISTER sun hal 3 5 {code_of("hal")}") == "OK"
    shown = everything_shown()

    since = checkpoint()
    under_faults(() => send_sigterm())
    if since.exit_codes().last() == 0 { start_build(1, []) } else { start([]) }
    reconnect()
    expect everything_shown() == shown
    expect ask("RESIZE sun hal 4 {code_of("hal")}") == "OK"
  })
}

test "a stop waits for a slow disk, and isn't put off by one that was full before" {
  with_server(() => {
    _ = open_draw("sat")
    expect ask("REGISTER sat ann 3 12", from: "ann") == "OK"
    set_disk_fault(:full)
    expect ask("REGISTER sat bo 6 0", from: "bo") == "ERR down"
    set_disk_fault(each(:ok, :slow(3s)))
    since = checkpoint()
    send_sigterm()
    expect since.exit_codes() == [0]

    set_disk_fault(:ok)
    start_build(1, [])
    expect ask("ENTRIES sat") == "OK 1 / ann 3 12"
  })
}

test "a stop that's still waiting for the disk when it's killed hasn't exited with 0" {
  with_server(() => {
    _ = open_draw("sat")
    set_disk_fault(:slow(25s))
    since = checkpoint()
    send_sigterm()  // This kills the server after 30 seconds.
    expect since.exit_codes().is_empty()
  })
}
