// Tests what a stop logs and saves, and that the next build has all of it.
import codec
import server/scenarios {
  checkpoint, send_sigterm, set_disk_fault, start, start_build, wait, write_bytes,
}
import ./sample { close_with_seven_vendors }
import ./steps {
  ask, code_of, next_week, open_draw, open_later_draw, reconnect, revealed_key, rows_in, skip_to,
  times_logged, token, under_faults, value_of, with_server,
}

with scenarios

type SyncSeconds = Int where 1 <= it <= 8
type HalfSeconds = Int where 0 <= it <= 12
type BatchSize = Int where 0 <= it <= 12

fn everything_shown() -> List<Text> {
  verbs = ["STATUS", "ENTRIES", "KEY", "ORDER", "PITCHES", "WAITING", "RELEASES"]
  [ask("PLAN")] + ["sat", "sun"].flat_map(name => verbs.map(verb => ask("{verb} {name}")))
}

// A build that saved the market whole left this log at a SIGTERM, beside an empty one.
const whole_log = "0a0a0a0a0a0a0a0a0a0a0a0a0a0a0a0a0a0a0a0a0a0a0a0a0a0a0a0a0a0a0a0a"
  + "0a0a0a0a0a0a0a0a0a0a0a0a0a0a33343931313731393631202332203437300a0a32313832363037323338203020"
  + "53837107e12bd970644373617487b305bb63d9702e8779a0abed74f6823411646d61016200c0e353a202501dba42"
  + "83d85ddbc4fcfa43616e6e0c0362141f6efa97133349ce2083d85ddbc4fcfa42626f000362091fd2bbb4a440d0d0"
  + "3c812c67a102df30fcfa42703106c0e12b50b6173a0122ebebd47ae4a0eb5aea5a306443616e6e83d85ddbc4fcfa"
  + "43616e6e0c0342626f83d85ddbc4fcfa42626f00031e80cc88fbbb7d64064373756e87b305bb63d9702e8779a0ab"
  + "ed74f6823411646d61e060e0812c67a102df30fcfa42703106c0e12b502a6569f5129cbcb0fbbb61bdd62acfa6c5"
  + "6443616e6e83d85ddbc4fcfa43616e6e0c0442626f83d85ddbc4fcfa42626f00031e00487fe52e69068124556443"
  + "616e6e82dbc492e80c5820d683eefe4e55849adc92697067fb4a421a43ecd5cbac9ade9131b380ceb1f5a12c4262"
  + "6f82dbc492e8005820065711fd7b60f48a94cbeb0f23135f7452362ffe77667d62934bd17067dffe4f812c67a102"
  + "df30fcfa427031060a0a323138343231333439362031200a"

const code_in_whole_log = "apple-apple-apple"  // ann's

// ## Stopping

test "a close that's being saved as the server is stopped is still logged" {
  with_server(() => {
    commitment = open_draw("sat")
    since = checkpoint()
    set_disk_fault(:slow(2s))
    skip_to(0s)
    wait(1100ms)
    send_sigterm()
    expect since.exit_codes() == [0]

    set_disk_fault(:ok)
    start([])
    key = codec.hex(revealed_key(commitment))
    expect since.was_logged(`closed draw="sat" entries=0`)
    expect since.was_logged("key revealed draw=\"sat\" key=\"{key}\"")
  })
}

test "a shutdown doesn't wait for the rest of a batch, or for all the draws that are due" {
  with_server(() => {
    for number in 0..40 { _ = open_draw("draw-{number}") }
    open_later_draw("sun")
    set_disk_fault(:slow(500ms))
    skip_to(0s)
    batch = List.filled_by(200, number => "REGISTER sun v{number} 3 0\n").join("")
    _ = write_bytes("vendors", batch, 10ms)
    since = checkpoint()
    send_sigterm()
    expect since.exit_codes() == [0]
    expect checkpoint().at - since.at < 10_000
  })
}

test "whenever the server is stopped, its log has each saved change once, and no other" (
  sync_time: SyncSeconds,
  stop_after: HalfSeconds,
  vendors: BatchSize,
  opens_another: Bool,
) {
  with_server(() => {
    since = checkpoint()
    for name in ["fri", "sat"] { _ = open_draw(name) }
    open_later_draw("sun")
    skip_to(2s)

    set_disk_fault(:slow(1s * sync_time), optional: true)
    batch = List.filled_by(vendors, number => "REGISTER sun v{number} 3 0\n").join("")
    _ = write_bytes("vendors", batch, 10ms)
    if opens_another {
      _ = write_bytes("organizer", "OPEN mon {next_week} {token}\n", 10ms)
    }

    wait(500ms * stop_after)
    send_sigterm()
    set_disk_fault(:ok)
    start([])
    wait(5s)

    rows = rows_in(ask("ENTRIES sun", from: "auditor"))
    expect rows == List.filled_by(rows.size, number => "v{number} 3 0")
    expect times_logged(since, "registered") == rows.size
    for name in ["fri", "sat"] {
      key = value_of(ask("KEY {name}", from: "auditor"))
      expect times_logged(since, "closed draw=\"{name}\"") == 1
      expect times_logged(since, "key revealed draw=\"{name}\" key=\"{key}\"") == 1
    }

    is_open = ask("STATUS mon", from: "auditor") != "ERR missing"
    expect times_logged(since, `opened draw="mon"`) == if is_open { 1 } else { 0 }
  })
}

// ## Upgrading

test "a stop that can't save the data for another build says so, and doesn't exit with 0" {
  with_server(() => {
    _ = open_draw("sat")
    expect ask("REGISTER sat ann 3 12") == "OK"
    since = checkpoint()
    set_disk_fault(each(:full, :error))
    send_sigterm()
    expect since.exit_codes() == [1]
    expect since.was_logged("the data isn't ready for another build")

    // This is the way out that the message gives.
    set_disk_fault(:ok)
    start([])
    send_sigterm()
    expect since.exit_codes() == [1, 0]
    start_build(1, [])
    reconnect()
    expect ask("ENTRIES sat") == "OK 1 / ann 3 12"
  })
}

test "whatever fails during a stop, an exit code of 0 means that another build has everything" {
  with_server(() => {
    close_with_seven_vendors()
    expect ask("VACATE sat gus {token}") == "OK"
    _ = value_of(ask("OPEN sun {next_week} {token} roll"))
    expect ask("REGISTER sun hal 3 5 {code_of("hal")}") == "OK"
    shown = everything_shown()

    since = checkpoint()
    under_faults(() => send_sigterm())
    if since.exit_codes().last() == 0 { start_build(1, []) } else { start([]) }
    reconnect()
    expect everything_shown() == shown
    expect ask("RESIZE sun hal 4 {code_of("hal")}") == "OK"
  })
}

test "a stop waits for a slow disk, and isn't put off by one that was full before" {
  with_server(() => {
    _ = open_draw("sat")
    expect ask("REGISTER sat ann 3 12", from: "ann") == "OK"
    set_disk_fault(:full)
    expect ask("REGISTER sat bo 6 0", from: "bo") == "ERR down"
    set_disk_fault(each(:ok, :slow(3s)))
    since = checkpoint()
    send_sigterm()
    expect since.exit_codes() == [0]

    set_disk_fault(:ok)
    start_build(1, [])
    expect ask("ENTRIES sat") == "OK 1 / ann 3 12"
  })
}

test "a stop that's still waiting for the disk when it's killed hasn't exited with 0" {
  with_server(() => {
    _ = open_draw("sat")
    set_disk_fault(:slow(25s))
    since = checkpoint()
    send_sigterm()  // This kills the server after 30 seconds.
    expect since.exit_codes().is_empty()
  })
}

test "data that an earlier build saved whole still opens, and survives the next upgrade" {
  with_server(() => {
    send_sigterm()
    scenarios.write_file("data/state_machine.0", "\n{"-".repeat(62)}\n")
    scenarios.write_file("data/state_machine.1", codec.from_hex(whole_log) else panic("it's hex"))
    start_build(1, [])
    if each(false, true) { start_build(2, []) }

    expect everything_shown() == [
      "OK 1 / p1 6",
      "OK closed 2df00adf5b9040330b90dd1486a4638f6939439a5d8738d12973a75ebca77c13"
        + " 2027-01-07T17:15:14.000Z 2 roll",
      "OK 2 / ann 3 12 / bo 3 0",
      "OK b6173a0122ebebd47ae4a0eb5aea5a30",
      "OK 2 / 1 ann 3 12 371298788812328008302 / 2 bo 3 0 170402928076877249490",
      "OK 1 / p1 6 bo",
      "OK 0",
      "OK 1 / ann vendor",
      "OK open 3190c24683349aa68e3e974c9653a56c6e1a9d2f112445f4257d0c84fb2b9d62"
        + " 2027-03-08T10:00:00.000Z 2 roll",
      "OK 2 / ann 4 12 / bo 3 0",
      "ERR early",
      "ERR early",
      "OK 1 / p1 6",
      "ERR early",
      "ERR early",
    ]
    expect ask("RESULT sat ann") == "OK 1 out" and ask("RESULT sat bo") == "OK 2 pitch p1"
    expect ask("RESIZE sun ann 5 {code_in_whole_log}") == "OK"
  })
}
