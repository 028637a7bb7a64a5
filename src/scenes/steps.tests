// The steps that the tests of the whole server are written in. Each of those tests runs the real
// main on a simulated network, disk and clock, and starts just after 09:00 UTC on 2027-03-01.
import codec
import sha256
import siphash
import tasks
import time
import server/scenarios { checkpoint, move_clock, set_disk_fault, start, wait, write_bytes }
import ../main

pub const token = "the-organizers-own-token"
pub const closing_time = "2027-03-01T10:00:00.000Z"
pub const next_week = "2027-03-08T10:00:00Z"

// Every code ends with this, so a test can look for all of them at once.
pub const code_ending = "-0123456789abc"

// A vendor's first code is `code_of` their id, which for bo has the least size of 16 bytes. A code
// that replaces it is `code_of("new")`.
pub fn code_of(word: Str) -> Text { "{word}{code_ending}" }

// ## The server

pub fn with_server(scenario: fn()) {
  scenarios.run(
    main.main,
    settings: ["--listen", "127.0.0.1:8090", "ORGANIZER_TOKEN={token}"],
    scenario,
  )
}

pub fn start_with_daily_limit(limit: Int) {
  start(["--listen", "127.0.0.1:8090", "--daily-limit", "{limit}"])
}

// SIGTERM saves a snapshot, while after the other two the logged commands are run again.
pub type Stop = sigterm | kill | power_loss

pub fn stop(how: Stop) {
  match how {
    :sigterm => scenarios.send_sigterm()
    :kill => scenarios.kill()
    :power_loss => scenarios.power_loss()
  }
}

pub fn restart(how: Stop) {
  stop(how)
  start([])
  reconnect()
}

// Stops the server with SIGTERM, and starts the build that has the next number.
pub fn upgrade(edit build: Int) {
  build += 1
  scenarios.start_build(build, [])
  reconnect()
}

// A stop breaks every connection. This replaces the ones that these steps use.
pub fn reconnect() {
  for name in ["visitor", "organizer", "auditor"] { scenarios.connect_to(name, scenarios.port) }
}

// A simulation may stop the server while its disk is failing. Such a stop has to say so, if it's to
// exit with 1.
pub fn under_faults<R: Owned>(steps: fn() -> R) -> R {
  since = checkpoint()
  outcome = simulate(steps)
  if since.was_logged("the data isn't ready for another build") {
    expect since.exit_codes().all(code => code is 0 | 1)
  }

  outcome
}

// Simulates faults on a disk that works, one that fails and one that's full. Then the disk is
// mended, and the server has a minute to recover.
pub fn on_a_failing_disk<R: Owned>(steps: fn() -> R) -> R {
  set_disk_fault(each(:ok, :error, :full))
  outcome = under_faults(steps)
  set_disk_fault(:ok)
  wait(1m)
  outcome
}

pub fn times_logged(since: scenarios.Checkpoint, text: Str) -> Int {
  since.log_lines().count(line => line.contains(text))
}

// Sets the clock to this long before 10:00.
pub fn skip_to(time_left: Duration) {
  closes_at = time.parse(closing_time) else panic("it's a valid time")
  move_clock(closes_at - time_left - Moment.from_ms(checkpoint().at))
}

// Sets the clock to 10:00, and gives the server time to close the draws that are due.
pub fn close_draws() {
  skip_to(0s)
  wait(2s)
}

// ## Requests and replies

// Sends a request on the named connection, which stays open. Returns the reply with a slash between
// its lines, as in "OK 2 / p1 6 / p2 3", or an empty text if there wasn't one.
pub fn ask(request: Str, from: Str = "visitor") -> Text {
  write_bytes(from, "{request}\n", 10s).bytes().utf8_lossy().trim_end().replace("\n", " / ")
}

// Sends each request on a connection of its own, and tries the orders that they could be run in.
pub fn ask_at_once(requests: [Text]) -> List<Text> {
  simulate(
    only: [],
    () => tasks.map_index(requests.size, i => ask(requests[i], from: "client-{i}")),
  )
}

// A stranger's request has to get just this reply, and the server then has to hang up.
pub fn expect_hang_up(request: Str, expected: Str) {
  reply = write_bytes("stranger", "{request}\n", 1s)
  expect reply.bytes() == "{expected}\n".bytes
  expect reply.is_closed()
  scenarios.close("stranger")
}

// Returns what follows the "OK " of a reply.
pub fn value_of(reply: Str) -> Text {
  reply.strip_prefix("OK ") else panic("the reply was {reply}")
}

// The reply that lists these rows.
pub fn list_of(rows: [Text]) -> Text { "OK {rows.size}" + rows.map(row => " / {row}").join("") }

pub fn rows_in(reply: Str) -> List<Text> {
  reply.split_text(" / ").list()[1..].map(row => copy row)
}

// Asks for a list, and returns the words of each row.
pub fn rows_of(request: Str) -> List<List<Text>> {
  rows_in(ask(request)).map(row => row.words().map(word => copy word))
}

// ## The organizer

pub fn enroll(id: Str, years: Int, code: Str) {
  expect ask("ENROLL {id} {years} {code} {token}", from: "organizer") == "OK"
}

// Sends a PITCH for each name and size, as in "p1 6".
pub fn set_pitches(pitches: [Str]) {
  for pitch in pitches {
    expect ask("PITCH {pitch} {token}", from: "organizer") == "OK"
  }
}

// Opens a draw that closes at 10:00, and returns its commitment.
pub fn open_draw(name: Str) -> Text {
  value_of(ask("OPEN {name} {closing_time} {token}", from: "organizer"))
}

pub fn open_roll_draw(name: Str) -> Text {
  value_of(ask("OPEN {name} {closing_time} {token} roll", from: "organizer"))
}

// Opens a draw that stays open after 10:00.
pub fn open_later_draw(name: Str) {
  _ = value_of(ask("OPEN {name} {next_week} {token}", from: "organizer"))
}

// ## Checking a draw

// Fetches the draw's key, and checks it against the commitment.
pub fn revealed_key(commitment: Str, name: Str = "sat") -> List<u8> {
  key = codec.from_hex(value_of(ask("KEY {name}", from: "auditor")))
    else panic("the key isn't in hex")
  expect codec.hex(sha256.sha256(key)) == commitment
  key
}

// Works out the reply to ORDER by README.md's recipe, from the key and the reply to ENTRIES.
pub fn recompute_order(key_bytes: [u8], listing: Str) -> Text {
  var key: [u8; 16] = [0; 16], rows = List<(i128, Text)>()
  key.copy_from(key_bytes)
  for line in rows_in(listing) {
    [id, _, years] = line.words().list() else panic("a row has three words")
    weight = 10 + (years.to_int() else panic("the years are a number"))
    rows.push((-i128(siphash.siphash(key, id.bytes)) * weight, copy line))
  }

  rows.sort()
  list_of(List.filled_by(rows.size, at => "{at + 1} {rows[at].1} {-rows[at].0}"))
}
