// The market of README.md's example, for the tests of pitches, corrections and upgrades.
import ./steps { ask, close_draws, code_of, enroll, open_roll_draw, set_pitches }

pub const years_on_roll: Map<Text, Int> = Map.of_pairs([
  ("ann", 12),
  ("bo", 0),
  ("cy", 12),
  ("di", 3),
  ("ed", 7),
  ("flo", 1),
  ("gus", 20),
  ("hal", 5),
])

pub fn lay_out_four_pitches() {
  expect ask("PLAN") == "OK 0"
  set_pitches(["p1 6", "p2 9", "p3 4", "p10 3", "p2 3", "p4 8", "p4 0", "p5 0"])
  expect ask("PLAN") == "OK 4 / p1 6 / p10 3 / p2 3 / p3 4"
}

// Opens the roll draw "sat" with the four pitches, and enters seven vendors. That leaves out hal.
pub fn enter_seven_vendors() {
  lay_out_four_pitches()
  for id, years in years_on_roll { enroll(id, years, code_of(id)) }
  Random.bytes.answer_next(List.filled_by(16, at => u8(at)))
  commitment = open_roll_draw("sat")
  set_pitches(["p1 0", "p9 12"])
  expect open_roll_draw("sat") == commitment

  expect ask("REGISTER sat bo 7 1 {code_of("bo")}") == "ERR years"
  expect ask("REGISTER sat bo 7 0 {code_of("bo")}") == "ERR size"
  for (id, size) in [
    ("ann", 3),
    ("bo", 6),
    ("cy", 3),
    ("di", 4),
    ("ed", 2),
    ("flo", 5),
    ("gus", 3),
  ] {
    expect ask("REGISTER sat {id} {size} {years_on_roll[id]} {code_of(id)}") == "OK"
  }

  expect ask("REGISTER sat bo 7 0 {code_of("bo")}") == "ERR taken"
}

// Closes "sat" with the key of README.md's example, so that the order is gus, flo, bo, ed, ann, di,
// cy.
pub fn close_with_seven_vendors() {
  enter_seven_vendors()
  close_draws()
  expect ask("KEY sat") == "OK 000102030405060708090a0b0c0d0e0f"
}

pub fn published_draw() -> List<Text> {
  ["STATUS", "ENTRIES", "KEY", "ORDER"].map(verb => ask("{verb} sat"))
}

pub fn everything_shown() -> List<Text> {
  verbs = ["STATUS", "ENTRIES", "KEY", "ORDER", "PITCHES", "WAITING", "RELEASES"]
  [ask("PLAN")] + ["sat", "sun"].flat_map(name => verbs.map(verb => ask("{verb} {name}")))
}
