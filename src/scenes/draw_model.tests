// Compares the server's draws with a plain model, which shares no code with it.
import server/scenarios { move_clock, wait }
import ./steps {
  ask, code_of, enroll, list_of, recompute_order, restart, revealed_key, token, upgrade, value_of,
  with_server,
}

with scenarios

type Day = sat | sun
type Vendor = ann | bo | cy
type Seniority = Int where 0 <= it <= 1
type Frontage = Int where 3 <= it <= 4

// A code is known by the word that it's made from.
type CodeWord = first | second

type Action =
  | open(Day, is_for_roll: Bool)
  | enroll(Vendor, Seniority, CodeWord)
  | register(Day, Vendor, Seniority, CodeWord?)
  | resize(Day, Vendor, Frontage, CodeWord)
  | an_hour_on
  | an_hour_back
  | restart
  | power_cut
  | upgrade

type Actions = List<Action> where it.size <= 12

data ModelDraw {
  commitment: Text,
  is_for_roll: Bool,
  is_closed: Bool = false,
  rows: List<Text> = [],
}

type ModelRoll = Map<Vendor, (Seniority, CodeWord)>

// The hour that each draw closes at.
fn closing_hour(day: Day) -> Int {
  if day == :sat { 10 } else { 11 }
}

fn closing_time_of(day: Day) -> Text { "2027-03-01T{closing_hour(day)}:00:00.000Z" }

fn roll_word(is_for_roll: Bool) -> Str {
  if is_for_roll { " roll" } else { "" }
}

fn enroll_in_both(edit roll: ModelRoll, vendor: Vendor, years: Seniority, code_word: CodeWord) {
  expect ask("ENROLL {vendor.name} {years} {code_of(code_word.name)} {token}", from: "auditor")
    == "OK"
  roll[vendor] = (years, code_word)
}

fn open_in_both(edit model: Map<Day, ModelDraw>, day: Day, is_for_roll: Bool, hour: Int) {
  reply =
    ask("OPEN {day.name} {closing_time_of(day)} {token}{roll_word(is_for_roll)}", from: "auditor")
  if model.get(day) is some(found) {
    expect reply
      == if found.is_for_roll == is_for_roll { "OK {found.commitment}" } else { "ERR exists" }
  } else if hour >= closing_hour(day) {
    expect reply == "ERR past"
  } else {
    model[day] = ModelDraw { commitment: value_of(reply), is_for_roll }
  }
}

// Returns the reply that the server should give.
fn register_in(
  edit model: Map<Day, ModelDraw>,
  roll: ModelRoll,
  day: Day,
  vendor: Vendor,
  years: Seniority,
  code_word: CodeWord?,
) -> Text {
  row = "{vendor.name} 3 {years}"
  edit found = model.get(day) else return "ERR missing"
  if found.is_closed { return "ERR closed" }
  if found.is_for_roll and (code_word is none or roll.get(vendor)?.1 != code_word) {
    return "ERR unlisted"
  }

  if found.rows.any(other => other == row) { return "OK" }
  if found.rows.any(other => other.starts_with(vendor.name)) { return "ERR taken" }
  if found.is_for_roll and roll[vendor].0 != years { return "ERR years" }
  found.rows.push(row)
  "OK"
}

// Returns the reply that the server should give.
fn resize_in(
  edit model: Map<Day, ModelDraw>,
  roll: ModelRoll,
  day: Day,
  vendor: Vendor,
  size: Frontage,
  code_word: CodeWord,
) -> Text {
  edit found = model.get(day) else return "ERR missing"
  if not found.is_for_roll or roll.get(vendor)?.1 != code_word { return "ERR unlisted" }
  at = found.rows.find_where(row => row.starts_with(vendor.name)) else return "ERR absent"
  [id, _, years] = found.rows[at].words().list() else panic("a row has three words")
  corrected = "{id} {size} {years}"
  if found.is_closed and corrected != found.rows[at] { return "ERR closed" }
  found.rows[at] = corrected
  "OK"
}

fn expect_to_read(day: Day, found: ModelDraw) {
  stage = if found.is_closed { "closed" } else { "open" }
  expect ask("STATUS {day.name}", from: "auditor")
    == "OK {stage} {found.commitment} {closing_time_of(day)} {found.rows.size}"
      + roll_word(found.is_for_roll)

  listing = list_of(found.rows)
  expect ask("ENTRIES {day.name}", from: "auditor") == listing
  if found.is_closed {
    expect ask("ORDER {day.name}", from: "auditor")
      == recompute_order(revealed_key(found.commitment, day.name), listing)
  } else {
    expect ask("KEY {day.name}", from: "auditor") == "ERR early"
    expect ask("ORDER {day.name}", from: "auditor") == "ERR early"
  }
}

test "the server agrees with a plain model, through restarts and changes of the clock" (
  actions: Actions,
  starts_with_roll_draw: Bool,
  starts_with_entry: Bool,
) {
  with_server(() => {
    var model = Map<Day, ModelDraw>(), roll: ModelRoll = Map(), hour = 9, build = 0
    enroll_in_both(edit roll, :ann, 0, :first)
    enroll_in_both(edit roll, :bo, 1, :first)
    open_in_both(edit model, :sat, starts_with_roll_draw, hour)
    first: List<Action> = if starts_with_entry { [:register(:sat, :ann, 0, :first)] } else { [] }
    for action in first + actions {
      match action {
        :open(day, is_for_roll) => open_in_both(edit model, day, is_for_roll, hour)
        :enroll(vendor, years, code_word) => enroll_in_both(edit roll, vendor, years, code_word)
        :register(day, vendor, years, code_word) => {
          code = code_word.map(word => code_of(word.name)) else ""
          expect ask("REGISTER {day.name} {vendor.name} 3 {years} {code}", from: "auditor")
            == register_in(edit model, roll, day, vendor, years, code_word)
        }
        :resize(day, vendor, size, code_word) => {
          expect ask(
            "RESIZE {day.name} {vendor.name} {size} {code_of(code_word.name)}",
            from: "auditor",
          ) == resize_in(edit model, roll, day, vendor, size, code_word)
        }
        :an_hour_on | :an_hour_back => {
          hours = if action == :an_hour_on { 1 } else { -1 }
          hour += hours
          move_clock(1h * hours)
          wait(2s)
        }
        :restart => restart(:sigterm)
        :power_cut => restart(:power_loss)
        :upgrade => upgrade(edit build)
      }

      for day in model.keys() {
        if hour >= closing_hour(day) { model[day].is_closed = true }
        expect_to_read(day, model[day])
      }
    }
  })
}
