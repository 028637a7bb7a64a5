import bytes
import codec
import ./queries { Topic }

const opened_at = Moment.epoch()
const closes_at = opened_at + 1h
const ann = Entry { id: "ann", size: 3, years: 12 }

fn decode<T: Bytes<bytes.Anywhere> + Owned>(hex: Str) -> T {
  bytes.try_decode<T>(codec.from_hex(hex) else panic("it isn't hex")) else panic("it can't be read")
}

fn load_whole(hex: Str) -> Market {
  var state = Market.new()
  expect state.restore_whole(codec.from_hex(hex) else panic("it isn't hex"))
  state
}

// A build that had no roll wrote the bytes in these two tests.
test "commands that were saved without an admission or a code mean what they did" {
  expect decode<Command>("c49717437361741b00a493d6500707070707070707070707070707070700")
    == :open("sat", closes_at, :anyone, [7; 16], opened_at)
  expect decode<Command>("c3a85c4373617483d85ddbc4fcfa43616e6e0c031b00879303")
    == :register("sat", ann, none, opened_at + 1m)
  expect decode<Command>("c1120e1b00a493d6") == :close_next(closes_at)
}

test "a draw that was saved without an admission is open to anyone" {
  var state = load_whole(
    "817107624373617484bb6379a0abed74f6e05007070707070707070707070707070707"
      + "6243616e6e83d85ddbc4fcfa43616e6e0c031b00a493d6"
  )
  expect state.roll.vendors.is_empty()
  expect state.draws["sat"].entries.values() == [ann]
  expect state.footprint == 1_300

  bo = Entry { id: "bo", size: 6, years: 0 }
  expect state.execute(:register("sat", bo, none, opened_at)) == :registered("sat", bo)
  expect state.execute(:close_next(closes_at)) == :closed("sat", 2, [7; 16])
}

// The first page of the answer about the draw "sun".
fn reply_about(state: Market, topic: Topic) -> Text {
  :page(page) = queries.answer(state, :about("sun", topic)) else panic("it was refused")
  page.text
}

// A build that had no pitches wrote these. In both, ann is on the roll and has entered "sun".
const saved_open = "827107e12b624373756e85bb632e8779a0abed74f6e0c0d7d95007070707070707070707070707"
  + "0707076243616e6e83d85ddbc4fcfa43616e6e0c18641b00a493d68124556243616e6e82dbc492e80c5820"
  + "0909090909090909090909090909090909090909090909090909090909090909"

const saved_closed = "827107e12b624373756e85bb632e8779a0abed74f6a102501dba4283d85ddbc4fcfa43616e6e"
  + "0c186462041f96d04b0295e89c49c0d7d950070707070707070707070707070707076243616e6e83d85ddbc4fcfa"
  + "43616e6e0c18641b00a493d68124556243616e6e82dbc492e80c5820"
  + "0909090909090909090909090909090909090909090909090909090909090909"

test "a draw that was saved without pitches has none, and its vendors wait" {
  var state = load_whole(each(saved_open, saved_closed))
  expect state.plan.pitches.is_empty()
  _ = state.execute(:set_pitch("p1", 100))
  if not state.draws["sun"].is_closed() { _ = state.execute(:close_next(closes_at)) }

  expect reply_about(state, :pitches) == "OK 0\n"
  expect reply_about(state, :result("ann")) == "OK 1 waiting 1\n"
  expect state.execute(:release("sun", "ann", [9; 32])) fails :unlisted
  expect state.execute(:vacate("sun", "ann")) == :released("sun", "ann", :organizer, none)
  expect reply_about(state, :result("ann")) == "OK 1 out\n"
}

test "a snapshot's rows are small, and bring back the very same market" {
  var state = Market.new()
  _ = state.execute(:set_pitch("p1", 3))
  _ = state.execute(:open("sat", closes_at, :roll, [7; 16], opened_at))
  _ = state.execute(:open("sun", closes_at + 1h, :anyone, [8; 16], opened_at))
  for number in 0..each(0, 1, 2_000) {
    id: Name = "v{number}"
    _ = state.execute(:enroll(id, Enrollment { years: 12, code_hash: [9; 32] }))
    _ = state.execute(:register("sat", Entry { ..ann, id }, [9; 32], opened_at))
  }

  _ = state.execute(:close_next(closes_at))
  var restored = Market.new()
  state.each_row(row => {
    expect bytes.encode(row).size < 5_000
    restored.restore(row)
  })

  expect restored == state
  expect restored.draws.keys() == ["sat", "sun"]
  expect restored.draws["sat"].entries.values() == state.draws["sat"].entries.values()
}
