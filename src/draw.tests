import codec

const closes_at = Moment.epoch() + 1h

const key: Key = [0, 1, 2, 3, 4, 5, 6, 7, 8, 9, 10, 11, 12, 13, 14, 15]

fn new_draw() -> Draw { Draw.new(key, closes_at, :anyone, Plan.new()) }

fn entry_for(id: Name) -> Entry { Entry { id, size: 3, years: 0 } }

// This is from sha256sum.
expect codec.hex(new_draw().commitment())
  == "be45cb2605bf36bebde684841a28f0fd43c69850a3dce5fedba69928ee3a8991"

test "the window ends exactly at the closing time" {
  var sat = new_draw()
  expect sat.register(entry_for("ann"), none, closes_at - 1us)
  expect sat.register(entry_for("bo"), none, closes_at) fails :closed
}

test "a size is final from the closing time, and stays so if the clock is set back" {
  var sat = Draw.new(key, closes_at, :roll, Plan.new())
  expect sat.register(entry_for("ann"), 0, Moment.epoch())
  expect sat.resize("ann", 4, 0, closes_at - 1us) == 3
  expect sat.resize("ann", 5, 0, closes_at) fails :closed

  _ = sat.close(closes_at)
  expect sat.resize("ann", 5, 0, Moment.epoch()) fails :closed
}

test "a full draw refuses a new vendor, and still confirms one who is in" {
  var sat = new_draw()
  for number in 0..10_000 {
    expect sat.register(entry_for("v{number}"), none, Moment.epoch())
  }

  expect sat.register(entry_for("ann"), none, Moment.epoch()) fails :full
  expect not sat.register(entry_for("v0"), none, Moment.epoch())
}

test "a stall that's too large is refused for that, even if the draw is full" {
  var plan = Plan.new()
  expect plan.set("p1", 3)
  var sat = Draw.new(key, closes_at, :anyone, plan)
  for number in 0..10_000 {
    expect sat.register(entry_for("v{number}"), none, Moment.epoch())
  }

  expect sat.register(Entry { id: "ann", size: 4, years: 0 }, none, Moment.epoch()) fails :size
}
