import ./terms { Entry }

const opened_at = Moment.epoch()
const closes_at = opened_at + 1h
const ann = Entry { id: "ann", size: 3, years: 12 }

test "changes are refused once the draws fill their room, and a close never is" {
  var state = Market.new()
  _ = state.execute(:set_pitch("p1", 3))
  _ = state.execute(:open("sat", closes_at, :anyone, [7; 16], opened_at))
  _ = state.execute(:register("sat", ann, none, opened_at))
  _ = state.execute(:register("sat", ann, none, opened_at))
  if each(false, true) { _ = state.execute(:close_next(closes_at)) }

  change = each(Command.register("sat", ann, none, opened_at), Command.set_pitch("p2", 3))
  check_room(state, change, none)
  check_room(state, change, 1_401)
  expect check_room(state, change, 1_400) fails :down
  check_room(state, :close_next(closes_at), 0)
}
