import bytes
import codec

const opened_at = Moment.epoch()
const closes_at = opened_at + 1h
const ann = Entry { id: "ann", size: 3, years: 12 }

fn decode<T: Bytes<bytes.Anywhere> + Owned>(hex: Str) -> T {
  bytes.try_decode<T>(codec.from_hex(hex) else panic("it isn't hex")) else panic("it can't be read")
}

// A build that had no roll wrote the bytes in these two tests.
test "commands that were saved without an admission or a code mean what they did" {
  expect decode<Command>("c49717437361741b00a493d6500707070707070707070707070707070700")
    == :open("sat", closes_at, :anyone, [7; 16], opened_at)
  expect decode<Command>("c3a85c4373617483d85ddbc4fcfa43616e6e0c031b00879303")
    == :register("sat", ann, none, opened_at + 1m)
  expect decode<Command>("c1120e1b00a493d6") == :close_next(closes_at)
}

test "a draw that was saved without an admission is open to anyone" {
  var state = decode<Market>(
    "817107624373617484bb6379a0abed74f6e05007070707070707070707070707070707"
      + "6243616e6e83d85ddbc4fcfa43616e6e0c031b00a493d6"
  )
  expect state.roll.vendors.is_empty()
  expect state.draws["sat"].entries.values() == [ann]

  bo = Entry { id: "bo", size: 6, years: 0 }
  expect state.execute(:register("sat", bo, none, opened_at)) == :registered("sat", bo)
  expect state.execute(:close_next(closes_at)) == :closed("sat", 2, [7; 16])
}
