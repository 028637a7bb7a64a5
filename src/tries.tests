type Address = u64 where it <= 5
type SmallLimit = Int where 1 <= it <= 3

test "an address is held to its own limit, until too many others have tried since it did" (
  addresses: List<Address>,
  daily_limit: SmallLimit,
) {
  now = Clock.monotonic()
  var by_address = TriesByAddress.new(daily_limit, 4 * 32 * 1024)
  var model = List<(Address, Int)>()  // each address and its tries, with the latest last
  for address in addresses {
    earlier = model.first_where(((other, _)) => other == address)?.1 else 0
    expect by_address.spend(address, now) == (earlier < daily_limit)

    model.retain(((other, _)) => other != address)
    model.push((address, earlier + 1))
    if model.size > 4 { _ = model.remove(0) }
  }
}

test "at 32M the last 1,024 addresses are remembered" {
  now = Clock.monotonic()
  others = each(1_023, 1_024)
  var by_address = TriesByAddress.new(1, 32 << 20)
  for address in 0..=others { expect by_address.spend(u64(address), now) }
  expect by_address.spend(0, now) == (others == 1_024)
}

test "a try counts for 24 hours" {
  now = Clock.monotonic()
  var by_address = TriesByAddress.new(2, none)
  expect by_address.spend(7, now) and by_address.spend(7, now + 1h)
  expect not by_address.spend(7, now + 24h - 1s)
  expect by_address.spend(7, now + 24h + 1s)
  expect not by_address.spend(7, now + 24h + 2s)
}
