import random

const key: Key = [0, 1, 2, 3, 4, 5, 6, 7, 8, 9, 10, 11, 12, 13, 14, 15]

fn vendor(id: Text, years: Years) -> Entry { Entry { id, size: 3, years } }

// The hashes behind these scores are from OpenSSL's SipHash.
test "the highest score comes first, and seniority can overtake a better hash" {
  order = rank(key, [vendor("ann", 0), vendor("bo", 3), vendor("cy", 12)])
  expect order.map(placing => "{placing.entry.id} {placing.score}")
    == ["bo 217514164506005772925", "cy 57980115019499553826", "ann 39800809892250735490"]
}

expect rank(key, []).is_empty()
expect score(0, 100) == 0
expect score(u64.max_value(), 100) == 2_029_141_848_108_050_677_650

// Real hashes almost never tie, so these scores are made up.
test "equal scores go by the bytes of the id, and not by seniority" {
  var tied = [
    vendor("b", 30),
    vendor("a9", 0),
    vendor("a10", 5),
    vendor("a", 1),
    vendor("a-", 2),
  ].map(entry => Placing { entry, score: 7 })
  tied.sort_with((a, b) => goes_before(a, b))
  expect tied.map(placing => "{placing.entry.id}") == ["a", "a-", "a10", "a9", "b"]
}

test "a newcomer beats a vendor of ten years in about a quarter of draws" {
  var rng = random.new(1), wins = 0
  for _ in 0..10_000 {
    var drawn: Key = [0; 16]
    for edit byte in drawn { byte = u8(rng.below(256)) }
    if rank(drawn, [vendor("new", 0), vendor("old", 10)])[0].entry.id == "new" { wins += 1 }
  }

  expect 2_350 <= wins <= 2_650
}
