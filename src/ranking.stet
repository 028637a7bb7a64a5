// Scores the entries and puts them in order. README.md gives the same recipe to anyone who wants
// to check a draw, so a change here changes the protocol.
import bytes { Bytes }
import siphash
import ./terms { Entry, Key, Years }

// Each year of attendance adds a tenth of a newcomer's weight.
const newcomer_weight = 10

pub data Placing { entry: Entry, score: i128 }

pub Placing is Bytes

// A higher score is better.
pub fn score(hash: u64, years: Years) -> i128 { i128(hash) * (newcomer_weight + years) }

// **Seniority.** More years never give a worse score with the same hash.
pub proof fn seniority_never_hurts(hash: u64, fewer: Years, more: Years) {
  require fewer <= more
  claim score(hash, fewer) <= score(hash, more)
}

pub fn placing_of(key: Key, entry: Entry) -> Placing {
  claim result.entry == entry
  claim result.score == siphash.siphash(key, entry.id.bytes) * (10 + entry.years)

  Placing { entry, score: score(siphash.siphash(key, entry.id.bytes), entry.years) }
}

fn goes_before(a: Placing, b: Placing) -> Bool {
  if a.score == b.score { a.entry.id < b.entry.id } else { a.score > b.score }
}

// Each vendor beats all who come later, by a higher score or by an equal one and an earlier id.
pub spec fn is_in_order(order: [Placing]) -> Bool {
  every later in 0..order.size {
    every earlier in 0..later {
      order[earlier].score > order[later].score
        or (order[earlier].score == order[later].score
          and order[earlier].entry.id < order[later].entry.id)
    }
  }
}

// Returns the entries with their scores, best first.
pub fn rank(key: Key, entries: [Entry]) -> List<Placing> {
  proved require entries.all_distinct(entry => entry.id)
  claim is_permutation(result, entries.map(entry => placing_of(key, entry)))
  claim is_in_order(result)

  var order = entries.map(entry => placing_of(key, entry))
  order.sort_with((a, b) => goes_before(a, b))
  order
}

// **Arrival.** The same key and entries give the same order, whoever registered first.
pub proof fn arrival_is_ignored(key: Key, entries: [Entry], shuffled: [Entry]) {
  require entries.all_distinct(entry => entry.id), shuffled.all_distinct(entry => entry.id)
  require is_permutation(shuffled, entries)
  claim rank(key, shuffled) == rank(key, entries)
}
