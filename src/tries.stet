// Counts each address's tries toward the daily limit, in a bounded amount of memory.
import lru { Lru }
import rate_limit { Window, WindowLimit }

pub type DailyLimit = Int where 1 <= it <= 1_000_000

// An address that keeps trying all day takes up to 3 KB, so they all take under a tenth of the
// memory.
const memory_per_address = 32 << 10

// Every connection reaches the one table through this port.
pub shared port Tries = TriesByAddress { spend }

pub type TriesByAddress { limit: WindowLimit, windows: Lru<u64, Window> }

pub fn TriesByAddress.new(daily_limit: DailyLimit, memory_limit: Int?) -> TriesByAddress {
  max_addresses = (memory_limit else Int.max_value()) / memory_per_address
  TriesByAddress {
    limit: WindowLimit { n: daily_limit, per: 24h },
    windows: Lru.new(max_entries: max_addresses, max_weight: 0),
  }
}

// Counts a try, or returns false if the address has none left. When there are too many addresses,
// the one whose last try is the oldest is forgotten. If they shared counts instead, a stranger
// could use up every vendor's.
pub fn TriesByAddress.spend(edit self, address: u64, now: MonotonicTime) -> Bool {
  if edit @windows.lookup(address) is some(window) {
    return window.try_take(@limit, now) is :allowed
  }

  var window = Window.new()
  _ = window.try_take(@limit, now)  // A first try is always allowed.
  _ = @windows.put(address, window, weight: 0)
  true
}
