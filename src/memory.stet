// When a change is refused for memory. There are two checks, and both end in `ERR down`.
//
// - `check_room` is the rule that README.md gives. It counts each draw at what it will need once it
//   has closed, so that whoever is told OK has room for their place.
// - The engine has a check of its own, which goes by the memory that's in use now. That would let
//   in more entries than can be closed, so it's only a backstop. But it can't be turned off, and
//   unless it's given `is_refused_when_full`, it refuses a close too.
import ./market { Command, Market }
import ./refusal { Refusal }

// The draws get half of the memory, and the listener gives the other half to connections.
pub fn room_for_draws(memory_limit: Int?) -> Int? { memory_limit.map(limit => limit / 2) }

// Closing goes ahead even when memory is short, since the vendors were promised the key.
pub fn is_refused_when_full(command: Command) -> Bool {
  claim if command is :close_next(_) { not result }

  command is not :close_next(_)
}

// Refuses a change once the draws, counted as if they had all closed, need `room` bytes or more.
// If `Market.execute` did this, a restart with less memory would drop entries that got OK.
pub fn check_room(state: Market, command: Command, room: Int?) fails Refusal {
  spec needed = state.draws.values().sum(found => {
    1_000 + 100 * found.plan.pitches.size + 300 * found.entries.size
  })

  claim fails == (command is not :close_next(_) and room is some(limit) and needed >= limit)
  claim if fails { fails :down }

  if room is some(limit) and state.footprint >= limit and is_refused_when_full(command) {
    fail Refusal.down
  }
}
