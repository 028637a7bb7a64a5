// Who has which of a draw's pitches. README.md gives the same recipe to anyone who wants to check
// it. A vendor is known here by their row in the order, which is one less than their place.
import bytes { Bytes }
import ./plan { Pitch, Plan }
import ./ranking { Placing }
import ./terms { Meters, Releaser }

// A vendor waits unless they're listed here, so a draw that was saved without this needs nothing.
pub type Allotment {
  pub readonly holders: List<Size?> = [],              // for each pitch, in the plan's order
  pub readonly releases: Map<Size, Releaser> = Map(),  // by row, oldest first
}

pub Allotment is Bytes

pub fn Allotment.empty() -> Allotment { Allotment {} }

pub spec fn Allotment.is_waiting(self, row: Size) -> Bool {
  not @releases.has(row) and every holder in @holders { holder != row }
}

// All who are listed are in the order. A holder fits their pitch, has no other and isn't out.
pub spec fn Allotment.is_valid(self, pitches: [Pitch], order: [Placing]) -> Bool {
  @holders.size == pitches.size
    and (every row, _ in @releases { row < order.size })
    and every at, holder in @holders {
      if holder is some(row) {
        row < order.size
          and not @releases.has(row)
          and order[row].entry.size <= pitches[at].size
          and every earlier in 0..at { @holders[earlier] != row }
      }
    }
}

// Nobody waits while a pitch that fits them is free, or is held by someone placed after them.
pub spec fn Allotment.passes_nobody_over(self, pitches: [Pitch], order: [Placing]) -> Bool {
  @holders.size == pitches.size and every row, placing in order {
    if @is_waiting(row) {
      every at, pitch in pitches {
        pitch.size < placing.entry.size or (@holders[at] is some(holder) and holder < row)
      }
    }
  }
}

// Of the pitches that fitted a holder and were free at their turn, they have the smallest. Between
// equal sizes, they have the first name.
pub spec fn Allotment.wastes_no_space(self, pitches: [Pitch], order: [Placing]) -> Bool {
  @is_valid(pitches, order) and every at, holder in @holders {
    every other, pitch in pitches {
      if holder is some(row) and pitch.size >= order[row].entry.size {
        (@holders[other] is some(earlier) and earlier <= row)
          or is_chosen_before(pitches[at], pitch)
      }
    }
  }
}

spec fn is_chosen_before(one: Pitch, other: Pitch) -> Bool {
  one.size < other.size or (one.size == other.size and one.name < other.name)
}

// Going down the order, each vendor gets the smallest free pitch that fits them, if there is one.
pub fn hand_out(plan: Plan, order: [Placing]) -> Allotment {
  claim result.is_valid(plan.pitches, order) and result.passes_nobody_over(plan.pitches, order)
  claim result.wastes_no_space(plan.pitches, order) and result.releases.is_empty()

  var holders = List.filled<Size?>(plan.pitches.size, none)
  for row, placing in order {
    if smallest_free(plan, holders, placing.entry.size) is some(at) { holders[at] = row }
  }

  Allotment { holders }
}

// Between equal sizes it's the first, since a plan is in order of name.
fn smallest_free(plan: Plan, holders: [Size?], stall: Meters) -> Size? {
  spec pitches = plan.pitches
  proved require holders.size == pitches.size
  claim if result is some(best) {
    best < pitches.size and holders[best] is none and stall <= pitches[best].size
  }

  claim every at, pitch in pitches {
    if holders[at] is none and stall <= pitch.size {
      result is some(best) and (best == at or is_chosen_before(pitches[best], pitch))
    }
  }

  var best: Size? = none
  for at, pitch in plan.pitches {
    invariant if best is some(found) {
      found < at and holders[found] is none and stall <= pitches[found].size
    }

    if holders[at] is not none or pitch.size < stall { continue }
    if best is some(found) and plan.pitches[found].size <= pitch.size { continue }
    best = at
  }

  best
}

// Says of each of an order's first rows whether that vendor is waiting.
pub fn Allotment.who_waits(self, rows: Size) -> List<Bool> {
  claim result.size == rows and every row in 0..rows { result[row] == @is_waiting(row) }

  var is_waiting = List.filled(rows, true)
  for holder in @holders {
    if holder is some(row) and row < rows { is_waiting[row] = false }
  }

  for row, _ in @releases {
    if row < rows { is_waiting[row] = false }
  }

  is_waiting
}

// Nobody comes back into the draw or moves in the list of releases, and a pitch stays with its
// holder until they're out.
pub spec fn Allotment.keeps_promises_of(self, earlier: Allotment) -> Bool {
  earlier.releases.entry_list().is_prefix_of(@releases.entry_list())
    and (every row, _ in earlier.releases { @releases.has(row) })
    and @holders.size == earlier.holders.size
    and every at, holder in earlier.holders {
      if holder is some(row) { @holders[at] == row or @releases.has(row) }
    }
}

// That vendor is now out, and any pitch of theirs has gone to the best-placed waiting vendor who
// fits it. Nobody else has moved.
pub spec fn Allotment.is_after_release(
  self,
  earlier: Allotment,
  pitches: [Pitch],
  order: [Placing],
  row: Size,
  releaser: Releaser,
) -> Bool {
  @releases.entry_list() == earlier.releases.entry_list() + [MapEntry { key: row, value: releaser }]
    and @holders.size == pitches.size
    and earlier.holders.size == pitches.size
    and every at, holder in earlier.holders {
      if holder == row {
        earlier.is_next_in_line(order, pitches[at].size, @holders[at])
      } else {
        @holders[at] == holder
      }
    }
}

// `heir` is the first vendor who waits and fits a pitch of that size, or none if there's nobody.
spec fn Allotment.is_next_in_line(self, order: [Placing], size: Meters, heir: Size?) -> Bool {
  (if heir is some(row) {
    row < order.size and @is_waiting(row) and order[row].entry.size <= size
  })
    and every row, placing in order {
      if @is_waiting(row) and placing.entry.size <= size { heir is some(first) and first <= row }
    }
}

// Takes a vendor out, and passes on their pitch. Returns its position in the plan, if they had one.
pub fn Allotment.release(
  edit self,
  pitches: [Pitch],
  order: [Placing],
  row: Size,
  releaser: Releaser,
) -> Size? {
  proved require row < order.size and not @releases.has(row)
  proved require @is_valid(pitches, order) and @passes_nobody_over(pitches, order)
  claim @is_valid(pitches, order) and @passes_nobody_over(pitches, order)
  claim @is_after_release(old self, pitches, order, row, releaser) and @keeps_promises_of(old self)
  claim result == (old @holders).find(row)
  claim never panics

  @releases[row] = releaser
  at = try @holders.find(row)
  @holders[at] = @next_in_line(order, pitches[at].size)
  at
}

fn Allotment.next_in_line(self, order: [Placing], size: Meters) -> Size? {
  claim @is_next_in_line(order, size, result)

  is_waiting = @who_waits(order.size)
  for row, placing in order {
    if is_waiting[row] and placing.entry.size <= size { return row }
  }

  none
}
