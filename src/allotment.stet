// Who has which of a draw's pitches. README.md gives the same recipe to anyone who wants to check
// it. A vendor is known here by their row in the order, which is one less than their place.
import bytes { Bytes }
import ./plan { Pitch, Plan }
import ./ranking { Placing }
import ./terms { Meters }

// A vendor waits unless they're listed here, so a draw that was saved without this needs nothing.
pub type Allotment {
  pub readonly holders: List<Size?> = [],  // for each pitch, in the plan's order
}

pub Allotment is Bytes

pub fn Allotment.empty() -> Allotment { Allotment {} }

pub spec fn Allotment.is_waiting(self, row: Int) -> Bool {
  every holder in @holders { holder != row }
}

// Each holder is in the order, fits their pitch and has no other.
pub spec fn Allotment.is_valid(self, pitches: [Pitch], order: [Placing]) -> Bool {
  @holders.size == pitches.size and every at, holder in @holders {
    if holder is some(row) {
      row < order.size
        and order[row].entry.size <= pitches[at].size
        and every earlier in 0..at { @holders[earlier] != row }
    }
  }
}

// Nobody waits while a pitch that fits them is free, or is held by someone placed after them.
pub spec fn Allotment.passes_nobody_over(self, pitches: [Pitch], order: [Placing]) -> Bool {
  @holders.size == pitches.size and every row, placing in order {
    if @is_waiting(row) {
      every at, pitch in pitches {
        pitch.size < placing.entry.size or (@holders[at] is some(holder) and holder < row)
      }
    }
  }
}

// Of the pitches that fitted a holder and were free at their turn, they have the smallest. Between
// equal sizes, they have the first name.
pub spec fn Allotment.wastes_no_space(self, pitches: [Pitch], order: [Placing]) -> Bool {
  @is_valid(pitches, order) and every at, holder in @holders {
    every other, pitch in pitches {
      if holder is some(row) and pitch.size >= order[row].entry.size {
        (@holders[other] is some(earlier) and earlier <= row)
          or pitches[at].size < pitch.size
          or (pitches[at].size == pitch.size and pitches[at].name < pitch.name)
      }
    }
  }
}

// Going down the order, each vendor gets the smallest free pitch that fits them, if there is one.
pub fn hand_out(plan: Plan, order: [Placing]) -> Allotment {
  claim result.is_valid(plan.pitches, order) and result.passes_nobody_over(plan.pitches, order)
  claim result.wastes_no_space(plan.pitches, order)

  var holders = List.filled<Size?>(plan.pitches.size, none)
  for row, placing in order {
    if smallest_free(plan.pitches, holders, placing.entry.size) is some(at) { holders[at] = row }
  }

  Allotment { holders }
}

// Between equal sizes it's the first, since a plan is in order of name.
fn smallest_free(pitches: [Pitch], holders: [Size?], stall: Meters) -> Size? {
  var best: Size? = none
  for at, pitch in pitches {
    if holders[at] is not none or pitch.size < stall { continue }
    if best is some(found) and pitches[found].size <= pitch.size { continue }
    best = at
  }

  best
}

// Says of each of an order's first rows whether that vendor is waiting.
pub fn Allotment.who_waits(self, rows: Size) -> List<Bool> {
  claim result.size == rows and every row in 0..rows { result[row] == @is_waiting(row) }

  var is_waiting = List.filled(rows, true)
  for holder in @holders {
    if holder is some(row) and row < rows { is_waiting[row] = false }
  }

  is_waiting
}
