// What clients can read. A long list is made a page at a time, so that a slow reader holds little
// memory and nobody waits for it.
import codec
import time
import ./draw { Draw }
import ./market { Market }
import ./plan { Pitch, Plan }
import ./ranking { Placing }
import ./refusal { Refusal }
import ./replies
import ./terms { Entry, Name, Releaser }

const page_size = 200

pub type Query = plan | about(draw: Name, topic: Topic)

// Sizes are corrected and pitches change hands. So the rest of ENTRIES, PITCHES or WAITING carries
// the sizes, the holders or who was waiting, as they were when its first line was made.
pub type Topic =
  | status
  | key
  | result(id: Name)
  | entries
  | more_entries(rows: Rows, sizes: List<u8>)  // A byte each, so that a slow reader holds 10 KB.
  | order
  | more_order(Rows)
  | pitches
  | more_pitches(rows: Rows, holders: List<Size?>)
  | waiting
  | more_waiting(rows: Rows, is_waiting: List<Bool>)
  | releases
  | more_releases(Rows)

// The rows of a list that are still to be sent. A draw never loses a row or moves one, so a list
// ends at the size that it had when its first line was sent.
pub data Rows { start: Size, end: Size }

// Part of a reply. If `next` is set, the reply goes on with that topic's page.
pub data Page { text: Text, next: Topic? = none }

pub type Answer = page(Page) | refused(Refusal)

pub fn answer(state: Market, query: Query) -> Answer {
  // A query gets its page, unless there's no such draw, it's too soon, or the vendor never entered.
  claim match query {
    :plan => result is :page(page)
      and page.text.bytes == replies.plan_text(state.plan.pitches)
      and page.next is none
    :about(name, topic) => match state.draws.get(name) {
      none => result == :refused(:missing)
      some(found) if replies.is_too_early(found, topic) => result == :refused(:early)
      some(found) if replies.is_absent(found, topic) => result == :refused(:absent)
      some(found) => result is :page(page) and replies.is_page_about(found, topic, page)
    }
  }

  :about(name, topic) = query else return :page(page_of_plan(state.plan))
  found = state.draws.get(name) else return :refused(:missing)
  :page(page_about(found, topic) catch reason { return :refused(reason) })
}

// Any row of the plan can change, so it's all one page, of at most 37 KB.
fn page_of_plan(plan: Plan) -> Page {
  claim result.text.bytes == replies.plan_text(plan.pitches) and result.next is none

  var text = "OK {plan.pitches.size}\n"
  for pitch in plan.pitches { text.add("{pitch.name} {pitch.size}\n") }
  Page { text }
}

fn page_about(found: Draw, topic: Topic) -> Page {
  claim if succeeds { replies.is_page_about(found, topic, result) }

  count = found.entries.size
  match topic {
    :status => {
      stage = if found.is_closed() { "closed" } else { "open" }
      commitment = codec.hex(found.commitment())
      suffix = if found.admission == :roll { " roll" } else { "" }
      Page { text: "OK {stage} {commitment} {time.format(found.closes_at)} {count}{suffix}\n" }
    }
    :key => Page { text: "OK {codec.hex(found.revealed_key() else fail Refusal.early)}\n" }
    :entries => {
      sizes = found.entries.map((_, entry) => u8(entry.size))
      Page { text: "OK {count}\n", next: :more_entries(Rows { start: 0, end: count }, sizes) }
    }
    :more_entries(rows, sizes) => {
      proof replies.entry_lines_join(
        found.entries.values(),
        sizes,
        rows.start,
        rows.start + page_size,
        rows.end,
      )
      page_of_entries(found.entries, sizes, rows)
    }
    :order => {
      places = order_of(found).size
      Page { text: "OK {places}\n", next: :more_order(Rows { start: 0, end: places }) }
    }
    :more_order(rows) => {
      proof replies.order_lines_join(
        found.order else [],
        rows.start,
        rows.start + page_size,
        rows.end,
      )
      page_of_order(order_of(found), rows)
    }
    :result(id) => Page { text: result_for(found, id) }
    :pitches => {
      rows = Rows { start: 0, end: found.plan.pitches.size }
      Page { text: "OK {rows.end}\n", next: :more_pitches(rows, found.allotment.holders) }
    }
    :more_pitches(rows, holders) => {
      proof replies.pitch_lines_join(
        found.plan.pitches,
        found.order else [],
        holders,
        rows.start,
        rows.start + page_size,
        rows.end,
      )
      page_of_pitches(found.plan.pitches, found.order else [], holders, rows)
    }
    :waiting => {
      rows = Rows { start: 0, end: order_of(found).size }
      is_waiting = found.allotment.who_waits(rows.end)
      prove is_waiting == range_list(0, rows.end).map(row => found.allotment.is_waiting(row))
      Page {
        text: "OK {is_waiting.count(waits => waits)}\n",
        next: :more_waiting(rows, is_waiting),
      }
    }
    :more_waiting(rows, is_waiting) => {
      proof replies.waiting_lines_join(
        found.order else [],
        is_waiting,
        rows.start,
        rows.start + page_size,
        rows.end,
      )
      page_of_waiting(order_of(found), is_waiting, rows)
    }
    :releases => {
      if not found.is_closed() { fail Refusal.early }
      rows = Rows { start: 0, end: found.allotment.releases.size }
      Page { text: "OK {rows.end}\n", next: :more_releases(rows) }
    }
    :more_releases(rows) => {
      proof replies.release_lines_join(
        found.order else [],
        found.allotment.releases.entry_list(),
        rows.start,
        rows.start + page_size,
        rows.end,
      )
      page_of_releases(order_of(found), found.allotment.releases, rows)
    }
  }
}

fn order_of(found: Draw) -> [Placing] { found.order else fail Refusal.early }

fn result_for(found: Draw, id: Name) -> Text {
  claim if succeeds {
    result.bytes
      == replies.result_line(found.plan.pitches, found.order else [], found.allotment, id)
  }

  row = found.row_of(id)
  if found.allotment.releases.has(row) { return "OK {row + 1} out\n" }
  if found.allotment.holders.find(row) is some(at) {
    return "OK {row + 1} pitch {found.plan.pitches[at].name}\n"
  }

  "OK {row + 1} waiting {found.allotment.who_waits(row + 1).count(waits => waits)}\n"
}

fn page_of_entries(entries: Map<Name, Entry>, sizes: [u8], rows: Rows) -> Page {
  spec cut = min(rows.start + page_size, rows.end)
  claim result.text.bytes == replies.entry_lines(entries.values(), sizes, rows.start, cut)
  claim if cut < rows.end {
    result.next is some(:more_entries(left, same))
      and left == Rows { start: cut, end: rows.end }
      and same == sizes
  } else {
    result.next is none
  }

  (text, rest) = next_lines(rows, at => {
    entry = entries.value_at(at)
    "{entry.id} {sizes[at]} {entry.years}\n"
  })

  Page { text, next: rest.map(left => Topic.more_entries(left, copy sizes)) }
}

fn page_of_order(order: [Placing], rows: Rows) -> Page {
  spec cut = min(rows.start + page_size, rows.end)
  claim result.text.bytes == replies.order_lines(order, rows.start, cut)
  claim result.next
    == if cut < rows.end { Topic.more_order(Rows { start: cut, end: rows.end }) } else { none }

  (text, rest) = next_lines(rows, at => "{at + 1} {describe(order[at].entry)} {order[at].score}\n")
  Page { text, next: rest.map(left => Topic.more_order(left)) }
}

fn page_of_pitches(pitches: [Pitch], order: [Placing], holders: [Size?], rows: Rows) -> Page {
  spec cut = min(rows.start + page_size, rows.end)
  claim result.text.bytes == replies.pitch_lines(pitches, order, holders, rows.start, cut)
  claim if cut < rows.end {
    result.next is some(:more_pitches(left, same))
      and left == Rows { start: cut, end: rows.end }
      and same == holders
  } else {
    result.next is none
  }

  (text, rest) = next_lines(rows, at => match holders[at] {
    none => "{pitches[at].name} {pitches[at].size}\n"
    some(row) => "{pitches[at].name} {pitches[at].size} {order[row].entry.id}\n"
  })

  Page { text, next: rest.map(left => Topic.more_pitches(left, copy holders)) }
}

fn page_of_waiting(order: [Placing], is_waiting: [Bool], rows: Rows) -> Page {
  spec cut = min(rows.start + page_size, rows.end)
  claim result.text.bytes == replies.waiting_lines(order, is_waiting, rows.start, cut)
  claim if cut < rows.end {
    result.next is some(:more_waiting(left, same))
      and left == Rows { start: cut, end: rows.end }
      and same == is_waiting
  } else {
    result.next is none
  }

  (text, rest) = next_lines(rows, at => {
    if is_waiting[at] { "{at + 1} {order[at].entry.id} {order[at].entry.size}\n" } else { "" }
  })

  Page { text, next: rest.map(left => Topic.more_waiting(left, copy is_waiting)) }
}

fn page_of_releases(order: [Placing], releases: Map<Size, Releaser>, rows: Rows) -> Page {
  spec cut = min(rows.start + page_size, rows.end)
  claim result.text.bytes == replies.release_lines(order, releases.entry_list(), rows.start, cut)
  claim if cut < rows.end {
    result.next == Topic.more_releases(Rows { start: cut, end: rows.end })
  } else {
    result.next is none
  }

  (text, rest) = next_lines(rows, at => {
    "{order[releases.key_at(at)].entry.id} {releases.value_at(at).name}\n"
  })

  Page { text, next: rest.map(left => Topic.more_releases(left)) }
}

// Returns the text for a page of rows, and the rows that are left after it.
fn next_lines(rows: Rows, line_at: fn(Int) -> Text) -> (Text, Rows?) {
  page_end = min(rows.start + page_size, rows.end)
  var text = ""
  for at in rows.start..page_end { text.add(line_at(at)) }
  (text, if page_end < rows.end { Rows { start: page_end, end: rows.end } } else { none })
}

fn describe(entry: Entry) -> Text { "{entry.id} {entry.size} {entry.years}" }

// Nothing calls this. It shows that no query ends the server, as a panic in `answer` would.
pub fn answer_never_panics(state: Market, query: Query) {
  proved require if query is :about(name, topic) and state.draws.get(name) is some(found) {
    replies.has_rows_for(found, topic)
  }

  claim never panics

  _ = answer(state, query)
}
