// What clients can read. A long list is made a page at a time, so that a slow reader holds little
// memory and nobody waits for it.
import codec
import time
import ./draw { Draw }
import ./market { Market }
import ./plan { Plan }
import ./ranking { Placing }
import ./refusal { Refusal }
import ./replies
import ./terms { Name }

const page_size = 200

// A client asks for the plan, or about a draw. The server then asks for `more` until a list ends.
pub type Query = plan | about(draw: Name, topic: Topic) | more(Rows)

pub type Topic = status | key | result(id: Name) | entries | order | pitches | waiting | releases

// The rows of a list that are still to be sent. A draw never loses a row or moves one, so a list
// ends at the size that it had when its first line was sent.
pub data Rows { draw: Name, listing: Listing, start: Size, end: Size }

// Which list it is. Sizes are corrected and pitches change hands, so it carries whatever could
// change, as that was when the first line was made.
pub type Listing =
  | entries(sizes: List<u8>)  // A byte each, so that a slow reader holds 10 KB.
  | order
  | pitches(holders: List<Size?>)
  | waiting(is_waiting: List<Bool>)
  | releases

// Part of a reply. If `next` is set, the reply goes on with those rows.
pub data Page { text: Text, next: Rows? = none }

pub type Answer = page(Page) | refused(Refusal)

pub fn answer(state: Market, query: Query) -> Answer {
  // A query gets its page, unless there's no such draw, it's too soon, or the vendor never entered.
  claim match query {
    :plan => result is :page(page)
      and page.text.bytes == replies.plan_text(state.plan.pitches)
      and page.next is none
    :about(name, topic) => match state.draws.get(name) {
      none => result == :refused(:missing)
      some(found) if replies.is_too_early(found, topic) => result == :refused(:early)
      some(found) if replies.is_absent(found, topic) => result == :refused(:absent)
      some(found) => result is :page(page) and replies.is_first_page(found, name, topic, page)
    }
    :more(rows) => match state.draws.get(rows.draw) {
      none => result == :refused(:missing)
      some(found) if replies.is_too_early_for(found, rows.listing) => result == :refused(:early)
      some(found) => result is :page(page) and replies.is_later_page(found, rows, page)
    }
  }

  :page(page_for(state, query) catch reason { return :refused(reason) })
}

// The page may be a large one: the whole plan, or one of a list that has more pages to come.
pub fn Query.is_long(self) -> Bool {
  match self {
    :plan => true
    :about(_, _) => false
    :more(rows) => rows.end - rows.start > page_size
  }
}

fn page_for(state: Market, query: Query) -> Page {
  match query {
    :plan => page_of_plan(state.plan)
    :about(name, topic) => first_page(state.draw(name), name, topic)
    :more(rows) => later_page(state.draw(rows.draw), rows)
  }
}

// Any row of the plan can change, so it's all one page, of at most 37 KB.
fn page_of_plan(plan: Plan) -> Page {
  claim result.text.bytes == replies.plan_text(plan.pitches) and result.next is none

  var text = "OK {plan.pitches.size}\n"
  for pitch in plan.pitches { text.add("{pitch.name} {pitch.size}\n") }
  Page { text }
}

// A list's first page is just its count, and names all of its rows.
fn first_page(found: Draw, name: Name, topic: Topic) -> Page {
  claim if succeeds { replies.is_first_page(found, name, topic, result) }

  match topic {
    :status => Page { text: status_of(found) }
    :key => Page { text: "OK {codec.hex(found.revealed_key() else fail Refusal.early)}\n" }
    :result(id) => Page { text: result_for(found, id) }
    :entries => {
      sizes = found.entries.map((_, entry) => u8(entry.size))
      begin_list(name, :entries(sizes), found.entries.size)
    }
    :order => begin_list(name, :order, order_of(found).size)
    :pitches => begin_list(name, :pitches(found.allotment.holders), found.plan.pitches.size)
    :waiting => {
      places = order_of(found).size
      is_waiting = found.allotment.who_waits(places)
      prove is_waiting == range_list(0, places).map(row => found.allotment.is_waiting(row))
      begin_list(name, :waiting(is_waiting), places)
    }
    :releases => {
      if not found.is_closed() { fail Refusal.early }
      begin_list(name, :releases, found.allotment.releases.size)
    }
  }
}

// Each row is a line of the reply, except that WAITING skips the vendors who aren't waiting.
fn begin_list(name: Name, take listing: Listing, rows: Size) -> Page {
  lines = if listing is :waiting(is_waiting) { is_waiting.count(waits => waits) } else { rows }
  Page { text: "OK {lines}\n", next: Rows { draw: name, listing, start: 0, end: rows } }
}

fn later_page(found: Draw, rows: Rows) -> Page {
  claim if succeeds { replies.is_later_page(found, rows, result) }

  // A page has `page_size` rows, or all that are left, so a slow reader holds no more than that.
  spec cut = min(rows.start + page_size, rows.end)
  claim if succeeds {
    result.text.bytes == replies.lines(found, rows.listing, rows.start, cut)
      and if cut < rows.end { result.next?.start == cut } else { result.next is none }
  }

  if rows.listing is :order | :waiting(_) | :releases and not found.is_closed() {
    fail Refusal.early
  }

  page_end = min(rows.start + page_size, rows.end)
  proof replies.lines_join(found, rows.listing, rows.start, page_end, rows.end)
  Page {
    text: lines_of(found, rows.listing, rows.start, page_end),
    next: if page_end < rows.end { Rows { ..rows, start: page_end } } else { none },
  }
}

fn lines_of(found: Draw, listing: Listing, start: Size, end: Size) -> Text {
  claim result.bytes == replies.lines(found, listing, start, end)

  order = found.order else []
  match listing {
    :entries(sizes) => join_lines(start, end, at => {
      entry = found.entries.value_at(at)
      "{entry.id} {sizes[at]} {entry.years}\n"
    })
    :order => join_lines(start, end, at => {
      entry = order[at].entry
      "{at + 1} {entry.id} {entry.size} {entry.years} {order[at].score}\n"
    })
    :pitches(holders) => join_lines(start, end, at => {
      pitch = found.plan.pitches[at]
      row = holders[at] else return "{pitch.name} {pitch.size}\n"
      "{pitch.name} {pitch.size} {order[row].entry.id}\n"
    })
    :waiting(is_waiting) => join_lines(start, end, at => {
      if is_waiting[at] { "{at + 1} {order[at].entry.id} {order[at].entry.size}\n" } else { "" }
    })
    :releases => join_lines(start, end, at => {
      releases = found.allotment.releases
      "{order[releases.key_at(at)].entry.id} {releases.value_at(at).name}\n"
    })
  }
}

fn join_lines(start: Size, end: Size, line_at: fn(Int) -> Text) -> Text {
  var text = ""
  for at in start..end { text.add(line_at(at)) }
  text
}

fn status_of(found: Draw) -> Text {
  stage = if found.is_closed() { "closed" } else { "open" }
  commitment = codec.hex(found.commitment())
  suffix = if found.admission == :roll { " roll" } else { "" }
  "OK {stage} {commitment} {time.format(found.closes_at)} {found.entries.size}{suffix}\n"
}

fn order_of(found: Draw) -> [Placing] { found.order else fail Refusal.early }

fn result_for(found: Draw, id: Name) -> Text {
  claim if succeeds {
    result.bytes
      == replies.result_line(found.plan.pitches, found.order else [], found.allotment, id)
  }

  row = found.row_of(id)
  if found.allotment.releases.has(row) { return "OK {row + 1} out\n" }
  if found.allotment.holders.find(row) is some(at) {
    return "OK {row + 1} pitch {found.plan.pitches[at].name}\n"
  }

  "OK {row + 1} waiting {found.allotment.who_waits(row + 1).count(waits => waits)}\n"
}

// Nothing calls this. It shows that no query ends the server, as a panic in `answer` would.
pub fn answer_never_panics(state: Market, query: Query) {
  proved require if query is :more(rows) and state.draws.get(rows.draw) is some(found) {
    replies.has_rows(found, rows)
  }

  claim never panics

  _ = answer(state, query)
}
