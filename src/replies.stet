// The reply to each query as README.md gives it, for the claims. None of this is built.
import codec
import time
import ./draw { Draw }
import ./plan { Pitch }
import ./queries { Page, Topic }
import ./ranking { Placing }
import ./terms { Entry }

pub spec fn plan_text(pitches: [Pitch]) -> [u8] {
  "OK {pitches.size}\n".bytes + pitches.flat_map(pitch => "{pitch.name} {pitch.size}\n".bytes)
}

pub spec fn is_too_early(found: Draw, topic: Topic) -> Bool {
  found.order is none and topic is :key | :order | :more_order(_)
}

// This page and those that follow it make up the whole reply, with each row once and in order.
pub spec fn is_page_about(found: Draw, topic: Topic, page: Page) -> Bool {
  page.text.bytes + text_from(found, page.next) == text_from(found, topic)
    and can_follow(found, topic, page.next)
}

// All that has to be sent from this topic on, however many pages that takes.
pub spec fn text_from(found: Draw, topic: Topic?) -> [u8] {
  entries = found.entries.values()
  order = found.order else []
  match topic {
    none => []
    some(:status) => {
      stage = if found.order is none { "open" } else { "closed" }
      commitment = codec.hex(found.commitment())
      closes_at = time.format(found.closes_at)
      match found.admission {
        :anyone => "OK {stage} {commitment} {closes_at} {entries.size}\n".bytes
        :roll => "OK {stage} {commitment} {closes_at} {entries.size} roll\n".bytes
      }
    }
    some(:key) => if found.revealed_key() is some(key) { "OK {codec.hex(key)}\n".bytes } else { [] }
    some(:entries) => "OK {entries.size}\n".bytes + entry_lines(entries, 0, entries.size)
    some(:more_entries(rows)) => entry_lines(entries, rows.start, rows.end)
    some(:order) => "OK {order.size}\n".bytes + order_lines(order, 0, order.size)
    some(:more_order(rows)) => order_lines(order, rows.start, rows.end)
  }
}

pub spec fn entry_lines(entries: [Entry], start: Int, end: Int) -> [u8] {
  range_list(start, end).flat_map(at => entry_line(entries, at))
}

spec fn entry_line(entries: [Entry], at: Int) -> [u8] {
  entry = entries.get(at) else return []
  "{entry.id} {entry.size} {entry.years}\n".bytes
}

pub spec fn order_lines(order: [Placing], start: Int, end: Int) -> [u8] {
  range_list(start, end).flat_map(at => order_line(order, at))
}

spec fn order_line(order: [Placing], at: Int) -> [u8] {
  placing = order.get(at) else return []
  entry = placing.entry
  "{at + 1} {entry.id} {entry.size} {entry.years} {placing.score}\n".bytes
}

// The draw has each row that the topic asks for.
pub spec fn has_rows_for(found: Draw, topic: Topic) -> Bool {
  match topic {
    :more_entries(rows) => rows.start <= rows.end <= found.entries.size
    :more_order(rows) => found.order is some(order) and rows.start <= rows.end <= order.size
    :status | :key | :entries | :order => true
  }
}

// A list's first line is followed by all of its rows, and a page by fewer rows than were left.
pub spec fn can_follow(found: Draw, topic: Topic, next: Topic?) -> Bool {
  match (topic, next) {
    (_, none) => true
    (:entries, some(:more_entries(rest))) => rest.start == 0 and rest.end == found.entries.size
    (:order, some(:more_order(rest))) => rest.start == 0 and rest.end == found.order?.size
    (:more_entries(rows), some(:more_entries(rest)))
      | (:more_order(rows), some(:more_order(rest))) =>
        rows.start < rest.start < rest.end and rest.end == rows.end
    else => false
  }
}

// **Paging.** Whatever commands run between two pages, the rest of the list stays as it was.
pub proof fn rest_of_a_list_stands(earlier: Draw, later: Draw, topic: Topic, next: Topic) {
  require has_rows_for(earlier, topic), can_follow(earlier, topic, next)
  require later.keeps_promises_of(earlier)
  claim has_rows_for(later, next) and text_from(later, next) == text_from(earlier, next)
}

pub proof fn entry_lines_join(entries: [Entry], start: Int, cut: Int, end: Int) {
  claim if start <= cut <= end {
    entry_lines(entries, start, cut) + entry_lines(entries, cut, end)
      == entry_lines(entries, start, end)
  }
}

pub proof fn order_lines_join(order: [Placing], start: Int, cut: Int, end: Int) {
  claim if start <= cut <= end {
    order_lines(order, start, cut) + order_lines(order, cut, end) == order_lines(order, start, end)
  }
}
