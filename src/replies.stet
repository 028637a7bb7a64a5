// The reply to each query as README.md gives it, for the claims. None of this is built.
import codec
import time
import ./allotment { Allotment }
import ./draw { Draw }
import ./plan { Pitch }
import ./queries { Listing, Page, Rows, Topic }
import ./ranking { Placing }
import ./terms { Entry, Name, Releaser }

pub spec fn plan_text(pitches: [Pitch]) -> [u8] {
  "OK {pitches.size}\n".bytes + pitches.flat_map(pitch => "{pitch.name} {pitch.size}\n".bytes)
}

pub spec fn is_too_early(found: Draw, topic: Topic) -> Bool {
  found.order is none and topic is not :status | :entries | :pitches
}

pub spec fn is_too_early_for(found: Draw, listing: Listing) -> Bool {
  found.order is none and listing is not :entries(_) | :pitches(_)
}

pub spec fn is_absent(found: Draw, topic: Topic) -> Bool {
  topic is :result(id) and every placing in found.order else [] { placing.entry.id != id }
}

// This page and the rows that it names make up the whole reply. Those are all of the list's rows.
pub spec fn is_first_page(found: Draw, name: Name, topic: Topic, page: Page) -> Bool {
  page.text.bytes + text_of(found, page.next) == whole_reply(found, topic)
    and if page.next is some(rows) {
      rows.draw == name and is_whole_list(found, topic, rows) and has_rows(found, rows)
    }
}

// This page and the rows that it names make up `rows`, with each once and in order. It leaves fewer
// rows than there were, so the list comes to an end.
pub spec fn is_later_page(found: Draw, rows: Rows, page: Page) -> Bool {
  page.text.bytes + text_of(found, page.next) == text_of(found, rows)
    and if page.next is some(rest) { is_rest_of(rows, rest) }
}

spec fn is_whole_list(found: Draw, topic: Topic, rows: Rows) -> Bool {
  rows.start == 0 and match (topic, rows.listing) {
    (:entries, :entries(_)) => rows.end == found.entries.size
    (:order, :order) | (:waiting, :waiting(_)) => rows.end == found.order?.size
    (:pitches, :pitches(holders)) =>
      rows.end == found.plan.pitches.size and holders == found.allotment.holders
    (:releases, :releases) => rows.end == found.allotment.releases.size
    else => false
  }
}

spec fn is_rest_of(rows: Rows, rest: Rows) -> Bool {
  rest.draw == rows.draw
    and rest.listing == rows.listing
    and rows.start < rest.start < rest.end
    and rest.end == rows.end
}

// All that has to be sent for this topic, however many pages that takes.
pub spec fn whole_reply(found: Draw, topic: Topic) -> [u8] {
  entries = found.entries.values()
  order = found.order else []
  pitches = found.plan.pitches
  releases = found.allotment.releases.entry_list()
  match topic {
    :status => {
      stage = if found.order is none { "open" } else { "closed" }
      commitment = codec.hex(found.commitment())
      closes_at = time.format(found.closes_at)
      match found.admission {
        :anyone => "OK {stage} {commitment} {closes_at} {entries.size}\n".bytes
        :roll => "OK {stage} {commitment} {closes_at} {entries.size} roll\n".bytes
      }
    }
    :key => if found.revealed_key() is some(key) { "OK {codec.hex(key)}\n".bytes } else { [] }
    :result(id) => result_line(pitches, order, found.allotment, id)
    :entries => "OK {entries.size}\n".bytes
      + lines(found, :entries(entries.map(entry => u8(entry.size))), 0, entries.size)
    :order => "OK {order.size}\n".bytes + lines(found, :order, 0, order.size)
    :pitches =>
      "OK {pitches.size}\n".bytes + lines(found, :pitches(found.allotment.holders), 0, pitches.size)
    :waiting => {
      is_waiting = range_list(0, order.size).map(row => found.allotment.is_waiting(row))
      "OK {is_waiting.count(waits => waits)}\n".bytes
        + lines(found, :waiting(is_waiting), 0, order.size)
    }
    :releases => "OK {releases.size}\n".bytes + lines(found, :releases, 0, releases.size)
  }
}

pub spec fn result_line(pitches: [Pitch], order: [Placing], allotted: Allotment, id: Name) -> [u8] {
  row = order.find_where(placing => placing.entry.id == id) else return []
  if allotted.releases.has(row) { return "OK {row + 1} out\n".bytes }
  if allotted.is_waiting(row) {
    ahead = range_list(0, row).count(other => allotted.is_waiting(other))
    return "OK {row + 1} waiting {ahead + 1}\n".bytes
  }

  at = allotted.holders.find_where(holder => holder == row) else return []
  pitch = pitches.get(at) else return []
  "OK {row + 1} pitch {pitch.name}\n".bytes
}

pub spec fn text_of(found: Draw, rest: Rows?) -> [u8] {
  rows = rest else return []
  lines(found, rows.listing, rows.start, rows.end)
}

pub spec fn lines(found: Draw, listing: Listing, start: Int, end: Int) -> [u8] {
  range_list(start, end).flat_map(at => line(found, listing, at))
}

spec fn line(found: Draw, listing: Listing, at: Int) -> [u8] {
  order = found.order else []
  match listing {
    :entries(sizes) => entry_line(found.entries.values(), sizes, at)
    :order => order_line(order, at)
    :pitches(holders) => pitch_line(found.plan.pitches, order, holders, at)
    :waiting(is_waiting) => waiting_line(order, is_waiting, at)
    :releases => release_line(order, found.allotment.releases.entry_list(), at)
  }
}

spec fn entry_line(entries: [Entry], sizes: [u8], at: Int) -> [u8] {
  entry = entries.get(at) else return []
  size = sizes.get(at) else return []
  "{entry.id} {size} {entry.years}\n".bytes
}

spec fn order_line(order: [Placing], at: Int) -> [u8] {
  placing = order.get(at) else return []
  entry = placing.entry
  "{at + 1} {entry.id} {entry.size} {entry.years} {placing.score}\n".bytes
}

spec fn pitch_line(pitches: [Pitch], order: [Placing], holders: [Size?], at: Int) -> [u8] {
  pitch = pitches.get(at) else return []
  holder = holders.get(at) else return []
  row = holder else return "{pitch.name} {pitch.size}\n".bytes
  placing = order.get(row) else return []
  "{pitch.name} {pitch.size} {placing.entry.id}\n".bytes
}

spec fn waiting_line(order: [Placing], is_waiting: [Bool], at: Int) -> [u8] {
  placing = order.get(at) else return []
  if is_waiting.get(at) != true { return [] }
  "{at + 1} {placing.entry.id} {placing.entry.size}\n".bytes
}

spec fn release_line(order: [Placing], releases: [MapEntry<Size, Releaser>], at: Int) -> [u8] {
  release = releases.get(at) else return []
  placing = order.get(release.key) else return []
  match release.value {
    :vendor => "{placing.entry.id} vendor\n".bytes
    :organizer => "{placing.entry.id} organizer\n".bytes
  }
}

// The draw has each of these rows.
pub spec fn has_rows(found: Draw, rows: Rows) -> Bool {
  rows.start <= rows.end and match rows.listing {
    :entries(sizes) => rows.end <= found.entries.size and sizes.size == rows.end
    :order => found.order is some(order) and rows.end <= order.size
    :pitches(holders) => rows.end <= found.plan.pitches.size
      and holders.size == found.plan.pitches.size
      and every holder in holders {
        if holder is some(row) { row < (found.order else []).size }
      }
    :waiting(is_waiting) =>
      found.order is some(order) and rows.end <= order.size and is_waiting.size == order.size
    :releases => found.order is not none and rows.end <= found.allotment.releases.size
  }
}

// The first page names rows that the draw has, and so does each later one.
pub proof fn rest_of_a_list_is_there(found: Draw, rows: Rows, rest: Rows) {
  require has_rows(found, rows), is_rest_of(rows, rest)
  claim has_rows(found, rest)
}

// **Paging.** Whatever commands run between two pages, the rest of the list stays as it was.
pub proof fn rest_of_a_list_stands(earlier: Draw, later: Draw, rows: Rows) {
  require has_rows(earlier, rows), later.keeps_promises_of(earlier)
  claim has_rows(later, rows) and text_of(later, rows) == text_of(earlier, rows)

  all = range_list(rows.start, rows.end)
  flat_map_same(
    all,
    at => line(later, rows.listing, at),
    all,
    at => line(earlier, rows.listing, at),
  )
}

pub proof fn lines_join(found: Draw, listing: Listing, start: Int, cut: Int, end: Int) {
  claim if start <= cut <= end {
    lines(found, listing, start, cut) + lines(found, listing, cut, end)
      == lines(found, listing, start, end)
  }
}
