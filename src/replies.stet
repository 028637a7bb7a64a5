// The reply to each query as README.md gives it, for the claims. None of this is built.
import codec
import time
import ./allotment { Allotment }
import ./draw { Draw }
import ./plan { Pitch }
import ./queries { Page, Topic }
import ./ranking { Placing }
import ./terms { Entry, Name, Releaser }

pub spec fn plan_text(pitches: [Pitch]) -> [u8] {
  "OK {pitches.size}\n".bytes + pitches.flat_map(pitch => "{pitch.name} {pitch.size}\n".bytes)
}

pub spec fn is_too_early(found: Draw, topic: Topic) -> Bool {
  found.order is none
    and topic is not :status | :entries | :more_entries(_, _) | :pitches | :more_pitches(_, _)
}

pub spec fn is_absent(found: Draw, topic: Topic) -> Bool {
  topic is :result(id) and every placing in found.order else [] { placing.entry.id != id }
}

// This page and those that follow it make up the whole reply, with each row once and in order.
pub spec fn is_page_about(found: Draw, topic: Topic, page: Page) -> Bool {
  page.text.bytes + text_from(found, page.next) == text_from(found, topic)
    and can_follow(found, topic, page.next)
}

// All that has to be sent from this topic on, however many pages that takes.
pub spec fn text_from(found: Draw, topic: Topic?) -> [u8] {
  entries = found.entries.values()
  order = found.order else []
  pitches = found.plan.pitches
  releases = found.allotment.releases.entry_list()
  match topic {
    none => []
    some(:status) => {
      stage = if found.order is none { "open" } else { "closed" }
      commitment = codec.hex(found.commitment())
      closes_at = time.format(found.closes_at)
      match found.admission {
        :anyone => "OK {stage} {commitment} {closes_at} {entries.size}\n".bytes
        :roll => "OK {stage} {commitment} {closes_at} {entries.size} roll\n".bytes
      }
    }
    some(:key) => if found.revealed_key() is some(key) { "OK {codec.hex(key)}\n".bytes } else { [] }
    some(:entries) => "OK {entries.size}\n".bytes
      + entry_lines(entries, entries.map(entry => u8(entry.size)), 0, entries.size)
    some(:more_entries(rows, sizes)) => entry_lines(entries, sizes, rows.start, rows.end)
    some(:order) => "OK {order.size}\n".bytes + order_lines(order, 0, order.size)
    some(:more_order(rows)) => order_lines(order, rows.start, rows.end)
    some(:result(id)) => result_line(pitches, order, found.allotment, id)
    some(:pitches) => "OK {pitches.size}\n".bytes
      + pitch_lines(pitches, order, found.allotment.holders, 0, pitches.size)
    some(:more_pitches(rows, holders)) => pitch_lines(pitches, order, holders, rows.start, rows.end)
    some(:waiting) => {
      is_waiting = range_list(0, order.size).map(row => found.allotment.is_waiting(row))
      "OK {is_waiting.count(waits => waits)}\n".bytes
        + waiting_lines(order, is_waiting, 0, order.size)
    }
    some(:more_waiting(rows, is_waiting)) => waiting_lines(order, is_waiting, rows.start, rows.end)
    some(:releases) =>
      "OK {releases.size}\n".bytes + release_lines(order, releases, 0, releases.size)
    some(:more_releases(rows)) => release_lines(order, releases, rows.start, rows.end)
  }
}

pub spec fn result_line(pitches: [Pitch], order: [Placing], allotted: Allotment, id: Name) -> [u8] {
  row = order.find_where(placing => placing.entry.id == id) else return []
  if allotted.releases.has(row) { return "OK {row + 1} out\n".bytes }
  if allotted.is_waiting(row) {
    ahead = range_list(0, row).count(other => allotted.is_waiting(other))
    return "OK {row + 1} waiting {ahead + 1}\n".bytes
  }

  at = allotted.holders.find_where(holder => holder == row) else return []
  pitch = pitches.get(at) else return []
  "OK {row + 1} pitch {pitch.name}\n".bytes
}

pub spec fn entry_lines(entries: [Entry], sizes: [u8], start: Int, end: Int) -> [u8] {
  range_list(start, end).flat_map(at => entry_line(entries, sizes, at))
}

spec fn entry_line(entries: [Entry], sizes: [u8], at: Int) -> [u8] {
  entry = entries.get(at) else return []
  size = sizes.get(at) else return []
  "{entry.id} {size} {entry.years}\n".bytes
}

pub spec fn order_lines(order: [Placing], start: Int, end: Int) -> [u8] {
  range_list(start, end).flat_map(at => order_line(order, at))
}

spec fn order_line(order: [Placing], at: Int) -> [u8] {
  placing = order.get(at) else return []
  entry = placing.entry
  "{at + 1} {entry.id} {entry.size} {entry.years} {placing.score}\n".bytes
}

pub spec fn pitch_lines(
  pitches: [Pitch],
  order: [Placing],
  holders: [Size?],
  start: Int,
  end: Int,
) -> [u8] {
  range_list(start, end).flat_map(at => pitch_line(pitches, order, holders, at))
}

spec fn pitch_line(pitches: [Pitch], order: [Placing], holders: [Size?], at: Int) -> [u8] {
  pitch = pitches.get(at) else return []
  holder = holders.get(at) else return []
  row = holder else return "{pitch.name} {pitch.size}\n".bytes
  placing = order.get(row) else return []
  "{pitch.name} {pitch.size} {placing.entry.id}\n".bytes
}

pub spec fn waiting_lines(order: [Placing], is_waiting: [Bool], start: Int, end: Int) -> [u8] {
  range_list(start, end).flat_map(at => waiting_line(order, is_waiting, at))
}

spec fn waiting_line(order: [Placing], is_waiting: [Bool], at: Int) -> [u8] {
  placing = order.get(at) else return []
  if is_waiting.get(at) != true { return [] }
  "{at + 1} {placing.entry.id} {placing.entry.size}\n".bytes
}

pub spec fn release_lines(
  order: [Placing],
  releases: [MapEntry<Size, Releaser>],
  start: Int,
  end: Int,
) -> [u8] {
  range_list(start, end).flat_map(at => release_line(order, releases, at))
}

spec fn release_line(order: [Placing], releases: [MapEntry<Size, Releaser>], at: Int) -> [u8] {
  release = releases.get(at) else return []
  placing = order.get(release.key) else return []
  match release.value {
    :vendor => "{placing.entry.id} vendor\n".bytes
    :organizer => "{placing.entry.id} organizer\n".bytes
  }
}

// The draw has each row that the topic asks for.
pub spec fn has_rows_for(found: Draw, topic: Topic) -> Bool {
  match topic {
    :more_entries(rows, sizes) =>
      rows.start <= rows.end <= found.entries.size and sizes.size == rows.end
    :more_order(rows) => found.order is some(order) and rows.start <= rows.end <= order.size
    :more_pitches(rows, holders) => rows.start <= rows.end <= found.plan.pitches.size
      and holders.size == found.plan.pitches.size
      and every holder in holders {
        if holder is some(row) { row < (found.order else []).size }
      }
    :more_waiting(rows, is_waiting) => found.order is some(order)
      and rows.start <= rows.end <= order.size
      and is_waiting.size == order.size
    :more_releases(rows) =>
      found.order is not none and rows.start <= rows.end <= found.allotment.releases.size
    :status | :key | :result(_) | :entries | :order | :pitches | :waiting | :releases => true
  }
}

// A list's first line is followed by all of its rows, and a page by fewer rows than were left.
pub spec fn can_follow(found: Draw, topic: Topic, next: Topic?) -> Bool {
  match (topic, next) {
    (_, none) => true
    (:entries, some(:more_entries(rest, sizes))) =>
      rest.start == 0 and rest.end == found.entries.size and sizes.size == rest.end
    (:order, some(:more_order(rest))) => rest.start == 0 and rest.end == found.order?.size
    (:releases, some(:more_releases(rest))) =>
      found.order is not none and rest.start == 0 and rest.end == found.allotment.releases.size
    (:more_entries(rows, sizes), some(:more_entries(rest, same))) =>
      rows.start < rest.start < rest.end and rest.end == rows.end and same == sizes
    (:more_releases(rows), some(:more_releases(rest)))
      | (:more_order(rows), some(:more_order(rest))) =>
        rows.start < rest.start < rest.end and rest.end == rows.end
    (:pitches, some(:more_pitches(rest, holders))) =>
      rest.start == 0 and rest.end == found.plan.pitches.size and holders == found.allotment.holders
    (:waiting, some(:more_waiting(rest, is_waiting))) =>
      rest.start == 0 and rest.end == found.order?.size and is_waiting.size == rest.end
    (:more_pitches(rows, holders), some(:more_pitches(rest, same))) =>
      rows.start < rest.start < rest.end and rest.end == rows.end and same == holders
    (:more_waiting(rows, is_waiting), some(:more_waiting(rest, same))) =>
      rows.start < rest.start < rest.end and rest.end == rows.end and same == is_waiting
    else => false
  }
}

// **Paging.** Whatever commands run between two pages, the rest of the list stays as it was.
pub proof fn rest_of_a_list_stands(earlier: Draw, later: Draw, topic: Topic, next: Topic) {
  require has_rows_for(earlier, topic), can_follow(earlier, topic, next)
  require later.keeps_promises_of(earlier)
  claim has_rows_for(later, next) and text_from(later, next) == text_from(earlier, next)
}

pub proof fn entry_lines_join(entries: [Entry], sizes: [u8], start: Int, cut: Int, end: Int) {
  claim if start <= cut <= end {
    entry_lines(entries, sizes, start, cut) + entry_lines(entries, sizes, cut, end)
      == entry_lines(entries, sizes, start, end)
  }
}

pub proof fn order_lines_join(order: [Placing], start: Int, cut: Int, end: Int) {
  claim if start <= cut <= end {
    order_lines(order, start, cut) + order_lines(order, cut, end) == order_lines(order, start, end)
  }
}

pub proof fn pitch_lines_join(
  pitches: [Pitch],
  order: [Placing],
  holders: [Size?],
  start: Int,
  cut: Int,
  end: Int,
) {
  claim if start <= cut <= end {
    pitch_lines(pitches, order, holders, start, cut)
        + pitch_lines(pitches, order, holders, cut, end)
      == pitch_lines(pitches, order, holders, start, end)
  }
}

pub proof fn waiting_lines_join(
  order: [Placing],
  is_waiting: [Bool],
  start: Int,
  cut: Int,
  end: Int,
) {
  claim if start <= cut <= end {
    waiting_lines(order, is_waiting, start, cut) + waiting_lines(order, is_waiting, cut, end)
      == waiting_lines(order, is_waiting, start, end)
  }
}

pub proof fn release_lines_join(
  order: [Placing],
  releases: [MapEntry<Size, Releaser>],
  start: Int,
  cut: Int,
  end: Int,
) {
  claim if start <= cut <= end {
    release_lines(order, releases, start, cut) + release_lines(order, releases, cut, end)
      == release_lines(order, releases, start, end)
  }
}
