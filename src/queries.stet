// What clients can read. A long list is made a page at a time, so that a slow reader holds little
// memory and nobody waits for it.
import codec
import time
import ./draw { Draw }
import ./market { Market }
import ./refusal { Refusal }
import ./terms { Entry, Name }

const page_size = 200

pub data Query { draw: Name, topic: Topic }

pub type Topic = status | entries | more_entries(Rows)

// The rows of a list that are still to be sent. A draw never loses a row or moves one, so a list
// ends at the size that it had when its first line was sent.
pub data Rows { start: Size, end: Size }

// Part of a reply. If `next` is set, the reply goes on with that topic's page.
pub data Page { text: Text, next: Topic? = none }

pub type Answer = page(Page) | refused(Refusal)

pub fn answer(state: Market, query: Query) -> Answer {
  found = state.draws.get(query.draw) else return :refused(:missing)
  :page(page_about(found, query.topic))
}

fn page_about(found: Draw, topic: Topic) -> Page {
  count = found.entries.size
  match topic {
    :status => Page {
      text: "OK {codec.hex(found.commitment())} {time.format(found.closes_at)} {count}\n",
    }
    :entries => Page { text: "OK {count}\n", next: :more_entries(Rows { start: 0, end: count }) }
    :more_entries(rows) => {
      (text, rest) = next_lines(rows, at => describe(found.entries.value_at(at)))
      Page { text, next: rest.map(left => Topic.more_entries(left)) }
    }
  }
}

// Returns a page of lines, and the rows that are left after it.
fn next_lines(rows: Rows, line_at: fn(Int) -> Text) -> (Text, Rows?) {
  page_end = min(rows.start + page_size, rows.end)
  var text = ""
  for at in rows.start..page_end { text.add("{line_at(at)}\n") }
  (text, if page_end < rows.end { Rows { start: page_end, end: rows.end } } else { none })
}

fn describe(entry: Entry) -> Text { "{entry.id} {entry.size} {entry.years}" }
