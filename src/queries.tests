import ./roll { Enrollment }
import ./terms { Entry }

const now = Moment.epoch()

fn register(edit state: Market, id: Name) {
  _ = state.execute(:register("sat", Entry { id, size: 3, years: 0 }, none, now))
}

fn market_with(vendors: Size) -> Market {
  var state = Market.new()
  _ = state.execute(:open("sat", now + 1h, :anyone, [0; 16], now))
  for number in 0..vendors { register(edit state, "v{number}") }
  state
}

fn page_of(state: Market, query: Query) -> Page {
  :page(page) = answer(state, query) else panic("it was refused")
  page
}

test "a list has as many rows as its first line says, even if vendors register meanwhile" {
  vendors = each(0, 1, 199, 200, 201, 400, 401)
  var state = market_with(vendors)
  var page = page_of(state, :about("sat", :entries)), reply = copy page.text
  while page.next is some(next) {
    register(edit state, "late-{reply.size}")
    page = page_of(state, :more(next))
    reply.add(page.text)
  }

  expect reply == "OK {vendors}\n" + List.filled_by(vendors, number => "v{number} 3 0\n").join("")
}

fn whole_reply(state: Market, topic: Topic) -> Text {
  var page = page_of(state, :about("sat", topic)), reply = copy page.text
  while page.next is some(next) {
    page = page_of(state, :more(next))
    reply.add(page.text)
  }

  reply
}

test "a list shows one moment, even if pitches change hands between its pages" {
  var state = Market.new()
  for number in 0..450 { _ = state.execute(:set_pitch("p{number}", 3)) }
  _ = state.execute(:open("sat", now + 1h, :anyone, [0; 16], now))
  for number in 0..1_100 { register(edit state, "v{number}") }
  _ = state.execute(:close_next(now + 1h))
  ids = order_of(state.draws["sat"]).map(placing => placing.entry.id)
  for id in ids[..250] { _ = state.execute(:vacate("sat", id)) }

  (topic, rows) = each((Topic.pitches, 450), (Topic.waiting, 400), (Topic.releases, 250))
  expected = whole_reply(state, topic)
  expect expected.starts_with("OK {rows}\n") and expected.lines().size == 1 + rows

  // After each page, a vendor with one of the last pitches gives up, and so does the last in line.
  var page = page_of(state, :about("sat", topic)), reply = copy page.text, pages = 0
  while page.next is some(next) {
    for id in [ids[449 - pages], ids[1_099 - pages]] { _ = state.execute(:vacate("sat", id)) }
    page = page_of(state, :more(next))
    reply.add(page.text)
    pages += 1
  }

  expect reply == expected
  expect whole_reply(state, topic) != expected
}

test "ENTRIES shows one moment, even if sizes are corrected between its pages" {
  code_hash: [u8; 32] = [9; 32]
  var state = Market.new()
  _ = state.execute(:open("sat", now + 1h, :roll, [0; 16], now))
  for number in 0..450 {
    id: Name = "v{number}"
    _ = state.execute(:enroll(id, Enrollment { years: 0, code_hash }))
    _ = state.execute(
      :register("sat", Entry { id, size: 1 + number % 100, years: 0 }, code_hash, now)
    )
  }

  // After each page, a vendor in each of the three pages makes a correction.
  var page = page_of(state, :about("sat", :entries)), reply = copy page.text, pages = 0
  while page.next is some(next) {
    for number in [pages, 200 + pages, 400 + pages] {
      _ = state.execute(:resize("sat", "v{number}", 100, code_hash, now))
    }

    page = page_of(state, :more(next))
    reply.add(page.text)
    pages += 1
  }

  expect reply
    == "OK 450\n" + List.filled_by(450, number => "v{number} {1 + number % 100} 0\n").join("")
  expect whole_reply(state, :entries).contains("\nv402 100 0\n")
}
