const now = Moment.epoch()

fn register(edit state: Market, id: Name) {
  _ = state.execute(:register("sat", Entry { id, size: 3, years: 0 }, none, now))
}

fn market_with(vendors: Size) -> Market {
  var state = Market.new()
  _ = state.execute(:open("sat", now + 1h, :anyone, [0; 16], now))
  for number in 0..vendors { register(edit state, "v{number}") }
  state
}

fn page_of(state: Market, topic: Topic) -> Page {
  :page(page) = answer(state, :about("sat", topic)) else panic("it was refused")
  page
}

test "a list has as many rows as its first line says, even if vendors register meanwhile" {
  vendors = each(0, 1, 199, 200, 201, 400, 401)
  var state = market_with(vendors)
  var page = page_of(state, :entries), reply = copy page.text
  while page.next is some(topic) {
    register(edit state, "late-{reply.size}")
    page = page_of(state, topic)
    reply.add(page.text)
  }

  expect reply == "OK {vendors}\n" + List.filled_by(vendors, number => "v{number} 3 0\n").join("")
}
