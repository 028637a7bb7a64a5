// Compares the server's pitches with a plain model, which shares no code with it.
import server/scenarios
import ./sample { close_with_seven_vendors }
import ./steps {
  ask, ask_at_once, close_draws, code_of, enroll, list_of, open_roll_draw, restart, rows_of,
  set_pitches, token, upgrade, with_server,
}

with scenarios

data ModelVendor { place: Int, id: Text, size: Int }

data ModelPitches {
  sizes: Map<Text, Int>,
  holders: Map<Text, ModelVendor> = Map(),
  waiting: List<ModelVendor> = [],
  out: List<(ModelVendor, Text)> = [],
}

// Follows README.md's recipe, from the reply to "ORDER sat".
fn hand_out_in_model(sizes: Map<Text, Int>) -> ModelPitches {
  var model = ModelPitches { sizes }
  smallest_first = sizes.map((name, size) => (size, copy name)).sorted()
  for at, words in rows_of("ORDER sat") {
    vendor = ModelVendor {
      place: at + 1,
      id: words[1],
      size: words[2].to_int() else panic("a size"),
    }

    match smallest_first.first_where(
      ((size, name)) => size >= vendor.size and not model.holders.has(name)
    ) {
      some((_, name)) => model.holders[name] = vendor
      none => model.waiting.push(vendor)
    }
  }

  model
}

fn ModelPitches.take_out(edit self, id: Str, releaser: Str) {
  if @waiting.find_where(vendor => vendor.id == id) is some(at) {
    @out.push((@waiting.remove(at), copy releaser))
  }

  for name, holder in copy @holders {
    if holder.id != id { continue }
    @out.push((holder, copy releaser))
    @holders.swap_remove(name)
    if @waiting.find_where(vendor => vendor.size <= @sizes[name]) is some(at) {
      @holders[name] = @waiting.remove(at)
    }
  }
}

fn expect_to_match(model: ModelPitches) {
  expect ask("PITCHES sat") == list_of(model.sizes.keys().sorted().map(name => {
    "{name} {model.sizes[name]} {model.holders.get(name)?.id else ""}".trim_end()
  }))

  expect ask("WAITING sat") == list_of(model.waiting.map(it => "{it.place} {it.id} {it.size}"))
  expect ask("RELEASES sat")
    == list_of(model.out.map(((vendor, releaser)) => "{vendor.id} {releaser}"))
  for name, vendor in model.holders {
    expect ask("RESULT sat {vendor.id}") == "OK {vendor.place} pitch {name}"
  }

  for at, vendor in model.waiting {
    expect ask("RESULT sat {vendor.id}") == "OK {vendor.place} waiting {at + 1}"
  }

  for (vendor, _) in model.out {
    expect ask("RESULT sat {vendor.id}") == "OK {vendor.place} out"
  }
}

type PitchNumber = Int where 8 <= it <= 12
type PitchSize = Int where 0 <= it <= 4
type PlanChanges = List<(PitchNumber, PitchSize)> where it.size <= 12
type StallSize = Int where 1 <= it <= 4
type VendorNumber = Int where 0 <= it <= 6
type Corrections = List<(VendorNumber, StallSize)> where it.size <= 5
type Departure = release(VendorNumber) | vacate(VendorNumber) | restart | power_cut | upgrade
type Departures = List<Departure> where it.size <= 10

test "the pitches agree with a plain model, through releases and restarts" (
  changes: PlanChanges,
  stalls: [StallSize; 7],
  corrections: Corrections,
  departures: Departures,
) {
  with_server(() => {
    code = code_of("shared")
    var sizes = Map<Text, Int>(), entered = Map<Int, Int>()
    for (number, size) in changes {
      set_pitches(["p{number} {size}"])
      if size == 0 { sizes.swap_remove("p{number}") } else { sizes["p{number}"] = size }
    }

    expect ask("PLAN") == list_of(sizes.keys().sorted().map(name => "{name} {sizes[name]}"))
    _ = open_roll_draw("sat")
    for number, stall in stalls {
      enroll("v{number}", 0, code)
      fits = stall <= (sizes.values().max() else 100)
      expect ask("REGISTER sat v{number} {stall} 0 {code}") == if fits { "OK" } else { "ERR size" }
      if fits { entered[number] = stall }
    }

    for (number, stall) in corrections {
      reply = ask("RESIZE sat v{number} {stall} {code}")
      if not entered.has(number) {
        expect reply == "ERR absent"
      } else if stall > (sizes.values().max() else 100) {
        expect reply == "ERR size"
      } else {
        expect reply == "OK"
        entered[number] = stall
      }
    }

    close_draws()
    expect rows_of("ORDER sat").map(words => "{words[1]} {words[2]}").sorted()
      == entered.map((number, stall) => "v{number} {stall}")
    var model = hand_out_in_model(sizes), build = 0
    expect_to_match(model)
    for departure in departures {
      match departure {
        :release(number) | :vacate(number) => {
          (request, releaser) = if departure is :release(_) {
            ("RELEASE sat v{number} {code}", "vendor")
          } else {
            ("VACATE sat v{number} {token}", "organizer")
          }

          expect ask(request) == if entered.has(number) { "OK" } else { "ERR absent" }
          model.take_out("v{number}", releaser)
        }
        :restart => restart(:sigterm)
        :power_cut => restart(:power_loss)
        :upgrade => upgrade(edit build)
      }

      expect_to_match(model)
    }
  })
}

test "when vendors give up at once, the pitches end up as RELEASES says they should" {
  with_server(() => {
    close_with_seven_vendors()
    requests: List<Text> = [
      "RELEASE sat gus {code_of("gus")}",
      "VACATE sat gus {token}",
      "RELEASE sat cy {code_of("cy")}",
      "RELEASE sat flo {code_of("flo")}",
      "VACATE sat bo {token}",
    ]
    replies = ask_at_once(requests)
    expect replies.all(reply => reply == "OK")

    releases = rows_of("RELEASES sat")
    expect releases.map(words => words[0]).sorted() == ["bo", "cy", "flo", "gus"]
    var model = hand_out_in_model(Map.of_pairs([("p1", 6), ("p10", 3), ("p2", 3), ("p3", 4)]))
    for words in releases { model.take_out(words[0], words[1]) }
    expect_to_match(model)
  })
}
