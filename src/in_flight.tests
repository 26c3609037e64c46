type Label = p | q | r
type Step = send(Label?) | give_back(Label?)

fn credits_of(in_flight: InFlight) -> List<Credit> { in_flight.slots.filter_map(slot => slot) }

fn flit_of(label: Label?) -> Text? { label.map(each => "{each}") }

test "credits come back as they would from a plain list" (steps: List<Step>) {
  var in_flight = InFlight(), plain = List<Credit>()
  for at, step in steps {
    match step {
      :send(label) => {
        credit = Credit { send: at + 1, flit: flit_of(label) }
        in_flight.add(credit)
        plain.push(credit)
      }
      :give_back(label) => {
        found = plain.find_where(credit => label is none or credit.flit == flit_of(label))
        expect in_flight.give_back(flit_of(label)) == found.map(place => plain.remove(place))
      }
    }

    expect credits_of(in_flight) == plain and in_flight.size == plain.size
    expect in_flight.count(each => each.flit == "p") == plain.count(each => each.flit == "p")
    expect in_flight.returnable(none) == plain.size
    for label in Label.all {
      expect in_flight.returnable(label.name) == plain.count(each => each.flit == label.name)
    }

    expect in_flight.oldest_where(each => each.flit == "p")
      == plain.filter(each => each.flit == "p").first()
  }
}

test "a return with no name takes the oldest, which its name then can't take again" {
  var in_flight = InFlight()
  for at, flit in ["p", "q", "p"] { in_flight.add(Credit { send: at + 1, flit }) }
  expect in_flight.give_back("q")?.send == 2
  expect in_flight.give_back(none)?.send == 1
  expect in_flight.give_back("p")?.send == 3
  expect in_flight.give_back("p") is none and in_flight.give_back(none) is none
}
