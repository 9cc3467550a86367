import ./samples { hour }

fn leg(from: Airport, to: Airport, departs: Int, arrives: Int) -> Flight {
  Flight { number: "EK2", from, to, departs_at: hour(departs), arrives_at: hour(arrives) }
}

test "a bag that's checked in here can be found at once, even on a round trip" {
  flights: Flights = [leg("DXB", "LHR", 2, 10), leg("LHR", "DXB", 12, 20)]
  expect earliest_arrival(hour(0), flights, "DXB") == hour(0)
}

test "a bag needs time to fly here, and later flights add nothing" {
  flights: Flights = [leg("LHR", "DXB", 2, 10), leg("DXB", "SYD", 12, 26)]
  expect earliest_arrival(hour(0), flights, "DXB") == hour(6)
}

test "the longest flight on the way here sets the time" {
  flights: Flights = [leg("JFK", "DOH", 2, 14), leg("DOH", "DXB", 30, 31)]
  expect earliest_arrival(hour(0), flights, "DXB") == hour(9)
}

test "flights that never call here set no time" {
  flights: Flights = [leg("LHR", "JFK", 2, 10)]
  expect not calls_at(flights, "DXB") and calls_at(flights, "LHR") and calls_at(flights, "JFK")
  expect earliest_arrival(hour(0), flights, "DXB") == hour(0)
}

test "flights that nobody could take are refused" {
  expect Flights.of([]) is none
  expect Flights.of([leg("LHR", "DXB", 2, 2)]) is none
  expect Flights.of([leg("LHR", "DXB", 2, 10), leg("DXB", "SYD", 9, 23)]) is none
  expect Flights.of([leg("LHR", "DXB", 2, 10), leg("AUH", "SYD", 12, 26)]) is none
  expect Flights.of([leg("DXB", "SYD", 12, 26), leg("LHR", "DXB", 2, 10)]) is none
}
