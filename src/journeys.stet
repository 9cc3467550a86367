// What a passenger's flights say about when their bag could have turned up at this airport.
import json { Json }

pub type Airport = Text
  where it.size == 3 and it.bytes.all(c => c is 'A'..='Z'), "must be three capital letters"

type FlightNumber = Text
  where 3 <= it.size <= 8 and it.bytes.all(c => c is 'A'..='Z' | '0'..='9'),
    "must be 3 to 8 capital letters and digits"

pub data Flight {
  number: FlightNumber,
  from: Airport,
  to: Airport,
  departs_at: Moment,
  arrives_at: Moment,
}

pub Flight is Json { is_saved = true }

// The flights that a bag was checked on, in order.
pub type Flights = List<Flight>
  where 1 <= it.size <= 12, "must have 1 to 12 flights",
    it.all(flight => flight.departs_at < flight.arrives_at), "must each land after take-off",
    are_connected(it), "must each leave from where the last one landed, and no earlier"

fn are_connected(flights: [Flight]) -> Bool {
  every i in 1..flights.size {
    flights[i - 1].to == flights[i].from and flights[i - 1].arrives_at <= flights[i].departs_at
  }
}

pub fn calls_at(flights: [Flight], airport: Str) -> Bool {
  flights.any(flight => flight.from == airport or flight.to == airport)
}

// README.md's rule: three quarters of each flight, up to the first that lands here, has passed
// since check-in. It asks nothing of a journey that starts here or never lands here.
pub spec fn had_time_to_fly(
  checked_in_at: Moment,
  flights: Flights,
  here: Str,
  found_at: Moment,
) -> Bool {
  if flights[0].from == here { return true }
  landing = flights.find_where(flight => flight.to == here) else return true
  every leg in 0..=landing {
    found_at >= checked_in_at + (flights[leg].arrives_at - flights[leg].departs_at) / 4 * 3
  }
}

// Returns the earliest that a bag could be found `here`.
//
// A bag doesn't always travel with its owner. It may go on an earlier flight, a faster one or a
// more direct one, so this allows only three quarters of the longest flight on the way here. If the
// flights don't lead here, they say nothing of how long a misrouted bag would take.
pub fn earliest_arrival(checked_in_at: Moment, flights: Flights, here: Str) -> Moment {
  claim result >= checked_in_at
  claim if flights[0].from == here or not calls_at(flights, here) { result == checked_in_at }

  claim every found_at: Moment {
    (found_at >= result)
      == (found_at >= checked_in_at and had_time_to_fly(checked_in_at, flights, here, found_at))
  }

  // A bag that came on its owner's own flight is never too early.
  claim if checked_in_at <= flights[0].departs_at {
    every flight in flights {
      if flight.to == here { result <= flight.arrives_at }
    }
  }

  if flights[0].from == here { return checked_in_at }

  var longest = 0s
  for at, flight in flights {
    // `longest` is the longest flight so far, and none of those lands here.
    invariant every leg in 0..at {
      flights[leg].to != here and flights[leg].arrives_at - flights[leg].departs_at <= longest
    }

    invariant longest == 0s
      or any leg in 0..at { flights[leg].arrives_at - flights[leg].departs_at == longest }

    longest = max(longest, flight.arrives_at - flight.departs_at)
    if flight.to == here { return checked_in_at + longest / 4 * 3 }
  }

  checked_in_at
}
