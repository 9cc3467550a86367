// Bags and reports for the tests of matching. Times are in hours.
import ./contents { Items }
import ./journeys { Airport, Flight }
import ./looks { Color, Shape }
import ./luggage { Bag, Description, Report }
import ./tags { Tag }

pub fn hour(n: Int) -> Moment { Moment.epoch() + 1h * n }

pub fn described(
  take items: Items = [],
  color: Color = :black,
  shape: Shape = :hard_suitcase,
  tag: Tag = tags.unknown,
) -> Description {
  Description { color, shape, tag, contents: items }
}

pub fn bag(id: Int, take description: Description, found_at: Moment = hour(24)) -> Bag {
  Bag { id, found_at, description }
}

// The passenger checks in at hour 0, and flies from hour 2 to hour 10. The service is at DXB.
pub fn report(
  id: Int,
  take description: Description,
  from: Airport = "LHR",
  to: Airport = "DXB",
) -> Report {
  flight = Flight { number: "EK2", from, to, departs_at: hour(2), arrives_at: hour(10) }
  Report(id, hour(0), [flight], description, "DXB")
}
