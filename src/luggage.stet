// A found bag, a loss report, and whether the one could be the other.
import json { Json }
import sql { Row }
import ./contents { Items }
import ./journeys { Flights }
import ./looks { Color, Shape }
import ./tags { Tag }

// Handlers and passengers describe a bag in the same terms.
pub data Description { color: Color, shape: Shape, tag: Tag = tags.unknown, contents: Items }
pub Description is Json
pub Description is Row

pub data Bag { id: Int, found_at: Moment, description: Description }
pub Bag is Row

// What matching needs of a report. It has nothing about who the passenger is.
pub type Report {
  pub readonly id: Int,
  pub readonly checked_in_at: Moment,
  pub readonly earliest_arrival: Moment,
  pub readonly calls_here: Bool,
  pub readonly description: Description,
}

pub fn Report.new(
  id: Int,
  checked_in_at: Moment,
  flights: Flights,
  take description: Description,
  here: Str,
) -> Report {
  claim result.checked_in_at == checked_in_at and result.description == old description
  claim result.earliest_arrival == journeys.earliest_arrival(checked_in_at, flights, here)

  Report {
    id,
    checked_in_at,
    earliest_arrival: journeys.earliest_arrival(checked_in_at, flights, here),
    calls_here: journeys.calls_at(flights, here),
    description,
  }
}

// Why a bag can't be the one that was reported. Looks and contents are never a reason, since people
// misremember them.
pub type Obstacle = found_before_check_in | found_too_soon | tags_differ

pub fn obstacle(report: Report, bag: Bag) -> Obstacle? {
  claim (result is none) == is_possible(report, bag)

  if bag.found_at < report.checked_in_at { return :found_before_check_in }
  if bag.found_at < report.earliest_arrival { return :found_too_soon }
  if not tags.agree(report.description.tag, bag.description.tag) { return :tags_differ }
  none
}

pub spec fn is_possible(report: Report, bag: Bag) -> Bool {
  bag.found_at >= report.checked_in_at
    and bag.found_at >= report.earliest_arrival
    and tags.digits_agree(report.description.tag, bag.description.tag)
}

// A bag that could be the one in a report. Nothing is offered or released except as a Candidate.
pub type Candidate { pub readonly report: read Report, pub readonly bag: read Bag }
  claim @bag.found_at >= @report.checked_in_at
  claim @bag.found_at >= @report.earliest_arrival
  claim tags.digits_agree(@report.description.tag, @bag.description.tag)

pub fn candidate(report: Report, bag: Bag) -> Candidate fails Obstacle {
  claim succeeds == is_possible(report, bag)
  claim if succeeds { result.report == report and result.bag == bag }

  if obstacle(report, bag) is some(reason) { fail reason }
  Candidate { report, bag }
}

// The bag that a passenger really lost is a candidate, however it's described, if it was found
// after one of their flights landed here and no digit was misread.
pub proof fn own_bag_is_never_ruled_out(
  checked_in_at: Moment,
  flights: Flights,
  described: Description,
  bag: Bag,
  here: Str,
) {
  require checked_in_at <= flights[0].departs_at
  require any flight in flights { flight.to == here and flight.arrives_at <= bag.found_at }
  require every at in 0..10 {
    bag.description.tag[at] == '?'
      or described.tag[at] == '?'
      or bag.description.tag[at] == described.tag[at]
  }

  claim obstacle(Report(1, checked_in_at, flights, described, here), bag) is none
}
