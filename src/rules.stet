// NOTES.md's rules 1, 2 and 7, in terms of the rows as they're saved. Only claims use this.
import ./bags { BagRow }
import ./journeys
import ./reports { Here, ReportRow }
import ./tags

pub spec fn could_be(bag: BagRow, report: ReportRow, here: Here) -> Bool {
  bag.found_at >= report.checked_in_at
    and tags.digits_agree(report.description.tag, bag.description.tag)
    and journeys.had_time_to_fly(
      report.checked_in_at, report.flights.value, here.airport, bag.found_at,
    )
}
