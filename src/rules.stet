// NOTES.md's rules 1, 2 and 7, in terms of the rows as they're saved. Only claims use this.
import ./journeys
import ./reports { Here, ReportRow }
import ./tags { Tag }

// Whether a bag that was found at this time, with this tag, could be the one in the report.
pub spec fn could_be(found_at: Moment, tag: Tag, report: ReportRow, here: Here) -> Bool {
  found_at >= report.checked_in_at
    and tags.digits_agree(report.description.tag, tag)
    and journeys.had_time_to_fly(report.checked_in_at, report.flights.value, here.airport, found_at)
}
