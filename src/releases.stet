// A supervisor confirms a match, which releases the bag and closes the report.
import error
import json { Json }
import settings
import sql { Row }
import server/db { Page, Tx }
import server/http { Created }
import server/row
import server/verbs { Verbs }
import ./access { Supervisor }
import ./bags { BagRow }
import ./inputs { Paging }
import ./luggage { Candidate, Obstacle }
import ./rejections
import ./reports { Here, ReportRow }

pub fn add_routes(edit router: http.Router<Text>) {
  router.change("POST /releases", release)
  router.read("GET /releases", list_releases)
}

data NewRelease is Json { bag_id: Int, report_id: Int }
data Release is Json, Row { bag_id: Int, report_id: Int, released_by: Int, released_at: Moment }

// Either may have been corrected since the supervisor looked, so the rules are checked again. The
// score isn't: a passenger at the desk can prove more than a report does.
fn release(supervisor: Supervisor, edit tx: Tx, new: NewRelease) -> Created<Release> {
  bag_row = error.found(tx.find_for_update<BagRow>(access.bags_to_decide(supervisor), new.bag_id))
  report_row = error.found(access.lock_report<ReportRow>(supervisor, edit tx, new.report_id))
  bag_row.check_is_held()
  report_row.check_is_open()
  if rejections.has(supervisor, edit tx, report_row.id, bag_row.id) {
    fail error.conflict("a supervisor has rejected this bag for this report")
  }

  here = settings.Given<Here>.get()
  (report, bag) = (report_row.for_matching(here), bag_row.for_matching())
  candidate = luggage.candidate(report, bag) catch reason { fail refusal(reason) }
  Created(save_release(supervisor, edit tx, candidate, here))
}

fn refusal(reason: Obstacle) -> error.Error {
  match reason {
    :found_before_check_in => error.conflict("the bag was found before the passenger checked in")
    :found_too_soon => error.conflict("the bag was found before it could have flown here")
    :tags_differ => error.conflict("the bag's tag digits differ from the report's")
  }
}

fn save_release(supervisor: Supervisor, edit tx: Tx, candidate: Candidate, here: Here) -> Release {
  (bag_id, report_id) = (candidate.bag.id, candidate.report.id)
  tx.must_change(
    "update {access.bags_to_decide(supervisor)} set status = 'released' where id = {bag_id}"
  )
  access.mark_matched(supervisor, edit tx, report_id)
  row.required(tx.execute_one<Release>("""
    insert into {access.releases(supervisor)} (bag_id, report_id, released_by, airport)
    values ({bag_id}, {report_id}, {supervisor.id}, {here.airport}) returning *
    """))
}

data Filter is http.Query { bag_id: Int? = none, report_id: Int? = none }

fn list_releases(supervisor: Supervisor, filter: Filter, paging: Paging) -> Page<Release> {
  var rows = access.releases(supervisor).read_only()
  if filter.bag_id is some(id) { rows = rows.where("bag_id = {id}") }
  if filter.report_id is some(id) { rows = rows.where("report_id = {id}") }
  db.page<Release>(rows, "bag_id", paging.page())
}
