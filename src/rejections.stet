// A supervisor says that a bag isn't the one in a report, so that it's no longer offered.
import error
import json { Json }
import sql { Row }
import server/db { Page, Tx }
import server/http
import server/verbs { Verbs }
import ./access { Supervisor }
import ./bags { BagRow }
import ./inputs { Paging }
import ./reports { ReportRow }

pub fn add_routes(edit router: http.Router<Text>) {
  router.change("PUT /reports/:id/rejections/:bag_id", reject)
  router.change("DELETE /reports/:id/rejections/:bag_id", undo)
  router.query("GET /reports/:id/rejections", list_rejections)
}

pub fn has(supervisor: Supervisor, edit tx: Tx, report_id: Int, bag_id: Int) -> Bool {
  found = tx.one<Int>("""
    select bag_id from {access.rejections(supervisor)}
    where report_id = {report_id} and bag_id = {bag_id}
    """)

  found is not none
}

fn reject(supervisor: Supervisor, edit tx: Tx, id: Int, bag_id: Int) {
  error.found(tx.find<BagRow>(access.bags_to_decide(supervisor), bag_id)).check_is_held()
  error.found(tx.find<ReportRow>(access.reports_to_decide(supervisor), id)).check_is_open()
  tx.execute("""
    insert into {access.rejections(supervisor)} (report_id, bag_id, rejected_by)
    values ({id}, {bag_id}, {supervisor.id}) on conflict (report_id, bag_id) do nothing
    """)
}

fn undo(supervisor: Supervisor, edit tx: Tx, id: Int, bag_id: Int) {
  tx.must_change(
    "delete from {access.rejections(supervisor)} where report_id = {id} and bag_id = {bag_id}"
  )
}

data Rejected is Json, Row { bag_id: Int, rejected_by: Int, rejected_at: Moment }

fn list_rejections(supervisor: Supervisor, edit tx: Tx, id: Int, paging: Paging) -> Page<Rejected> {
  report = error.found(tx.find<ReportRow>(access.reports_to_decide(supervisor), id))
  rows = access.rejections(supervisor).where("report_id = {report.id}")
  tx.page<Rejected>(rows, "bag_id", paging.page())
}
