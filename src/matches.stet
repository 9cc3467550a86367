// Supervisors look for matches. Scores aren't saved, since each new bag changes what's unusual.
//
// A score would tell an agent what's in a bag, one guess at a time. So all of this is for
// supervisors.
import error
import settings
import server/db { Tx }
import server/http
import server/verbs { Verbs }
import ./access { Supervisor }
import ./bags { BagRow }
import ./luggage { Bag }
import ./matching { Pool, Rejection }
import ./reports { Here, ReportRow }
import ./reviews { BagReview, Queue, ReportReview }

// These are reads and not queries, so that they give back their connection before they compute.
pub fn add_routes(edit router: http.Router<Text>) {
  // Each reads the whole backlog, which takes more than an ordinary request is allowed.
  router.with(http.Options { cpu: 2s, memory: 1 << 30, slow: :finish }, group => {
    group.read("GET /matches", list_strong_matches)
    group.read("GET /reports/:id/matches", review_report)
    group.read("GET /bags/:id/matches", review_bag)
  })
}

data Waiting { bags: List<Bag>, reports: List<ReportRow>, rejections: List<Rejection>, here: Here }

// Both lists are oldest first, which is how ties are then ranked.
fn load_waiting(supervisor: Supervisor, edit tx: Tx) -> Waiting {
  Waiting {
    bags: tx.all<Bag>(
      "select * from {access.bags_to_decide(supervisor)} where status = 'held' order by id"
    ),
    reports: tx.all<ReportRow>(
      "select * from {access.reports_to_decide(supervisor)} where status = 'open' order by id"
    ),
    rejections: tx.all<Rejection>("""
      select * from {access.rejections(supervisor)} where report_id in
        (select id from {access.reports_to_decide(supervisor)} where status = 'open')
      """),
    here: settings.Given<Here>.get(),
  }
}

fn Waiting.pool(self) -> Pool {
  Pool(@bags, @reports.map(row => row.for_matching(@here)), @rejections)
}

const most_reports_tried = 1_000

type PageSize = Int where 1 <= it <= 100
data QueuePage is http.Query { after: Int = 0, limit: PageSize = 20 }

fn list_strong_matches(supervisor: Supervisor, request: http.Request, page: QueuePage) -> Queue {
  waiting = db.snapshot(tx => load_waiting(supervisor, edit tx))
  request.compute(() => reviews.queue(waiting.pool(), page.after, page.limit, most_reports_tried))
}

fn review_report(supervisor: Supervisor, request: http.Request, id: Int) -> ReportReview {
  waiting = db.snapshot(tx => {
    error.found(tx.find<ReportRow>(access.reports_to_decide(supervisor), id)).check_is_open()
    load_waiting(supervisor, edit tx)
  })

  at = waiting.reports.find_where(report => report.id == id) else panic("it's open")
  request.compute(() => reviews.of_report(waiting.pool(), at))
}

fn review_bag(supervisor: Supervisor, request: http.Request, id: Int) -> BagReview {
  waiting = db.snapshot(tx => {
    error.found(tx.find<BagRow>(access.bags_to_decide(supervisor), id)).check_is_held()
    load_waiting(supervisor, edit tx)
  })

  at = waiting.bags.find_where(bag => bag.id == id) else panic("it's held")
  request.compute(() => reviews.of_bag(waiting.pool(), at))
}
