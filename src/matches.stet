// Supervisors look for matches. Scores aren't saved, since each new bag changes what's unusual.
//
// A score would tell an agent what's in a bag, one guess at a time. So all of this is for
// supervisors.
import error
import settings
import server/db { Tx }
import server/http
import server/verbs { Verbs }
import ./access { Supervisor }
import ./bags { BagRow }
import ./entries
import ./glossary { Entry, Glossary }
import ./luggage { Bag }
import ./matching { Pool, Rejection }
import ./reports { Here, ReportRow }
import ./reviews { BagReview, Queue, ReportReview }
import ./rules
import ./unmatched { UnmatchedWords }

// These are reads and not queries, so that they give back their connection before they compute.
pub fn add_routes(edit router: http.Router<Text>) {
  // Each reads the whole backlog, which takes more than an ordinary request is allowed.
  router.with(http.Options { cpu: 2s, memory: 1 << 30, slow: :finish }, group => {
    group.read("GET /matches", list_strong_matches)
    group.read("GET /reports/:id/matches", review_report)
    group.read("GET /bags/:id/matches", review_bag)
    group.read("GET /unmatched-words", list_unmatched_words)
  })
}

data Waiting {
  bags: List<Bag>,
  reports: List<ReportRow>,
  rejections: List<Rejection>,
  entries: List<Entry>,
  here: Here,
}

// Bags and reports are oldest first, which is how ties are then ranked.
fn load_waiting(supervisor: Supervisor, edit tx: Tx) -> Waiting {
  Waiting {
    bags: tx.all<Bag>(
      "select * from {access.bags_to_decide(supervisor)} where status = 'held' order by id"
    ),
    reports: tx.all<ReportRow>(
      "select * from {access.reports_to_decide(supervisor)} where status = 'open' order by id"
    ),
    rejections: tx.all<Rejection>("""
      select * from {access.rejections(supervisor)} where report_id in
        (select id from {access.reports_to_decide(supervisor)} where status = 'open')
      """),
    entries: entries.load(supervisor, edit tx),
    here: settings.Given<Here>.get(),
  }
}

const most_reports_tried = 1_000

type PageSize = Int where 1 <= it <= 100
data QueuePage is http.Query { after: Int = 0, limit: PageSize = 20 }

fn list_strong_matches(supervisor: Supervisor, request: http.Request, page: QueuePage) -> Queue {
  waiting = db.snapshot(tx => load_waiting(supervisor, edit tx))
  request.compute(() => waiting.queue(page))
}

fn review_report(supervisor: Supervisor, request: http.Request, id: Int) -> ReportReview {
  waiting = db.snapshot(tx => {
    error.found(tx.find<ReportRow>(access.reports_to_decide(supervisor), id)).check_is_open()
    load_waiting(supervisor, edit tx)
  })

  request.compute(() => waiting.report_review(id))
}

fn review_bag(supervisor: Supervisor, request: http.Request, id: Int) -> BagReview {
  waiting = db.snapshot(tx => {
    error.found(tx.find<BagRow>(access.bags_to_decide(supervisor), id)).check_is_held()
    load_waiting(supervisor, edit tx)
  })

  request.compute(() => waiting.bag_review(id))
}

fn list_unmatched_words(supervisor: Supervisor, request: http.Request) -> UnmatchedWords {
  waiting = db.snapshot(tx => load_waiting(supervisor, edit tx))
  request.compute(() => {
    unmatched.most_reported(
      waiting.bags.map(bag => bag.description.contents),
      waiting.reports.map(report => report.description.contents),
      Glossary(waiting.entries),
    )
  })
}

// ## The replies
// Each is sent as it's returned here, since a proof can't follow it out of `compute`. Their claims
// are rules 1, 2, 5 and 7 in terms of the loaded rows. src/reviews.stet's say which ten are shown.

// By the rows that were loaded, the bag could be the report's, and hasn't been rejected for it.
spec fn Waiting.allows(self, report: ReportRow, bag: Bag) -> Bool {
  rules.could_be(bag.found_at, bag.description.tag, report, @here)
    and not @rejections.has(Rejection { report_id: report.id, bag_id: bag.id })
}

spec fn Waiting.offers_only_allowed(self, review: ReportReview) -> Bool {
  any report in @reports {
    report.id == review.report_id and every shown in review.bags {
      any bag in @bags { bag.id == shown.id and @allows(report, bag) }
    }
  }
}

fn Waiting.pool(self) -> Pool {
  claim result.bags == @bags and result.reports.size == @reports.size
  claim result.glossary.is_of(@entries)
  claim every at, report in @reports {
    (result.reports[at].id, result.reports[at].description) == (report.id, report.description)
  }

  claim every report_at, report in @reports {
    every bag_at, bag in @bags { result.allows(report_at, bag_at) == @allows(report, bag) }
  }

  Pool(@bags, @reports.map(row => row.for_matching(@here)), @rejections, Glossary(@entries))
}

fn Waiting.queue(self, page: QueuePage) -> Queue {
  claim every item in result.items { @offers_only_allowed(item) }

  reviews.queue(@pool(), page.after, page.limit, most_reports_tried)
}

fn Waiting.report_review(self, id: Int) -> ReportReview {
  claim result.report_id == id and @offers_only_allowed(result)
  claim @reports.first_where(each => each.id == id) is some(report) and every bag in @bags {
    if @allows(report, bag) {
      result.bags.size == 10 or any shown in result.bags { shown.id == bag.id }
    }
  }

  at = @reports.find_where(report => report.id == id) else panic("it's open")
  reviews.of_report(@pool(), at)
}

fn Waiting.bag_review(self, id: Int) -> BagReview {
  claim result.bag_id == id
  claim @bags.first_where(each => each.id == id) is some(bag) and every shown in result.reports {
    any report in @reports { report.id == shown.id and @allows(report, bag) }
  }

  claim @bags.first_where(each => each.id == id) is some(bag) and every report in @reports {
    if @allows(report, bag) {
      result.reports.size == 10 or any shown in result.reports { shown.id == report.id }
    }
  }

  at = @bags.find_where(bag => bag.id == id) else panic("it's held")
  reviews.of_bag(@pool(), at)
}
