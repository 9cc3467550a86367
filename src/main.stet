// Matches bags that have lost their tags to passengers' loss reports. Any number of copies can
// share the database. NOTES.md lists the rules that must always hold.

import cores
import keys
import settings
import system
import server/config
import server/db { Db, Tx }
import server/http
import server/tables
import ./access { Role }
import ./accounts
import ./bags
import ./database
import ./entries
import ./journeys { Airport }
import ./matches
import ./questions
import ./rejections
import ./releases
import ./reports
import ./rules
import ./scoring

// ## Who sees what (rules 3, 4, 8 and 15)
// Each of these covers every route, including any that's added later.

// The role that sign-in found for this request.
spec fn caller_is(role: Role) -> Bool {
  any access.check_role(caller, _) returned _ { caller.role == Int(role) }
}

// No statement in an agent's request can name the bags, nor one in a handler's the reports.
claim before access.all_bags() inside http.run_route {
  caller_is(:handler) or caller_is(:supervisor)
}

claim before access.all_reports() inside http.run_route {
  caller_is(:agent) or caller_is(:supervisor)
}

// Only an agent's request can write to a report, other than to mark it as matched. So a request
// that can read a bag can't copy it to where agents would see it.
claim before access.reports_to_file(_) inside http.run_route { caller_is(:agent) }

claim never uses access.all_reports except [
  access.reports,
  access.reports_to_file,
  access.reports_to_decide,
  access.lock_report,
  access.mark_matched,
]

// Only a supervisor's request reads or writes releases and rejections.
claim before access.releases(_) inside http.run_route { caller_is(:supervisor) }
claim before access.rejections(_) inside http.run_route { caller_is(:supervisor) }

// The same goes for the glossary.
claim before access.entries(_) inside http.run_route { caller_is(:supervisor) }
claim before access.reserved_terms(_) inside http.run_route { caller_is(:supervisor) }

// Startup reads it too, before there are any requests.
claim never uses access.all_entries except [access.entries, entries.reread_saved]
claim never uses access.all_reserved_terms except [access.reserved_terms, entries.reread_saved]
claim before entries.reread_saved() { not http.serve called }

// There's no other way to those tables.
claim never uses tables.Shared.whole

claim never uses tables.Shared.rows except [
  access.all_bags,
  access.all_reports,
  access.releases,
  access.rejections,
  access.all_entries,
  access.all_reserved_terms,
]

// Scores and questions aren't saved, and are only worked out in a supervisor's request.
claim before scoring.score(_, _) inside http.run_route { caller_is(:supervisor) }
claim before questions.question(_, _) inside http.run_route { caller_is(:supervisor) }

// ## What's released (rules 1, 2, 5 and 7)

// A release is only saved for a held bag and an open report that the same transaction has locked,
// and only if those rows allow it and nobody has rejected the pair.
claim before releases.save_release(_, _, candidate, here) inside db.change {
  any Tx.find_for_update<bags.BagRow> returned some(bag) {
    any Tx.find_for_update<reports.ReportRow> returned some(report) {
      (bag.id, bag.status) == (candidate.bag.id, :held)
        and (report.id, report.status) == (candidate.report.id, :open)
        and rules.could_be(bag.found_at, bag.description.tag, report, here)
        and rejections.has(report_id: report.id, bag_id: bag.id) returned false
    }
  }
}

// Nor is a bag refused as impossible unless those rows rule it out.
claim before releases.refusal(_) inside db.change {
  any Tx.find_for_update<bags.BagRow> returned some(bag) {
    any Tx.find_for_update<reports.ReportRow> returned some(report) {
      any reports.ReportRow.for_matching(_, here) returned _ {
        not rules.could_be(bag.found_at, bag.description.tag, report, here)
      }
    }
  }
}

claim never uses access.releases except [releases.save_release, releases.list_releases]

// ## The server

fn add_routes(edit router: http.Router<Text>) {
  accounts.add_routes(edit router)
  bags.add_routes(edit router)
  reports.add_routes(edit router)
  matches.add_routes(edit router)
  rejections.add_routes(edit router)
  releases.add_routes(edit router)
  entries.add_routes(edit router)
  router.health("/healthz", () => true)
}

// HOSTS lists the names that the server answers to, and DATABASE_URL names the database.
fn main() {
  system.private_file_modes()  // so that this machine's other users can't read what it saves
  host = settings.host("HOST") else "127.0.0.1"
  port = settings.port("PORT") else 8080
  airport = settings.parsed("AIRPORT", code => Airport.of(code), "a code such as DXB") else "DXB"
  admin_token = Keys.get("ADMIN_TOKEN") else fail config.invalid("ADMIN_TOKEN", "it isn't set")
  if not keys.has_min_size(admin_token, 16) {
    fail config.invalid("ADMIN_TOKEN", "it's under 16 bytes, so it could be guessed")
  }

  http_config = http.Config { max_body: 65_536, staff_role: Int(Role.admin) }

  // Check the settings first, since a migration can't be undone.
  http_config.validate(host)

  // Transactions behave as if they ran one at a time, across all copies of the server. So what a
  // handler has checked is still true when it commits.
  var opened = db.open_from_settings(db.all_serializable())
  opened.migrate<database.Migrations>()
  with Db = opened { entries.reread_saved() }

  // Up to four cores serve requests. They share what's created above, and the database's
  // connections. Each has its own copy of anything that's created inside this call
  // (`stet doc SERVICE.cores`).
  cores.each(config.core_count(port), _ => {
    with Db = opened, settings.Given = settings.give(reports.Here { airport }) {
      http.serve(
        host,
        port,
        http_config,
        request => access.sign_in(request, admin_token),
        http.json_errors,
        add_routes,
      )
    }
  })
}
