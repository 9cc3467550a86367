// These tests run the real server beside an empty database, on a simulated network and clock.
import json
import sql
import tasks
import server/access_test { Customer }
import server/request_search
import server/scenarios { Reply, TestClient, anonymous }
import server/test_db
import server/two_worlds
import ./scenes/helpers {
  Staff, add_entry, admin, bag_body, database_refuses, described, dryer_entry, entry_body,
  file_report, hire, hire_staff, ids, laptop_entry, log_bag, ranking, release, report_body, search,
}

with main

// ## Releases

test "a release closes the bag and the report for good" {
  with_server(() => {
    Staff { handler, agent, supervisor } = hire_staff()
    drone = described(["drone"])
    (other_bag, bag) = (log_bag(handler, drone), log_bag(handler, drone))
    (report, other_report) = (file_report(agent, drone), file_report(agent, drone))
    expect release(agent, bag, report).status() == 403
      and release(handler, bag, report).status() == 403
    expect release(supervisor, 99, report).status() == 404
      and release(supervisor, bag, 99).status() == 404
    expect release(supervisor, bag, report).status() == 201

    expect supervisor.get("/releases?bag_id={bag}").int_at("items.0.report_id") == report
    expect supervisor.get("/releases?report_id={report}").int_at("items.0.released_by") == 4
    expect supervisor.get("/releases?report_id={other_report}").int_at("items.size") == 0
    expect agent.get("/reports/{report}").text_at("status") == "matched"
    expect handler.get("/bags/{bag}").text_at("status") == "released"

    review = supervisor.get("/reports/{other_report}/matches")
    expect review.int_at("bags.size") == 1 and review.int_at("bags.0.id") == other_bag
    expect review.json_at("rival") == "null"
    for reply in [
      release(supervisor, bag, other_report),
      release(supervisor, other_bag, report),
      handler.put("/bags/{bag}", bag_body(described([]))),
      agent.put("/reports/{report}", report_body(described([]))),
      supervisor.get("/bags/{bag}/matches"),
      supervisor.get("/reports/{report}/matches"),
    ] {
      expect reply.status() == 409
    }
  })
}

test "not even a supervisor can release an impossible bag" {
  with_server(() => {
    Staff { handler, agent, supervisor } = hire_staff()
    same = described(["drone"], tag: "0176123456")
    report = file_report(agent, same)
    for (bag, reason) in [
      (log_bag(handler, same, "2027-02-28T07:59:59Z"), "before the passenger checked in"),
      (log_bag(handler, same, "2027-02-28T13:59:59Z"), "before it could have flown here"),
      (log_bag(handler, described(["drone"], tag: "?1??????6?")), "tag digits differ"),
    ] {
      reply = release(supervisor, bag, report)
      expect reply.status() == 409 and reply.contains(reason)
    }

    // A weak match is the supervisor's call.
    weak = log_bag(handler, described([], "red"), "2027-02-28T14:00:00Z")
    expect release(supervisor, weak, report).status() == 201
  })
}

test "when supervisors release two bags to two reports every way at once, each goes once" {
  with_server(() => {
    Staff { handler, agent, supervisor } = hire_staff()
    supervisors = [supervisor, hire("sue", :supervisor)]
    for _ in 0..2 {
      _ = (log_bag(handler, described([])), file_report(agent, described([])))
    }

    statuses = tasks.map_index(4, i => release(supervisors[i % 2], 1 + i / 2, 1 + i % 2).status())
    expect statuses == [201, 409, 409, 201] or statuses == [409, 201, 201, 409]
  })
}

test "a release and a correction that rules it out can't both succeed" {
  with_server(() => {
    Staff { handler, agent, supervisor } = hire_staff()
    bag = log_bag(handler, described([], tag: "?????????1"))
    report = file_report(agent, described([]))
    corrected = report_body(described([], tag: "?????????2"))
    first = each(0, 1)
    statuses = tasks.map_index(2, i => {
      if i == first { return release(supervisor, bag, report).status() }
      agent.put("/reports/{report}", corrected).status()
    })

    expect (statuses[first], statuses[1 - first]) is (201, 409) | (409, 204)
  })
}

test "whatever fails during a release, a retry finishes it once" {
  set_time_limit(5m)
  with_server(() => {
    Staff { handler, agent, supervisor } = hire_staff()
    (bag, report) = (log_bag(handler, described([])), file_report(agent, described([])))
    retrying = supervisor.with_header("idempotency-key", "k")
    _ = simulate(() => release(retrying, bag, report))
    expect release(retrying, bag, report).status() == 201
    expect supervisor.get("/releases").int_at("items.size") == 1
    expect agent.get("/reports/{report}").text_at("status") == "matched"
  })
}

test "the database itself refuses to release a bag twice, or to undo a release" {
  with_server(() => {
    Staff { handler, agent, supervisor } = hire_staff()
    for _ in 0..2 {
      _ = (log_bag(handler, described([])), file_report(agent, described([])))
    }

    expect release(supervisor, 1, 1).status() == 201
    expect not database_refuses("update bag set place = 'Store' where id = 2")

    expect database_refuses("""
      with closed as (update report set status = 'matched' where id = 2)
      insert into release (bag_id, report_id, released_by) values (1, 2, 4)
      """)
    expect database_refuses("""
      with gone as (update bag set status = 'released' where id = 2)
      insert into release (bag_id, report_id, released_by) values (2, 1, 4)
      """)
    expect database_refuses("update release set released_by = 1")
    expect database_refuses("delete from release")
    expect database_refuses("update bag set tag = '1111111111' where id = 1")
    expect database_refuses("update report set tag = '1111111111' where id = 1")
    expect database_refuses("update bag set status = 'released' where id = 2")
    expect database_refuses("update report set status = 'matched' where id = 2")
  })
}

// What a route that checked nothing would send. Account 4 is the supervisor.
fn forced_release(bag: Int, report: Int, by: Int = 4) -> Sql {
  """
    with gone as (update bag set status = 'released' where id = {bag}),
      closed as (update report set status = 'matched' where id = {report})
    insert into release (bag_id, report_id, released_by, airport)
    values ({bag}, {report}, {by}, 'DXB')
    """
}

test "the database itself refuses a release by anyone but a supervisor" {
  with_server(() => {
    Staff { handler, agent, supervisor: _ } = hire_staff()
    (bag, report) = (log_bag(handler, described([])), file_report(agent, described([])))
    for account in 1..=3 {
      expect database_refuses(forced_release(bag, report, by: account))
    }

    expect not database_refuses(forced_release(bag, report))
  })
}

test "the database itself refuses a release if any one tag digit differs" {
  with_server(() => {
    Staff { handler, agent, supervisor: _ } = hire_staff()
    report = file_report(agent, described([], tag: "0176123456"))
    for at in 0..10 {
      torn = log_bag(handler, described([], tag: "?".repeat(at) + "9" + "?".repeat(9 - at)))
      expect database_refuses(forced_release(torn, report))
    }

    bag = log_bag(handler, described([], tag: "0176?2????"))
    expect not database_refuses(
      forced_release(bag, file_report(agent, described([], tag: "??7612345?")))
    )
  })
}

// Each leg is from, to, and the times on 2027-02-28 at which it leaves and lands.
fn journey_body(legs: [(Str, Str, Str, Str)]) -> Text {
  flights = legs.map(((from, to, departs, arrives)) => {
    json.object()
      .put("number", "EK2")
      .put("from", from)
      .put("to", to)
      .put("departs_at", "2027-02-28T{departs}Z")
      .put("arrives_at", "2027-02-28T{arrives}Z")
      .finish()
  })

  `{"passenger":"Priya Nair","contact":"+971 50 555 0100","checked_in_at":"2027-02-28T01:00:00Z",`
    + `"flights":[`
    + flights.join(",")
    + `],"description":`
    + described([])
    + "}"
}

test "the server and the database agree, to the microsecond, on when a bag could be here" {
  long = ("LHR", "DOH", "02:00:00", "10:00:00")
  hop = ("DOH", "DXB", "11:00:00", "12:00:00")
  with_server(() => {
    Staff { handler, agent, supervisor } = hire_staff()
    for (body, too_soon, earliest) in [
      (journey_body([long]), "00:59:59.999999", "01:00:00"),  // It never calls here.
      (journey_body([long, hop]), "06:59:59.999999", "07:00:00"),
      (journey_body([hop, ("DXB", "SYD", "13:00:00", "23:00:00")]), "01:44:59.999999", "01:45:00"),
      (journey_body([hop, ("DXB", "DXB", "13:00:00", "23:00:00")]), "01:44:59.999999", "01:45:00"),
      (journey_body([("DXB", "DOH", "02:00:00", "03:00:00"), hop]), "00:59:59.999999", "01:00:00"),
      (
        journey_body([("LHR", "DXB", "02:00:00", "10:00:00.000007")]),
        "07:00:00.000002",
        "07:00:00.000003",
      ),
    ] {
      report = agent.post("/reports", body).int_at("id")
      early = log_bag(handler, described([]), "2027-02-28T{too_soon}Z")
      expect supervisor.get("/bags/{early}/matches").int_at("reports.size") == 0
      expect release(supervisor, early, report).status() == 409
      expect database_refuses(forced_release(early, report))

      bag = log_bag(handler, described([]), "2027-02-28T{earliest}Z")
      expect supervisor.get("/bags/{bag}/matches").int_at("reports.0.id") == report
      expect release(supervisor, bag, report).status() == 201
    }

    // The database can only check a flight's time if it's told which airport this is.
    expect test_db.rows("select distinct airport from release") == [[some("DXB")]]
  })
}

// ## Rejections

test "a rejected bag isn't offered or released for that report, until that's undone" {
  with_server(() => {
    Staff { handler, agent, supervisor } = hire_staff()
    drone = described(["drone"])
    bag = log_bag(handler, drone)
    (other_report, report) = (file_report(agent, drone), file_report(agent, drone))
    path = "/reports/{report}/rejections/{bag}"
    for _ in 0..2 { expect supervisor.put(path, "").status() == 204 }
    expect supervisor.put("/reports/{report}/rejections/99", "").status() == 404
    expect supervisor.get("/reports/{report}/rejections").int_at("items.0.bag_id") == bag
    expect supervisor.get("/reports/{other_report}/rejections").int_at("items.size") == 0

    expect supervisor.get("/reports/{report}/matches").int_at("bags.size") == 0
    expect supervisor.get("/reports/{other_report}/matches").int_at("bags.size") == 1
    expect release(supervisor, bag, report).status() == 409

    expect supervisor.delete(path).status() == 204 and supervisor.delete(path).status() == 404
    expect release(supervisor, bag, report).status() == 201
    expect supervisor.put(path, "").status() == 409
  })
}

test "when one supervisor rejects a match as another releases it, only one succeeds" {
  with_server(() => {
    Staff { handler, agent, supervisor } = hire_staff()
    other = hire("sue", :supervisor)
    (bag, report) = (log_bag(handler, described([])), file_report(agent, described([])))
    first = each(0, 1)
    statuses = tasks.map_index(2, i => {
      if i == first { return release(supervisor, bag, report).status() }
      other.put("/reports/{report}/rejections/{bag}", "").status()
    })

    expect (statuses[first], statuses[1 - first]) is (201, 409) | (409, 204)
  })
}

// ## Leaving without a match

test "a bag that's disposed of and a report that's withdrawn are no longer matched" {
  with_server(() => {
    Staff { handler, agent, supervisor } = hire_staff()
    for _ in 0..2 {
      _ = (log_bag(handler, described([])), file_report(agent, described([])))
    }

    expect handler.post("/bags/1/dispose", "").status() == 403
    expect supervisor.post("/bags/1/dispose", "").status() == 204
    expect agent.post("/reports/1/withdraw", "").status() == 204
    expect handler.get("/bags?status=disposed").int_at("items.0.id") == 1
    expect agent.get("/reports?status=withdrawn").int_at("items.0.id") == 1

    expect supervisor.get("/reports/2/matches").int_at("bags.size") == 1
    expect supervisor.get("/bags/2/matches").int_at("reports.size") == 1
    expect release(supervisor, 1, 2).status() == 409 and release(supervisor, 2, 1).status() == 409

    expect release(supervisor, 2, 2).status() == 201
    expect supervisor.post("/bags/2/dispose", "").status() == 409
    expect agent.post("/reports/2/withdraw", "").status() == 409
  })
}

// ## Against a plain model
// The proofs start from the rows that were loaded. This checks that those are the right ones, after
// any corrections and decisions. There are two bags and two reports, and every pair is strong.

type OneOrTwo = Int where 1 <= it <= 2

table LastDigit | tag: Str {
  unreadable    | "??????????"
  one           | "?????????1"
  two           | "?????????2"
}

table Found    | at: Str {
  before_both  | "2027-02-28T01:00:00Z"
  between_them | "2027-02-28T08:00:00Z"
  after_both   | "2027-02-28T20:00:00Z"
}

// The early passenger checks in at 02:00, so their bag could be here at 08:00.
type Action =
  | correct_bag(OneOrTwo, LastDigit, Found)
  | correct_report(OneOrTwo, LastDigit, is_early: Bool)
  | dispose(OneOrTwo)
  | withdraw(OneOrTwo)
  | reject(bag: OneOrTwo, report: OneOrTwo)
  | undo(bag: OneOrTwo, report: OneOrTwo)
  | release(bag: OneOrTwo, report: OneOrTwo)

type Actions = List<Action> where it.size <= 8

// It has only the held bags and the open reports.
data Model {
  bags: Map<Int, (LastDigit, Found)> = Map(),
  reports: Map<Int, (LastDigit, Bool)> = Map(),
  rejected: Set<(Int, Int)> = Set(),
}

fn Model.allows(self, bag: Int, report: Int) -> Bool {
  (seen, found) = @bags.get(bag) else return false
  (told, is_early) = @reports.get(report) else return false
  (found == :after_both or (found == :between_them and is_early))
    and (seen == told or seen == :unreadable or told == :unreadable)
    and not @rejected.has((bag, report))
}

fn band(digit: LastDigit) -> Text { described(["violin", "oud", "tabla"], tag: digit.tag) }

// Takes the action in both, and returns the server's status and the one that the model expects.
fn Model.act(edit self, staff: Staff, action: Action) -> (Int, Int) {
  match action {
    :correct_bag(id, digit, found) => {
      status = staff.handler.put("/bags/{id}", bag_body(band(digit), found.at)).status()
      if not @bags.has(id) { return (status, 409) }
      @bags[id] = (digit, found)
      (status, 204)
    }
    :correct_report(id, digit, is_early) => {
      body = report_body(band(digit)).replace("T08:00", if is_early { "T02:00" } else { "T08:00" })
      status = staff.agent.put("/reports/{id}", body).status()
      if not @reports.has(id) { return (status, 409) }
      @reports[id] = (digit, is_early)
      (status, 204)
    }
    :dispose(id) => {
      status = staff.supervisor.post("/bags/{id}/dispose", "").status()
      (status, if @bags.swap_remove(id) is none { 409 } else { 204 })
    }
    :withdraw(id) => {
      status = staff.agent.post("/reports/{id}/withdraw", "").status()
      (status, if @reports.swap_remove(id) is none { 409 } else { 204 })
    }
    :reject(bag, report) => {
      status = staff.supervisor.put("/reports/{report}/rejections/{bag}", "").status()
      if not (@bags.has(bag) and @reports.has(report)) { return (status, 409) }
      @rejected.add((bag, report))
      (status, 204)
    }
    :undo(bag, report) => {
      status = staff.supervisor.delete("/reports/{report}/rejections/{bag}").status()
      (status, if @rejected.swap_remove((bag, report)) { 204 } else { 404 })
    }
    :release(bag, report) => {
      status = release(staff.supervisor, bag, report).status()
      if not @allows(bag, report) { return (status, 409) }
      _ = (@bags.swap_remove(bag), @reports.swap_remove(report))
      (status, 201)
    }
  }
}

fn offered(reply: Reply, path: Str) -> List<Int> {
  ranking(reply, path).map(each => each.0).sorted()
}

fn Model.check_lists(self, supervisor: TestClient) {
  for id in @reports.keys() {
    expect offered(supervisor.get("/reports/{id}/matches"), "bags")
      == [1, 2].filter(bag => @allows(bag, id))
  }

  for id in @bags.keys() {
    expect offered(supervisor.get("/bags/{id}/matches"), "reports")
      == [1, 2].filter(report => @allows(id, report))
  }

  queue = supervisor.get("/matches")
  queued = [1, 2].filter(report => @allows(1, report) or @allows(2, report))
  expect queue.int_at("items.size") == queued.size
  for at, id in queued {
    expect queue.int_at("items.{at}.report_id") == id
    expect offered(queue, "items.{at}.bags") == [1, 2].filter(bag => @allows(bag, id))
  }
}

test "what's offered and released agrees with a plain model" (actions: Actions) {
  set_time_limit(5m)
  with_server(() => {
    staff = hire_staff()
    var model = Model {}
    for _ in 0..2 {
      model.bags[log_bag(staff.handler, band(:unreadable))] = (:unreadable, :after_both)
      model.reports[file_report(staff.agent, band(:unreadable))] = (:unreadable, false)
    }

    for action in actions {
      (status, expected) = model.act(staff, action)
      expect status == expected
      model.check_lists(staff.supervisor)
    }
  })
}

// ## Who may do what

// Each route, and the roles that README.md says may call it.
const routes: List<(Text, Text)> = [
  ("POST /accounts", "admin"),
  ("GET /accounts", "admin"),
  ("POST /accounts/99/token", "admin"),
  ("DELETE /accounts/99/token", "admin"),
  ("POST /bags", "handler"),
  ("PUT /bags/99", "handler"),
  ("GET /bags", "handler supervisor"),
  ("GET /bags/99", "handler supervisor"),
  ("POST /bags/99/dispose", "supervisor"),
  ("POST /reports", "agent"),
  ("PUT /reports/99", "agent"),
  ("POST /reports/99/withdraw", "agent"),
  ("GET /reports", "agent supervisor"),
  ("GET /reports/99", "agent supervisor"),
  ("GET /matches", "supervisor"),
  ("GET /reports/99/matches", "supervisor"),
  ("GET /bags/99/matches", "supervisor"),
  ("GET /reports/99/rejections", "supervisor"),
  ("PUT /reports/99/rejections/99", "supervisor"),
  ("DELETE /reports/99/rejections/99", "supervisor"),
  ("POST /releases", "supervisor"),
  ("GET /releases", "supervisor"),
  ("POST /glossary", "supervisor"),
  ("GET /glossary", "supervisor"),
  ("PUT /glossary/99", "supervisor"),
  ("DELETE /glossary/99", "supervisor"),
  ("GET /unmatched-words", "supervisor"),
]

test "each route admits its own roles and no others" {
  with_server(() => {
    clients = Role.all.map(role => hire(role.name, role))
    for (route, allowed) in routes {
      (method, rest) = route.cut(' ')
      path = rest else panic("a route has a path")
      expect anonymous().call(method, path, "").status() == 401
      for at, role in Role.all {
        is_forbidden = clients[at].call(method, path, "").status() == 403
        expect (route, role, is_forbidden) == (route, role, not allowed.contains(role.name))
      }
    }
  })
}

// ## What each role can learn
// These find each route by themselves, including any that's added later. Each plays a scene in two
// worlds, and fails if an outsider is sent anything different.

fn saxophone_bag() -> Text { described(["saxophone"], tag: "0176123456") }

// It differs from that one in every way, and its tag rules it out.
fn unrelated_bag() -> Text {
  items = List.filled_by(50, n => "kettle {n}")
  described(items.map(item => item[..]), "red", "9?????????").replace("hard_suitcase", "box")
}

// The agent guesses, and then guesses again.
fn guess_saxophone(agent: TestClient) {
  id = file_report(agent, saxophone_bag())
  _ = agent.put("/reports/{id}", report_body(described(["saxophone", "socks"])))
}

// In one world the bag matches the agent's guess, and in the other it doesn't.
test "nothing that an agent is sent depends on what's in a bag" {
  set_time_limit(5m)
  (guessed, other) = each(
    (bag_body(described(["saxophone"])), bag_body(described(["kettle"]))),
    (bag_body(saxophone_bag()), bag_body(unrelated_bag(), "2027-02-28T07:00:00Z")),
  )

  two_worlds.run(with_server, worlds => {
    Staff { handler, agent, supervisor } = hire_staff()
    _ = worlds.secretly_either(
      owner: supervisor,
      outsiders: [agent, anonymous()],
      () => handler.post("/bags", guessed),
      () => handler.post("/bags", other),
    )

    guess_saxophone(agent)
  })
}

test "an agent can't tell that a bag which fits a report was found, or was rejected" {
  set_time_limit(5m)
  two_worlds.run(with_server, worlds => {
    Staff { handler, agent, supervisor } = hire_staff()
    report = file_report(agent, saxophone_bag())
    _ = worlds.secretly(owner: supervisor, outsiders: [agent], () => {
      _ = supervisor.put("/reports/{report}/rejections/{log_bag(handler, saxophone_bag())}", "")
      handler.post("/bags", bag_body(saxophone_bag()))
    })

    guess_saxophone(agent)
  })
}

test "an agent can't tell which bag a report was matched to" {
  set_time_limit(5m)
  two_worlds.run(with_server, worlds => {
    Staff { handler, agent, supervisor } = hire_staff()
    (strong, weak) = (log_bag(handler, saxophone_bag()), log_bag(handler, described([], "red")))
    report = file_report(agent, saxophone_bag())
    _ = worlds.secretly_either(
      owner: supervisor,
      outsiders: [agent],
      () => release(supervisor, strong, report),
      () => release(supervisor, weak, report),
    )

    expect agent.get("/reports/{report}").text_at("status") == "matched"
    guess_saxophone(agent)
    for bag in [strong, weak] {
      _ = agent.put("/reports/{report}/rejections/{bag}", "")
      _ = agent.post("/bags/{bag}/dispose", "")
    }
  })
}

// A handler knows the bags, so here it's the report that changes every score and question.
test "nothing that a handler or an admin is sent depends on how well a bag fits a report" {
  set_time_limit(5m)
  two_worlds.run(with_server, worlds => {
    Staff { handler, agent, supervisor } = hire_staff()
    bag = log_bag(handler, saxophone_bag())
    _ = worlds.secretly_either(
      owner: supervisor,
      outsiders: [handler, admin()],
      () => agent.post("/reports", report_body(saxophone_bag())),
      () => agent.post("/reports", report_body(unrelated_bag())),
    )

    _ = log_bag(handler, saxophone_bag())
    _ = handler.put("/bags/{bag}", bag_body(described(["saxophone", "chess set"])))
  })
}

// In one world the entry makes the bag a strong match for the report.
test "nothing that an agent, a handler or an admin is sent depends on the glossary" {
  set_time_limit(5m)
  two_worlds.run(with_server, worlds => {
    Staff { handler, agent, supervisor } = hire_staff()
    bag = log_bag(handler, described(["laptop"]))
    report = file_report(agent, described(["MacBook"]))
    _ = worlds.secretly(owner: supervisor, outsiders: [agent, handler, admin()], () => {
      _ = add_entry(supervisor, entry_body("ignored", ["pcs"]))
      supervisor.post("/glossary", laptop_entry())
    })

    _ = handler.put("/bags/{bag}", bag_body(described(["حاسوب", "pcs"])))
    _ = agent.put("/reports/{report}", report_body(described(["MacBook", "pcs"])))
    for (client, list) in [(handler, "/bags"), (agent, "/reports")] {
      expect ids(search(client, list, "laptop")) == [] and ids(search(client, list, "pcs")) == [1]
    }
  })
}

test "an agent isn't shown a bag's contents even after it's released" {
  with_server(() => {
    Staff { handler, agent, supervisor } = hire_staff()
    bag = log_bag(handler, described(["drone", "saxophone"]))
    report = file_report(agent, described(["drone"]))
    expect release(supervisor, bag, report).status() == 201
    for path in ["/reports/{report}", "/reports?status=matched", "/bags/{bag}", "/releases"] {
      expect not agent.get(path).contains("saxophone")
    }
  })
}

// ## Any requests

// Everyone works on the same bags, so there's one customer. This passes through each state, for the
// search below to start from.
fn set_up_airport(name: Str) -> Customer {
  Staff { handler, agent, supervisor } = hire_staff()
  things = described([name], tag: "0176??????")
  bags = List.filled_by(3, _ => log_bag(handler, things))
  reports = List.filled_by(3, _ => file_report(agent, things))
  _ = handler.put("/bags/{bags[1]}", bag_body(things))
  _ = agent.put("/reports/{reports[1]}", report_body(things))
  _ = supervisor.put("/reports/{reports[1]}/rejections/{bags[1]}", "")
  _ = release(supervisor, bags[0], reports[0])
  _ = supervisor.put("/glossary/{add_entry(supervisor, laptop_entry())}", dryer_entry())
  Customer { people: [supervisor, handler, agent, admin()] }
}

test "no sequence of requests breaks a rule, panics or gets a 500" (seed: request_search.Seed) {
  set_time_limit(5m)
  request_search.run(with_server, seed, set_up_airport, requests: 400)
}
