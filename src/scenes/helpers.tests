// The helpers that scenes of several subjects use. src/main.fakes has those that start the server.
//
// Each scene has a new database, so ids start at 1. Its clock starts at 09:00 on 2027-03-01, and
// the times here are on the day before.
import json
import sql
import server/db
import server/scenarios { Reply, TestClient, as_user }
import server/test_db
import /src/access { Role }
import /src/main { admin_token }

// ## People

pub fn with_token(name: Str, token: Str) -> TestClient {
  as_user(name).with_header("authorization", "Bearer {token}")
}

pub fn admin() -> TestClient { with_token("admin", admin_token) }

pub fn hire(name: Str, role: Role) -> TestClient {
  body = json.object().put("name", name).put("role", role).finish()
  with_token(name, admin().post("/accounts", body).text_at("token"))
}

pub data Staff { handler: TestClient, agent: TestClient, supervisor: TestClient }

// Their accounts are 2, 3 and 4, if nobody was hired before them.
pub fn hire_staff() -> Staff {
  Staff {
    handler: hire("hana", :handler),
    agent: hire("ali", :agent),
    supervisor: hire("sam", :supervisor),
  }
}

// ## Bags and reports

// By default it's a black hard suitcase without tag digits, so looks give a pair 30 points.
pub fn described(items: [Str], color: Str = "black", tag: Str = "??????????") -> Text {
  json.object()
    .put("color", color)
    .put("shape", "hard_suitcase")
    .put("tag", tag)
    .put("contents", items)
    .finish()
}

pub fn bag_body(description: Str, found_at: Str = "2027-02-28T20:00:00Z") -> Text {
  `{"found_at":"` + found_at + `","place":"Belt 4","description":` + description + "}"
}

pub fn log_bag(
  handler: TestClient,
  description: Str,
  found_at: Str = "2027-02-28T20:00:00Z",
) -> Int {
  handler.post("/bags", bag_body(description, found_at)).int_at("id")
}

// The passenger checks in at 08:00, and flies from London at 10:00 to land here at 18:00.
pub fn report_body(description: Str) -> Text {
  journey = `"checked_in_at":"2027-02-28T08:00:00Z","flights":[{"number":"EK2","from":"LHR",`
    + `"to":"DXB","departs_at":"2027-02-28T10:00:00Z","arrives_at":"2027-02-28T18:00:00Z"}]`
  `{"passenger":"Priya Nair","contact":"+971 50 555 0100",`
    + "{journey},\"description\":{description}}"
}

// A report whose passenger checks in at 01:00. Each leg is from, to, and the times of day at which
// it leaves and lands.
pub fn journey_body(legs: [(Str, Str, Str, Str)]) -> Text {
  flights = legs.map(((from, to, departs, arrives)) => {
    json.object()
      .put("number", "EK2")
      .put("from", from)
      .put("to", to)
      .put("departs_at", "2027-02-28T{departs}Z")
      .put("arrives_at", "2027-02-28T{arrives}Z")
      .finish()
  })

  `{"passenger":"Priya Nair","contact":"+971 50 555 0100","checked_in_at":"2027-02-28T01:00:00Z",`
    + `"flights":[`
    + flights.join(",")
    + `],"description":`
    + described([])
    + "}"
}

pub fn file_report(agent: TestClient, description: Str) -> Int {
  agent.post("/reports", report_body(description)).int_at("id")
}

// Hires the staff, logs a bag and files a report for each list of items, and returns the
// supervisor.
pub fn stock_all(bags: [List<Str>], reports: [List<Str>]) -> TestClient {
  Staff { handler, agent, supervisor } = hire_staff()
  for items in bags { _ = log_bag(handler, described(items)) }
  for items in reports { _ = file_report(agent, described(items)) }
  supervisor
}

// The same, for one report.
pub fn stock(bags: [List<Str>], lost: [Str]) -> TestClient { stock_all(bags, [copy lost]) }

pub fn search(client: TestClient, list: Str, item: Str) -> Reply {
  client.get("{list}?item={item.percent_encode()}")
}

pub fn release(client: TestClient, bag_id: Int, report_id: Int) -> Reply {
  client.post("/releases", json.object().put("bag_id", bag_id).put("report_id", report_id).finish())
}

// ## The glossary

pub fn entry_body(kind: Str, terms: [Str]) -> Text {
  json.object().put("kind", kind).put("terms", terms).finish()
}

pub fn laptop_entry() -> Text { entry_body("same", ["laptop", "MacBook", "حاسوب"]) }

pub fn dryer_entry() -> Text { entry_body("same", ["hair dryer", "blowdryer"]) }

pub fn add_entry(supervisor: TestClient, body: Str) -> Int {
  reply = supervisor.post("/glossary", body)
  expect reply.status() == 201
  reply.int_at("id")
}

pub fn unmatched_words(supervisor: TestClient) -> List<Text> {
  reply = supervisor.get("/unmatched-words")
  List.filled_by(reply.int_at("items.size"), at => reply.json_at("items.{at}"))
}

// ## Reading replies

pub fn ids(page: Reply) -> List<Int> {
  List.filled_by(page.int_at("items.size"), at => page.int_at("items.{at}.id"))
}

// Returns each match's id, its total and whether it's strong, best first.
pub fn ranking(reply: Reply, path: Str = "bags") -> List<(Int, Int, Bool)> {
  List.filled_by(reply.int_at("{path}.size"), at => {
    is_strong = reply.json_at("{path}.{at}.is_strong") == "true"
    (reply.int_at("{path}.{at}.id"), reply.int_at("{path}.{at}.total"), is_strong)
  })
}

// Returns the totals in a report's list, in the order of the bags' ids.
pub fn bag_totals(supervisor: TestClient, report_id: Int) -> List<Int> {
  ranking(supervisor.get("/reports/{report_id}/matches")).sorted().map(each => each.1)
}

// Returns the totals in a bag's list, in the order of the reports' ids.
pub fn report_totals(supervisor: TestClient, bag_id: Int) -> List<Int> {
  ranking(supervisor.get("/bags/{bag_id}/matches"), "reports").sorted().map(each => each.1)
}

// Returns a question's topic and its clues.
pub fn gist(reply: Reply, path: Str = "question") -> Text {
  clues = List.filled_by(reply.int_at("{path}.clues.size"), at => {
    "{reply.int_at("{path}.clues.{at}.bag_id")} {reply.text_at("{path}.clues.{at}.detail")}"
  })

  "{reply.text_at("{path}.about")}: {clues.join(", ")}"
}

// ## The database

// Runs a statement without going through the server, and returns whether the database refuses it.
pub fn database_refuses(statement: Sql) -> Bool {
  with db.Pool = db.new_pool(), db.Db = test_db.of_scene() {
    _ = db.execute(db.unchecked(statement)) catch _ { return true }
  }

  false
}
