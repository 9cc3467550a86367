// The server against a plain model.
//
// The proofs start from the rows that were loaded. This checks that those are the right ones, after
// any corrections and decisions. There are two bags and two reports, and every pair is strong.
import server/scenarios { Reply, TestClient }
import /src/main { with_server }
import /src/samples { SampleTag }
import ./helpers {
  Staff, bag_body, described, file_report, hire_staff, log_bag, ranking, release, report_body,
}

with main

type OneOrTwo = Int where 1 <= it <= 2

type LastDigit = SampleTag where it is :unreadable | :last | :other_last

table Found    | at: Str {
  before_both  | "2027-02-28T01:00:00Z"
  between_them | "2027-02-28T08:00:00Z"
  after_both   | "2027-02-28T20:00:00Z"
}

// The early passenger checks in at 02:00, so their bag could be here at 08:00.
type Action =
  | correct_bag(OneOrTwo, LastDigit, Found)
  | correct_report(OneOrTwo, LastDigit, is_early: Bool)
  | dispose(OneOrTwo)
  | withdraw(OneOrTwo)
  | reject(bag: OneOrTwo, report: OneOrTwo)
  | undo(bag: OneOrTwo, report: OneOrTwo)
  | release(bag: OneOrTwo, report: OneOrTwo)

type Actions = List<Action> where it.size <= 8

// It has only the held bags and the open reports.
data Model {
  bags: Map<Int, (LastDigit, Found)> = Map(),
  reports: Map<Int, (LastDigit, Bool)> = Map(),
  rejected: Set<(Int, Int)> = Set(),
}

fn Model.allows(self, bag: Int, report: Int) -> Bool {
  (seen, found) = @bags.get(bag) else return false
  (told, is_early) = @reports.get(report) else return false
  (found == :after_both or (found == :between_them and is_early))
    and (seen == told or seen == :unreadable or told == :unreadable)
    and not @rejected.has((bag, report))
}

fn band(digit: LastDigit) -> Text { described(["violin", "oud", "tabla"], tag: digit.tag) }

// Takes the action in both, and returns the server's status and the one that the model expects.
fn Model.act(edit self, staff: Staff, action: Action) -> (Int, Int) {
  match action {
    :correct_bag(id, digit, found) => {
      status = staff.handler.put("/bags/{id}", bag_body(band(digit), found.at)).status()
      if not @bags.has(id) { return (status, 409) }
      @bags[id] = (digit, found)
      (status, 204)
    }
    :correct_report(id, digit, is_early) => {
      body = report_body(band(digit)).replace("T08:00", if is_early { "T02:00" } else { "T08:00" })
      status = staff.agent.put("/reports/{id}", body).status()
      if not @reports.has(id) { return (status, 409) }
      @reports[id] = (digit, is_early)
      (status, 204)
    }
    :dispose(id) => {
      status = staff.supervisor.post("/bags/{id}/dispose", "").status()
      (status, if @bags.swap_remove(id) is none { 409 } else { 204 })
    }
    :withdraw(id) => {
      status = staff.agent.post("/reports/{id}/withdraw", "").status()
      (status, if @reports.swap_remove(id) is none { 409 } else { 204 })
    }
    :reject(bag, report) => {
      status = staff.supervisor.put("/reports/{report}/rejections/{bag}", "").status()
      if not (@bags.has(bag) and @reports.has(report)) { return (status, 409) }
      @rejected.add((bag, report))
      (status, 204)
    }
    :undo(bag, report) => {
      status = staff.supervisor.delete("/reports/{report}/rejections/{bag}").status()
      (status, if @rejected.swap_remove((bag, report)) { 204 } else { 404 })
    }
    :release(bag, report) => {
      status = release(staff.supervisor, bag, report).status()
      if not @allows(bag, report) { return (status, 409) }
      _ = (@bags.swap_remove(bag), @reports.swap_remove(report))
      (status, 201)
    }
  }
}

fn offered(reply: Reply, path: Str) -> List<Int> {
  ranking(reply, path).map(each => each.0).sorted()
}

fn Model.check_lists(self, supervisor: TestClient) {
  for id in @reports.keys() {
    expect offered(supervisor.get("/reports/{id}/matches"), "bags")
      == [1, 2].filter(bag => @allows(bag, id))
  }

  for id in @bags.keys() {
    expect offered(supervisor.get("/bags/{id}/matches"), "reports")
      == [1, 2].filter(report => @allows(id, report))
  }

  queue = supervisor.get("/matches")
  queued = [1, 2].filter(report => @allows(1, report) or @allows(2, report))
  expect queue.int_at("items.size") == queued.size
  for at, id in queued {
    expect queue.int_at("items.{at}.report_id") == id
    expect offered(queue, "items.{at}.bags") == [1, 2].filter(bag => @allows(bag, id))
  }
}

test "what's offered and released agrees with a plain model" (actions: Actions) {
  set_time_limit(5m)
  with_server(() => {
    staff = hire_staff()
    var model = Model {}
    for _ in 0..2 {
      model.bags[log_bag(staff.handler, band(:unreadable))] = (:unreadable, :after_both)
      model.reports[file_report(staff.agent, band(:unreadable))] = (:unreadable, false)
    }

    for action in actions {
      (status, expected) = model.act(staff, action)
      expect status == expected
      model.check_lists(staff.supervisor)
    }
  })
}
