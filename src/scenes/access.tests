// Which routes each role may call, and what it can learn from them.
import server/scenarios { TestClient, anonymous }
import server/two_worlds
import /src/access { Role }
import /src/main { with_server }
import ./helpers {
  Staff, add_entry, admin, bag_body, described, entry_body, file_report, hire, hire_staff, ids,
  laptop_entry, log_bag, release, report_body, search,
}

with main

// ## Who may do what

// Each route, and the roles that README.md says may call it.
const routes: List<(Text, Text)> = [
  ("POST /accounts", "admin"),
  ("GET /accounts", "admin"),
  ("POST /accounts/99/token", "admin"),
  ("DELETE /accounts/99/token", "admin"),
  ("POST /bags", "handler"),
  ("PUT /bags/99", "handler"),
  ("GET /bags", "handler supervisor"),
  ("GET /bags/99", "handler supervisor"),
  ("POST /bags/99/dispose", "supervisor"),
  ("POST /reports", "agent"),
  ("PUT /reports/99", "agent"),
  ("POST /reports/99/withdraw", "agent"),
  ("GET /reports", "agent supervisor"),
  ("GET /reports/99", "agent supervisor"),
  ("GET /matches", "supervisor"),
  ("GET /reports/99/matches", "supervisor"),
  ("GET /bags/99/matches", "supervisor"),
  ("GET /reports/99/rejections", "supervisor"),
  ("PUT /reports/99/rejections/99", "supervisor"),
  ("DELETE /reports/99/rejections/99", "supervisor"),
  ("POST /releases", "supervisor"),
  ("GET /releases", "supervisor"),
  ("POST /glossary", "supervisor"),
  ("GET /glossary", "supervisor"),
  ("PUT /glossary/99", "supervisor"),
  ("DELETE /glossary/99", "supervisor"),
  ("GET /unmatched-words", "supervisor"),
]

test "each route admits its own roles and no others" {
  with_server(() => {
    clients = Role.all.map(role => hire(role.name, role))
    for (route, allowed) in routes {
      (method, rest) = route.cut(' ')
      path = rest else panic("a route has a path")
      expect anonymous().call(method, path, "").status() == 401
      for at, role in Role.all {
        is_forbidden = clients[at].call(method, path, "").status() == 403
        expect (route, role, is_forbidden) == (route, role, not allowed.contains(role.name))
      }
    }
  })
}

// ## What each role can learn
// These find each route by themselves, including any that's added later. Each plays a scene in two
// worlds, and fails if an outsider is sent anything different.

fn saxophone_bag() -> Text { described(["saxophone"], tag: "0176123456") }

// It differs from that one in every way, and its tag rules it out.
fn unrelated_bag() -> Text {
  items = List.filled_by(50, n => "kettle {n}")
  described(items.map(item => item[..]), "red", "9?????????").replace("hard_suitcase", "box")
}

// The agent guesses, and then guesses again.
fn guess_saxophone(agent: TestClient) {
  id = file_report(agent, saxophone_bag())
  _ = agent.put("/reports/{id}", report_body(described(["saxophone", "socks"])))
}

// In one world the bag matches the agent's guess, and in the other it doesn't.
test "nothing that an agent is sent depends on what's in a bag" {
  set_time_limit(5m)
  (guessed, other) = each(
    (bag_body(described(["saxophone"])), bag_body(described(["kettle"]))),
    (bag_body(saxophone_bag()), bag_body(unrelated_bag(), "2027-02-28T07:00:00Z")),
  )

  two_worlds.run(with_server, worlds => {
    Staff { handler, agent, supervisor } = hire_staff()
    _ = worlds.secretly_either(
      owner: supervisor,
      outsiders: [agent, anonymous()],
      () => handler.post("/bags", guessed),
      () => handler.post("/bags", other),
    )

    guess_saxophone(agent)
  })
}

test "an agent can't tell that a bag which fits a report was found, or was rejected" {
  set_time_limit(5m)
  two_worlds.run(with_server, worlds => {
    Staff { handler, agent, supervisor } = hire_staff()
    report = file_report(agent, saxophone_bag())
    _ = worlds.secretly(owner: supervisor, outsiders: [agent], () => {
      _ = supervisor.put("/reports/{report}/rejections/{log_bag(handler, saxophone_bag())}", "")
      handler.post("/bags", bag_body(saxophone_bag()))
    })

    guess_saxophone(agent)
  })
}

test "an agent can't tell which bag a report was matched to" {
  set_time_limit(5m)
  two_worlds.run(with_server, worlds => {
    Staff { handler, agent, supervisor } = hire_staff()
    (strong, weak) = (log_bag(handler, saxophone_bag()), log_bag(handler, described([], "red")))
    report = file_report(agent, saxophone_bag())
    _ = worlds.secretly_either(
      owner: supervisor,
      outsiders: [agent],
      () => release(supervisor, strong, report),
      () => release(supervisor, weak, report),
    )

    expect agent.get("/reports/{report}").text_at("status") == "matched"
    guess_saxophone(agent)
    for bag in [strong, weak] {
      _ = agent.put("/reports/{report}/rejections/{bag}", "")
      _ = agent.post("/bags/{bag}/dispose", "")
    }
  })
}

// A handler knows the bags, so here it's the report that changes every score and question.
test "nothing that a handler or an admin is sent depends on how well a bag fits a report" {
  set_time_limit(5m)
  two_worlds.run(with_server, worlds => {
    Staff { handler, agent, supervisor } = hire_staff()
    bag = log_bag(handler, saxophone_bag())
    _ = worlds.secretly_either(
      owner: supervisor,
      outsiders: [handler, admin()],
      () => agent.post("/reports", report_body(saxophone_bag())),
      () => agent.post("/reports", report_body(unrelated_bag())),
    )

    _ = log_bag(handler, saxophone_bag())
    _ = handler.put("/bags/{bag}", bag_body(described(["saxophone", "chess set"])))
  })
}

// In one world the entry makes the bag a strong match for the report.
test "nothing that an agent, a handler or an admin is sent depends on the glossary" {
  set_time_limit(5m)
  two_worlds.run(with_server, worlds => {
    Staff { handler, agent, supervisor } = hire_staff()
    bag = log_bag(handler, described(["laptop"]))
    report = file_report(agent, described(["MacBook"]))
    _ = worlds.secretly(owner: supervisor, outsiders: [agent, handler, admin()], () => {
      _ = add_entry(supervisor, entry_body("ignored", ["pcs"]))
      supervisor.post("/glossary", laptop_entry())
    })

    _ = handler.put("/bags/{bag}", bag_body(described(["حاسوب", "pcs"])))
    _ = agent.put("/reports/{report}", report_body(described(["MacBook", "pcs"])))
    for (client, list) in [(handler, "/bags"), (agent, "/reports")] {
      expect ids(search(client, list, "laptop")) == [] and ids(search(client, list, "pcs")) == [1]
    }
  })
}

test "an agent isn't shown a bag's contents even after it's released" {
  with_server(() => {
    Staff { handler, agent, supervisor } = hire_staff()
    bag = log_bag(handler, described(["drone", "saxophone"]))
    report = file_report(agent, described(["drone"]))
    expect release(supervisor, bag, report).status() == 201
    for path in ["/reports/{report}", "/reports?status=matched", "/bags/{bag}", "/releases"] {
      expect not agent.get(path).contains("saxophone")
    }
  })
}
