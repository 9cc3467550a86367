// Generated sequences of requests, to every route.
import server/access_test { Customer }
import server/request_search
import /src/main { with_server }
import ./helpers {
  Staff, add_entry, admin, bag_body, described, dryer_entry, file_report, hire_staff, laptop_entry,
  log_bag, release, report_body,
}

with main

// Everyone works on the same bags, so there's one customer. This passes through each state, for the
// search below to start from.
fn set_up_airport(name: Str) -> Customer {
  Staff { handler, agent, supervisor } = hire_staff()
  things = described([name], tag: "0176??????")
  bags = List.filled_by(3, _ => log_bag(handler, things))
  reports = List.filled_by(3, _ => file_report(agent, things))
  _ = handler.put("/bags/{bags[1]}", bag_body(things))
  _ = agent.put("/reports/{reports[1]}", report_body(things))
  _ = supervisor.put("/reports/{reports[1]}/rejections/{bags[1]}", "")
  _ = release(supervisor, bags[0], reports[0])
  _ = supervisor.put("/glossary/{add_entry(supervisor, laptop_entry())}", dryer_entry())
  Customer { people: [supervisor, handler, agent, admin()] }
}

test "no sequence of requests breaks a rule, panics or gets a 500" (seed: request_search.Seed) {
  set_time_limit(5m)
  request_search.run(with_server, seed, set_up_airport, requests: 400)
}
