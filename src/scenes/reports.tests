// Filing and correcting reports.
import time
import /src/main { with_server }
import ./helpers { described, file_report, hire, journey_body, report_body }

with main

test "an agent files a report, another corrects it, and a supervisor reads it" {
  with_server(() => {
    id = file_report(hire("ali", :agent), described(["violin"]))
    (agent, corrected) = (hire("amy", :agent), described(["viola"], "navy", "0176123456"))
    expect agent.put("/reports/{id}", report_body(corrected).replace("LHR", "LGW")).status() == 204

    report = hire("sam", :supervisor).get("/reports/{id}")
    expect report.json_at("description") == corrected and report.text_at("flights.0.from") == "LGW"
    expect report.text_at("status") == "open" and report.text_at("passenger") == "Priya Nair"
    expect agent.get("/reports").json_at("items.0") == report.body
    expect agent.get("/reports?status=matched").int_at("items.size") == 0
    expect agent.get("/reports/99").status() == 404
    expect hire("hana", :handler).get("/reports/{id}").status() == 403
  })
}

test "a journey that makes no sense is refused, whether it's new or corrected" {
  with_server(() => {
    agent = hire("ali", :agent)
    id = file_report(agent, described([]))
    for (right, wrong) in [
      ("T08:00", "T10:01"),  // Check-in is after take-off.
      ("T18:00", "T09:00"),  // The flight lands before it leaves.
      ("2027-02-28", "2028-02-28"),
      ("LHR", "London"),
      ("Priya Nair", ""),
    ] {
      body = report_body(described([])).replace(right, wrong)
      expect agent.post("/reports", body).status() == 400
      expect agent.put("/reports/{id}", body).status() == 400
    }
  })
}

test "no odd flight time is saved that would stop the reports being read" {
  with_server(() => {
    agent = hire("ali", :agent)
    body = report_body(described([]))
    late = body.replace("2027-02-28T18:00:00Z", "9999-12-31T23:59:59-23:00")
    expect agent.post("/reports", late).status() == 400

    // These are apart by less than the millisecond that times are shown to.
    brief = body.replace("T18:00:00Z", "T10:00:00.000001Z")
    expect agent.post("/reports", brief).status() == 201
    expect agent.get("/reports").int_at("items.size") == 1
  })
}

fn one_flight_body(checked_in_at: Moment, departs_at: Moment, arrives_at: Moment) -> Text {
  report_body(described([]))
    .replace("2027-02-28T08:00:00Z", time.format(checked_in_at))
    .replace("2027-02-28T10:00:00Z", time.format(departs_at))
    .replace("2027-02-28T18:00:00Z", time.format(arrives_at))
}

test "an agent's clock may be four minutes ahead, but not six" {
  (ahead, status) = each((4m, 201), (6m, 400))
  with_server(() => {
    agent = hire("ali", :agent)
    checked_in_at = Clock.now() + ahead
    body = one_flight_body(checked_in_at, checked_in_at + 1h, checked_in_at + 9h)
    expect agent.post("/reports", body).status() == status
  })
}

test "a flight may leave at check-in, and land up to 365 days later" {
  (over, status) = each((0s, 201), (1s, 400))
  with_server(() => {
    now = Clock.now()
    body = one_flight_body(now, now, now + 24h * 365 + over)
    expect hire("ali", :agent).post("/reports", body).status() == status
  })
}

test "a report may have 12 flights, each leaving as the last one lands, but not 13" {
  (flights, status) = each((12, 201), (13, 400))
  airports: List<Str> = ["LHR", "DXB"]
  times = List.filled_by(flights + 1, n => "{(n + 2).zero_pad(2)}:00:00")
  legs = List.filled_by(flights, n => {
    (airports[n % 2], airports[(n + 1) % 2], times[n][..], times[n + 1][..])
  })

  with_server(() => {
    expect hire("ali", :agent).post("/reports", journey_body(legs)).status() == status
  })
}
