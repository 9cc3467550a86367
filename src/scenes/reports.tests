// Filing and correcting reports.
import /src/main { with_server }
import ./helpers { described, file_report, hire, report_body }

with main

test "an agent files a report, another corrects it, and a supervisor reads it" {
  with_server(() => {
    id = file_report(hire("ali", :agent), described(["violin"]))
    (agent, corrected) = (hire("amy", :agent), described(["viola"], "navy", "0176123456"))
    expect agent.put("/reports/{id}", report_body(corrected).replace("LHR", "LGW")).status() == 204

    report = hire("sam", :supervisor).get("/reports/{id}")
    expect report.json_at("description") == corrected and report.text_at("flights.0.from") == "LGW"
    expect report.text_at("status") == "open" and report.text_at("passenger") == "Priya Nair"
    expect agent.get("/reports").json_at("items.0") == report.body
    expect agent.get("/reports?status=matched").int_at("items.size") == 0
    expect agent.get("/reports/99").status() == 404
    expect hire("hana", :handler).get("/reports/{id}").status() == 403
  })
}

test "a journey that makes no sense is refused, whether it's new or corrected" {
  with_server(() => {
    agent = hire("ali", :agent)
    id = file_report(agent, described([]))
    for (right, wrong) in [
      ("T08:00", "T10:01"),  // Check-in is after take-off.
      ("T18:00", "T09:00"),  // The flight lands before it leaves.
      ("2027-02-28", "2028-02-28"),
      ("LHR", "London"),
      ("Priya Nair", ""),
    ] {
      body = report_body(described([])).replace(right, wrong)
      expect agent.post("/reports", body).status() == 400
      expect agent.put("/reports/{id}", body).status() == 400
    }
  })
}

test "no odd flight time is saved that would stop the reports being read" {
  with_server(() => {
    agent = hire("ali", :agent)
    body = report_body(described([]))
    late = body.replace("2027-02-28T18:00:00Z", "9999-12-31T23:59:59-23:00")
    expect agent.post("/reports", late).status() == 400

    // These are apart by less than the millisecond that times are shown to.
    brief = body.replace("T18:00:00Z", "T10:00:00.000001Z")
    expect agent.post("/reports", brief).status() == 201
    expect agent.get("/reports").int_at("items.size") == 1
  })
}
