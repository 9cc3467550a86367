// Releasing a bag, rejecting it for a report, and closing either without a match.
import sql
import tasks
import server/test_db
import /src/main { with_server }
import ./helpers {
  Staff, bag_body, database_refuses, described, file_report, hire, hire_staff, journey_body,
  log_bag, release, report_body,
}

with main

// ## Releases

test "a release closes the bag and the report for good" {
  with_server(() => {
    Staff { handler, agent, supervisor } = hire_staff()
    drone = described(["drone"])
    (other_bag, bag) = (log_bag(handler, drone), log_bag(handler, drone))
    (report, other_report) = (file_report(agent, drone), file_report(agent, drone))
    expect release(agent, bag, report).status() == 403
      and release(handler, bag, report).status() == 403
    expect release(supervisor, 99, report).status() == 404
      and release(supervisor, bag, 99).status() == 404
    expect release(supervisor, bag, report).status() == 201

    expect supervisor.get("/releases?bag_id={bag}").int_at("items.0.report_id") == report
    expect supervisor.get("/releases?report_id={report}").int_at("items.0.released_by") == 4
    expect supervisor.get("/releases?report_id={other_report}").int_at("items.size") == 0
    expect agent.get("/reports/{report}").text_at("status") == "matched"
    expect handler.get("/bags/{bag}").text_at("status") == "released"

    review = supervisor.get("/reports/{other_report}/matches")
    expect review.int_at("bags.size") == 1 and review.int_at("bags.0.id") == other_bag
    expect review.json_at("rival") == "null"
    for reply in [
      release(supervisor, bag, other_report),
      release(supervisor, other_bag, report),
      handler.put("/bags/{bag}", bag_body(described([]))),
      agent.put("/reports/{report}", report_body(described([]))),
      supervisor.get("/bags/{bag}/matches"),
      supervisor.get("/reports/{report}/matches"),
    ] {
      expect reply.status() == 409
    }
  })
}

test "not even a supervisor can release an impossible bag" {
  with_server(() => {
    Staff { handler, agent, supervisor } = hire_staff()
    same = described(["drone"], tag: "0176123456")
    report = file_report(agent, same)
    for (bag, reason) in [
      (log_bag(handler, same, "2027-02-28T07:59:59Z"), "before the passenger checked in"),
      (log_bag(handler, same, "2027-02-28T13:59:59Z"), "before it could have flown here"),
      (log_bag(handler, described(["drone"], tag: "?1??????6?")), "tag digits differ"),
    ] {
      reply = release(supervisor, bag, report)
      expect reply.status() == 409 and reply.contains(reason)
    }

    // A weak match is the supervisor's call.
    weak = log_bag(handler, described([], "red"), "2027-02-28T14:00:00Z")
    expect release(supervisor, weak, report).status() == 201
  })
}

test "when supervisors release two bags to two reports every way at once, each goes once" {
  with_server(() => {
    Staff { handler, agent, supervisor } = hire_staff()
    supervisors = [supervisor, hire("sue", :supervisor)]
    for _ in 0..2 {
      _ = (log_bag(handler, described([])), file_report(agent, described([])))
    }

    statuses = tasks.map_index(4, i => release(supervisors[i % 2], 1 + i / 2, 1 + i % 2).status())
    expect statuses == [201, 409, 409, 201] or statuses == [409, 201, 201, 409]
  })
}

test "a release and a correction that rules it out can't both succeed" {
  with_server(() => {
    Staff { handler, agent, supervisor } = hire_staff()
    bag = log_bag(handler, described([], tag: "?????????1"))
    report = file_report(agent, described([]))
    corrected = report_body(described([], tag: "?????????2"))
    first = each(0, 1)
    statuses = tasks.map_index(2, i => {
      if i == first { return release(supervisor, bag, report).status() }
      agent.put("/reports/{report}", corrected).status()
    })

    expect (statuses[first], statuses[1 - first]) is (201, 409) | (409, 204)
  })
}

test "whatever fails during a release, a retry finishes it once" {
  set_time_limit(5m)
  with_server(() => {
    Staff { handler, agent, supervisor } = hire_staff()
    (bag, report) = (log_bag(handler, described([])), file_report(agent, described([])))
    retrying = supervisor.with_header("idempotency-key", "k")
    _ = simulate(() => release(retrying, bag, report))
    expect release(retrying, bag, report).status() == 201
    expect supervisor.get("/releases").int_at("items.size") == 1
    expect agent.get("/reports/{report}").text_at("status") == "matched"
  })
}

// ## The database's own checks

test "the database itself refuses to release a bag twice, or to undo a release" {
  with_server(() => {
    Staff { handler, agent, supervisor } = hire_staff()
    for _ in 0..2 {
      _ = (log_bag(handler, described([])), file_report(agent, described([])))
    }

    expect release(supervisor, 1, 1).status() == 201
    expect not database_refuses("update bag set place = 'Store' where id = 2")

    expect database_refuses("""
      with closed as (update report set status = 'matched' where id = 2)
      insert into release (bag_id, report_id, released_by) values (1, 2, 4)
      """)
    expect database_refuses("""
      with gone as (update bag set status = 'released' where id = 2)
      insert into release (bag_id, report_id, released_by) values (2, 1, 4)
      """)
    expect database_refuses("update release set released_by = 1")
    expect database_refuses("delete from release")
    expect database_refuses("update bag set tag = '1111111111' where id = 1")
    expect database_refuses("update report set tag = '1111111111' where id = 1")
    expect database_refuses("update bag set status = 'released' where id = 2")
    expect database_refuses("update report set status = 'matched' where id = 2")
  })
}

// What a route that checked nothing would send. Account 4 is the supervisor.
fn forced_release(bag: Int, report: Int, by: Int = 4) -> Sql {
  """
    with gone as (update bag set status = 'released' where id = {bag}),
      closed as (update report set status = 'matched' where id = {report})
    insert into release (bag_id, report_id, released_by, airport)
    values ({bag}, {report}, {by}, 'DXB')
    """
}

test "the database itself refuses a release by anyone but a supervisor" {
  with_server(() => {
    Staff { handler, agent, supervisor: _ } = hire_staff()
    (bag, report) = (log_bag(handler, described([])), file_report(agent, described([])))
    for account in 1..=3 {
      expect database_refuses(forced_release(bag, report, by: account))
    }

    expect not database_refuses(forced_release(bag, report))
  })
}

test "the database itself refuses a release if any one tag digit differs" {
  with_server(() => {
    Staff { handler, agent, supervisor: _ } = hire_staff()
    report = file_report(agent, described([], tag: "0176123456"))
    for at in 0..10 {
      torn = log_bag(handler, described([], tag: "?".repeat(at) + "9" + "?".repeat(9 - at)))
      expect database_refuses(forced_release(torn, report))
    }

    bag = log_bag(handler, described([], tag: "0176?2????"))
    expect not database_refuses(
      forced_release(bag, file_report(agent, described([], tag: "??7612345?")))
    )
  })
}

test "the server and the database agree, to the microsecond, on when a bag could be here" {
  long = ("LHR", "DOH", "02:00:00", "10:00:00")
  hop = ("DOH", "DXB", "11:00:00", "12:00:00")
  with_server(() => {
    Staff { handler, agent, supervisor } = hire_staff()
    for (body, too_soon, earliest) in [
      (journey_body([long]), "00:59:59.999999", "01:00:00"),  // It never calls here.
      (journey_body([long, hop]), "06:59:59.999999", "07:00:00"),
      (journey_body([hop, ("DXB", "SYD", "13:00:00", "23:00:00")]), "01:44:59.999999", "01:45:00"),
      (journey_body([hop, ("DXB", "DXB", "13:00:00", "23:00:00")]), "01:44:59.999999", "01:45:00"),
      (journey_body([("DXB", "DOH", "02:00:00", "03:00:00"), hop]), "00:59:59.999999", "01:00:00"),
      (
        journey_body([("LHR", "DXB", "02:00:00", "10:00:00.000007")]),
        "07:00:00.000002",
        "07:00:00.000003",
      ),
    ] {
      report = agent.post("/reports", body).int_at("id")
      early = log_bag(handler, described([]), "2027-02-28T{too_soon}Z")
      expect supervisor.get("/bags/{early}/matches").int_at("reports.size") == 0
      expect release(supervisor, early, report).status() == 409
      expect database_refuses(forced_release(early, report))

      bag = log_bag(handler, described([]), "2027-02-28T{earliest}Z")
      expect supervisor.get("/bags/{bag}/matches").int_at("reports.0.id") == report
      expect release(supervisor, bag, report).status() == 201
    }

    // The database can only check a flight's time if it's told which airport this is.
    expect test_db.rows("select distinct airport from release") == [[some("DXB")]]
  })
}

// ## Rejections

test "a rejected bag isn't offered or released for that report, until that's undone" {
  with_server(() => {
    Staff { handler, agent, supervisor } = hire_staff()
    drone = described(["drone"])
    bag = log_bag(handler, drone)
    (other_report, report) = (file_report(agent, drone), file_report(agent, drone))
    path = "/reports/{report}/rejections/{bag}"
    for _ in 0..2 { expect supervisor.put(path, "").status() == 204 }
    expect supervisor.put("/reports/{report}/rejections/99", "").status() == 404
    expect supervisor.get("/reports/{report}/rejections").int_at("items.0.bag_id") == bag
    expect supervisor.get("/reports/{other_report}/rejections").int_at("items.size") == 0

    expect supervisor.get("/reports/{report}/matches").int_at("bags.size") == 0
    expect supervisor.get("/reports/{other_report}/matches").int_at("bags.size") == 1
    expect release(supervisor, bag, report).status() == 409

    expect supervisor.delete(path).status() == 204 and supervisor.delete(path).status() == 404
    expect release(supervisor, bag, report).status() == 201
    expect supervisor.put(path, "").status() == 409
  })
}

test "when one supervisor rejects a match as another releases it, only one succeeds" {
  with_server(() => {
    Staff { handler, agent, supervisor } = hire_staff()
    other = hire("sue", :supervisor)
    (bag, report) = (log_bag(handler, described([])), file_report(agent, described([])))
    first = each(0, 1)
    statuses = tasks.map_index(2, i => {
      if i == first { return release(supervisor, bag, report).status() }
      other.put("/reports/{report}/rejections/{bag}", "").status()
    })

    expect (statuses[first], statuses[1 - first]) is (201, 409) | (409, 204)
  })
}

// ## Leaving without a match

test "a bag that's disposed of and a report that's withdrawn are no longer matched" {
  with_server(() => {
    Staff { handler, agent, supervisor } = hire_staff()
    for _ in 0..2 {
      _ = (log_bag(handler, described([])), file_report(agent, described([])))
    }

    expect handler.post("/bags/1/dispose", "").status() == 403
    expect supervisor.post("/bags/1/dispose", "").status() == 204
    expect agent.post("/reports/1/withdraw", "").status() == 204
    expect handler.get("/bags?status=disposed").int_at("items.0.id") == 1
    expect agent.get("/reports?status=withdrawn").int_at("items.0.id") == 1

    expect supervisor.get("/reports/2/matches").int_at("bags.size") == 1
    expect supervisor.get("/bags/2/matches").int_at("reports.size") == 1
    expect release(supervisor, 1, 2).status() == 409 and release(supervisor, 2, 1).status() == 409

    expect release(supervisor, 2, 2).status() == 201
    expect supervisor.post("/bags/2/dispose", "").status() == 409
    expect agent.post("/reports/2/withdraw", "").status() == 409
  })
}
