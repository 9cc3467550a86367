// Which matches a supervisor is shown, in what order, and with which rivals.
import server/scenarios { TestClient }
import /src/main { with_server, with_settings }
import ./helpers {
  Staff, described, file_report, gist, hire_staff, log_bag, ranking, release, report_body,
}

with main

// ## The lists and the queue

test "a supervisor sees the possible bags, best first, and no others" {
  with_server(() => {
    Staff { handler, agent, supervisor } = hire_staff()
    ordinary = log_bag(handler, described(["shirts", "socks"]))
    own = log_bag(handler, described(["alto saxophone", "socks"], "navy", "????????56"))
    _ = log_bag(handler, described(["saxophone"]), "2027-02-28T11:59:59+04:00")  // Before check-in.
    _ = log_bag(handler, described(["saxophone"]), "2027-02-28T13:00:00Z")  // Still in the air.
    _ = log_bag(handler, described(["saxophone"], tag: "????????65"))
    id = file_report(agent, described(["Saxophone", "shirt", "socks"], tag: "0176123456"))

    review = supervisor.get("/reports/{id}/matches")
    expect review.int_at("bags.size") == 2
    expect review.int_at("bags.0.id") == own and review.json_at("bags.0.is_strong") == "true"
    expect review.json_at("bags.0.points")
      == `{"color":12,"shape":10,"tag":18,"contents":18,"route":0}`
    expect review.int_at("bags.1.id") == ordinary and review.json_at("bags.1.is_strong") == "false"
    expect review.json_at("question") == "null" and review.json_at("rival") == "null"

    expect supervisor.get("/bags/{own}/matches").int_at("reports.0.total") == 58
    for other in 3..=5 {
      expect supervisor.get("/bags/{other}/matches").int_at("reports.size") == 0
    }

    for path in ["/reports/99/matches", "/bags/99/matches"] {
      expect supervisor.get(path).status() == 404
      expect agent.get(path).status() == 403 and handler.get(path).status() == 403
    }
  })
}

test "two close bags bring a question, and the answer settles it" {
  with_server(() => {
    Staff { handler, agent, supervisor } = hire_staff()
    _ = log_bag(handler, described(["drone", "chess set"]))
    own = log_bag(handler, described(["drone", "violin"]))
    id = file_report(agent, described(["drone"]))
    expect supervisor.get("/reports/{id}/matches").json_at("question.clues")
      == `[{"bag_id":1,"detail":"chess set"},{"bag_id":2,"detail":"violin"}]`

    _ = agent.put("/reports/{id}", report_body(described(["drone", "violin"])))
    review = supervisor.get("/reports/{id}/matches")
    expect review.int_at("bags.0.id") == own and review.json_at("question") == "null"
  })
}

test "a supervisor is warned when another report fits the bag about as well, or better" {
  with_server(() => {
    Staff { handler, agent, supervisor } = hire_staff()
    bag = log_bag(handler, described(["drone", "violin", "kettle"]))
    first = file_report(agent, described(["drone"]))
    second = file_report(agent, described(["drone"], "navy"))
    expect supervisor.get("/reports/{first}/matches").int_at("rival.report_id") == second
    expect supervisor.get("/bags/{bag}/matches").text_at("question.clues.0.detail") == "violin"

    best = file_report(agent, described(["drone", "violin"]))
    review = supervisor.get("/reports/{second}/matches")
    expect review.int_at("rival.report_id") == best
    expect review.text_at("rival.question.clues.0.detail") == "kettle"
    expect supervisor.get("/reports/{best}/matches").json_at("rival") == "null"
  })
}

test "a report joins the queue when its bag is found, and leaves when that's released" {
  with_server(() => {
    Staff { handler, agent, supervisor } = hire_staff()
    for item in ["drone", "socks", "violin"] { _ = file_report(agent, described([item])) }
    expect supervisor.get("/matches").body == `{"items":[],"next":null}`

    for item in ["violin", "socks", "drone"] { _ = log_bag(handler, described([item])) }
    first = supervisor.get("/matches?limit=1")
    expect first.int_at("items.0.report_id") == 1 and first.int_at("items.0.bags.0.id") == 3
    second = supervisor.get("/matches?after={first.int_at("next")}")
    expect second.int_at("items.size") == 1 and second.int_at("items.0.report_id") == 3
    expect supervisor.get("/matches?limit=0").status() == 400

    expect release(supervisor, 3, 1).status() == 201
    expect supervisor.get("/matches").body == second.body
  })
}

test "the AIRPORT setting says where the service is" {
  with_settings(["AIRPORT=AUH"], () => {
    Staff { handler, agent, supervisor } = hire_staff()
    _ = log_bag(handler, described([]))
    id = file_report(agent, described([]))
    expect supervisor.get("/reports/{id}/matches").int_at("bags.0.points.route") == -8
  })
}

// ## Whole tags

const four_items: List<Str> = ["Samsung phone", "hair dryer", "laptop", "drone"]
const whole_tag: Str = "0176123456"

test "a bag with the whole tag comes before a stranger's that scores more, with no question" {
  with_server(() => {
    Staff { handler, agent, supervisor } = hire_staff()
    stranger = log_bag(handler, described(four_items))
    own = log_bag(handler, described([], tag: whole_tag))
    id = file_report(agent, described(four_items, tag: whole_tag))

    (review, queue) = (supervisor.get("/reports/{id}/matches"), supervisor.get("/matches"))
    expect ranking(review) == [(own, 118, true), (stranger, 138, true)]
    expect review.json_at("question") == "null" and queue.json_at("items.0") == review.body
  })
}

test "a report with the whole tag comes first, and is the other's rival but never the reverse" {
  with_server(() => {
    Staff { handler, agent, supervisor } = hire_staff()
    bag = log_bag(handler, described(four_items, tag: whole_tag))
    stranger = file_report(agent, described(four_items))
    owner = file_report(agent, described([], tag: whole_tag))

    review = supervisor.get("/bags/{bag}/matches")
    expect ranking(review, "reports") == [(owner, 118, true), (stranger, 138, true)]
    expect review.json_at("question") == "null"

    warned = supervisor.get("/reports/{stranger}/matches")
    expect warned.int_at("rival.report_id") == owner and warned.int_at("rival.total") == 118
    expect supervisor.get("/reports/{owner}/matches").json_at("rival") == "null"
  })
}

test "two bags with the whole tag come before one with nine digits, and can be close" {
  with_server(() => {
    Staff { handler, agent, supervisor } = hire_staff()
    _ = log_bag(handler, described(four_items, tag: "017612345?"))
    _ = log_bag(handler, described([], tag: whole_tag))
    _ = log_bag(handler, described([], "navy", whole_tag))
    id = file_report(agent, described(four_items, tag: whole_tag))

    review = supervisor.get("/reports/{id}/matches")
    expect ranking(review) == [(2, 118, true), (3, 110, true), (1, 187, true)]
    expect review.text_at("question.about") == "color"
    expect review.json_at("question.clues")
      == `[{"bag_id":2,"detail":"black"},{"bag_id":3,"detail":"navy"}]`
  })
}

// ## Rivals

// Returns the rival's id, its total and its question.
fn rival_of(supervisor: TestClient, report_id: Int) -> (Int, Int, Text) {
  review = supervisor.get("/reports/{report_id}/matches")
  (review.int_at("rival.report_id"), review.int_at("rival.total"), gist(review, "rival.question"))
}

test "a bag that isn't my best still warns of a report that has its whole tag" {
  with_server(() => {
    Staff { handler, agent, supervisor } = hire_staff()
    a = log_bag(handler, described(["drone"]))
    b = log_bag(handler, described(["drone", "kettle"], tag: whole_tag))
    p = file_report(agent, described(["drone"]))
    q = file_report(agent, described([], tag: whole_tag))

    mine = supervisor.get("/reports/{p}/matches")
    expect ranking(mine) == [(a, 52, true), (b, 52, true)]
    expect mine.json_at("rival") == "null" and mine.json_at("bags.0.rival") == "null"
    expect mine.int_at("bags.1.rival.report_id") == q and mine.int_at("bags.1.rival.total") == 118
    expect mine.text_at("bags.1.rival.question.about") == "contents"
    expect mine.json_at("bags.1.rival.question.clues") == `[{"bag_id":2,"detail":"kettle"}]`
    expect supervisor.get("/matches").json_at("items.0") == mine.body

    theirs = supervisor.get("/reports/{q}/matches")
    expect ranking(theirs) == [(b, 118, true), (a, 30, false)]
    expect theirs.json_at("bags.0.rival") == "null"
    expect theirs.int_at("bags.1.rival.report_id") == p
    expect theirs.int_at("bags.1.rival.total") == 52
    expect theirs.text_at("bags.1.rival.question.about") == "photo"
    expect not supervisor.get("/bags/{b}/matches").contains("rival")

    expect supervisor.put("/reports/{q}/rejections/{b}", "").status() == 204
    expect supervisor.get("/reports/{p}/matches").json_at("bags.1.rival") == "null"
  })
}

test "my rival is the best of the other open reports, and its question is for the two of us" {
  with_server(() => {
    Staff { handler, agent, supervisor } = hire_staff()
    bag = log_bag(handler, described(["drone"], tag: "????????56"))
    p = file_report(agent, described(["drone"], tag: whole_tag))
    q = file_report(agent, described(["drone"], tag: whole_tag))
    r = file_report(agent, described(["drone"], tag: "?????????6"))
    about_tag = "tag: {bag} ????????56"

    listed = supervisor.get("/bags/{bag}/matches")
    expect ranking(listed, "reports") == [(p, 75, true), (q, 75, true), (r, 66, true)]
    expect gist(listed) == "photo: "
    expect rival_of(supervisor, p) == (q, 75, "photo: ")
    expect rival_of(supervisor, r) == (p, 75, about_tag)

    expect agent.post("/reports/{q}/withdraw", "").status() == 204
    expect rival_of(supervisor, p) == (r, 66, about_tag)
    expect gist(supervisor.get("/bags/{bag}/matches")) == about_tag
  })
}
