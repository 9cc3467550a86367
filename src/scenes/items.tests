// What a report's items earn and cost. Looks give 30 points, unless a scene names a color.
import /src/main { with_server }
import ./helpers {
  Staff, described, file_report, hire_staff, log_bag, ranking, report_totals, stock,
}

with main

const detailed_saxophone: Str = "Yamaha YAS-280 alto saxophone in its case"

test "a detailed report is a strong match for a bag that's logged in one word" {
  with_server(() => {
    supervisor = stock([["saxophone"]], [detailed_saxophone])
    expect ranking(supervisor.get("/reports/1/matches")) == [(1, 57, true)]
    expect ranking(supervisor.get("/matches"), "items.0.bags") == [(1, 57, true)]
  })
}

test "ten bags of socks don't push a detailed report's bag off the list" {
  with_server(() => {
    Staff { handler, agent, supervisor } = hire_staff()
    for _ in 0..10 { _ = log_bag(handler, described(["socks"])) }
    own = log_bag(handler, described(["saxophone"], "navy"))
    id = file_report(agent, described([detailed_saxophone]))
    expect ranking(supervisor.get("/reports/{id}/matches"))[0] == (own, 49, false)
  })
}

test "a missing item costs a fifth of its heaviest word, up to half of what's earned" {
  (others, total) = each(
    ("drone,kettle,tripod,telescope,harmonica", 44),
    ("drone", 51),
    ("Sony digital camera", 51),
  )

  with_server(() => {
    supervisor = stock([["violin"]], "violin,{others}".split(',').list())
    expect supervisor.get("/reports/1/matches").int_at("bags.0.total") == total
  })
}

test "a word belongs to the first item that has it, and an item with no words is ignored" {
  (first, second, total) =
    each(("Samsung phone", "Samsung tablet", 51), ("television", "televisions", 57))

  with_server(() => {
    supervisor = stock([["Samsung television"]], [first, second])
    expect ranking(supervisor.get("/reports/1/matches")) == [(1, total, true)]
  })
}

test "an item earns its heaviest shared word, and its other words only settle a tie" {
  with_server(() => {
    supervisor = stock([["Samsung charger"], ["phone"], ["Samsung phone"]], ["Samsung phone"])
    review = supervisor.get("/reports/1/matches")
    expect ranking(review) == [(3, 52, true), (1, 52, true), (2, 52, true)]
    expect review.json_at("question") != "null"
  })
}

test "the one saxophone comes before three hair dryers" {
  with_server(() => {
    supervisor = stock(
      [["hair dryer"], ["hair dryer"], ["hair dryer"], ["saxophone"]],
      ["hair dryer", "saxophone"],
    )

    expect ranking(supervisor.get("/reports/1/matches"))
      == [(4, 54, true), (1, 44, false), (2, 44, false), (3, 44, false)]
  })
}

// This is one of README.md's limits.
test "a missing item weighs what its heaviest word does, even if no bag has that word" {
  with_server(() => {
    bags = List<List<Str>>.filled(3, ["drone"]) + List<List<Str>>.filled(4, ["hair dryer"])
    ranked = ranking(stock(bags, ["drone", "Dyson hair dryer"]).get("/reports/1/matches"))
    expect (ranked[0], ranked[4]) == ((4, 44, false), (1, 43, false))
  })
}

// So is this.
test "one thing in a bag can earn for several of a report's items" {
  with_server(() => {
    supervisor = stock(
      [["violin", "drone"], ["Apple MacBook Pro"]],
      ["Apple pencil", "MacBook sleeve", "Pro controller", "violin", "drone"],
    )

    review = supervisor.get("/reports/1/matches")
    expect ranking(review) == [(2, 101, true), (1, 66, true)]
    expect review.json_at("question") == "null"
    expect report_totals(supervisor, bag_id: 1) == [66]
    expect report_totals(supervisor, bag_id: 2) == [101]
  })
}
