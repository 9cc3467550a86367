// What the glossary does to matches, and which words it might want.
import /src/main { with_server }
import ./helpers {
  Staff, add_entry, bag_body, bag_totals, described, dryer_entry, entry_body, file_report,
  hire_staff, laptop_entry, log_bag, ranking, report_totals, stock, stock_all, unmatched_words,
}

with main

// ## Matching by the glossary
// Looks give 30 points. Bags and reports are entered before the entries.

test "an entry applies to older bags and reports, until it's replaced or deleted" {
  with_server(() => {
    supervisor = stock_all([["laptop"]], [["MacBooks"], ["حاسوب"]])
    expect report_totals(supervisor, bag_id: 1) == [30, 30]
    expect supervisor.get("/matches").int_at("items.size") == 0

    id = add_entry(supervisor, laptop_entry())
    expect report_totals(supervisor, bag_id: 1) == [57, 57]
    queue = supervisor.get("/matches")
    expect queue.int_at("items.size") == 2
    for at, typed in ["MacBooks", "حاسوب"] {
      expect ranking(queue, "items.{at}.bags") == [(1, 57, true)]
      expect queue.text_at("items.{at}.description.contents.0") == typed
      expect queue.text_at("items.{at}.bags.0.description.contents.0") == "laptop"
    }

    expect supervisor.put("/glossary/{id}", entry_body("same", ["laptop", "MacBook"])).status()
      == 204
    expect report_totals(supervisor, bag_id: 1) == [57, 30]

    expect supervisor.delete("/glossary/{id}").status() == 204
    expect report_totals(supervisor, bag_id: 1) == [30, 30]
    expect supervisor.delete("/glossary/{id}").status() == 404
  })
}

test "an entry's word counts once in a bag, and belongs to a report's first item with it" {
  with_server(() => {
    supervisor = stock(
      [["laptop", "MacBook"], ["laptop"], ["حاسوب"], ["kettle"]],
      ["MacBook", "laptop", "kettle"],
    )

    expect bag_totals(supervisor, report_id: 1) == [74, 42, 30, 48]
    _ = add_entry(supervisor, laptop_entry())
    expect bag_totals(supervisor, report_id: 1) == [44, 44, 44, 54]
  })
}

test "a longer term's words have to stand together and in order, within one item" {
  with_server(() => {
    supervisor = stock_all(
      [["blowdryer"]],
      [["Dyson hair dryer"], ["hair and two dryers"], ["dryer hair"], ["hair", "dryer"]],
    )

    _ = add_entry(supervisor, dryer_entry())
    expect report_totals(supervisor, bag_id: 1) == [57, 57, 30, 30]
  })
}

test "an item keeps the words of a longer term" {
  with_server(() => {
    supervisor = stock([["hair dryer"]], ["dryer"])
    expect bag_totals(supervisor, report_id: 1) == [57]
    _ = add_entry(supervisor, dryer_entry())
    expect bag_totals(supervisor, report_id: 1) == [57]
  })
}

test "an entry is everyday by its kind, or by a term that has only everyday words" {
  (kind, found, other) = each(
    ("same", "trainers", "sneakers"),
    ("everyday", "dates", "تمر"),
    ("same", "كحلي", "dark blue"),
  )

  with_server(() => {
    supervisor = stock_all([[found]], [[found], [other]])
    expect report_totals(supervisor, bag_id: 1) == [57, 30]
    _ = add_entry(supervisor, entry_body(kind, [found, other]))
    expect report_totals(supervisor, bag_id: 1) == [31, 31]
  })
}

test "an ignored word earns nothing, and costs nothing" {
  with_server(() => {
    supervisor = stock([["6 pcs socks"], ["violin"]], ["3 pcs shirts", "violin"])
    expect bag_totals(supervisor, report_id: 1) == [52, 52]
    _ = add_entry(supervisor, entry_body("ignored", ["pcs", "2x"]))
    expect bag_totals(supervisor, report_id: 1) == [30, 57]
  })
}

test "two terms of one entry don't tell two bags apart" {
  with_server(() => {
    Staff { handler, agent, supervisor } = hire_staff()
    _ = log_bag(handler, described(["violin", "laptop", "hair dryer"]))
    second = log_bag(handler, described(["violin", "MacBook", "blowdryer"]))
    path = "/reports/{file_report(agent, described(["violin"]))}/matches"
    expect bag_totals(supervisor, report_id: 1) == [52, 52]
    expect supervisor.get(path).text_at("question.about") == "contents"

    for body in [laptop_entry(), dryer_entry()] { _ = add_entry(supervisor, body) }
    expect bag_totals(supervisor, report_id: 1) == [52, 52]
    expect supervisor.get(path).text_at("question.about") == "photo"

    with_drone = described(["violin", "MacBook", "blowdryer", "drone"])
    expect handler.put("/bags/{second}", bag_body(with_drone)).status() == 204
    review = supervisor.get(path)
    expect review.text_at("question.about") == "contents"
    expect review.json_at("question.clues") == `[{"bag_id":2,"detail":"drone"}]`
  })
}

// ## Unmatched words

test "a supervisor sees the words that reports have and bags lack, apart from terms" {
  with_server(() => {
    supervisor = stock_all(
      [["laptop", "violin"]],
      [
        ["violin", "MacBook", "Batteries", "hair dryer"],
        ["2 kettles", "kettle lid", "battery"],
        ["Kettle", "hair clips"],
      ],
    )

    for body in [laptop_entry(), dryer_entry()] { _ = add_entry(supervisor, body) }
    expect unmatched_words(supervisor) == [
      `{"word":"batteries","item":"Batteries","reports":2}`,
      `{"word":"kettles","item":"2 kettles","reports":2}`,
      `{"word":"lid","item":"kettle lid","reports":1}`,
      `{"word":"hair","item":"hair clips","reports":1}`,
      `{"word":"clips","item":"hair clips","reports":1}`,
    ]
  })
}

test "unmatched words go by the held bags and the open reports" {
  with_server(() => {
    Staff { handler, agent, supervisor } = hire_staff()
    bag = log_bag(handler, described(["oud"]))
    report = file_report(agent, described(["Ouds", "drone"]))
    _ = file_report(agent, described(["oud"]))
    expect agent.post("/reports/{report}/withdraw", "").status() == 204
    expect supervisor.get("/unmatched-words").body == `{"items":[]}`

    expect supervisor.post("/bags/{bag}/dispose", "").status() == 204
    expect unmatched_words(supervisor) == [`{"word":"oud","item":"oud","reports":1}`]
  })
}
