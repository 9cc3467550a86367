// What a supervisor is told to ask when two matches are close.
import /src/main { with_server }
import ./helpers { Staff, bag_totals, described, file_report, gist, hire_staff, log_bag, stock_all }

with main

// Checks the totals and the question for one report on an empty shelf, in its list and the queue.
fn check_question(bags: [Text], lost: Str, expected_totals: [Int], expected: Str) {
  with_server(() => {
    Staff { handler, agent, supervisor } = hire_staff()
    for found in bags { _ = log_bag(handler, found) }
    id = file_report(agent, lost)
    review = supervisor.get("/reports/{id}/matches")
    expect bag_totals(supervisor, id) == expected_totals and gist(review) == expected
    if review.json_at("bags.0.is_strong") == "true" {
      expect gist(supervisor.get("/matches"), "items.0.question") == expected
    }
  })
}

test "the receipt is asked for if either bag has a digit that the report and the other lack" {
  (told, first, second, points, expected) = each(
    ("??????????", "01761234??", "????????99", [52, 52], "tag: 1 01761234??, 2 ????????99"),
    ("??????????", "0176123456", "??????????", [52, 52], "tag: 1 0176123456"),
    ("0176123456", "????????56", "???????456", [70, 79], "photo: "),
  )

  bags = [described(["drone"], tag: first), described(["drone"], tag: second)]
  check_question(bags, described(["drone"], tag: told), points, expected)
}

test "if only a photo would part the first two bags, a later close one is asked about" {
  (color, total, expected) = each(("black", 49, "contents: 3 violin"), ("red", 29, "photo: "))
  bags = [described(["drone"]), described(["drone"]), described(["drone", "violin"], color)]
  check_question(bags, described(["drone"]), [49, 49, total], expected)
}

test "an item that I've partly named is asked about after the tag" {
  (first, second, expected) = each(
    ("????????11", "????????22", "tag: 1 ????????11, 2 ????????22"),
    ("??????????", "??????????", "contents: 1 alto saxophone"),
  )

  bags = [described(["alto saxophone"], tag: first), described(["saxophone"], tag: second)]
  check_question(bags, described(["saxophone"]), [52, 52], expected)
}

test "an everyday word doesn't partly name an item" {
  bags = [
    described(["drone", "blue kettle"], tag: "????????11"),
    described(["drone"], tag: "????????22"),
  ]
  check_question(bags, described(["drone", "blue socks"]), [53, 52], "contents: 1 blue kettle")
}

test "two passengers are only asked about an item that they've partly named if there's no other" {
  items: List<Str> = ["Yamaha saxophone", "chess set"]
  count = each(2, 1)
  with_server(() => {
    supervisor = stock_all([copy items[..count]], [["saxophone"], ["saxophone"]])
    expected = "contents: 1 {items[count - 1]}"
    expect gist(supervisor.get("/bags/1/matches")) == expected
    for id in 1..=2 {
      review = supervisor.get("/reports/{id}/matches")
      expect gist(review, "rival.question") == expected
      expect gist(review, "bags.0.rival.question") == expected
    }
  })
}
