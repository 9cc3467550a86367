import ./samples { bag, described, report }

type Small = Int where 1 <= it <= 4

test "paging through the queue gives each report with a strong match once, in order" (
  has_drone: List<Bool>,
  limit: Small,
  most_tried: Small,
) {
  reports = List.filled_by(has_drone.size, at => {
    report(10 + at * 3, if has_drone[at] { described(["drone"]) } else { described(["socks"]) })
  })

  pool = Pool([bag(1, described(["drone", "socks"]))], reports, [])
  var seen = List<Int>(), after = 0
  loop {
    page = queue(pool, after, limit, most_tried)
    expect page.items.size <= min(limit, most_tried)
    seen.append(page.items.map(item => item.report_id))
    next = page.next else break
    expect next > after
    after = next
  }

  expect seen == reports.filter(each => each.description.contents.has("drone")).map(each => each.id)
}

test "the queue shows a close runner-up that isn't strong, and nothing weaker" {
  bags = [
    bag(1, described(["socks"])),
    bag(2, described(["drone", "kettle"], :navy)),
    bag(3, described(["drone", "violin"])),
  ]

  [item] = queue(Pool(bags, [report(1, described(["drone"]))], []), 0, 20, 20).items else {
    panic("one report has a strong match")
  }

  expect item.bags.map(each => (each.id, each.is_strong)) == [(3, true), (2, false)]
  expect item.question?.about == :contents
}
