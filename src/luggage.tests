import ./samples { bag, described, hour, report }

test "a bag found before check-in is ruled out, even with the whole tag" {
  same = described(["saxophone"], tag: "0176123456")
  leaving = report(1, same, from: "DXB", to: "SYD")
  expect obstacle(leaving, bag(1, same, hour(0) - 1us)) == :found_before_check_in
  expect obstacle(leaving, bag(1, same, hour(0))) is none
}

test "a bag found before it could have flown here is ruled out" {
  arriving = report(1, described())
  expect obstacle(arriving, bag(1, described(), hour(6) - 1us)) == :found_too_soon
  expect obstacle(arriving, bag(1, described(), hour(6))) is none
  expect obstacle(arriving, bag(1, described(), hour(10_000_000))) is none
}

test "one differing digit rules out a bag that's otherwise the same" {
  reported = report(1, described(["saxophone"], tag: "0176123456"))
  torn = bag(1, described(["saxophone"], tag: "?????????7"))
  expect candidate(reported, torn) fails :tags_differ
}

test "a misrouted bag that's described wrongly is still a candidate" {
  reported = report(1, described(["socks"], :red, :box), from: "LHR", to: "JFK")
  expect obstacle(reported, bag(1, described(["saxophone"]))) is none
}
