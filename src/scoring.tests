import ./luggage { Description }
import ./samples { bag, described, report }

fn score_of(lost: Description, found: Description, overlap: Overlap = Overlap {}) -> Score {
  score(luggage.candidate(report(1, lost), bag(1, found)), overlap)
}

test "a similar color or shape earns part of the points" {
  expect score_of(described(), described()).total() == 30
  expect score_of(described(), described(color: :navy, shape: :soft_suitcase))
    == Score { color: 12, shape: 5, tag: 0, contents: 0, route: 0 }
  expect score_of(described(), described(color: :red, shape: :box)).total() == 0
}

test "serial digits count for more than the airline's" {
  receipt = described(tag: "0176123456")
  expect score_of(receipt, described(tag: "0176??????")).tag == 4
  expect score_of(receipt, described(tag: "??????3456")).tag == 36
  expect score_of(receipt, receipt).tag == 88
  expect score_of(receipt, described(tag: "?176123456")).tag == 57
  expect score_of(described(), receipt).tag == 0
}

test "missing items cost a fifth of their weight, up to half of what's earned" {
  (earned, missing, points) =
    each((30, 25, 25), (30, 29, 25), (27, 150, 14), (1, 90, 1), (0, 90, 0))
  expect score_of(described(), described(), Overlap { earned, missing }).contents == points
}

test "flights that never call here cost points" {
  elsewhere = report(1, described(), from: "LHR", to: "JFK")
  expect score(luggage.candidate(elsewhere, bag(1, described())), Overlap {}).route == -8
}

fn worth(total: Int) -> Score {
  Score { color: 0, shape: 0, tag: 0, contents: total, route: 0 }
}

test "a total at the bar is strong, and 10 apart is close" {
  expect worth(50).is_strong(50) and not worth(49).is_strong(50)
  expect worth(60).is_rivaled_by(worth(50)) and not worth(60).is_rivaled_by(worth(49))
  expect worth(60).is_rivaled_by(worth(90))
}

test "a whole tag rivals any total without one, and is rivaled only by another" {
  whole = Score { ..worth(0), tag: 88 }
  other = worth(each(0, 78, 88, 98, 500))
  expect other.is_rivaled_by(whole) and not whole.is_rivaled_by(other)
  expect whole.is_rivaled_by(whole) and not Score { ..whole, color: 12 }.is_rivaled_by(whole)
}

test "the bar rises as the shelf fills" {
  bars = [0, 199, 200, 400, 10_000, 1_000_000].map(bags => Int(bar_for(bags)))
  expect bars == [50, 50, 53, 56, 68, 80]
}
