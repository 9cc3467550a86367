import ./samples { Count, bag, counted, described, report }

type Small = Int where 1 <= it <= 4

test "paging through the queue gives each report with a strong match once, in order" (
  has_drone: List<Bool>,
  limit: Small,
  most_tried: Small,
) {
  reports = List.filled_by(has_drone.size, at => {
    report(10 + at * 3, if has_drone[at] { described(["drone"]) } else { described(["socks"]) })
  })

  pool = Pool([bag(1, described(["drone", "socks"]))], reports, [])
  var seen = List<Int>(), after = 0
  loop {
    page = queue(pool, after, limit, most_tried)
    expect page.items.size <= min(limit, most_tried)
    seen.append(page.items.map(item => item.report_id))
    next = page.next else break
    expect next > after
    after = next
  }

  expect seen == reports.filter(each => each.description.contents.has("drone")).map(each => each.id)
}

test "the queue shows a close runner-up that isn't strong, and nothing weaker" {
  bags = [
    bag(1, described(["socks"])),
    bag(2, described(["drone", "kettle"], :navy)),
    bag(3, described(["drone", "violin"])),
  ]

  [item] = queue(Pool(bags, [report(1, described(["drone"]))], []), 0, 20, 20).items else {
    panic("one report has a strong match")
  }

  expect item.bags.map(each => (each.id, each.is_strong)) == [(3, true), (2, false)]
  expect item.question?.about == :contents
}

// ## Counts

type Thing = shirts | drone | kettle | violin

// Each thing is counted in two ways, either of which may be no count at all.
type Packing = Map<Thing, (Count?, Count?)>
type Packings = List<Packing> where it.size <= 4

fn pool_of(shelf: Packings, lost: Packings, pick: fn((Count?, Count?)) -> Count?) -> Pool {
  descriptions = (shelf + lost).map(packing => {
    described(packing.map((thing, counts) => counted(pick(counts), thing.name)))
  })

  bags = List.filled_by(shelf.size, id => bag(id, descriptions[id]))
  Pool(bags, List.filled_by(lost.size, id => report(id, descriptions[shelf.size + id])), [])
}

fn scores(matches: [Ranked]) -> List<(Int, Score)> { matches.map(each => (each.id, each.points)) }

// A clue shows its item as it was typed, so it's compared by the thing that it names.
fn gist(question: Question?) -> (questions.Topic, List<(Int, Thing?)>)? {
  asked = try question
  named = asked.clues.map(clue => {
    (clue.bag_id, Thing.all.filter(thing => clue.detail.contains(thing.name)).first())
  })

  (asked.about, named)
}

test "changing how many there were never changes a score or a question" (
  shelf: Packings,
  lost: Packings,
) {
  first = pool_of(shelf, lost, counts => counts.0)
  second = pool_of(shelf, lost, counts => counts.1)
  for at in 0..lost.size {
    (a, b) = (of_report(first, at), of_report(second, at))
    expect scores(a.bags) == scores(b.bags)
    expect gist(a.question) == gist(b.question)
    expect gist(a.rival?.question) == gist(b.rival?.question)
  }

  for at in 0..shelf.size {
    (a, b) = (of_bag(first, at), of_bag(second, at))
    expect scores(a.reports) == scores(b.reports)
    expect gist(a.question) == gist(b.question)
  }
}
