import ./glossary { Entry, Glossary }
import ./looks { Color }
import ./matching { Rejection }
import ./samples { Count, SampleTag, bag, counted, described, entry, report }

type Small = Int where 1 <= it <= 4

test "paging through the queue gives each report with a strong match once, in order" (
  has_drone: List<Bool>,
  limit: Small,
  most_tried: Small,
) {
  reports = List.filled_by(has_drone.size, at => {
    report(10 + at * 3, if has_drone[at] { described(["drone"]) } else { described(["socks"]) })
  })

  pool = Pool([bag(1, described(["drone", "socks"]))], reports, [])
  var seen = List<Int>(), after = 0
  loop {
    page = queue(pool, after, limit, most_tried)
    expect page.items.size <= min(limit, most_tried)
    seen.append(page.items.map(item => item.report_id))
    next = page.next else break
    expect next > after
    after = next
  }

  expect seen == reports.filter(each => each.description.contents.has("drone")).map(each => each.id)
}

test "the queue shows a close runner-up that isn't strong, and nothing weaker" {
  bags = [
    bag(1, described(["socks"])),
    bag(2, described(["drone", "kettle"], :navy)),
    bag(3, described(["drone", "violin"])),
  ]

  [item] = queue(Pool(bags, [report(1, described(["drone"]))], []), 0, 20, 20).items else {
    panic("one report has a strong match")
  }

  expect item.bags.map(each => (each.id, each.is_strong)) == [(3, true), (2, false)]
  expect item.question?.about == :contents
}

// ## Counts

type Thing = shirts | drone | kettle | violin

// Each thing is counted in two ways, either of which may be no count at all.
type Packing = Map<Thing, (Count?, Count?)>
type Packings = List<Packing> where it.size <= 4

fn pool_of_packings(
  shelf: Packings,
  lost: Packings,
  entries: [Entry],
  pick: fn((Count?, Count?)) -> Count?,
) -> Pool {
  descriptions = (shelf + lost).map(packing => {
    described(packing.map((thing, counts) => counted(pick(counts), thing.name)))
  })

  bags = List.filled_by(shelf.size, id => bag(id, descriptions[id]))
  reports = List.filled_by(lost.size, id => report(id, descriptions[shelf.size + id]))
  Pool(bags, reports, [], Glossary(entries))
}

// A clue shows its item as it was typed, so it's compared by the thing that it names.
fn without_counts(question: Question?) -> (questions.Topic, List<(Int, Thing?)>)? {
  asked = try question
  named = asked.clues.map(clue => {
    (clue.bag_id, Thing.all.filter(thing => clue.detail.contains(thing.name)).first())
  })

  (asked.about, named)
}

test "changing how many there were never changes a score or a question" (
  shelf: Packings,
  lost: Packings,
) {
  all = [entry(1, :same, ["two drones", "kettle"]), entry(2, :ignored, ["12 shirts"])]
  entries = all[..each(0..=all.size)]
  first = pool_of_packings(shelf, lost, entries, counts => counts.0)
  second = pool_of_packings(shelf, lost, entries, counts => counts.1)
  for at in 0..lost.size {
    (a, b) = (of_report(first, at), of_report(second, at))
    expect a.bags.map(each => (each.id, each.points)) == b.bags.map(each => (each.id, each.points))
    expect without_counts(a.question) == without_counts(b.question)
    expect without_counts(a.rival?.question) == without_counts(b.rival?.question)
  }

  for at in 0..shelf.size {
    (a, b) = (of_bag(first, at), of_bag(second, at))
    expect a.reports.map(each => (each.id, each.points))
      == b.reports.map(each => (each.id, each.points))
    expect without_counts(a.question) == without_counts(b.question)
  }
}

// ## Whole tags

// These all agree, so every pair is a candidate.
type AgreeingTag = SampleTag
  where it is :unreadable | :serial | :all_but_first | :all_but_last | :whole

data Piece { things: Set<Thing>, color: Color, digits: AgreeingTag }
type Pieces = List<Piece> where it.size <= 14

fn Piece.description(self) -> Description {
  described(@things.map(thing => counted(none, thing.name)), @color, tag: @digits.tag)
}

fn pool_of_pieces(shelf: Pieces, lost: Pieces, rejections: [Rejection]) -> Pool {
  bags = List.filled_by(shelf.size, id => bag(id, shelf[id].description()))
  Pool(bags, List.filled_by(lost.size, id => report(id, lost[id].description())), rejections)
}

fn is_whole(a: Description, b: Description) -> Bool { a.tag == b.tag and not a.tag.has('?') }

// Checks one list of descriptions and totals, given how many of all the candidates have the whole
// tag.
fn check_order(own: Description, shown: [(Description, Int)], question: Question?, wholes: Int) {
  has_tag = shown.map(((other, _)) => is_whole(own, other))
  expect has_tag == List.filled_by(shown.size, at => at < wholes)
  expect (question is not none)
    == (shown.size >= 2 and has_tag[0] == has_tag[1] and shown[0].1 - shown[1].1 <= 10)
}

test "whatever else they share, whole tags come first, and are only close to each other" (
  shelf: Pieces,
  lost: Pieces,
) {
  pool = pool_of_pieces(shelf, lost, [])
  for found in pool.bags {
    review = of_bag(pool, found.id)
    wholes = pool.reports.count(each => is_whole(each.description, found.description))
    shown = review.reports.map(each => (each.description, each.total))
    check_order(found.description, shown, review.question, wholes)
  }

  queued = queue(pool, -1, 20, 20).items
  for item in pool.reports.map(each => of_report(pool, each.id)) + queued {
    wholes = pool.bags.count(each => is_whole(each.description, item.description))
    shown = item.bags.map(each => (each.description, each.total))
    check_order(item.description, shown, item.question, wholes)
    expect wholes == 0 or queued.any(each => each.report_id == item.report_id)

    best = item.bags.first() else continue
    fitting = of_bag(pool, best.id).reports
    other = fitting.first_where(each => each.id != item.report_id) else continue
    (has_tag, other_has_tag) =
      (is_whole(item.description, best.description), is_whole(other.description, best.description))
    is_rival = if has_tag == other_has_tag { other.total >= best.total - 10 } else { other_has_tag }
    expect item.rival?.report_id == if is_rival { some(other.id) } else { none }
  }
}

// ## Rivals

test "each bag has the rival that the report would have if it were the only bag left" (
  shelf: Pieces,
  lost: Pieces,
  rejected: List<(Small, Small)>,
) {
  rejections = rejected.map(((report_id, bag_id)) => Rejection { report_id, bag_id })
  pool = pool_of_pieces(shelf, lost, rejections)
  for item in pool.reports.map(each => of_report(pool, each.id)) + queue(pool, -1, 20, 20).items {
    for shown in item.bags {
      others = pool.bags
        .filter(each => each.id != shown.id)
        .map(each => { Rejection { report_id: item.report_id, bag_id: each.id } })

      alone = of_report(pool_of_pieces(shelf, lost, rejections + others), item.report_id)
      expect shown.rival == alone.rival
    }
  }
}

// ## Questions

// There are few ways to differ, so that many pairs of bags would get the photo question.
data Twin { has_drone: Bool, is_navy: Bool, has_digit: Bool }
type Twins = List<Twin> where it.size <= 14

test "the question is the first that isn't for a photo, of the best bag and each close one" (
  shelf: Twins,
) {
  bags = List.filled_by(shelf.size, id => {
    var found = described(["violin"])
    if shelf[id].has_drone { found.contents.push("drone") }
    if shelf[id].is_navy { found.color = :navy }
    if shelf[id].has_digit { found.tag = "?????????6" }
    bag(id, found)
  })

  told = each(SampleTag.all.filter(digits => AgreeingTag.of(digits) is not none)).tag
  lost = report(1, described(["violin"], each(Color.black, :blue), tag: told))
  pool = Pool(bags, [lost], [])
  for item in [of_report(pool, 0)] + queue(pool, -1, 20, 20).items {
    best = item.bags.first() else continue
    asked = item.bags[1..].filter(each => each.total >= best.total - 10).map(each => {
      questions.between_bags(lost, bags[best.id], bags[each.id], vocabulary(pool))
    })

    expect item.question == (asked.first_where(each => each.about != :photo) else asked.first())
  }
}
