import ./contents { Item }
import ./looks { Color, Shape }
import ./luggage { Description }
import ./samples { SampleTag, bag, described, entry, item_of, report }

// The shelf has the two bags, and 30 more with a laptop each.
fn rarity_with(bags: [Description]) -> Rarity {
  var rarity = Rarity()
  for description in bags {
    rarity.count_bag(Glossary().words_of_all(description.contents))
  }

  for _ in 0..30 { rarity.count_bag(Set.of(["laptop"])) }
  rarity
}

fn gist(asked: Question) -> Text {
  "{asked.about.name}: {asked.clues.map(each => "{each.bag_id} {each.detail}").join(", ")}"
}

// The passenger has mentioned only a drone.
fn about_bags(a: Description, b: Description) -> Text {
  (glossary, rarity) = (Glossary(), rarity_with([a, b]))
  lost = report(1, described(["drone"]))
  gist(between_bags(lost, bag(1, a), bag(2, b), Vocabulary { glossary, rarity }))
}

test "it's each bag's rarest item that the other lacks and the passenger hasn't named" {
  a = described(["drone", "kettle", "laptop", "Chess set"], tag: "?????????1")
  b = described(["drone", "kettles", "socks", "violin"], tag: "?????????2")
  expect about_bags(a, b) == "contents: 1 Chess set, 2 violin"
  expect about_bags(a, described(["kettle"])) == "contents: 1 Chess set"
}

test "failing that, it's the tag, the color, the shape, any other item, and last a photo" {
  a = described(["drone", "socks"], tag: "?????????1")
  expect about_bags(a, described([], :navy, :box, "????????72"))
    == "tag: 1 ?????????1, 2 ????????72"
  expect about_bags(a, described([], :navy, :box, "????????7?"))
    == "tag: 1 ?????????1, 2 ????????7?"
  expect about_bags(a, described([], :navy, :box, a.tag)) == "color: 1 black, 2 navy"
  expect about_bags(a, described([], :black, :box, a.tag)) == "shape: 1 hard_suitcase, 2 box"
  expect about_bags(a, described(["drone", "shirt"], tag: a.tag)) == "contents: 1 socks, 2 shirt"
  expect about_bags(a, a) == "photo: "
}

fn about_reports(found: Description, a: Description, b: Description) -> Text {
  (glossary, rarity) = (Glossary(), rarity_with([found]))
  vocabulary = Vocabulary { glossary, rarity }
  gist(between_reports(bag(7, found), report(1, a), report(2, b), vocabulary))
}

test "two passengers are asked for something that neither has said" {
  (a, b) = (described(["drone"], tag: "0176123456"), described(["violin"]))
  expect about_reports(described(["drone", "violin", "laptop", "kettle"]), a, b)
    == "contents: 7 kettle"
  expect about_reports(described(["drone", "socks"], tag: "????????56"), a, b)
    == "tag: 7 ????????56"
  expect about_reports(described(["drone", "socks"], tag: "????????56"), a, a) == "photo: "
}

test "nobody is asked for a thing that's been named by another of its terms" {
  glossary = Glossary([entry(1, :same, ["hair dryer", "blowdryer"]), entry(2, :ignored, ["pcs"])])
  rarity = Rarity()
  vocabulary = Vocabulary { glossary, rarity }
  (logged, told) = each(("hair dryer", "blowdryer"), ("blowdryer", "hair dryer"))
  found = bag(1, described([logged, "pcs"]))
  (named, silent) = (report(1, described([told])), report(2, described()))
  expect gist(between_reports(found, named, silent, vocabulary)) == "photo: "
  expect gist(between_reports(found, silent, silent, vocabulary)) == "contents: 1 {logged}"

  red = bag(2, described([], :red))
  expect between_bags(named, found, red, vocabulary).about == :color
  expect gist(between_bags(silent, found, red, vocabulary)) == "contents: 1 {logged}"
}

test "an item is partly named by any word that earns for it, whatever the glossary has" {
  glossary = Glossary([entry(1, :same, ["hair dryer", "blowdryer"])])
  rarity = Rarity()
  vocabulary = Vocabulary { glossary, rarity }
  found = bag(1, described(["Dyson hair dryer", "kettle"]))
  (named, silent) = (report(1, described([each("blowdryer", "dryer")])), report(2, described()))
  expect gist(between_reports(found, named, silent, vocabulary)) == "contents: 1 kettle"
}

test "a clue is never true of both bags" (lost: Description, a: Description, b: Description) {
  (glossary, rarity) = (Glossary(), rarity_with([a, b]))
  asked = between_bags(report(1, lost), bag(1, a), bag(2, b), Vocabulary { glossary, rarity })
  expect asked.clues.is_empty() == (asked.about == :photo)
  for each in asked.clues {
    (own, other) = if each.bag_id == 1 { (a, b) } else { (b, a) }
    expect details(own, asked.about).has(each.detail)
    expect not details(other, asked.about).has(each.detail)
  }
}

fn details(description: Description, about: Topic) -> List<Text> {
  match about {
    :contents => description.contents.map(item => "{item}")
    :tag => [description.tag]
    :color => [description.color.name]
    :shape => [description.shape.name]
    :photo => []
  }
}

// ## Against a plain model

// On the shelf below, these are either side of the weight that makes a word unusual.
table WeighedWord | weight: Int {
  oud             | 30
  drone           | 21
  laptop          | 5
  date            | 4
  blue            | 2
}

fn sample_rarity() -> Rarity {
  var rarity = Rarity()
  holders: List<(Text, Int)> = [("oud", 1), ("drone", 3), ("laptop", 45), ("date", 60)]
  for n in 0..100 {
    rarity.count_bag(Set.of(holders.filter(each => n < each.1).map(each => each.0)))
  }

  expect WeighedWord.all.all(word => rarity.weight(word.name) == word.weight)
  rarity
}

type WeighedItem = List<WeighedWord> where 1 <= it.size <= 3
type WeighedItems = List<WeighedItem> where it.size <= 3

// Each of two places may be unreadable, so that one tag often has a digit that another lacks.
type TornTag = SampleTag where it is :unreadable | :first | :last | :first_and_last | :other_last

data QuestionSketch { items: WeighedItems, digits: TornTag, is_navy: Bool, is_box: Bool }

fn text_of(item: WeighedItem) -> Item { item_of(item.map(word => word.name).join(" ")) }

fn QuestionSketch.description(self) -> Description {
  (color, shape) =
    (if @is_navy { Color.navy } else { :black }, if @is_box { Shape.box } else { :trunk })
  described(@items.map(item => text_of(item)), color, shape, @digits.tag)
}

fn QuestionSketch.has(self, word: WeighedWord) -> Bool { @items.any(item => item.has(word)) }

// The clue from the first of a bag's items that has the heaviest of the words that `counts`.
fn plain_clue(
  id: Int,
  found: QuestionSketch,
  counts: fn(WeighedItem, WeighedWord) -> Bool,
) -> List<Text> {
  for word in WeighedWord.all {
    for item in found.items {
      if item.has(word) and counts(item, word) { return ["{id} {text_of(item)}"] }
    }
  }

  []
}

// The clue from an unusual word that none of `others` or `reports` has.
fn unusual_clue(
  id: Int,
  found: QuestionSketch,
  others: [QuestionSketch],
  reports: [QuestionSketch],
  partly: Bool,
) -> List<Text> {
  plain_clue(id, found, (item, word) => {
    is_partly_named = item.any(own => own.weight >= 5 and reports.any(lost => lost.has(own)))
    word.weight >= 5
      and is_partly_named == partly
      and not (others + reports).any(each => each.has(word))
  })
}

// The clue from a tag that has a digit which none of the others has in that place.
fn digit_clue(id: Int, found: QuestionSketch, others: [QuestionSketch]) -> List<Text> {
  tag = found.digits.tag
  for at in 0..10 {
    if tag[at] != '?' and others.all(each => each.digits.tag[at] != tag[at]) {
      return ["{id} {tag}"]
    }
  }

  []
}

fn first_with_clues(steps: [(Str, List<Text>)]) -> Text {
  (topic, clues) = steps.first_where(step => not step.1.is_empty()) else return "photo: "
  "{topic}: {clues.join(", ")}"
}

test "the question between two bags agrees with a plain model" (
  lost: QuestionSketch,
  a: QuestionSketch,
  b: QuestionSketch,
) {
  (first, second) = (a.description(), b.description())
  colors: List<Text> = ["1 {first.color.name}", "2 {second.color.name}"]
  shapes: List<Text> = ["1 {first.shape.name}", "2 {second.shape.name}"]
  expected = first_with_clues([
    ("contents", unusual_clue(1, a, [b], [lost], false) + unusual_clue(2, b, [a], [lost], false)),
    ("tag", digit_clue(1, a, [b, lost]) + digit_clue(2, b, [a, lost])),
    ("contents", unusual_clue(1, a, [b], [lost], true) + unusual_clue(2, b, [a], [lost], true)),
    ("color", colors.filter(_ => a.is_navy != b.is_navy)),
    ("shape", shapes.filter(_ => a.is_box != b.is_box)),
    (
      "contents",
      plain_clue(1, a, (_, w) => not b.has(w)) + plain_clue(2, b, (_, w) => not a.has(w)),
    ),
  ])

  told = report(1, lost.description())
  (glossary, rarity) = (Glossary(), sample_rarity())
  asked = between_bags(told, bag(1, first), bag(2, second), Vocabulary { glossary, rarity })
  expect gist(asked) == expected
}

test "the question between two reports agrees with a plain model" (
  found: QuestionSketch,
  a: QuestionSketch,
  b: QuestionSketch,
) {
  expected = first_with_clues([
    ("contents", unusual_clue(7, found, [], [a, b], false)),
    (
      "tag",
      (digit_clue(7, found, [a]) + digit_clue(7, found, [b])).first_items(1).map(each => each),
    ),
    ("contents", unusual_clue(7, found, [], [a, b], true)),
  ])

  (first, second) = (report(1, a.description()), report(2, b.description()))
  (glossary, rarity) = (Glossary(), sample_rarity())
  asked =
    between_reports(bag(7, found.description()), first, second, Vocabulary { glossary, rarity })
  expect gist(asked) == expected
}
