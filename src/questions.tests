import ./luggage { Description }
import ./samples { bag, described, entry, report }

// The shelf has the two bags, and 30 more with a laptop each.
fn rarity_with(bags: [Description]) -> Rarity {
  var rarity = Rarity()
  for description in bags {
    rarity.count_bag(Glossary().words_of_all(description.contents))
  }

  for _ in 0..30 { rarity.count_bag(Set.of(["laptop"])) }
  rarity
}

fn summary(asked: Question) -> Text {
  "{asked.about.name}: {asked.clues.map(each => "{each.bag_id} {each.detail}").join(", ")}"
}

// The passenger has mentioned only a drone.
fn about_bags(a: Description, b: Description) -> Text {
  summary(
    between_bags(
      report(1, described(["drone"])),
      bag(1, a),
      bag(2, b),
      Glossary(),
      rarity_with([a, b]),
    )
  )
}

test "it's each bag's rarest item that the other lacks and the passenger hasn't named" {
  a = described(["drone", "kettle", "laptop", "Chess set"], tag: "?????????1")
  b = described(["drone", "kettles", "socks", "violin"], tag: "?????????2")
  expect about_bags(a, b) == "contents: 1 Chess set, 2 violin"
  expect about_bags(a, described(["kettle"])) == "contents: 1 Chess set"
}

test "failing that, it's the tag, the color, the shape, any other item, and last a photo" {
  a = described(["drone", "socks"], tag: "?????????1")
  expect about_bags(a, described([], :navy, :box, "????????72"))
    == "tag: 1 ?????????1, 2 ????????72"
  expect about_bags(a, described([], :navy, :box, "????????7?")) == "color: 1 black, 2 navy"
  expect about_bags(a, described([], :black, :box)) == "shape: 1 hard_suitcase, 2 box"
  expect about_bags(a, described(["drone", "shirt"])) == "contents: 1 socks, 2 shirt"
  expect about_bags(a, a) == "photo: "
}

fn about_reports(found: Description, a: Description, b: Description) -> Text {
  summary(
    between_reports(bag(7, found), report(1, a), report(2, b), Glossary(), rarity_with([found]))
  )
}

test "two passengers are asked for something that neither has said" {
  (a, b) = (described(["drone"], tag: "0176123456"), described(["violin"]))
  expect about_reports(described(["drone", "violin", "laptop", "kettle"]), a, b)
    == "contents: 7 kettle"
  expect about_reports(described(["drone", "socks"], tag: "????????56"), a, b)
    == "tag: 7 ????????56"
  expect about_reports(described(["drone", "socks"], tag: "????????56"), a, a) == "photo: "
}

test "nobody is asked for a thing that's been named by another of its terms" {
  glossary = Glossary([entry(1, :same, ["hair dryer", "blowdryer"]), entry(2, :ignored, ["pcs"])])
  (logged, told) = each(("hair dryer", "blowdryer"), ("blowdryer", "hair dryer"))
  found = bag(1, described([logged, "pcs"]))
  (named, silent) = (report(1, described([told])), report(2, described()))
  expect summary(between_reports(found, named, silent, glossary, Rarity())) == "photo: "
  expect summary(between_reports(found, silent, silent, glossary, Rarity()))
    == "contents: 1 {logged}"

  red = bag(2, described([], :red))
  expect between_bags(named, found, red, glossary, Rarity()).about == :color
  expect summary(between_bags(silent, found, red, glossary, Rarity())) == "contents: 1 {logged}"
}

test "a clue is never true of both bags" (lost: Description, a: Description, b: Description) {
  asked = between_bags(report(1, lost), bag(1, a), bag(2, b), Glossary(), rarity_with([a, b]))
  expect asked.clues.is_empty() == (asked.about == :photo)
  for each in asked.clues {
    (own, other) = if each.bag_id == 1 { (a, b) } else { (b, a) }
    expect details(own, asked.about).has(each.detail)
    expect not details(other, asked.about).has(each.detail)
  }
}

fn details(description: Description, about: Topic) -> List<Text> {
  match about {
    :contents => description.contents.map(item => "{item}")
    :tag => [description.tag]
    :color => [description.color.name]
    :shape => [description.shape.name]
    :photo => []
  }
}
