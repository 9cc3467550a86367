import ./contents { Item, Items }
import ./glossary { Entry, Kind }
import ./looks { Color }
import ./luggage { Description }
import ./samples {
  Count, Draft, SampleTag, Wordings, bag, counted, described, entries_of, entry, hour, item_of,
  plain_words, report, shades, spelled_all,
}

table SampleItem | text: Str {
  socks          | "socks"
  drone          | "drone"
  saxophone      | "saxophone"
  kettle         | "kettle"
  phone          | "iphone 14"
  film           | "35mm film"
  coat           | "dark teal coat"
  scarf          | "dark gold scarf"
  camera         | "35mm drone"
  ring           | "gold ring"
}

fn bag_ids(matches: [Match]) -> List<Int> { matches.map(each => each.candidate.bag.id) }

test "one unusual item outweighs several ordinary ones, and a wrong shade" {
  bags: List<Bag> = [
    bag(1, described(["shirts", "socks", "jeans", "toothbrush"])),
    bag(2, described(["alto saxophone", "shirts"], color: :navy)),
  ]

  lost = report(1, described(["Saxophone", "shirt", "socks", "jeans", "toothbrush"]))
  pool = Pool(bags, [lost], [])
  matches = pool.bags_for(0, 10)
  expect bag_ids(matches) == [2, 1]
  expect matches[0].is_strong and not matches[1].is_strong
}

test "an item that fills the shelf counts for less than one that doesn't" {
  var bags = List.filled_by(40, id => bag(id, described(["zamzam"])))
  bags.push(bag(40, described(["drone"])))
  pool = Pool(bags, [report(1, described(["zamzam", "drone"]))], [])
  expect bag_ids(pool.bags_for(0, 3)) == [40, 0, 1]
}

test "what's strong on a small shelf isn't on a large one" {
  (size, is_strong) = each((10, true), (2_000, false))
  bags =
    List.filled_by(size, id => bag(id, if id == 0 { described(["drone"]) } else { described() }))
  expect Pool(bags, [report(1, described(["drone"]))], []).bags_for(0, 1)[0].is_strong == is_strong
}

test "an empty shelf has no matches" {
  expect Pool([], [report(1, described(["drone"]))], []).bags_for(0, 10).is_empty()
}

test "on a nearly empty shelf, sharing only counts and a shade never beats one unusual item" (
  counts: (Count, Count),
  also_lost: Set<SampleItem>,
) {
  for shade in shades() {
    own = bag(1, described(["violin"]))
    stranger = bag(2, described([counted(counts.0, "books"), counted(counts.1, "{shade} towels")]))
    var lost = described(["violin", counted(counts.0, "{shade} shirts"), counted(counts.1, "hats")])
    for thing in also_lost { lost.contents.push(counted(none, thing.text)) }

    for (first, second) in [(own, stranger), (stranger, own)] {
      matches = Pool([first, second], [report(1, lost)], []).bags_for(0, 10)
      expect (shade, bag_ids(matches), matches[1].is_strong) == (shade, [1, 2], false)
      expect matches[0].score.total() >= 44 and matches[1].score.total() == 31
    }
  }
}

test "older bags that share only a shade don't crowd out one whose owner lists much else" {
  var bags = List.filled_by(10, id => bag(id, described(["navy towels"])))
  bags.push(bag(10, described(["violin"])))
  lost = described(["violin", "navy shirts", "drone", "kettle", "oud", "chess", "tripod"])
  matches = Pool(bags, [report(1, lost)], []).bags_for(0, 10)
  expect matches.map(each => each.score.total()) == [44] + List.filled(9, 31)
  expect bag_ids(matches) == [10, 0, 1, 2, 3, 4, 5, 6, 7, 8]
}

// ## Items

type WordCount = Int where 1 <= it <= 8
type Holders = Int where 1 <= it <= 40
type OtherItems = List<WordCount> where it.size <= 48

// An item of so many words, which no item of another name has.
fn item_named(name: Str, words: WordCount) -> Item {
  item_of(List.filled_by(words, n => "{name}x{n}").join(" "))
}

fn other_items(sizes: OtherItems) -> List<Item> {
  List.filled_by(sizes.size, at => item_named("other{at}", sizes[at]))
}

fn described_by(items: [Item]) -> Description {
  described(Items.of(copy items) else panic("too many items"))
}

test "a shared item keeps half its points, however it's described and whatever else is listed" (
  holders: Holders,
  told: WordCount,
  others: OtherItems,
) {
  bags = List.filled_by(holders, id => bag(id, described_by([item_named("own", 1)])))
  lost = [
    [item_named("own", 1)],
    [item_named("own", told)],
    other_items(others) + [item_named("own", told)],
  ]
  pool = Pool(bags, List.filled_by(3, id => report(id, described_by(lost[id]))), [])
  points = List.filled_by(3, at => pool.bags_for(at, 1)[0].score.contents)
  expect points[0] > 0 and points[1] == points[0] and points[2] * 2 >= points[0]
}

test "an unusual item comes before a common one, however many words either takes" (
  words: (WordCount, WordCount),
  holders: (Holders, Holders),
  others: OtherItems,
  is_listed_first: Bool,
) {
  (unusual, common) = (item_named("unusual", words.0), item_named("common", words.1))
  (few, many) = (holders.0, holders.0 + holders.1)
  bags = List.filled_by(many + few, id => {
    bag(id, described_by([if id < many { common } else { unusual }]))
  })

  both = if is_listed_first { [unusual, common] } else { [common, unusual] }
  pool = Pool(bags, [report(1, described_by(other_items(others) + both))], [])
  matches = pool.bags_for(0, bags.size)
  (own, strangers) = (matches.filter(m => m.bag_at >= many), matches.filter(m => m.bag_at < many))
  expect own[0].score.total() >= strangers[0].score.total()

  // Weights and fifths are whole numbers, so a smaller difference can come to a tie.
  if many >= 3 * few { expect matches[0].bag_at == many }
}

// ## Any glossary

fn points_for_contents(found: [Item], lost: [Item], entries: [Entry]) -> Int {
  pool = Pool([bag(1, described_by(found))], [report(1, described_by(lost))], [], Glossary(entries))
  pool.bags_for(0, 1)[0].score.contents
}

test "any two terms of an entry that isn't ignored earn points, whatever else is listed" (
  drafts: List<Draft>,
  found: Wordings,
  lost: Wordings,
  count: Count?,
) {
  entries = entries_of(drafts)
  for kept in entries.filter(each => each.kind != :ignored) {
    for logged in kept.terms {
      for told in kept.terms {
        in_bag = spelled_all(found) + [counted(none, logged)]
        expect points_for_contents(in_bag, spelled_all(lost) + [counted(count, told)], entries) > 0
      }
    }
  }
}

test "only an ignored entry can take the last of a bag's points for contents" (
  drafts: List<Draft>,
  found: Wordings,
  lost: Wordings,
) {
  entries = entries_of(drafts)
  points = List.filled_by(entries.size + 1, size => {
    points_for_contents(spelled_all(found), spelled_all(lost), entries[..size])
  })

  for at, added in entries {
    if points[at] > 0 and added.kind != :ignored { expect points[at + 1] > 0 }
  }
}

// ## Against a plain model
// It has few values of each kind, so that ties, conflicts and shared words are common.

// Entries that the glossary may have. A comma separates their terms.
table SampleEntry | kind: Kind | terms: Str {
  synonyms        | :same      | "drone,kettle"
  like_socks      | :same      | "socks,film"
  like_a_shade    | :same      | "dark teal,ring"
  longer          | :same      | "35mm film,iphone,dark gold scarf"
  overlapping     | :same      | "gold scarf,35mm drone"
  usual           | :everyday  | "saxophone,iphone 14"
  noise           | :ignored   | "gold,coat"
  noise_too       | :ignored   | "dark,35mm"
}

fn SampleEntry.entry(self) -> Entry {
  entry(Int(self), @kind, @terms.split(',').map(term => "{term}"))
}

fn is_everyday(word: Str) -> Bool {
  word is "socks" | "coat" | "scarf" | "dark" | "teal"
    or [SampleEntry.like_socks, :like_a_shade, :usual].any(each => word == "#{Int(each)}")
}

type BagColor = black | navy | red

// Two of these may conflict, or agree in one, nine or ten digits.
type ScoredTag = SampleTag where it is :unreadable | :last | :other_last | :all_but_first | :whole

type Hour = Int where -1 <= it <= 8
type Few = Int where 0 <= it <= 3

data ScoredSketch {
  things: Map<SampleItem, Count?>,
  color: BagColor,
  digits: ScoredTag,
  found_at: Hour,
  starts_here: Bool,
}

fn ScoredSketch.description(self) -> Description {
  color = Color.from_name(@color.name) else panic("each is a color")
  described(@things.map((thing, count) => counted(count, thing.text)), color, tag: @digits.tag)
}

// The model never looks at a count.
fn ScoredSketch.words(self, entries: [Entry]) -> Set<Text> {
  Set.of(@things.keys().flat_map(thing => plain_words(thing.text, entries).keys()))
}

fn plain_weight(word: Str, shelf: [Set<Text>]) -> Int {
  holders = shelf.count(words => words.has(word)) + if is_everyday(word) { 200 } else { 1 }
  min((4 * (shelf.size + 400) / holders).isqrt() - 1, 30)
}

// Whether it has the whole tag, the total by README.md's rules, and the shared weight.
type Rank = (Bool, Int, Int)

// Returns none if the bag is ruled out.
fn plain_rank(
  lost: ScoredSketch,
  found: ScoredSketch,
  shelf: [Set<Text>],
  entries: [Entry],
) -> Rank? {
  if found.found_at < if lost.starts_here { 0 } else { 6 } { return none }
  var digits = 0, tag_points = 0
  for at in 0..10 {
    (told, seen) = (lost.digits.tag[at], found.digits.tag[at])
    if told == '?' or seen == '?' { continue }
    if told != seen { return none }
    digits += 1
    tag_points += if at < 4 { 1 } else { 9 }
  }

  if digits == 10 { tag_points += 30 }

  held = found.words(entries)
  var earned = 0, missing = 0, shared = 0, taken = List<Text>()
  for thing in lost.things.keys() {
    own = plain_words(thing.text, entries).keys().filter(word => not taken.has(word))
    taken.extend(own)
    weights = own.filter(word => held.has(word)).map(word => plain_weight(word, shelf))
    shared += weights.sum()
    earned += weights.max() else 0
    if weights.is_empty() {
      missing += own.map(word => plain_weight(word, shelf)).max() else 0
    }
  }

  is_red = lost.color == :red or found.color == :red
  color = if lost.color == found.color { 20 } else if is_red { 0 } else { 12 }
  (digits == 10, color + 10 + tag_points + earned - min(missing / 5, earned / 2), shared)
}

test "both rankings agree with scoring every pair and sorting" (
  shelf: List<ScoredSketch>,
  lost: List<ScoredSketch>,
  rejected: List<(Few, Few)>,
  most: Few,
  listed: Set<SampleEntry>,
) {
  entries = listed.map(each => each.entry())
  pool = Pool(
    List.filled_by(shelf.size, id => bag(id, shelf[id].description(), hour(shelf[id].found_at))),
    List.filled_by(lost.size, id => {
      if lost[id].starts_here { return report(id, lost[id].description(), "DXB", "SYD") }
      report(id, lost[id].description())
    }),
    rejected.map(((report_id, bag_id)) => Rejection { report_id, bag_id }),
    Glossary(entries),
  )

  held = shelf.map(found => found.words(entries))
  var pairs = List<(Int, Int, Rank)>()  // Each is a report, a bag and their rank.
  for report_id, sketch in lost {
    for bag_id, found in shelf {
      if rejected.any(pair => pair.0 == report_id and pair.1 == bag_id) { continue }
      pairs.push((report_id, bag_id, plain_rank(sketch, found, held, entries) else continue))
    }
  }

  pairs.sort_by(pair => (not pair.2.0, -pair.2.1, -pair.2.2))
  for id in 0..lost.size {
    expect ranked_pairs(pool.bags_for(id, most))
      == pairs.filter(pair => pair.0 == id).first_items(most)
  }

  for id in 0..shelf.size {
    expect ranked_pairs(pool.reports_for(id, most))
      == pairs.filter(pair => pair.1 == id).first_items(most)
  }
}

fn ranked_pairs(matches: [Match]) -> List<(Int, Int, Rank)> {
  matches.map(found => {
    rank = (found.score.has_whole_tag(), found.score.total(), Int(found.overlap.shared))
    (found.candidate.report.id, found.candidate.bag.id, rank)
  })
}
