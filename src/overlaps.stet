// Works out the `Overlap` of one report with every bag, or of one bag with every report.
//
// Both ways are proved to give `Overlap.is_between`. Each looks up the words of the one in an index
// of the many, and so visits only those that share a word. They differ because it's a report's
// item, and not a bag's, that earns for its heaviest shared word:
// - From a report, its items can be taken one at a time, so each bag only needs a running `Tally`.
// - From a bag, its words reach the reports' items in any order. So `Shares` keeps a result for
//   every item, and those are added up by report at the end.
import ./scoring { Overlap }
import ./weighing { Rarity, Weight }
import ./word_index { WordIndex }

// ## From a report to the bags

pub type BagIndex { pub readonly bags: WordIndex }

pub fn BagIndex.new() -> BagIndex {
  claim result.bags.added.size == 0

  BagIndex { bags: WordIndex() }
}

pub fn BagIndex.add(edit self, bag: Set<Text>) {
  claim identical(@bags.added, old @bags.added + [bag])

  @bags.add(bag)
}

// Returns how the bag at each position compares with a report's items.
pub fn BagIndex.overlaps(self, items: [Set<Text>], rarity: Rarity) -> List<Overlap> {
  claim result.size == @bags.added.size
  claim every at, overlap in result { overlap.is_between(items, @bags.added[at], rarity) }

  // Every item is missing, until one of its words is found.
  missing = items.sum(item => Int(rarity.item_weight(item)))
  var tallies = List.filled(@bags.size, Tally { overlap: Overlap { missing } })
  for item_at, item in items {
    invariant tallies.size == @bags.size
    invariant every at, tally in tallies {
      tally.last_item_at < item_at
        and tally.overlap.earned == rarity.earned(items[..item_at], @bags.added[at])
        and tally.overlap.shared == rarity.shared(items[..item_at], @bags.added[at])
        and tally.overlap.missing
          == rarity.missing(items[..item_at], @bags.added[at])
            + missing
            - items[..item_at].sum(each => Int(rarity.item_weight(each)))
    }

    @tally_item(edit tallies, item_at, item, rarity)
  }

  tallies.map(tally => tally.overlap)
}

// A bag's overlap so far. It remembers the last of the report's items that it had a word of, so
// that a second word of that item doesn't earn again, and no tally has to be reset between items.
data Tally { overlap: Overlap, last_item_at: Int = before_any_item, item_earned: Weight = 0 }

// The `last_item_at` of a bag that has had none of the report's words yet.
const before_any_item = -1

fn Tally.earned_by(self, item_at: Size) -> Weight {
  if @last_item_at == item_at { @item_earned } else { 0 }
}

// The tally has gained from one item, by these weights of the words that were found.
spec fn Tally.has_gained(self, before: Tally, item_weight: Int, all: Int, heaviest: Int) -> Bool {
  @overlap.earned == before.overlap.earned + heaviest
    and @overlap.shared == before.overlap.shared + all
    and @overlap.missing == before.overlap.missing - if heaviest > 0 { item_weight } else { 0 }
}

fn BagIndex.tally_item(
  self,
  edit tallies: List<Tally>,
  item_at: Size,
  item: Set<Text>,
  rarity: Rarity,
) {
  proved require tallies.size == @bags.size
    and every tally in tallies { tally.last_item_at < item_at }
  claim tallies.size == @bags.size
  claim every at, tally in tallies {
    tally.last_item_at <= item_at
      and tally.has_gained(
        (old tallies)[at],
        rarity.heaviest_shared(item, item),
        rarity.shared_weight(item, @bags.added[at]),
        rarity.heaviest_shared(item, @bags.added[at]),
      )
  }

  item_weight = rarity.item_weight(item)
  for done in 0..item.size {
    invariant tallies.size == @bags.size
    invariant every at, tally in tallies {
      tally.last_item_at <= item_at
        and tally.earned_by(item_at)
          == rarity.heaviest_among(item.keys()[..done], @bags.added[at].keys())
        and tally.has_gained(
          (old tallies)[at],
          item_weight,
          rarity.weight_among(item.keys()[..done], @bags.added[at].keys()),
          tally.earned_by(item_at),
        )
    }

    word = item.key_at(done)
    spec before = tallies
    if @bags.positions.get(word) is some(listed) {
      add_to_tallies(edit tallies, listed, item_at, item_weight, rarity.weight(word))
    }

    // Just the bags that have the word have changed.
    prove every at, tally in tallies {
      if @bags.added[at].keys().has(item.keys()[done]) {
        tally.has_found(before[at], item_at, item_weight, rarity.weight(word))
      } else {
        tally == before[at]
      }
    }
  }
}

// The tally has gained one more of an item's words.
spec fn Tally.has_found(self, was: Tally, item_at: Size, item_weight: Int, weight: Int) -> Bool {
  before = was.earned_by(item_at)
  @last_item_at == item_at
    and @item_earned == max(before, weight)
    and @overlap.earned == was.overlap.earned + @item_earned - before
    and @overlap.shared == was.overlap.shared + weight
    and @overlap.missing == was.overlap.missing - if before == 0 { item_weight } else { 0 }
}

fn add_to_tallies(
  edit tallies: List<Tally>,
  listed: [Size],
  item_at: Size,
  item_weight: Weight,
  weight: Weight,
) {
  claim tallies.size == old tallies.size
  claim every at, was in old tallies {
    (if listed.count_of(at) == 0 { tallies[at] == was })
      and if listed.count_of(at) == 1 { tallies[at].has_found(was, item_at, item_weight, weight) }
  }

  for at in listed {
    edit tally = tallies[at]
    before = tally.earned_by(item_at)
    tally.last_item_at = item_at
    tally.item_earned = max(before, weight)
    tally.overlap.earned += tally.item_earned - before
    tally.overlap.missing -= if before == 0 { item_weight } else { 0 }
    tally.overlap.shared += weight
  }
}

// ## From a bag to the reports

pub type ReportIndex {
  items: WordIndex,  // The items of all the reports.
  reports: List<ReportedItems> = [],
  pub readonly added: ProofOnly<List<List<Set<Text>>>> = proof_only([]),  // Each report's items.
}

// The weights of a report's items, which are side by side in `ReportIndex.items` from `start` on.
data ReportedItems { start: Size, weights: List<u8> }

// Each report's items are where it says that they are, and have their weights by this rarity.
pub spec fn ReportIndex.is_weighed_by(self, rarity: Rarity) -> Bool {
  @reports.size == @added.size
    and every at, words in @added { are_indexed(@reports[at], words, @items.added, rarity) }
}

spec fn are_indexed(
  items: ReportedItems,
  words: [Set<Text>],
  index: [Set<Text>],
  rarity: Rarity,
) -> Bool {
  items.weights.size == words.size
    and items.start + words.size <= index.size
    and every n, weight in items.weights {
      identical(index[items.start + n], words[n])
        and weight == rarity.heaviest_shared(words[n], words[n])
    }
}

pub fn ReportIndex.new() -> ReportIndex {
  claim result.added.size == 0 and every rarity: Rarity { result.is_weighed_by(rarity) }

  ReportIndex { items: WordIndex() }
}

// Adds a report, given each of its items' own words. `rarity` has to have counted every bag by now.
pub fn ReportIndex.add(edit self, items: List<Set<Text>>, rarity: Rarity) {
  proved require @is_weighed_by(rarity)
  claim @is_weighed_by(rarity) and identical(@added, old @added + [items])

  @reports.push(index_items(edit @items, items, rarity))
  @added = proof_only(@added + [items])
}

fn index_items(edit index: WordIndex, items: [Set<Text>], rarity: Rarity) -> ReportedItems {
  claim identical(index.added, old index.added + items)
  claim are_indexed(result, items, index.added, rarity)

  var indexed = ReportedItems { start: index.size, weights: [] }
  for words in items {
    indexed.weights.push(u8(rarity.item_weight(words)))
    index.add(words)
  }

  indexed
}

// For each item, the weight of all the words that it shares with a bag, and that of the heaviest.
// They're packed, since they're filled and summed for each bag in the queue. An item's 80
// characters can't give the 2,000 words that it would take to fill a u16.
pub type Shares { all: List<u16>, heaviest: List<u8> }

spec fn Shares.are_between(self, bag: [Text], items: [Set<Text>], rarity: Rarity) -> Bool {
  @all.size == items.size and @heaviest.size == items.size and every at, item in items {
    @all[at] == rarity.weight_among(bag, item.keys())
      and @heaviest[at] == rarity.heaviest_among(bag, item.keys())
  }
}

pub spec fn Shares.are_of(self, index: ReportIndex, bag: Set<Text>, rarity: Rarity) -> Bool {
  @are_between(bag.keys(), index.items.added, rarity)
}

// Returns what each item of every report shares with a bag.
pub fn ReportIndex.shares(self, bag: Set<Text>, rarity: Rarity) -> Shares {
  claim result.are_of(self, bag, rarity)

  var shares = Shares {
    all: List.filled(@items.size, u16(0)),
    heaviest: List.filled(@items.size, u8(0)),
  }

  for done in 0..bag.size {
    invariant shares.are_between(bag.keys()[..done], @items.added, rarity)

    word = bag.key_at(done)
    if @items.positions.get(word) is some(listed) {
      add_to_shares(edit shares.all, edit shares.heaviest, listed, u8(rarity.weight(word)))
    }
  }

  shares
}

fn add_to_shares(edit all: [u16], edit heaviest: [u8], listed: [Size], weight: u8) {
  require all.size == heaviest.size
  claim every at in 0..all.size {
    (if listed.count_of(at) == 0 {
      all[at] == (old all)[at] and heaviest[at] == (old heaviest)[at]
    })
      and if listed.count_of(at) == 1 {
        all[at] == (old all)[at] + weight and heaviest[at] == max((old heaviest)[at], weight)
      }
  }

  for at in listed {
    all[at] += weight
    heaviest[at] = max(heaviest[at], weight)
  }
}

// Adds up one report's part of a bag's shares. A page of the queue does that for every report and
// up to 1,000 bags, so it's vectorized. Only the claims use `bag` and `rarity`.
pub simd fn ReportIndex.overlap(
  self,
  report_at: Size,
  shares: Shares,
  bag: Set<Text>,
  rarity: Rarity,
) -> Overlap {
  proved require report_at < @added.size and @is_weighed_by(rarity)
  proved require shares.are_of(self, bag, rarity)
  claim result.is_between(@added[report_at], bag, rarity)

  ReportedItems { start, weights } = @reports[report_at]
  (all, heaviest) = (shares.all[start..][..weights.size], shares.heaviest[start..][..weights.size])
  var overlap = Overlap {}
  for done, weight in weights {
    invariant overlap.is_between(@added[report_at][..done], bag, rarity)

    // `is_between` goes through the item's words, and here it was the bag's.
    proof weighing.sharing_is_mutual(rarity, bag, @added[report_at][done])
    overlap.earned += heaviest[done]
    overlap.shared += all[done]

    // Every word weighs at least 1, so an item that earns nothing is missing.
    is_missing = heaviest[done] == 0
    prove is_missing == not @added[report_at][done].has_any(bag)
    overlap.missing += if is_missing { weight } else { 0 }
  }

  overlap
}
