// Finds what many bags share with one report, or many reported items with one bag, without going
// through each of them.
import ./scoring { Overlap }
import ./weighing { Rarity, Weight }

// The positions of the bags, or of the items, that have each word.
pub type WordIndex {
  pub readonly size: Size = 0,
  positions: Map<Text, List<Size>> = Map(),
  pub readonly added: ProofOnly<List<Set<Text>>> = proof_only([]),  // The words at each position.
}
  claim @size == @added.size
  claim every word: Text, at: Size {
    times_listed(@positions, word, at)
      == if at < @added.size and @added[at].has(word) { 1 } else { 0 }
  }

spec fn times_listed(positions: Map<Text, List<Size>>, word: Text, at: Size) -> Int {
  if positions.get(word) is some(listed) { listed.count_of(at) } else { 0 }
}

pub fn WordIndex.new() -> WordIndex {
  claim result.added.size == 0

  WordIndex {}
}

pub fn WordIndex.add(edit self, words: Set<Text>) {
  claim identical(@added, old @added + [words])

  for word in words {
    invariant every other: Text, at: Size {
      times_listed(@positions, other, at)
        == times_listed(old @positions, other, at)
          + if at == @size and words.has(other) and not _rest.has(other) { 1 } else { 0 }
    }

    @positions.get_or_insert(word, []).push(@size)
  }

  @size += 1
  @added = proof_only(@added + [words])
}

// ## From a bag to the items

// For each item, the weight of all the words that it shares with a bag, and that of the heaviest.
// They're packed, since they're filled and summed for each bag in the queue. An item's 80
// characters can't give the 2,000 words that it would take to fill a u16.
pub data Shares { all: List<u16>, heaviest: List<u8> }

pub spec fn Shares.are_between(self, bag: [Text], items: [Set<Text>], rarity: Rarity) -> Bool {
  @all.size == items.size and @heaviest.size == items.size and every at, item in items {
    @all[at] == rarity.weight_among(bag, item.keys())
      and @heaviest[at] == rarity.heaviest_among(bag, item.keys())
  }
}

// Returns what the item at each position shares with a bag.
pub fn WordIndex.shares(self, bag: Set<Text>, rarity: Rarity) -> Shares {
  claim result.are_between(bag.keys(), @added, rarity)

  var shares = Shares { all: List.filled(@size, u16(0)), heaviest: List.filled(@size, u8(0)) }
  for done in 0..bag.size {
    invariant shares.are_between(bag.keys()[..done], @added, rarity)

    word = bag.key_at(done)
    if @positions.get(word) is some(listed) {
      add_to_shares(edit shares.all, edit shares.heaviest, listed, u8(rarity.weight(word)))
    }
  }

  shares
}

fn add_to_shares(edit all: [u16], edit heaviest: [u8], listed: [Size], weight: u8) {
  require all.size == heaviest.size
  claim every at in 0..all.size {
    (if listed.count_of(at) == 0 {
      all[at] == (old all)[at] and heaviest[at] == (old heaviest)[at]
    })
      and if listed.count_of(at) == 1 {
        all[at] == (old all)[at] + weight and heaviest[at] == max((old heaviest)[at], weight)
      }
  }

  for at in listed {
    all[at] += weight
    heaviest[at] = max(heaviest[at], weight)
  }
}

// ## From a report to the bags

// A bag's overlap so far. It remembers the last item that it had a word of, and what that earned,
// so that each item only has to visit the bags that have its words.
data Tally { overlap: Overlap, item_at: Int = -1, item_earned: Weight = 0 }

fn Tally.earned_by(self, item_at: Size) -> Weight {
  if @item_at == item_at { @item_earned } else { 0 }
}

// The tally has gained from one item, by these weights of the words that were found.
spec fn Tally.has_gained(self, before: Tally, item_weight: Int, all: Int, heaviest: Int) -> Bool {
  @overlap.earned == before.overlap.earned + heaviest
    and @overlap.shared == before.overlap.shared + all
    and @overlap.missing == before.overlap.missing - if heaviest > 0 { item_weight } else { 0 }
}

// Returns how the bag at each position compares with a report's items.
pub fn WordIndex.overlaps(self, items: [Set<Text>], rarity: Rarity) -> List<Overlap> {
  claim result.size == @added.size
  claim every at, overlap in result { overlap.is_between(items, @added[at], rarity) }

  // Every item is missing, until one of its words is found.
  missing = items.sum(item => Int(rarity.item_weight(item)))
  var tallies = List.filled(@size, Tally { overlap: Overlap { missing } })
  for item_at, item in items {
    invariant tallies.size == @size
    invariant every at, tally in tallies {
      tally.item_at < item_at
        and tally.overlap.earned == rarity.earned(items[..item_at], @added[at])
        and tally.overlap.shared == rarity.shared(items[..item_at], @added[at])
        and tally.overlap.missing
          == rarity.missing(items[..item_at], @added[at])
            + missing
            - items[..item_at].sum(each => Int(rarity.item_weight(each)))
    }

    @tally_item(edit tallies, item_at, item, rarity)
  }

  tallies.map(tally => tally.overlap)
}

fn WordIndex.tally_item(
  self,
  edit tallies: List<Tally>,
  item_at: Size,
  item: Set<Text>,
  rarity: Rarity,
) {
  proved require tallies.size == @size and every tally in tallies { tally.item_at < item_at }
  claim tallies.size == @size
  claim every at, tally in tallies {
    tally.item_at <= item_at
      and tally.has_gained(
        (old tallies)[at],
        rarity.heaviest_shared(item, item),
        rarity.shared_weight(item, @added[at]),
        rarity.heaviest_shared(item, @added[at]),
      )
  }

  item_weight = rarity.item_weight(item)
  for done in 0..item.size {
    invariant tallies.size == @size
    invariant every at, tally in tallies {
      tally.item_at <= item_at
        and tally.earned_by(item_at)
          == rarity.heaviest_among(item.keys()[..done], @added[at].keys())
        and tally.has_gained(
          (old tallies)[at],
          item_weight,
          rarity.weight_among(item.keys()[..done], @added[at].keys()),
          tally.earned_by(item_at),
        )
    }

    word = item.key_at(done)
    spec before = tallies
    if @positions.get(word) is some(listed) {
      add_to_tallies(edit tallies, listed, item_at, item_weight, rarity.weight(word))
    }

    // Just the bags that have the word have changed.
    prove every at, tally in tallies {
      if @added[at].keys().has(item.keys()[done]) {
        tally.has_found(before[at], item_at, item_weight, rarity.weight(word))
      } else {
        tally == before[at]
      }
    }
  }
}

// The tally has gained one more of an item's words.
spec fn Tally.has_found(self, was: Tally, item_at: Size, item_weight: Int, weight: Int) -> Bool {
  before = was.earned_by(item_at)
  @item_at == item_at
    and @item_earned == max(before, weight)
    and @overlap.earned == was.overlap.earned + @item_earned - before
    and @overlap.shared == was.overlap.shared + weight
    and @overlap.missing == was.overlap.missing - if before == 0 { item_weight } else { 0 }
}

fn add_to_tallies(
  edit tallies: List<Tally>,
  listed: [Size],
  item_at: Size,
  item_weight: Weight,
  weight: Weight,
) {
  claim tallies.size == old tallies.size
  claim every at, was in old tallies {
    (if listed.count_of(at) == 0 { tallies[at] == was })
      and if listed.count_of(at) == 1 { tallies[at].has_found(was, item_at, item_weight, weight) }
  }

  for at in listed {
    edit tally = tallies[at]
    before = tally.earned_by(item_at)
    tally.item_at = item_at
    tally.item_earned = max(before, weight)
    tally.overlap.earned += tally.item_earned - before
    tally.overlap.missing -= if before == 0 { item_weight } else { 0 }
    tally.overlap.shared += weight
  }
}
