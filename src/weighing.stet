// How much it says that two descriptions have a word in common. The fewer bags have a word, the
// more it weighs.
part sharing_proof

import ./contents

pub const max_weight = 30
pub type Weight = Int where 0 <= it <= max_weight

// A few bags can't show what's unusual: on a shelf of one, socks are as rare as a saxophone. So we
// count as if there were this many more bags, half of which hold each everyday word. Real bags
// outweigh them as the shelf fills.
const assumed_bags = 400

// Gold, silver and olive are left out, since they're also things.
const everyday = Set.of(contents.words_of("""
  abaya bag belt book bra cable charger clothes clothing coat comb cosmetics deodorant dress gift
  hat jacket jeans kandura makeup pajamas pants perfume sandals scarf shampoo shirt shoes shorts
  skirt slippers sneakers socks suit sweater toiletries toothbrush toothpaste top towel trousers
  tshirt underwear
  beige black blue brown dark gray green grey light maroon navy orange patterned pink purple red
  teal white yellow
  big cotton kids ladies large leather men new old plastic small women
  أحذية بنطال جوارب حذاء عباية عطر قميص ملابس
  """))

pub fn is_built_in_everyday(word: Str) -> Bool { everyday.has(word) }

// How many of the bags on the shelf hold each word.
pub type Rarity {
  bags: Size = 0,
  holders: Map<Text, Size> = Map(),
  pub readonly also_everyday: Set<Text>,  // The glossary's everyday words.
  pub readonly shelf: ProofOnly<List<Set<Text>>> = proof_only([]),  // The words of each bag.
}
  claim @bags == @shelf.size
  claim every word: Text { (@holders.get(word) else 0) == bags_with(@shelf, word) }

pub fn Rarity.new(take also_everyday: Set<Text> = Set()) -> Rarity {
  claim result.shelf.size == 0 and identical(result.also_everyday, old also_everyday)

  Rarity { also_everyday }
}

pub fn Rarity.count_bag(edit self, words: Set<Text>) {
  claim identical(@shelf, old @shelf + [words]) and identical(@also_everyday, old @also_everyday)

  @bags += 1
  for word in words {
    invariant every other: Text {
      (@holders.get(other) else 0)
        == bags_with(@shelf, other) + if words.has(other) and not _rest.has(other) { 1 } else { 0 }
    }

    @holders.get_or_insert(word, 0) += 1
  }

  @shelf = proof_only(@shelf + [words])
}

pub fn Rarity.weight(self, word: Str) -> Weight {
  claim result >= 1

  weigh(@holders.get(word) else 0, @bags, everyday.has(word) or @also_everyday.has(word))
}

// A word that's in half of all bags weighs 1, one in a tenth 5, and one in a hundredth 19.
fn weigh(holders: Size, bags: Size, is_everyday: Bool) -> Weight {
  assumed_holders = if is_everyday { assumed_bags / 2 } else { 1 }
  one_in = 4 * (bags + assumed_bags) / (holders + assumed_holders)
  (one_in.isqrt() - 1).clamp(0, max_weight)
}

// An item weighs what its heaviest word does, or 0 if it has none.
pub fn Rarity.item_weight(self, words: Set<Text>) -> Weight {
  claim result == @heaviest_shared(words, words)

  var heaviest: Weight = 0
  for word in words { heaviest = max(heaviest, @weight(word)) }
  heaviest
}

// ## Terms for claims

pub spec fn bags_with(shelf: [Set<Text>], word: Str) -> Int {
  shelf.count(words => words.has(word))
}

pub spec fn Rarity.is_everyday_word(self, word: Str) -> Bool {
  everyday.has(word) or @also_everyday.has(word)
}

// The weight of the words that are in both sets.
pub spec fn Rarity.shared_weight(self, a: Set<Text>, b: Set<Text>) -> Int {
  @weight_among(a.keys(), b.keys())
}

pub spec fn Rarity.weight_among(self, words: [Text], among: [Text]) -> Int {
  words.sum(word => if among.has(word) { Int(@weight(word)) } else { 0 })
}

// The weight of the heaviest word that's in both sets, or 0 if there's none.
pub spec fn Rarity.heaviest_shared(self, a: Set<Text>, b: Set<Text>) -> Int {
  @heaviest_among(a.keys(), b.keys())
}

pub spec fn Rarity.heaviest_among(self, words: [Text], among: [Text]) -> Int {
  claim 0 <= result <= max_weight
  claim every word in words {
    if among.has(word) { result >= @weight(word) }
  }

  claim result == 0 or any word in words { among.has(word) and result == @weight(word) }

  last = words.last() else return 0
  before = @heaviest_among(words[..words.size - 1], among)
  if among.has(last) { max(before, Int(@weight(last))) } else { before }
}

// README.md's sums over a report's items, each of which is given as its own words.
pub spec fn Rarity.shared(self, items: [Set<Text>], bag: Set<Text>) -> Int {
  items.sum(item => @shared_weight(item, bag))
}

pub spec fn Rarity.earned(self, items: [Set<Text>], bag: Set<Text>) -> Int {
  items.sum(item => @heaviest_shared(item, bag))
}

pub spec fn Rarity.missing(self, items: [Set<Text>], bag: Set<Text>) -> Int {
  items.sum(item => if item.has_any(bag) { 0 } else { @heaviest_shared(item, item) })
}

// No more of the counted bags hold this word than the other, and it isn't the only everyday one.
pub spec fn Rarity.is_as_unusual(self, word: Text, other: Text) -> Bool {
  bags_with(@shelf, word) <= bags_with(@shelf, other)
    and (@is_everyday_word(other) or not @is_everyday_word(word))
}

// ## What's proved of a word's weight

// Rule 6, of single words.
pub proof fn unusual_word_never_weighs_less(rarity: Rarity, unusual: Text, common: Text) {
  require rarity.is_as_unusual(unusual, common)
  claim rarity.weight(unusual) >= rarity.weight(common)
}

// On a shelf of under 100, an everyday word weighs less than any other.
pub proof fn everyday_word_is_lightest(rarity: Rarity, usual: Text, other: Text) {
  require rarity.shelf.size < 100,
    rarity.is_everyday_word(usual),
    not rarity.is_everyday_word(other)
  claim rarity.weight(usual) <= 2 and rarity.weight(usual) < rarity.weight(other)
}

// A word that only one bag holds weighs nearly the most, on a shelf of any size.
pub proof fn unique_word_is_heavy(rarity: Rarity, word: Text) {
  require bags_with(rarity.shelf, word) == 1, not rarity.is_everyday_word(word)
  claim rarity.weight(word) >= 27
}

// An everyday word that at least half of the bags hold weighs the least, on a shelf of any size.
pub proof fn common_everyday_word_is_light(rarity: Rarity, word: Text) {
  require bags_with(rarity.shelf, word) * 2 >= rarity.shelf.size, rarity.is_everyday_word(word)
  claim rarity.weight(word) <= 1
}
