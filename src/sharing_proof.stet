// Lemmas about the weight of shared words.
part of weighing

// It doesn't matter from which side they're added up.
pub proof fn sharing_is_mutual(rarity: Rarity, a: Set<Text>, b: Set<Text>) {
  claim rarity.shared_weight(a, b) == rarity.shared_weight(b, a)
  claim rarity.heaviest_shared(a, b) == rarity.heaviest_shared(b, a)

  among_is_mutual(rarity, a.keys(), b.keys())
}

proof fn among_is_mutual(rarity: Rarity, a: [Text], b: [Text]) {
  require a.all_distinct(x => x), b.all_distinct(x => x)
  claim rarity.weight_among(a, b) == rarity.weight_among(b, a)

  if a.last() is some(word) { among_is_mutual(rarity, a[..a.size - 1], b) }
}

// A shared word earns at least its own weight.
pub proof fn one_word_earns(rarity: Rarity, items: [Set<Text>], bag: Set<Text>, word: Text) {
  require bag.has(word), any item in items { item.has(word) }
  claim rarity.shared(items, bag) >= rarity.earned(items, bag) >= rarity.weight(word)

  earned_is_shared(rarity, items, bag)
}

// And nothing else earns.
pub proof fn only_shared_words_earn(rarity: Rarity, items: [Set<Text>], bag: Set<Text>) {
  require rarity.earned(items, bag) > 0
  claim any item in items {
    any word in item { bag.has(word) }
  }

  if items.last() is some(item) and rarity.earned(items[..items.size - 1], bag) > 0 {
    only_shared_words_earn(rarity, items[..items.size - 1], bag)
  }
}

pub proof fn earned_is_shared(rarity: Rarity, items: [Set<Text>], bag: Set<Text>) {
  claim 0 <= rarity.earned(items, bag) <= rarity.shared(items, bag)
  claim rarity.missing(items, bag) >= 0

  if items.last() is some(item) { earned_is_shared(rarity, items[..items.size - 1], bag) }
}

// An item that shares `word` with one bag earns at least what another does from a second bag, if
// none of the words that those two share is rarer.
pub proof fn unusual_item_never_weighs_less(
  rarity: Rarity,
  word: Text,
  unusual: Set<Text>,
  own: Set<Text>,
  common: Set<Text>,
  other: Set<Text>,
) {
  require unusual.has(word), own.has(word)
  require every each in common {
    if other.has(each) { rarity.is_as_unusual(word, each) }
  }

  claim rarity.heaviest_shared(unusual, own) >= rarity.heaviest_shared(common, other)

  prove every each in common {
    if other.has(each) { rarity.weight(word) >= rarity.weight(each) }
  } by {
    if other.has(each) { unusual_word_never_weighs_less(rarity, word, each) }
  }
}

// A bag that has only one of a report's words shares no more than its weight.
pub proof fn only_word_is_all(rarity: Rarity, items: [Set<Text>], bag: Set<Text>, only: Text) {
  require contents.have_no_word_twice(items)
  require every item in items {
    every word in item {
      if bag.has(word) { word == only }
    }
  }

  claim rarity.shared(items, bag)
    <= if any item in items { item.has(only) } { Int(rarity.weight(only)) } else { 0 }

  if items.last() is some(item) {
    only_word_is_all(rarity, items[..items.size - 1], bag, only)
    only_word_among(rarity, item.keys(), bag.keys(), only)
  }
}

proof fn only_word_among(rarity: Rarity, words: [Text], among: [Text], only: Text) {
  require words.all_distinct(word => word)
  require every word in words {
    if among.has(word) { word == only }
  }

  claim rarity.weight_among(words, among)
    <= if words.has(only) { Int(rarity.weight(only)) } else { 0 }

  if words.size > 0 {
    only_word_among(rarity, words[..words.size - 1], among, only)
  }
}

// If `own` has every word that `other` does but for those of the item at `lost`, and also has a
// word of the item at `gained`, then it's ahead by at least the difference between those two items.
pub proof fn swap_items(
  rarity: Rarity,
  items: [Set<Text>],
  own: Set<Text>,
  other: Set<Text>,
  gained: Size,
  lost: Size,
) {
  require gained != lost
  require if gained < items.size {
    items[gained].has_any(own) and not items[gained].has_any(other)
  }

  require every at, item in items {
    at == lost or every word in item {
      if other.has(word) { own.has(word) }
    }
  }

  claim rarity.earned(items, own) - rarity.earned(items, other)
    >= (if gained < items.size { rarity.heaviest_shared(items[gained], own) } else { 0 })
      - if lost < items.size { rarity.heaviest_shared(items[lost], other) } else { 0 }
  claim rarity.missing(items, other) - rarity.missing(items, own)
    >= (if gained < items.size { rarity.heaviest_shared(items[gained], items[gained]) } else { 0 })
      - if lost < items.size { rarity.heaviest_shared(items[lost], items[lost]) } else { 0 }

  if items.size > 0 {
    swap_items(rarity, items[..items.size - 1], own, other, gained, lost)
  }
}

pub proof fn same_shelf_same_weights(a: Rarity, b: Rarity, items: [Set<Text>], bag: Set<Text>) {
  require identical(a.shelf, b.shelf), identical(a.also_everyday, b.also_everyday)
  claim a.shared(items, bag) == b.shared(items, bag)
  claim a.earned(items, bag) == b.earned(items, bag)
  claim a.missing(items, bag) == b.missing(items, bag)

  if items.last() is some(item) {
    same_shelf_same_weights(a, b, items[..items.size - 1], bag)
    same_weights_among(a, b, item.keys(), bag.keys())
    same_weights_among(a, b, item.keys(), item.keys())
  }
}

proof fn same_weights_among(a: Rarity, b: Rarity, words: [Text], among: [Text]) {
  require identical(a.shelf, b.shelf), identical(a.also_everyday, b.also_everyday)
  claim a.weight_among(words, among) == b.weight_among(words, among)
  claim a.heaviest_among(words, among) == b.heaviest_among(words, among)
}
