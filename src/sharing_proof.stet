// Lemmas about the weight of shared words.
part of contents

// It doesn't matter from which side they're added up.
pub proof fn sharing_is_mutual(rarity: Rarity, a: Set<Text>, b: Set<Text>) {
  claim rarity.shared_weight(a, b) == rarity.shared_weight(b, a)

  among_is_mutual(rarity, a.keys(), b.keys())
}

proof fn among_is_mutual(rarity: Rarity, a: [Text], b: [Text]) {
  require a.all_distinct(x => x), b.all_distinct(x => x)
  claim rarity.weight_among(a, b) == rarity.weight_among(b, a)

  if a.last() is some(word) {
    among_is_mutual(rarity, a[..a.size - 1], b)
    among_one_more(rarity, b, a[..a.size - 1], word)
  }
}

proof fn among_one_more(rarity: Rarity, words: [Text], among: [Text], added: Text) {
  require words.all_distinct(x => x), not among.has(added)
  claim rarity.weight_among(words, among + [added])
    == rarity.weight_among(words, among)
      + if words.has(added) { Int(rarity.weight(added)) } else { 0 }

  if words.size > 0 {
    among_one_more(rarity, words[..words.size - 1], among, added)
  }
}

// If `own` shares every word that `other` does but `lost`, and also shares `gained`, it's ahead by
// at least the difference between those two.
pub proof fn swap_shared(
  rarity: Rarity,
  words: Set<Text>,
  own: Set<Text>,
  other: Set<Text>,
  gained: Text,
  lost: Text,
) {
  require words.has(gained), own.has(gained), not other.has(gained)
  require every word in words {
    if other.has(word) { word == lost or own.has(word) }
  }

  claim rarity.shared_weight(words, own) - rarity.shared_weight(words, other)
    >= Int(rarity.weight(gained)) - rarity.weight(lost)

  swap_among(rarity, words.keys(), own.keys(), other.keys(), gained, lost)
}

proof fn swap_among(
  rarity: Rarity,
  words: [Text],
  own: [Text],
  other: [Text],
  gained: Text,
  lost: Text,
) {
  require words.all_distinct(word => word), own.has(gained), not other.has(gained)
  require every word in words {
    if other.has(word) { word == lost or own.has(word) }
  }

  claim rarity.weight_among(words, own) - rarity.weight_among(words, other)
    >= (if words.has(gained) { Int(rarity.weight(gained)) } else { 0 })
      - if words.has(lost) { Int(rarity.weight(lost)) } else { 0 }

  if words.size > 0 {
    swap_among(rarity, words[..words.size - 1], own, other, gained, lost)
  }
}
