// Lemmas about the weight of shared words.
part of contents

// It doesn't matter from which side they're added up.
pub proof fn sharing_is_mutual(rarity: Rarity, a: Set<Text>, b: Set<Text>) {
  claim rarity.shared_weight(a, b) == rarity.shared_weight(b, a)

  among_is_mutual(rarity, a.keys(), b.keys())
}

proof fn among_is_mutual(rarity: Rarity, a: [Text], b: [Text]) {
  require a.all_distinct(x => x), b.all_distinct(x => x)
  claim rarity.weight_among(a, b) == rarity.weight_among(b, a)

  if a.last() is some(word) {
    among_is_mutual(rarity, a[..a.size - 1], b)
    among_one_more(rarity, b, a[..a.size - 1], word)
  }
}

proof fn among_one_more(rarity: Rarity, words: [Text], among: [Text], added: Text) {
  require words.all_distinct(x => x), not among.has(added)
  claim rarity.weight_among(words, among + [added])
    == rarity.weight_among(words, among)
      + if words.has(added) { Int(rarity.weight(added)) } else { 0 }

  if words.size > 0 {
    among_one_more(rarity, words[..words.size - 1], among, added)
  }
}
