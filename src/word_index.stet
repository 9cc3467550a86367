// Finds what many descriptions share with one, without going through each of them.
import ./contents { Rarity }

// The positions of the descriptions that have each word.
pub type WordIndex {
  size: Size = 0,
  positions: Map<Text, List<Size>> = Map(),
  pub readonly added: ProofOnly<List<Set<Text>>> = proof_only([]),  // The words at each position.
}
  claim @size == @added.size
  claim every word: Text, at: Size {
    times_listed(@positions, word, at)
      == if at < @added.size and @added[at].has(word) { 1 } else { 0 }
  }

spec fn times_listed(positions: Map<Text, List<Size>>, word: Text, at: Size) -> Int {
  if positions.get(word) is some(listed) { listed.count_of(at) } else { 0 }
}

pub fn WordIndex.new() -> WordIndex {
  claim result.added.size == 0

  WordIndex {}
}

pub fn WordIndex.add(edit self, words: Set<Text>) {
  claim identical(@added, old @added + [words])

  for word in words {
    invariant every other: Text, at: Size {
      times_listed(@positions, other, at)
        == times_listed(old @positions, other, at)
          + if at == @size and words.has(other) and not _rest.has(other) { 1 } else { 0 }
    }

    @positions.get_or_insert(word, []).push(@size)
  }

  @size += 1
  @added = proof_only(@added + [words])
}

// Returns, for each position, the weight of the words that it shares with `words`.
pub fn WordIndex.shared_weights(self, words: Set<Text>, rarity: Rarity) -> List<Size> {
  claim result.size == @added.size
  claim every at in 0..result.size { result[at] == rarity.shared_weight(words, @added[at]) }

  var shared = List<Size>.filled(@size, 0)
  for done in 0..words.size {
    invariant shared.size == @size
    invariant every at in 0..@size {
      shared[at] == rarity.weight_among(words.keys()[..done], @added[at].keys())
    }

    word = words.key_at(done)
    if @positions.get(word) is some(listed) {
      add_to_each(edit shared, listed, rarity.weight(word))
    }
  }

  shared
}

fn add_to_each(edit sums: List<Size>, listed: [Size], weight: contents.Weight) {
  claim sums.size == old sums.size
  claim every at in 0..sums.size {
    if listed.count_of(at) <= 1 {
      sums[at] == (old sums)[at] + if listed.count_of(at) == 1 { Int(weight) } else { 0 }
    }
  }

  for at in listed { sums[at] += weight }
}
