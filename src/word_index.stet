// Lists which of many sets of words have each word.

// A set's position is how many were added before it.
pub type WordIndex {
  pub readonly size: Size = 0,
  pub readonly positions: Map<Text, List<Size>> = Map(),
  pub readonly added: ProofOnly<List<Set<Text>>> = proof_only([]),  // The words at each position.
}
  claim @size == @added.size
  claim every word: Text, at: Size {
    times_listed(@positions, word, at)
      == if at < @added.size and @added[at].has(word) { 1 } else { 0 }
  }

spec fn times_listed(positions: Map<Text, List<Size>>, word: Text, at: Size) -> Int {
  if positions.get(word) is some(listed) { listed.count_of(at) } else { 0 }
}

pub fn WordIndex.new() -> WordIndex {
  claim result.added.size == 0

  WordIndex {}
}

pub fn WordIndex.add(edit self, words: Set<Text>) {
  claim identical(@added, old @added + [words])

  for word in words {
    invariant every other: Text, at: Size {
      times_listed(@positions, other, at)
        == times_listed(old @positions, other, at)
          + if at == @size and words.has(other) and not _rest.has(other) { 1 } else { 0 }
    }

    @positions.get_or_insert(word, []).push(@size)
  }

  @size += 1
  @added = proof_only(@added + [words])
}
