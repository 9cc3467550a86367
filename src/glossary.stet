// What supervisors have said about words: which mean the same, which are everyday, and which say
// nothing.
part glossary_proof

import json { Json }
import sql { Row }
import ./contents { Item, Items }
import ./weighing

pub type Kind = same | everyday | ignored
pub Kind is Json
pub Kind is Row

const longest_term = 4

pub type Term = Text
  where it.char_count() <= 80, "must be at most 80 characters",
    1 <= contents.words_of(it).size <= longest_term,
    "must have 1 to 4 words, apart from counts and filler"

pub type Terms = List<Term> where 1 <= it.size <= 20, "must have 1 to 20 terms"

// Its terms are as they were typed.
pub data Entry { id: Int, kind: Kind, terms: List<Text> }
pub Entry is Json
pub Entry is Row

// An entry, with each of its terms read into words.
pub data Reading { kind: Kind, word: Text, terms: List<List<Text>> }

// No item can spell an entry's own word, since a # ends a word.
fn Entry.reading(self) -> Reading {
  claim result.is_of(self)

  Reading { kind: @kind, word: "#{@id}", terms: @terms.map(term => contents.words_of(term)) }
}

fn Reading.word_to_use(self) -> Text? {
  if @kind == :ignored { none } else { @word }
}

fn Reading.is_everyday(self) -> Bool {
  claim result == @counts_as_everyday()

  @kind == :everyday or @terms.any(term => term.all(word => weighing.is_built_in_everyday(word)))
}

pub type Glossary {
  terms: Map<List<Text>, Text?> = Map(),  // Each term's words, and its entry's word unless ignored.
  pub readonly everyday: Set<Text> = Set(),  // The entries' words that are everyday.
  pub readonly entries: ProofOnly<List<Reading>> = proof_only([]),
}
  claim every entry in @entries {
    every term in entry.terms { @terms.has(term) }
  }
  claim every term, word in @terms {
    any entry in @entries {
      entry.terms.has(term) and word == if entry.kind == :ignored { none } else { some(entry.word) }
    }
  }
  claim every word: Text {
    @everyday.has(word)
      == any entry in @entries { entry.word == word and entry.counts_as_everyday() }
  }

pub fn Glossary.new(entries: [Entry] = []) -> Glossary {
  claim result.is_of(entries)

  var glossary = Glossary {}
  for entry in entries { glossary.add(entry.reading()) }
  glossary
}

fn Glossary.add(edit self, entry: Reading) {
  claim @entries == old @entries + [entry]

  for term in entry.terms { @terms[term] = entry.word_to_use() }
  if entry.is_everyday() { @everyday.add(entry.word) }
  @entries = proof_only(@entries + [entry])
}

// Returns the words that an item is compared by.
pub fn Glossary.words_of(self, item: Str) -> List<Text> {
  words = contents.words_of(item)
  if @terms.is_empty() { words } else { @apply(words) }
}

pub fn Glossary.words_of_all(self, items: [Item]) -> Set<Text> {
  claim every word: Text {
    result.has(word) == any item in items { @words_of(item).has(word) }
  }

  Set.of(items.flat_map(item => @words_of(item)))
}

// Returns each item's own words. A word belongs to the first item that has it.
pub fn Glossary.words_by_item(self, items: [Item]) -> List<Set<Text>> {
  claim contents.have_no_word_twice(result)
  claim every word: Text {
    (any own in result { own.has(word) }) == any item in items { @words_of(item).has(word) }
  }

  contents.first_mentions(items.map(item => @words_of(item)))
}

// Returns an item's words, apart from those that are there only as part of a longer term.
pub fn Glossary.clue_words(self, item: Str) -> List<Text> {
  words = contents.words_of(item)
  var left = List<Text>()
  for at in 0..words.size {
    if not @is_in_longer_term(words, at) and @word_for(words, at) is some(word) { left.push(word) }
    @add_longer_terms(words, at, edit left)
  }

  left
}

// Returns the words that an item needs, to be found by this search. Nothing that's inside a longer
// term is required. Unlike a clue, that goes for another longer term too, or one of an entry's
// terms might not find the others.
pub fn Glossary.required_words(self, search: Str) -> List<Text> {
  claim every word in result { @words_of(search).has(word) }
  claim if @entries.size == 0 { result == contents.words_of(search) }

  words = contents.words_of(search)
  var required = List<Text>(), covered = 0
  for at in 0..words.size {
    invariant every word in required {
      any done in 0..at { @gives(words, done, word) }
    }

    invariant if @terms.is_empty() { required == words[..at] and covered == at }

    end = @end_of_longest_term(words, at)
    if end <= covered { continue }
    covered = end
    if (@terms.get(words[at..end]) else some(words[at])) is some(word) { required.push(word) }
  }

  required
}

// Returns where the longest term that starts at this position ends, or else where the word does.
fn Glossary.end_of_longest_term(self, words: [Text], at: Size) -> Size {
  proved require at < words.size
  claim at < result <= min(at + 4, words.size)
  claim result == at + 1 or @terms.has(words[at..result])

  for last in reverse at + 1..min(at + longest_term, words.size) {
    if @terms.has(words[at..last + 1]) { return last + 1 }
  }

  at + 1
}

// Each term is sought in the words as they were read, so no entry can hide another's term.
fn Glossary.apply(self, words: [Text]) -> List<Text> {
  claim every word: Text {
    result.has(word) == any at in 0..words.size { @gives(words, at, word) }
  }

  // With no entries, every answer is as it would be without a glossary.
  claim if @entries.size == 0 { result == words }

  var left = List<Text>()
  for at in 0..words.size {
    invariant every word: Text {
      left.has(word) == any done in 0..at { @gives(words, done, word) }
    }

    if @word_for(words, at) is some(word) { left.push(word) }
    @add_longer_terms(words, at, edit left)
  }

  left
}

// Returns the word at this position, or the one that replaces it, or none if it's ignored.
fn Glossary.word_for(self, words: [Text], at: Size) -> Text? {
  @terms.get(words[at..at + 1]) else some(words[at])
}

// Adds the entry's word for each term of several words that starts at this position.
fn Glossary.add_longer_terms(self, words: [Text], at: Size, edit found: List<Text>) {
  proved require at < words.size
  claim if @entries.size == 0 { found == old found }
  claim every word: Text {
    found.has(word) == ((old found).has(word) or @adds(words, at, min(at + 4, words.size), word))
  }

  for last in at + 1..min(at + longest_term, words.size) {
    invariant every word: Text {
      found.has(word) == ((old found).has(word) or @adds(words, at, last, word))
    }

    if @terms.get(words[at..last + 1]) is some(some(word)) { found.push(word) }
  }
}

// Returns whether the word at this position is a term, or part of one.
pub fn Glossary.is_in_term(self, words: [Text], at: Size) -> Bool {
  @terms.has(words[at..at + 1]) or @is_in_longer_term(words, at)
}

fn Glossary.is_in_longer_term(self, words: [Text], at: Size) -> Bool {
  for start in max(at + 1 - longest_term, 0)..=at {
    for end in max(start + 2, at + 1)..=min(start + longest_term, words.size) {
      if @terms.has(words[start..end]) { return true }
    }
  }

  false
}
