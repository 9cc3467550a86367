// What supervisors have said about words: which mean the same, which are everyday, and which say
// nothing.
import json { Json }
import sql { Row }
import ./contents { Item, Items }

pub type Kind = same | everyday | ignored
pub Kind is Json
pub Kind is Row

const longest_term = 4

pub type Term = Text
  where it.char_count() <= 80, "must be at most 80 characters",
    1 <= contents.words_of(it).size <= longest_term,
    "must have 1 to 4 words, apart from counts and filler"

pub type Terms = List<Term> where 1 <= it.size <= 20, "must have 1 to 20 terms"

// Its terms are as they were typed.
pub data Entry { id: Int, kind: Kind, terms: List<Text> }
pub Entry is Json
pub Entry is Row

// The entry's own word, or none if it's ignored. No item can spell it, since a # ends a word.
fn Entry.word(self) -> Text? {
  if @kind == :ignored { none } else { "#{@id}" }
}

fn Entry.is_everyday(self) -> Bool {
  @kind == :everyday
    or @terms.any(term => contents.words_of(term).all(word => contents.is_built_in_everyday(word)))
}

pub type Glossary {
  terms: Map<List<Text>, Text?> = Map(),     // The words of each term, and the word of its entry.
  pub readonly everyday: Set<Text> = Set(),  // The entries' words that are everyday.
}

pub fn Glossary.new(entries: [Entry] = []) -> Glossary {
  var glossary = Glossary {}
  for entry in entries { glossary.add(entry) }
  glossary
}

fn Glossary.add(edit self, entry: Entry) {
  for term in entry.terms { @terms[contents.words_of(term)] = entry.word() }
  if entry.word() is some(word) and entry.is_everyday() { @everyday.add(word) }
}

// Returns the words that an item is compared by.
pub fn Glossary.words_of(self, item: Str) -> List<Text> { @apply(contents.words_of(item)) }

pub fn Glossary.words_of_all(self, items: [Item]) -> Set<Text> {
  Set.of(items.flat_map(item => @words_of(item)))
}

// Returns each item's own words. A word belongs to the first item that has it.
pub fn Glossary.words_by_item(self, items: [Item]) -> List<Set<Text>> {
  claim contents.have_no_word_twice(result)

  contents.first_mentions(items.map(item => @words_of(item)))
}

// Returns an item's words, apart from those that are there only as part of a longer term.
pub fn Glossary.clue_words(self, item: Str) -> List<Text> {
  words = contents.words_of(item)
  var left = List<Text>()
  for at in 0..words.size {
    if not @is_in_longer_term(words, at) and @word_for(words, at) is some(word) { left.push(word) }
    @add_longer_terms(words, at, edit left)
  }

  left
}

// Each term is sought in the words as they were read, so no entry can hide another's term.
fn Glossary.apply(self, words: [Text]) -> List<Text> {
  var left = List<Text>()
  for at in 0..words.size {
    if @word_for(words, at) is some(word) { left.push(word) }
    @add_longer_terms(words, at, edit left)
  }

  left
}

// Returns the word at this position, or the one that replaces it, or none if it's ignored.
fn Glossary.word_for(self, words: [Text], at: Size) -> Text? {
  @terms.get(words[at..at + 1]) else some(words[at])
}

// Adds the entry's word for each term of several words that starts at this position.
fn Glossary.add_longer_terms(self, words: [Text], at: Size, edit found: List<Text>) {
  for end in at + 2..=min(at + longest_term, words.size) {
    if @terms.get(words[at..end]) is some(some(word)) { found.push(word) }
  }
}

// Returns whether the word at this position is a term, or part of one.
pub fn Glossary.is_in_term(self, words: [Text], at: Size) -> Bool {
  @terms.has(words[at..at + 1]) or @is_in_longer_term(words, at)
}

fn Glossary.is_in_longer_term(self, words: [Text], at: Size) -> Bool {
  for start in max(at + 1 - longest_term, 0)..=at {
    for end in max(start + 2, at + 1)..=min(start + longest_term, words.size) {
      if @terms.has(words[start..end]) { return true }
    }
  }

  false
}

// Rule 9: items that read the same, as those do that differ only in counts, leave the same words.
pub proof fn same_items_same_words(glossary: Glossary, a: Items, b: Items) {
  require a.size == b.size
  require every at in 0..a.size { contents.words_of(a[at]) == contents.words_of(b[at]) }
  claim identical(glossary.words_of_all(a), glossary.words_of_all(b))
  claim identical(glossary.words_by_item(a), glossary.words_by_item(b))
}
