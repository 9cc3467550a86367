// What a glossary does to an item, in terms of the entries that it was made from.
part of glossary

pub spec fn Reading.is_of(self, entry: Entry) -> Bool {
  @kind == entry.kind
    and @terms.size == entry.terms.size
    and every at, term in entry.terms { @terms[at] == contents.words_of(term) }
}

pub spec fn Glossary.is_of(self, entries: [Entry]) -> Bool {
  @entries.size == entries.size and every at, entry in entries { @entries[at].is_of(entry) }
}

pub spec fn Reading.counts_as_everyday(self) -> Bool {
  @kind == :everyday or any term in @terms {
    every word in term { weighing.is_built_in_everyday(word) }
  }
}

// The database sees to this.
pub spec fn have_no_term_twice(entries: [Reading]) -> Bool {
  every a in entries {
    every b in entries {
      a == b or every term in a.terms { not b.terms.has(term) }
    }
  }
}

// One to four of these words, together and in order, are one of the entry's terms.
pub spec fn Reading.is_found_in(self, words: [Text]) -> Bool {
  any start in 0..words.size {
    any end in start + 1..=min(start + 4, words.size) { @terms.has(words[start..end]) }
  }
}

// README.md's rule: a word stays unless it's a term by itself, and each entry that's found adds its
// own word, unless it's ignored.
pub spec fn leaves(entries: [Reading], words: [Text], word: Text) -> Bool {
  (words.has(word) and not any entry in entries { entry.terms.has([word]) })
    or any entry in entries {
      entry.kind != :ignored and entry.word == word and entry.is_found_in(words)
    }
}

// A term of several words that starts at `at`, and ends by `limit`, adds this word.
spec fn Glossary.adds(self, words: [Text], at: Int, limit: Int, word: Text) -> Bool {
  any end in at + 2..=limit {
    0 <= at and end <= words.size and @terms.get(words[at..end]) == some(some(word))
  }
}

// The word at this position is this one, or is replaced by it.
spec fn Glossary.keeps(self, words: [Text], at: Int, word: Text) -> Bool {
  0 <= at < words.size
    and if @terms.get(words[at..at + 1]) is some(used) { used == word } else { words[at] == word }
}

spec fn Glossary.gives(self, words: [Text], at: Int, word: Text) -> Bool {
  @keeps(words, at, word) or @adds(words, at, min(at + 4, words.size), word)
}

proof fn given_word_is_left(glossary: Glossary, words: [Text], at: Int, word: Text) {
  require 0 <= at < words.size, glossary.gives(words, at, word)
  claim leaves(glossary.entries, words, word)
}

proof fn left_word_is_given(glossary: Glossary, words: [Text], word: Text) {
  require have_no_term_twice(glossary.entries), leaves(glossary.entries, words, word)
  claim any at in 0..words.size { glossary.gives(words, at, word) }
}

pub proof fn words_follow_entries(glossary: Glossary, item: Text, word: Text) {
  require have_no_term_twice(glossary.entries)
  claim glossary.words_of(item).has(word) == leaves(glossary.entries, contents.words_of(item), word)

  spec words = contents.words_of(item)
  if leaves(glossary.entries, words, word) { left_word_is_given(glossary, words, word) }
  prove every at in 0..words.size {
    if glossary.gives(words, at, word) { leaves(glossary.entries, words, word) }
  } by {
    if glossary.gives(words, at, word) { given_word_is_left(glossary, words, at, word) }
  }
}

// The entry can be added: it isn't ignored, and none of its terms is another entry's term or word.
pub spec fn Reading.can_join(self, entries: [Reading]) -> Bool {
  @kind != :ignored
    and have_no_term_twice(entries + [self])
    and every entry in entries { not @terms.has([entry.word]) }
}

// What becomes of a word when this entry is added.
pub spec fn Reading.renames(self, word: Text) -> Text {
  if @terms.has([word]) { @word } else { word }
}

// Rule 14, of one item's words.
proof fn added_entry_leaves_word(entries: [Reading], added: Reading, words: [Text], word: Text) {
  require added.can_join(entries), leaves(entries, words, word)
  claim leaves(entries + [added], words, added.renames(word))
}

// Reading these items doesn't run out of memory.
pub spec fn Glossary.can_read(self, items: Items) -> Bool {
  @words_of_all(items) returns _
    and @words_by_item(items) returns _
    and every item in items { @words_of(item) returns _ }
}

// Rule 14, of a description.
pub proof fn added_entry_loses_no_word(
  before: Glossary,
  after: Glossary,
  added: Reading,
  items: Items,
  word: Text,
) {
  require after.entries == before.entries + [added], added.can_join(before.entries)
  require before.can_read(items), after.can_read(items)
  require any item in items { before.words_of(item).has(word) }
  claim any item in items { after.words_of(item).has(added.renames(word)) }

  prove every item in items {
    if before.words_of(item).has(word) { after.words_of(item).has(added.renames(word)) }
  } by {
    if before.words_of(item).has(word) {
      // From the first glossary's words to README.md's rule, and back to the second's.
      words_follow_entries(before, item, word)
      added_entry_leaves_word(before.entries, added, contents.words_of(item), word)
      words_follow_entries(after, item, added.renames(word))
    }
  }
}

// Rule 10: no entry makes a shade, or any built-in everyday word, into an unusual one.
pub proof fn everyday_stays_everyday(glossary: Glossary, usual: Text, word: Text) {
  require weighing.is_built_in_everyday(usual), leaves(glossary.entries, [usual], word)
  claim word == usual or glossary.everyday.has(word)
}

// Rule 9: items that read the same, as those do that differ only in counts, leave the same words.
pub proof fn same_items_same_words(glossary: Glossary, a: Items, b: Items) {
  require a.size == b.size
  require every at in 0..a.size { contents.words_of(a[at]) == contents.words_of(b[at]) }
  claim identical(glossary.words_of_all(a), glossary.words_of_all(b))
  claim identical(glossary.words_by_item(a), glossary.words_by_item(b))
}
