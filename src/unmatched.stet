// The words that passengers use and handlers don't, which a supervisor may want in the glossary.
import json { Json }
import ./contents { Items }
import ./glossary { Glossary }

const most_shown = 50

// `item` is the first item with the word in the oldest of its reports, and `word` is from there.
pub data UnmatchedWord { word: Text, item: Text, reports: Size }
pub data UnmatchedWords { items: List<UnmatchedWord> }
pub UnmatchedWords is Json

// Where a word was first written, by its position among that item's words.
data Tally { item: Str, at: Size, reports: Size = 0 }

// Returns the words that the most reports have and no bag has. Reports are given oldest first.
pub fn most_reported(bags: [Items], reports: [Items], glossary: Glossary) -> UnmatchedWords {
  var held = Set<Text>()
  for items in bags { held.add_all(glossary.words_of_all(items)) }

  var tallies = Map<Text, Tally>()
  for items in reports {
    var counted = Set<Text>()
    for item in items {
      words = contents.words_of(item)
      for at, word in words {
        if held.has(word) or counted.has(word) or glossary.is_in_term(words, at) { continue }
        counted.add(word)
        tallies.get_or_insert(word, Tally { item, at }).reports += 1
      }
    }
  }

  // The map is in the order that the words were written, and the sort keeps that for ties.
  var ranked = tallies.values()
  ranked.sort_by_int(tally => -tally.reports)
  UnmatchedWords {
    items: ranked.first_items(most_shown).map(tally => {
      word = contents.spellings_of(tally.item)[tally.at]
      UnmatchedWord { word, item: tally.item, reports: tally.reports }
    }),
  }
}
