// What a supervisor can ask when two matches are close.
//
// The wording never names the detail, since anyone can say yes to "was there a saxophone?". The
// details are beside it, for the supervisor to compare with the answer.
import json { Json }
import ./contents { Rarity }
import ./glossary { Glossary }
import ./luggage { Bag, Report }
import ./tags

pub table Topic | ask: Str {
  contents      | "What else was in the bag, and what does each thing look like?"
  tag           | "What is the number on your baggage receipt?"
  color         | "Exactly what shade is the bag?"
  shape         | "Exactly what kind of bag is it?"
  photo         | "Do you have a photo of the bag, or of anything in it?"
}

pub Topic is Json

// An answer with this detail points to this bag.
pub data Clue { bag_id: Int, detail: Text }
pub data Question { about: Topic, ask: Text, clues: List<Clue> }
pub Question is Json

fn question(about: Topic, take clues: List<Clue>) -> Question {
  Question { about, ask: about.ask, clues }
}

// An item that weighs less than this is too easy to guess, or to forget, to ask about first.
const telling_weight = 5

// Returns what to ask a passenger whose report fits two bags.
pub fn between_bags(
  report: Report,
  a: Bag,
  b: Bag,
  glossary: Glossary,
  rarity: Rarity,
) -> Question {
  mentioned = glossary.words_of_all(report.description.contents)
  unmentioned = items_in_only_one(a, b, mentioned, telling_weight, glossary, rarity)
  if not unmentioned.is_empty() { return question(:contents, unmentioned) }

  (first, second) = (a.description, b.description)
  if not tags.agree(first.tag, second.tag) {
    return question(:tag, [clue(a, first.tag), clue(b, second.tag)])
  }

  if first.color != second.color {
    return question(:color, [clue(a, first.color.name), clue(b, second.color.name)])
  }

  if first.shape != second.shape {
    return question(:shape, [clue(a, first.shape.name), clue(b, second.shape.name)])
  }

  others = items_in_only_one(a, b, Set(), 0, glossary, rarity)
  question(if others.is_empty() { :photo } else { :contents }, others)
}

// Returns what to ask both passengers, when two reports fit one bag. It's something about the bag
// that neither has said yet, which its owner should know and the other shouldn't.
pub fn between_reports(
  bag: Bag,
  a: Report,
  b: Report,
  glossary: Glossary,
  rarity: Rarity,
) -> Question {
  mentioned = glossary.words_of_all(a.description.contents)
    .union(glossary.words_of_all(b.description.contents))
  if rarest_item(bag, mentioned, telling_weight, glossary, rarity) is some(item) {
    return question(:contents, [item])
  }

  tag = bag.description.tag
  if has_unconfirmed_digit(tag, a) or has_unconfirmed_digit(tag, b) {
    return question(:tag, [clue(bag, tag)])
  }

  question(:photo, [])
}

fn has_unconfirmed_digit(tag: tags.Tag, report: Report) -> Bool {
  readable = tags.shared_digits(tag, tag, 0, tags.size)
  tags.shared_digits(tag, report.description.tag, 0, tags.size) < readable
}

fn clue(bag: Bag, detail: Str) -> Clue { Clue { bag_id: bag.id, detail } }

// Returns each bag's rarest item that the other lacks, if it has one.
fn items_in_only_one(
  a: Bag,
  b: Bag,
  ignored: Set<Text>,
  least: Int,
  glossary: Glossary,
  rarity: Rarity,
) -> List<Clue> {
  [(a, b), (b, a)].filter_map(((bag, other)) => {
    in_other = glossary.words_of_all(other.description.contents)
    rarest_item(bag, in_other.union(ignored), least, glossary, rarity)
  })
}

// Returns the item with the heaviest word that isn't `ignored`, if that weighs at least `least`.
fn rarest_item(
  bag: Bag,
  ignored: Set<Text>,
  least: Int,
  glossary: Glossary,
  rarity: Rarity,
) -> Clue? {
  var best: Clue? = none, best_weight = least - 1
  for item in bag.description.contents {
    for word in glossary.clue_words(item) {
      weight = rarity.weight(word)
      if weight > best_weight and not ignored.has(word) {
        best = clue(bag, item)
        best_weight = weight
      }
    }
  }

  best
}
