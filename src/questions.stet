// What a supervisor can ask when two matches are close.
//
// The wording never names the detail, since anyone can say yes to "was there a saxophone?". The
// details are beside it, for the supervisor to compare with the answer.
import json { Json }
import ./glossary { Glossary }
import ./luggage { Bag, Report }
import ./tags
import ./weighing { Rarity }

pub table Topic | ask: Str {
  contents      | "What else was in the bag, and what does each thing look like?"
  tag           | "What is the number on your baggage receipt?"
  color         | "Exactly what shade is the bag?"
  shape         | "Exactly what kind of bag is it?"
  photo         | "Do you have a photo of the bag, or of anything in it?"
}

pub Topic is Json

// An answer with this detail points to this bag.
pub data Clue { bag_id: Int, detail: Text }
pub data Question { about: Topic, ask: Text, clues: List<Clue> }
pub Question is Json

fn question(about: Topic, take clues: List<Clue>) -> Question {
  Question { about, ask: about.ask, clues }
}

// An item that weighs less than this is too easy to guess, or to forget, to ask about first.
const telling_weight = 5

// Returns what to ask a passenger whose report fits two bags.
pub fn between_bags(
  report: Report,
  a: Bag,
  b: Bag,
  glossary: Glossary,
  rarity: Rarity,
) -> Question {
  claim if tags.receipt_would_tell(report.description.tag, a.description.tag, b.description.tag) {
    result.about != :photo
  }

  mentioned = glossary.words_of_all(report.description.contents)
  unnamed = items_in_only_one(a, b, mentioned, mentioned, telling_weight, glossary, rarity)
  if not unnamed.is_empty() { return question(:contents, unnamed) }

  digits = tag_clue(a, report, b) + tag_clue(b, report, a)
  if not digits.is_empty() { return question(:tag, digits) }

  partly_named = items_in_only_one(a, b, mentioned, Set(), telling_weight, glossary, rarity)
  if not partly_named.is_empty() { return question(:contents, partly_named) }

  (first, second) = (a.description, b.description)
  if first.color != second.color {
    return question(:color, [clue(a, first.color.name), clue(b, second.color.name)])
  }

  if first.shape != second.shape {
    return question(:shape, [clue(a, first.shape.name), clue(b, second.shape.name)])
  }

  others = items_in_only_one(a, b, Set(), Set(), 0, glossary, rarity)
  question(if others.is_empty() { :photo } else { :contents }, others)
}

// Returns what to ask both passengers, when two reports fit one bag. It's something about the bag
// that neither has said yet, which its owner should know and the other shouldn't.
pub fn between_reports(
  bag: Bag,
  a: Report,
  b: Report,
  glossary: Glossary,
  rarity: Rarity,
) -> Question {
  mentioned = glossary.words_of_all(a.description.contents)
    .union(glossary.words_of_all(b.description.contents))
  if rarest_item(bag, mentioned, mentioned, telling_weight, glossary, rarity) is some(item) {
    return question(:contents, [item])
  }

  tag = bag.description.tag
  if has_unconfirmed_digit(tag, a) or has_unconfirmed_digit(tag, b) {
    return question(:tag, [clue(bag, tag)])
  }

  if rarest_item(bag, mentioned, Set(), telling_weight, glossary, rarity) is some(item) {
    return question(:contents, [item])
  }

  question(:photo, [])
}

// Returns the bag's tag, if it has a digit that neither the report nor the other bag has.
fn tag_clue(bag: Bag, report: Report, other: Bag) -> List<Clue> {
  tag = bag.description.tag
  is_telling = tags.has_digit_of_its_own(tag, report.description.tag, other.description.tag)
  if is_telling { [clue(bag, tag)] } else { [] }
}

fn has_unconfirmed_digit(tag: tags.Tag, report: Report) -> Bool {
  readable = tags.shared_digits(tag, tag, 0, tags.size)
  tags.shared_digits(tag, report.description.tag, 0, tags.size) < readable
}

fn clue(bag: Bag, detail: Str) -> Clue { Clue { bag_id: bag.id, detail } }

// Returns each bag's rarest item that the other lacks, if it has one.
fn items_in_only_one(
  a: Bag,
  b: Bag,
  ignored: Set<Text>,
  named: Set<Text>,
  least: Int,
  glossary: Glossary,
  rarity: Rarity,
) -> List<Clue> {
  [(a, b), (b, a)].filter_map(((bag, other)) => {
    in_other = glossary.words_of_all(other.description.contents)
    rarest_item(bag, in_other.union(ignored), named, least, glossary, rarity)
  })
}

// Returns the item with the heaviest word that isn't `ignored`, if that weighs at least `least`.
// It passes over any item that the words in `named` partly name.
fn rarest_item(
  bag: Bag,
  ignored: Set<Text>,
  named: Set<Text>,
  least: Int,
  glossary: Glossary,
  rarity: Rarity,
) -> Clue? {
  var best: Clue? = none, best_weight = least - 1
  for item in bag.description.contents {
    for word in glossary.clue_words(item) {
      weight = rarity.weight(word)
      if weight <= best_weight or ignored.has(word) { continue }
      if is_partly_named(item, named, glossary, rarity) { break }
      best = clue(bag, item)
      best_weight = weight
    }
  }

  best
}

// Someone who has said "saxophone" could guess "alto saxophone", but "blue" is no help with "blue
// kettle".
fn is_partly_named(item: Str, named: Set<Text>, glossary: Glossary, rarity: Rarity) -> Bool {
  glossary.words_of(item).any(word => named.has(word) and rarity.weight(word) >= telling_weight)
}
