// What a supervisor can ask when two matches are close.
//
// The wording never names the detail, since anyone can say yes to "was there a saxophone?". The
// details are beside it, for the supervisor to compare with the answer.
import json { Json }
import ./glossary { Glossary }
import ./luggage { Bag, Description, Report }
import ./tags { Tag }
import ./weighing { Rarity }

pub table Topic | ask: Str {
  contents      | "What else was in the bag, and what does each thing look like?"
  tag           | "What is the number on your baggage receipt?"
  color         | "Exactly what shade is the bag?"
  shape         | "Exactly what kind of bag is it?"
  photo         | "Do you have a photo of the bag, or of anything in it?"
}

pub Topic is Json

// An answer with this detail points to this bag.
pub data Clue { bag_id: Int, detail: Text }
pub data Question { about: Topic, ask: Text, clues: List<Clue> }
pub Question is Json

fn question(about: Topic, take clues: List<Clue>) -> Question {
  Question { about, ask: about.ask, clues }
}

// What says which words an item has, and how much each weighs on this shelf.
pub data Vocabulary { glossary: read Glossary, rarity: read Rarity }

// Returns what to ask a passenger whose report fits two bags.
pub fn between_bags(report: Report, a: Bag, b: Bag, vocabulary: Vocabulary) -> Question {
  claim if tags.receipt_would_tell(report.description.tag, a.description.tag, b.description.tag) {
    result.about != :photo
  }

  interview = Interview { said: vocabulary.words_in(report.description), vocabulary }
  unnamed = interview.items_in_only_one(a, b, :unnamed)
  if not unnamed.is_empty() { return question(:contents, unnamed) }

  (told, first, second) = (report.description, a.description, b.description)
  digits = tag_clue(a, [told.tag, second.tag]) + tag_clue(b, [told.tag, first.tag])
  if not digits.is_empty() { return question(:tag, digits) }

  partly_named = interview.items_in_only_one(a, b, :partly_named)
  if not partly_named.is_empty() { return question(:contents, partly_named) }

  if first.color != second.color {
    return question(:color, [clue(a, first.color.name), clue(b, second.color.name)])
  }

  if first.shape != second.shape {
    return question(:shape, [clue(a, first.shape.name), clue(b, second.shape.name)])
  }

  others = interview.items_in_only_one(a, b, :any_item)
  question(if others.is_empty() { :photo } else { :contents }, others)
}

// Returns what to ask both passengers, when two reports fit one bag. It's something about the bag
// that neither has said yet, which its owner should know and the other shouldn't.
pub fn between_reports(bag: Bag, a: Report, b: Report, vocabulary: Vocabulary) -> Question {
  said = vocabulary.words_in(a.description).union(vocabulary.words_in(b.description))
  interview = Interview { said, vocabulary }
  if interview.rarest_item(bag, :unnamed) is some(item) { return question(:contents, [item]) }

  tag = bag.description.tag
  if tags.has_digit_of_its_own(tag, [a.description.tag])
      or tags.has_digit_of_its_own(tag, [b.description.tag]) {
    return question(:tag, [clue(bag, tag)])
  }

  if interview.rarest_item(bag, :partly_named) is some(item) { return question(:contents, [item]) }
  question(:photo, [])
}

fn clue(bag: Bag, detail: Str) -> Clue { Clue { bag_id: bag.id, detail } }

// Returns the bag's tag, if it has a digit that none of the others has.
fn tag_clue(bag: Bag, others: [Tag]) -> List<Clue> {
  tag = bag.description.tag
  if tags.has_digit_of_its_own(tag, others) { [clue(bag, tag)] } else { [] }
}

// ## Choosing an item

// A word that weighs less than this is too easy to guess, or to forget, to ask about first.
const telling_weight = 5

// The steps that ask about an item, in the order that they're tried.
type Step =
  | unnamed       // It has a telling word that nobody has said, and none that somebody has.
  | partly_named  // It has a telling word that nobody has said, whatever its others are.
  | any_item      // Any word will do, even an ordinary one or one that's been said.

// `said` is the words of the report, or of both reports.
data Interview { said: Set<Text>, vocabulary: Vocabulary }

fn Vocabulary.words_in(self, description: Description) -> Set<Text> {
  @glossary.words_of_all(description.contents)
}

// Returns each bag's rarest item that the other lacks, if it has one that suits the step.
fn Interview.items_in_only_one(self, a: Bag, b: Bag, step: Step) -> List<Clue> {
  [(a, b), (b, a)].filter_map(((bag, other)) => {
    @rarest_item(bag, step, in_other_bag: @vocabulary.words_in(other.description))
  })
}

// Returns the first item with the heaviest word that suits the step, and that the other bag lacks.
fn Interview.rarest_item(self, bag: Bag, step: Step, in_other_bag: Set<Text> = Set()) -> Clue? {
  var best: Clue? = none, best_weight = 0
  for item in bag.description.contents {
    for word in @vocabulary.glossary.clue_words(item) {
      weight = @vocabulary.rarity.weight(word)
      if weight <= best_weight { continue }
      if step != :any_item and (weight < telling_weight or @said.has(word)) { continue }
      if in_other_bag.has(word) { continue }
      if step == :unnamed and @has_partly_named(item) { break }
      best = clue(bag, item)
      best_weight = weight
    }
  }

  best
}

// Someone who has said "saxophone" could guess "alto saxophone", but "blue" is no help with "blue
// kettle".
fn Interview.has_partly_named(self, item: Str) -> Bool {
  Vocabulary { glossary, rarity } = @vocabulary
  glossary.words_of(item).any(word => @said.has(word) and rarity.weight(word) >= telling_weight)
}
