// The values that the tests of several modules use. Times are in hours.
import ./contents { Item, Items }
import ./glossary { Entry, Kind }
import ./journeys { Airport, Flight }
import ./looks { Color, Shape }
import ./luggage { Bag, Description, Report }
import ./tags { Tag }

pub fn hour(n: Int) -> Moment { Moment.epoch() + 1h * n }

pub fn item_of(take text: Text) -> Item { Item.of(text) else panic("too long for an item") }

pub fn described(
  take items: Items = [],
  color: Color = :black,
  shape: Shape = :hard_suitcase,
  tag: Tag = tags.unknown,
) -> Description {
  Description { color, shape, tag, contents: items }
}

pub fn bag(id: Int, take description: Description, found_at: Moment = hour(24)) -> Bag {
  Bag { id, found_at, description }
}

// The passenger checks in at hour 0, and flies from hour 2 to hour 10. The service is at DXB.
pub fn report(
  id: Int,
  take description: Description,
  from: Airport = "LHR",
  to: Airport = "DXB",
) -> Report {
  flight = Flight { number: "EK2", from, to, departs_at: hour(2), arrives_at: hour(10) }
  Report(id, hour(0), [flight], description, "DXB")
}

// ## Tags

// What may be left of one tag, and one digit of another. Each test draws from just a few of these,
// so that the cases that it's about come up often.
pub table SampleTag | tag: Tag {
  unreadable        | "??????????"
  first             | "0?????????"
  last              | "?????????6"
  first_and_last    | "0????????6"
  serial            | "????123456"
  all_but_first     | "?176123456"
  all_but_last      | "017612345?"
  whole             | "0176123456"
  other_last        | "?????????7"
}

// ## Counts

pub type CountWord =
  | one
  | two
  | three
  | four
  | five
  | six
  | seven
  | eight
  | nine
  | ten
  | eleven
  | twelve
  | dozen
  | few
  | several
  | many
  | assorted

pub type Phrasing = before | after | inside

// Each way that README.md gives of saying how many there were.
pub type Count = western(u32) | arabic(u32) | spelled(CountWord, Phrasing)

pub fn counted(count: Count?, thing: Str) -> Item {
  text = match count {
    none => "{thing}"
    some(:western(n)) => "{n} {thing}"
    some(:arabic(n)) => "{in_arabic_digits(n)} {thing}"
    some(:spelled(word, :before)) => "{word.name} {thing}"
    some(:spelled(word, :after)) => "{thing} ({word.name.upper_ascii()})"
    some(:spelled(word, :inside)) => "a set of {word.name} {thing}"
  }

  item_of(text)
}

fn in_arabic_digits(n: u32) -> Text {
  digits = "٠١٢٣٤٥٦٧٨٩".char_list()
  "{n}".bytes.map(digit => "{digits[digit - '0']}").join("")
}

// ## Shades

// Every color that a bag can have, apart from those that are also things. So a color that's added
// later has to be put on the everyday list, or be named here.
pub fn shades() -> List<Text> {
  colors = Color.all.filter(color => color is not :gold | :silver | :olive)
  colors.map(color => "{color.name}") + ["dark", "light"]
}

// ## Glossaries

pub fn entry(id: Int, kind: Kind, take terms: List<Text>) -> Entry { Entry { id, kind, terms } }

// There are few words, so that terms overlap and turn up in items. Each is its own stem.
pub type Word = hair | dryer | oud | dark | blue
pub type Wording = List<Word> where 1 <= it.size <= 6
pub type Wordings = List<Wording> where it.size <= 3

pub fn spelled(words: [Word]) -> Item { item_of(words.map(word => word.name).join(" ")) }

pub fn spelled_all(items: [Wording]) -> List<Item> { items.map(item => spelled(item)) }

pub type DraftTerm = List<Word> where 1 <= it.size <= 4
pub type DraftTerms = List<DraftTerm> where 1 <= it.size <= 3
pub data Draft { kind: Kind, terms: DraftTerms }

// Returns entries that the server would take: an ignored term is cut to one word, and a term that
// an earlier entry has is left out. An entry's id is its draft's position.
pub fn entries_of(drafts: [Draft]) -> List<Entry> {
  var entries = List<Entry>()
  for id, draft in drafts {
    terms = draft.terms
      .map(term => "{spelled(if draft.kind == :ignored { term[..1] } else { term[..] })}")
      .filter(term => not entries.any(earlier => earlier.terms.has(term)))
    if not terms.is_empty() { entries.push(entry(id, draft.kind, terms)) }
  }

  entries
}

// A plain model of the words that entries leave, for an item whose words are their own stems and
// have one space between them.
pub fn plain_words(item: Str, entries: [Entry]) -> Set<Text> {
  own = item.words().filter(word => not entries.any(each => each.terms.has(word)))
  found = entries.filter(each => {
    each.kind != :ignored and each.terms.any(term => " {item} ".contains(" {term} "))
  })

  Set.of(own.map(word => "{word}") + found.map(each => "#{each.id}"))
}
