// Bags and reports for the tests of matching. Times are in hours.
import ./contents { Item, Items }
import ./journeys { Airport, Flight }
import ./looks { Color, Shape }
import ./luggage { Bag, Description, Report }
import ./tags { Tag }

pub fn hour(n: Int) -> Moment { Moment.epoch() + 1h * n }

pub fn described(
  take items: Items = [],
  color: Color = :black,
  shape: Shape = :hard_suitcase,
  tag: Tag = tags.unknown,
) -> Description {
  Description { color, shape, tag, contents: items }
}

pub fn bag(id: Int, take description: Description, found_at: Moment = hour(24)) -> Bag {
  Bag { id, found_at, description }
}

// The passenger checks in at hour 0, and flies from hour 2 to hour 10. The service is at DXB.
pub fn report(
  id: Int,
  take description: Description,
  from: Airport = "LHR",
  to: Airport = "DXB",
) -> Report {
  flight = Flight { number: "EK2", from, to, departs_at: hour(2), arrives_at: hour(10) }
  Report(id, hour(0), [flight], description, "DXB")
}

// ## Counts

pub type CountWord =
  | one
  | two
  | three
  | four
  | five
  | six
  | seven
  | eight
  | nine
  | ten
  | eleven
  | twelve
  | dozen
  | few
  | several
  | many
  | assorted

pub type Phrasing = before | after | inside

// Each way that README.md gives of saying how many there were.
pub type Count = western(u32) | arabic(u32) | spelled(CountWord, Phrasing)

pub fn counted(count: Count?, thing: Str) -> Item {
  text = match count {
    none => "{thing}"
    some(:western(n)) => "{n} {thing}"
    some(:arabic(n)) => "{in_arabic_digits(n)} {thing}"
    some(:spelled(word, :before)) => "{word.name} {thing}"
    some(:spelled(word, :after)) => "{thing} ({word.name.upper_ascii()})"
    some(:spelled(word, :inside)) => "a set of {word.name} {thing}"
  }

  Item.of(text) else panic("too long for an item")
}

fn in_arabic_digits(n: u32) -> Text {
  digits = "٠١٢٣٤٥٦٧٨٩".char_list()
  "{n}".bytes.map(digit => "{digits[digit - '0']}").join("")
}

// ## Shades

// Every color that a bag can have, apart from those that are also things. So a color that's added
// later has to be put on the everyday list, or be named here.
pub fn shades() -> List<Text> {
  colors = Color.all.filter(color => color is not :gold | :silver | :olive)
  colors.map(color => "{color.name}") + ["dark", "light"]
}
