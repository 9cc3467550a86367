import ./glossary { Glossary }
import ./samples { Count, CountWord, counted }

type ShortText = Text where it.char_count() <= 50

test "two ways of writing one thing have the same words" {
  (a, b) = each(
    ("Saxophone", " SAXOPHONES "),
    ("dress", "dresses"),
    ("watch", "watches"),
    ("box", "boxes"),
    ("battery", "batteries"),
    ("toy", "toys"),
    ("hoodie", "hoodies"),
    ("shoe", "a pair of shoes"),
    ("scarf", "scarves"),
    ("knife", "knives"),
    ("glove", "gloves"),
    ("lens", "lenses"),
    ("thermos", "thermoses"),
    ("canvas", "canvases"),
    ("bus", "buses"),
    ("iris", "irises"),
    ("ice axe", "ice axes"),
    ("tea leaf", "tea leaves"),
    ("shelf", "shelves"),
    ("preserve", "preserves"),
    ("brioche", "brioches"),
    ("fez", "fezzes"),
    ("men's T-shirt", "2 men shirts"),
    ("egg", "dozens of eggs"),
    ("blue", "blue ones"),
    ("Café crème", "cafe creme"),
    ("إبريق", "ابريق"),
    ("عُود", "عـــود"),
    ("שׁוֹפָר", "שופר"),
    ("साड़ी", "साडी"),
    ("バッグ", "ﾊﾞｯｸﾞ"),
  )

  expect words_of(a) == words_of(b) and not words_of(a).is_empty()
}

test "different things keep different words" {
  (a, b) = each(
    ("cap", "cape"),
    ("suit", "suite"),
    ("hose", "hoe"),
    ("cave", "cafe"),
    ("iPhone 14", "iPhone 15"),
    ("茶", "酒"),
  )

  expect words_of(a) != words_of(b)
}

fn chars_in(property: Str) -> List<Char> {
  ranges = unicode.property_ranges(property) else panic("there's no such property")
  var chars = List<Char>()
  for range in ranges.chunks(2) {
    for code in range[0]..=range[1] { chars.push(Char.of(u32(code)) else panic("a surrogate")) }
  }

  chars
}

test "no mark ends a word" {
  for mark in chars_in(each("Nonspacing_Mark", "Spacing_Mark")) {
    expect (mark, words_of("कल{mark}कल").size) == (mark, 1)
  }
}

test "a mark that's part of a word's spelling tells it from another word" {
  script = each("Devanagari", "Bengali", "Tamil", "Telugu", "Malayalam", "Sinhala", "Thai")
  letter = chars_in(script).filter(c => unicode.is_letter(c))[10]
  for mark in chars_in(script)
      .filter(c => unicode.category(c) is :nonspacing_mark | :spacing_mark) {
    // People often leave out Hindi's dot below a letter.
    is_same = words_of("{letter}{mark}") == words_of("{letter}")
    expect (mark, is_same) == (mark, mark == '\u{93c}')
  }
}

test "every symbol and punctuation mark ends a word, and adds nothing to it" {
  for sign in chars_in(each("Symbol", "Punctuation")) {
    expect (sign, words_of("lego{sign}drone").join(" ")) == (sign, "lego drone")
  }
}

test "a character that can't be seen changes no word, unless it's a space" {
  for hidden in chars_in("Default_Ignorable_Code_Point") {
    words = if hidden == '\u{200b}' { "saxo phone" } else { "saxophone" }
    expect (hidden, words_of("saxo{hidden}phone").join(" ")) == (hidden, words)
  }
}

// ## Letters that differ by keyboard

const letter_groups: List<Str> = ["ةهہ", "ىيی", "كک", "ıiI", "øoØO", "łlŁL"]

// Returns the text with each of its grouped letters in turn replaced by each letter of that group.
pub fn retypings(text: Str) -> List<Text> {
  letters = text.char_list().map(c => "{c}")
  var retyped = List<Text>()
  for at, letter in letters {
    group = letter_groups.first_where(each => each.contains(letter)) else continue
    for other in group.chars {
      retyped.push((letters[..at] + ["{other}"] + letters[at + 1..]).join(""))
    }
  }

  retyped
}

// Rule 19. Scores and searches are proved to go by an item's words alone.
test "another letter of the same group changes no word, whatever is around it" (
  before: ShortText,
  after: ShortText,
) {
  for group in letter_groups {
    expected = words_of("{before}{group.char_list()[0]}{after}")
    for letter in group.chars {
      item = "{before}{letter}{after}"
      expect words_of(item) == expected and spellings_of(item).size == expected.size
    }
  }
}

test "another letter of the same group changes no count, filler or plural" {
  listed = count_words.keys() + filler.keys() + singulars_in_s
  plural = "batteries mangoes shelves knives skis".words().list()
  for word in listed.map(each => "{each}") + plural.map(each => "{each}") {
    for retyped in retypings(word) {
      expect (retyped, words_of(retyped)) == (retyped, words_of(word))
    }
  }
}

test "a letter with an accent, or in another form, is in its plain letter's group" {
  for letter in chars_in("Letter") {
    for retyped in retypings(unicode.nfkd("{letter}")) {
      expect (letter, words_of("zz{retyped}zz")) == (letter, words_of("zz{letter}zz"))
    }
  }
}

// ## Filler, plurals and counts

const english_filler: Str =
  "an and for from in my of on ones or pair pairs set sets some the to twos with"

test "filler between any two things adds no word, in English or in Arabic" (
  a: ShortText,
  b: ShortText,
) {
  for word in "{english_filler} و أو او من في على إلى الى مع بعض زوج طقم".words() {
    expect (word, words_of("{a} drone {word} {b}")) == (word, words_of("{a} drone {b}"))
  }
}

// Every word of up to three letters.
fn short_words() -> List<Text> {
  letters = "abcdefghijklmnopqrstuvwxyz".char_list().map(c => "{c}")
  longer = letters.flat_map(a => letters.flat_map(b => (letters + [""]).map(c => a + b + c)))
  letters + longer
}

test "no word is left out, unless it's one letter, a count or filler" {
  for word in short_words() {
    is_left_out =
      word.size == 1 or CountWord.from_name(word) is not none or english_filler.words().has(word)
    expect (word, words_of(word).is_empty()) == (word, is_left_out)
  }
}

// The plurals that English's spelling rules allow for a noun. One that ends in a single s looks
// like a plural itself, so no rule covers it. A short one in o only takes an s.
fn plurals(noun: Str) -> List<Text> {
  if ["ss", "x", "zz", "sh", "ch"].any(end => noun.ends_with(end)) { return ["{noun}es"] }
  if noun.ends_with("s") { return [] }
  if noun.ends_with("z") { return ["{noun}es", "{noun}zes"] }
  if noun.ends_with("o") and noun.size > 3 { return ["{noun}s", "{noun}es"] }
  if noun.strip_suffix("y") is some(start) { return ["{noun}s", "{start}ies"] }
  if ["lf", "rf", "af", "ief", "oof", "nife", "wife"].any(end => noun.ends_with(end)) {
    return ["{noun}s", "{noun.trim_suffix("e").trim_suffix("f")}ves"]
  }

  ["{noun}s"]
}

test "a noun meets its regular plurals, however it ends" {
  for ending in short_words() + ["nife", "wife"] {
    for plural in plurals("bl{ending}") {
      expect (plural, words_of(plural)) == (plural, words_of("bl{ending}"))
    }
  }
}

// Returns the spellings that have each reading, of all those that have up to three letters and then
// an ending that a plural might.
fn spellings_by_reading() -> Map<List<Text>, Set<Text>> {
  var spellings = Map<List<Text>, Set<Text>>()
  for start in short_words() {
    for ending in ["", "s", "e", "es", "y", "ys", "ies", "ses"] {
      spellings.get_or_insert(words_of(start + ending), Set()).add(start + ending)
    }
  }

  spellings
}

test "a word of two or three letters in i or o meets only itself, with or without an s" {
  spellings = spellings_by_reading()
  for word in short_words().filter(each => each.size > 1 and each.bytes.last() is some('i' | 'o')) {
    if words_of(word).is_empty() { continue }                      // It's a count or filler.
    plural = if word == "iri" { ["irises"] } else { List<Str>() }  // An iris keeps its plural.
    expect spellings.get(words_of(word)) == Set.of([word, "{word}s"] + plural.map(each => "{each}"))
  }
}

test "a short word is measured in letters, however many bytes they take" {
  expect words_of("đæi") != words_of("đæy") and words_of("đæo") != words_of("đæoe")
  expect words_of("đæði") == words_of("đæðy")
}

test "no count word is compared, wherever it stands" {
  word = each(CountWord.all).name
  for item in ["{word} drones", "drones, {word}", "a set of {word.upper_ascii()} drones"] {
    expect words_of(item) == ["drone"]
  }
}

test "only an item's first word can be a count in digits" {
  (item, words) = each(
    ("12 drones", "drone"),
    (" (12) drones", "drone"),
    ("\u{200f}١٢ عود", "عود"),
    ("۱۲ عود", "عود"),
    ("1984", ""),
    ("iPhone 14", "iphone 14"),
    ("عود ١٢", "عود ١٢"),
    ("35mm film", "35mm film"),
    ("10 501 jeans", "501 jean"),
    ("2 501 jeans", "501 jean"),
    ("three 501 jeans", "501 jean"),
    ("my 501 jeans", "501 jean"),
    ("1,000 stamps", "000 stamp"),
  )

  expect words_of(item).join(" ") == words
}

test "a word isn't a count just because it has the stem of one" {
  expect words_of(each("TENS unit", "Dubai Sevens", "mani kit")).size == 2
}

test "any text can be split into words, and none is empty" (item: Text) {
  expect words_of(item).all(word => not word.is_empty())
  expect spellings_of(item).size == words_of(item).size
}

// This is the part of rule 9 that isn't proved: a count is split off whole, whatever is beside it.
test "any two counts before any text leave the same words" (thing: ShortText, a: Count, b: Count) {
  leading = [a, b].map(count => match count {
    :spelled(word, _) => counted(Count.spelled(word, :before), thing)
    else => counted(count, thing)
  })

  expect words_of(leading[0]) == words_of(leading[1])
}

test "a word counts once, however often it's listed" {
  expect Glossary().words_of_all(["drone", "drones", "drone battery"]).size == 2
}

test "an item can't be blank" { expect Item.of(each("", " ", "\u{a0}")) is none }
