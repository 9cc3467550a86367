// What's in a bag, and how its items are read into words. src/weighing.stet weighs those.
//
// Items are free text, and are compared by their words, so "Saxophone" matches "alto saxophones".
part counts_proof

import unicode

pub type Item = Text
  where it.char_count() <= 80 and not unicode.trim(it).is_empty(), "must be 1 to 80 characters"

pub type Items = List<Item> where it.size <= 50, "must have at most 50 items"

// ## An item's words

// Returns the words of an item, without case, accents, plural endings, filler or counts.
// The table `reserved_term` has these for each of the glossary's terms, so a change here can take
// terms out of the saved glossary (see `entries.reread_saved`).
pub fn words_of(item: Str) -> List<Text> { compared_words(split(fold(item))) }

// Returns the same words, with the letters and endings that they were typed with. It takes `fold`'s
// steps, but respells after the split. That moves no break between words, since a letter only
// becomes another letter.
pub fn spellings_of(item: Str) -> List<Text> {
  chars = decomposed_without_case(without_symbols(item)).char_list()
  plain = Text.from_chars(chars.filter(c => not is_optional(c)))
  var spellings = List<Text>()
  for at, typed in split(plain) {
    folded = Text.from_chars(typed.char_list().map(c => usual_letter(c)))
    if compared_form(folded, is_first: at == 0) is not none { spellings.push(unicode.nfc(typed)) }
  }

  spellings
}

fn compared_words(typed: [Str]) -> List<Text> {
  claim result == compared_among(typed, typed.size)

  var words = List<Text>()
  for at, word in typed {
    if compared_form(word, is_first: at == 0) is some(form) { words.push(form) }
  }

  words
}

fn compared_form(word: Str, is_first: Bool) -> Text? {
  if is_too_short(word) or is_count(word, is_first) or filler.has(word) { return none }
  stem(word)
}

// ## Folding and splitting

// Returns the text without what two people might type differently: its case, its optional marks,
// and which letter of a group it has. The last two share a loop, since every item is folded on each
// request for matches.
fn fold(text: Str) -> Text {
  if text.is_ascii() { return text.lower_ascii() }

  var folded = ""
  for c in decomposed_without_case(without_symbols(text)).chars {
    if not is_optional(c) { folded.push_char(usual_letter(c)) }
  }

  folded
}

const zero_width_space: Char = '\u{200b}'

// Symbols and punctuation become spaces before NFKD can spell them out, as it does the ™ of
// "Lego™".
fn without_symbols(text: Str) -> Text {
  var spaced = ""
  for c in text.chars {
    is_gap = c == zero_width_space or unicode.is_punctuation_or_symbol(c)
    spaced.push_char(if is_gap { ' ' } else { c })
  }

  spaced
}

// Accents come apart from their letters, and ligatures are spelled out.
fn decomposed_without_case(text: Str) -> Text { unicode.fold_full(unicode.nfkd(text)) }

// Whether some people type this in a word and others don't.
fn is_optional(c: Char) -> Bool {
  match c {
    '\u{640}' | '\u{93c}' => true     // The Arabic stretch, and Hindi's dot below a letter.
    '\u{3099}' | '\u{309a}' => false  // These look like accents, but make other Japanese letters.
    else => unicode.is_default_ignorable(c) or is_accent_or_optional_vowel(c)
  }
}

// A mark's script is `inherited` if several scripts use it, as they do accents.
fn is_accent_or_optional_vowel(c: Char) -> Bool {
  unicode.category(c) == :nonspacing_mark and unicode.script(c) is :inherited | :arabic | :hebrew
}

// Keyboards differ in which letter of each group they offer. The code points are spelled out, since
// some of the Arabic ones look the same.
table usual_letter(c: Char) -> Char {
  '\u{629}' or '\u{6c1}' => '\u{647}'  // Teh marbuta and Urdu's heh are heh.
  '\u{649}' or '\u{6cc}' => '\u{64a}'  // Alef maksura and Persian yeh are yeh.
  '\u{6a9}'              => '\u{643}'  // Persian kaf is kaf.
  'ı'                    => 'i'
  'ø'                    => 'o'
  'ł'                    => 'l'
  else                   => c
}

fn split(text: Str) -> List<Str> {
  unicode.split_where(text, c => not is_in_word(c)).filter(word => not word.is_empty())
}

// Indian scripts and Thai write their vowels as marks.
fn is_in_word(c: Char) -> Bool {
  unicode.is_letter(c)
    or unicode.is_digit(c)
    or unicode.category(c) is :nonspacing_mark | :spacing_mark
}

// ## Words that aren't compared

// The s of "men's" or the T of "T-shirt" says nothing, but one Chinese character can be a word.
fn is_too_short(word: Str) -> Bool { word.size < 2 }

// These aren't stemmed, or "TENS unit" and "Dubai Sevens" would each lose a word.
const count_words = Set.of(split("""
  one two three four five six seven eight nine ten eleven twelve
  dozen dozens few several many assorted
  """))

// A number that comes later is more likely a model or a size, as in "iPhone 14".
fn is_count(word: Str, is_first: Bool) -> Bool {
  count_words.has(word) or (is_first and word.chars.all(c => is_western_or_arabic_digit(c)))
}

// The last range is the Arabic digits as Persian and Urdu keyboards type them.
fn is_western_or_arabic_digit(c: Char) -> Bool {
  c is '0'..='9' | '\u{660}'..='\u{669}' | '\u{6f0}'..='\u{6f9}'
}

// These aren't stemmed, or "ORS" would be taken for "or".
const filler = Set.of(split(fold("""
  an and for from in my of on ones or pair pairs set sets some the to twos with
  الى او بعض زوج طقم على في مع من و
  """)))

// ## Plurals

// Returns what a singular and its plural have in common. It needn't be English: "battery" and
// "batteries" are both "batteri". Once a final s is off, the first ending that fits is replaced.
fn stem(word: Str) -> Text {
  base = without_final_s(word)
  if base.bytes.last() is some(last) and not last_letters.has(last) { return base }
  for ending in endings {
    start = base.strip_suffix(ending.typed) else continue
    return start + ending.replacement_after(start)
  }

  base
}

fn without_final_s(word: Str) -> Str {
  if word.ends_with("ss") { word } else { word.trim_suffix("s") }
}

data Ending { typed: Text, replacement: Text, in_short_word: Text? }

fn Ending.new(
  take typed: Text,
  take replacement: Text,
  take in_short_word: Text? = none,
) -> Ending {
  Ending { typed, replacement, in_short_word }
}

// A word is short if only one or two letters come before its ending.
fn Ending.replacement_after(self, start: Str) -> Str {
  if @in_short_word is some(short) and 1 <= start.char_count() <= 2 { short } else { @replacement }
}

// No rule can tell these from plurals, or "buses" from "fuses".
const singulars_in_s = split("abacus atlas bus cactus canvas gas iris lens octopus thermos")

const endings: List<Ending> = [
  Ending("sse", "ss"),
  Ending("che", "ch"),
  Ending("she", "sh"),
  Ending("xe", "x"),
  Ending("zze", "z"),
  Ending("zz", "z"),
  Ending("ze", "z"),

  // A short word in i or o is its own stem, and mustn't be another word's too. So "sky" and "skies"
  // are "sky" and not "ski", and "aloe" isn't "alo".
  Ending("ie", "i", in_short_word: "y"),
  Ending("y", "i", in_short_word: "y"),
  Ending("oe", "o", in_short_word: "oe"),

  Ending("lve", "lf"),
  Ending("rve", "rf"),
  Ending("ave", "af"),
  Ending("ieve", "ief"),
  Ending("oove", "oof"),
  Ending("nive", "nife"),
  Ending("wive", "wife"),
] + singulars_in_s.map(noun => Ending(noun + "e", without_final_s(noun)))

// Few words have any of the endings, and trying each was most of the time taken to read an item.
const last_letters = ascii_set_where(c => endings.any(ending => ending.typed.bytes.last() == c))

// ## A description's words

// Returns each item's own words. A word belongs to the first item that has it.
pub fn first_mentions(items: [List<Text>]) -> List<Set<Text>> {
  claim result.size == items.size
  claim every word: Text {
    (any own in result { own.has(word) }) == is_mentioned_before(items, items.size, word)
  }

  claim every at, own in result {
    every word: Text {
      own.has(word) == (items[at].has(word) and not is_mentioned_before(items, at, word))
    }
  }

  var seen = Set<Text>(), by_item = List<Set<Text>>()
  for done, words in items {
    invariant by_item.size == done
    invariant every word: Text {
      seen.has(word) == any own in by_item { own.has(word) }
    }

    invariant every word: Text { seen.has(word) == is_mentioned_before(items, done, word) }

    by_item.push(Set.of(words).difference(seen))
    seen.extend(words)
  }

  by_item
}

spec fn is_mentioned_before(items: [List<Text>], at: Int, word: Text) -> Bool {
  require 0 <= at <= items.size

  any earlier in 0..at { items[earlier].has(word) }
}

pub spec fn have_no_word_twice(items: [Set<Text>]) -> Bool {
  every later in 0..items.size {
    every earlier in 0..later {
      every word in items[later] { not items[earlier].has(word) }
    }
  }
}
