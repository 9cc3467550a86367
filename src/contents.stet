// What's in a bag, and how much it says that two descriptions have a word in common.
//
// Items are free text, and are compared by their words, so "Saxophone" matches "alto saxophones".
part counts_proof, sharing_proof

import unicode

pub type Item = Text
  where it.char_count() <= 80 and not unicode.trim(it).is_empty(), "must be 1 to 80 characters"

pub type Items = List<Item> where it.size <= 50, "must have at most 50 items"

// ## Words

// These aren't stemmed, or "ORS" would be taken for "or".
const filler = Set.of(split(fold("""
  an and for from in my of on ones or pair pairs set sets some the to twos with
  الى او بعض زوج طقم على في مع من و
  """)))

// Returns the words of an item, without case, accents, plural endings, filler or counts.
// The table `reserved_term` has these for each of the glossary's terms, so a change here can take
// terms out of the saved glossary (see `entries.reread_saved`).
pub fn words_of(item: Str) -> List<Text> { compared_words(split(fold(item))) }

// Returns the same words, with the letters and endings that they were typed with.
pub fn spellings_of(item: Str) -> List<Text> {
  (folded, plain) = (fold(item), without_case_or_accents(item, c => c))
  typed = split(plain)
  var spellings = List<Text>()
  for at, word in split(folded) {
    if compared_form(word, is_first: at == 0) is not none { spellings.push(unicode.nfc(typed[at])) }
  }

  spellings
}

fn compared_words(typed: [Str]) -> List<Text> {
  claim result == compared_among(typed, typed.size)

  var words = List<Text>()
  for at, word in typed {
    if compared_form(word, is_first: at == 0) is some(form) { words.push(form) }
  }

  words
}

fn compared_form(word: Str, is_first: Bool) -> Text? {
  if is_too_short(word) or is_count(word, is_first) or filler.has(word) { return none }
  stem(word)
}

// Returns each item's own words. A word belongs to the first item that has it.
pub fn first_mentions(items: [List<Text>]) -> List<Set<Text>> {
  claim result.size == items.size
  claim every word: Text {
    (any own in result { own.has(word) }) == is_mentioned_before(items, items.size, word)
  }

  claim every at, own in result {
    every word: Text {
      own.has(word) == (items[at].has(word) and not is_mentioned_before(items, at, word))
    }
  }

  var seen = Set<Text>(), by_item = List<Set<Text>>()
  for done, words in items {
    invariant by_item.size == done
    invariant every word: Text {
      seen.has(word) == any own in by_item { own.has(word) }
    }

    invariant every word: Text { seen.has(word) == is_mentioned_before(items, done, word) }

    by_item.push(Set.of(words).difference(seen))
    seen.extend(words)
  }

  by_item
}

spec fn is_mentioned_before(items: [List<Text>], at: Int, word: Text) -> Bool {
  require 0 <= at <= items.size

  any earlier in 0..at { items[earlier].has(word) }
}

fn stems(text: Str) -> List<Text> { split(fold(text)).map(word => stem(word)) }

fn fold(text: Str) -> Text { without_case_or_accents(text, c => usual_letter(c)) }

// Keyboards differ in which letter of each group they offer. The code points are spelled out, since
// some of the Arabic ones look the same.
table usual_letter(c: Char) -> Char {
  '\u{629}' or '\u{6c1}' => '\u{647}'  // Teh marbuta and Urdu's heh are heh.
  '\u{649}' or '\u{6cc}' => '\u{64a}'  // Alef maksura and Persian yeh are yeh.
  '\u{6a9}'              => '\u{643}'  // Persian kaf is kaf.
  'ı'                    => 'i'
  'ø'                    => 'o'
  'ł'                    => 'l'
  else                   => c
}

fn without_case_or_accents(text: Str, respell: fn(Char) -> Char) -> Text {
  if text.is_ascii() { return text.lower_ascii() }

  var plain = ""
  for c in unicode.fold_full(unicode.nfkd(without_symbols(text))).chars {
    if not is_optional(c) { plain.push_char(respell(c)) }
  }

  plain
}

fn split(text: Str) -> List<Str> {
  unicode.split_where(text, c => not is_in_word(c)).filter(word => not word.is_empty())
}

// Indian scripts and Thai write their vowels as marks.
fn is_in_word(c: Char) -> Bool {
  unicode.is_letter(c)
    or unicode.is_digit(c)
    or unicode.category(c) is :nonspacing_mark | :spacing_mark
}

// These aren't stemmed, or "TENS unit" and "Dubai Sevens" would each lose a word.
const count_words = Set.of(split("""
  one two three four five six seven eight nine ten eleven twelve
  dozen dozens few several many assorted
  """))

// A number that comes later is more likely a model or a size, as in "iPhone 14".
fn is_count(word: Str, is_first: Bool) -> Bool {
  count_words.has(word) or (is_first and word.chars.all(c => is_western_or_arabic_digit(c)))
}

// The last range is the Arabic digits as Persian and Urdu keyboards type them.
fn is_western_or_arabic_digit(c: Char) -> Bool {
  c is '0'..='9' | '\u{660}'..='\u{669}' | '\u{6f0}'..='\u{6f9}'
}

// The s of "men's" or the T of "T-shirt" says nothing, but one Chinese character can be a word.
fn is_too_short(word: Str) -> Bool { word.size < 2 }

const zero_width_space: Char = '\u{200b}'

// Symbols and punctuation become spaces before NFKD can spell them out, as it does the ™ of
// "Lego™".
fn without_symbols(text: Str) -> Text {
  var spaced = ""
  for c in text.chars {
    is_gap = c == zero_width_space or unicode.is_punctuation_or_symbol(c)
    spaced.push_char(if is_gap { ' ' } else { c })
  }

  spaced
}

// Whether some people type this in a word and others don't.
fn is_optional(c: Char) -> Bool {
  match c {
    '\u{640}' | '\u{93c}' => true     // The Arabic stretch, and Hindi's dot below a letter.
    '\u{3099}' | '\u{309a}' => false  // These look like accents, but make other Japanese letters.
    else => unicode.is_default_ignorable(c) or is_accent_or_optional_vowel(c)
  }
}

// A mark's script is `inherited` if several scripts use it, as they do accents.
fn is_accent_or_optional_vowel(c: Char) -> Bool {
  unicode.category(c) == :nonspacing_mark and unicode.script(c) is :inherited | :arabic | :hebrew
}

// No rule can tell these from plurals, or "buses" from "fuses".
const singulars_in_s = split("abacus atlas bus cactus canvas gas iris lens octopus thermos")

// Once a final s is off, the first ending that fits is replaced. The result needn't be English, as
// long as a singular and its plural meet: "battery" and "batteries" are both "batteri".
const endings: List<(Text, Text)> = [
  ("sse", "ss"),
  ("che", "ch"),
  ("she", "sh"),
  ("xe", "x"),
  ("zze", "z"),
  ("zz", "z"),
  ("ze", "z"),
  ("ie", "i"),
  ("y", "i"),
  ("oe", "o"),
  ("lve", "lf"),
  ("rve", "rf"),
  ("ave", "af"),
  ("ieve", "ief"),
  ("oove", "oof"),
  ("nive", "nife"),
  ("wive", "wife"),
] + singulars_in_s.map(noun => (noun + "e", "{without_final_s(noun)}"))

// Few words have any of the endings, and trying each was most of the time taken to read an item.
const last_letters = ascii_set_where(c => endings.any(((ending, _)) => ending.bytes.last() == c))

fn stem(word: Str) -> Text {
  base = without_final_s(word)
  if base.bytes.last() is some(last) and not last_letters.has(last) { return base }
  for (ending, replacement) in endings {
    start = base.strip_suffix(ending) else continue

    // A word of two or three letters in i or o is its own stem, and mustn't be another word's too.
    // So "sky" and "skies" are "sky" and not "ski", and "aloe" isn't "alo".
    if replacement is "i" | "o" and 1 <= start.char_count() <= 2 {
      return start + if replacement == "i" { "y" } else { "oe" }
    }

    return start + replacement
  }

  base
}

fn without_final_s(word: Str) -> Str {
  if word.ends_with("ss") { word } else { word.trim_suffix("s") }
}

// ## Rarity

pub const max_weight = 30
pub type Weight = Int where 0 <= it <= max_weight

// A few bags can't show what's unusual: on a shelf of one, socks are as rare as a saxophone. So we
// count as if there were this many more bags, half of which hold each everyday word. Real bags
// outweigh them as the shelf fills.
const assumed_bags = 400

// Gold, silver and olive are left out, since they're also things.
const everyday = Set.of(stems("""
  abaya bag belt book bra cable charger clothes clothing coat comb cosmetics deodorant dress gift
  hat jacket jeans kandura makeup pajamas pants perfume sandals scarf shampoo shirt shoes shorts
  skirt slippers sneakers socks suit sweater toiletries toothbrush toothpaste top towel trousers
  tshirt underwear
  beige black blue brown dark gray green grey light maroon navy orange patterned pink purple red
  teal white yellow
  big cotton kids ladies large leather men new old plastic small women
  أحذية بنطال جوارب حذاء عباية عطر قميص ملابس
  """))

pub fn is_built_in_everyday(word: Str) -> Bool { everyday.has(word) }

// How many of the bags on the shelf hold each word.
pub type Rarity {
  bags: Size = 0,
  holders: Map<Text, Size> = Map(),
  pub readonly also_everyday: Set<Text>,  // The glossary's everyday words.
  pub readonly shelf: ProofOnly<List<Set<Text>>> = proof_only([]),  // The words of each bag.
}
  claim @bags == @shelf.size
  claim every word: Text { (@holders.get(word) else 0) == bags_with(@shelf, word) }

pub spec fn bags_with(shelf: [Set<Text>], word: Str) -> Int {
  shelf.count(words => words.has(word))
}

pub spec fn Rarity.is_everyday_word(self, word: Str) -> Bool {
  everyday.has(word) or @also_everyday.has(word)
}

pub fn Rarity.new(take also_everyday: Set<Text> = Set()) -> Rarity {
  claim result.shelf.size == 0 and identical(result.also_everyday, old also_everyday)

  Rarity { also_everyday }
}

pub fn Rarity.count_bag(edit self, words: Set<Text>) {
  claim identical(@shelf, old @shelf + [words]) and identical(@also_everyday, old @also_everyday)

  @bags += 1
  for word in words {
    invariant every other: Text {
      (@holders.get(other) else 0)
        == bags_with(@shelf, other) + if words.has(other) and not _rest.has(other) { 1 } else { 0 }
    }

    @holders.get_or_insert(word, 0) += 1
  }

  @shelf = proof_only(@shelf + [words])
}

pub fn Rarity.weight(self, word: Str) -> Weight {
  claim result >= 1

  weigh(@holders.get(word) else 0, @bags, everyday.has(word) or @also_everyday.has(word))
}

// An item weighs what its heaviest word does, or 0 if it has none.
pub fn Rarity.item_weight(self, words: Set<Text>) -> Weight {
  claim result == @heaviest_shared(words, words)

  var heaviest: Weight = 0
  for word in words { heaviest = max(heaviest, @weight(word)) }
  heaviest
}

// The weight of the words that are in both sets.
pub spec fn Rarity.shared_weight(self, a: Set<Text>, b: Set<Text>) -> Int {
  @weight_among(a.keys(), b.keys())
}

pub spec fn Rarity.weight_among(self, words: [Text], among: [Text]) -> Int {
  words.sum(word => if among.has(word) { Int(@weight(word)) } else { 0 })
}

// The weight of the heaviest word that's in both sets, or 0 if there's none.
pub spec fn Rarity.heaviest_shared(self, a: Set<Text>, b: Set<Text>) -> Int {
  @heaviest_among(a.keys(), b.keys())
}

pub spec fn Rarity.heaviest_among(self, words: [Text], among: [Text]) -> Int {
  claim 0 <= result <= max_weight
  claim every word in words {
    if among.has(word) { result >= @weight(word) }
  }

  claim result == 0 or any word in words { among.has(word) and result == @weight(word) }

  last = words.last() else return 0
  before = @heaviest_among(words[..words.size - 1], among)
  if among.has(last) { max(before, Int(@weight(last))) } else { before }
}

// README.md's sums over a report's items, each of which is given as its own words.
pub spec fn Rarity.shared(self, items: [Set<Text>], bag: Set<Text>) -> Int {
  items.sum(item => @shared_weight(item, bag))
}

pub spec fn Rarity.earned(self, items: [Set<Text>], bag: Set<Text>) -> Int {
  items.sum(item => @heaviest_shared(item, bag))
}

pub spec fn Rarity.missing(self, items: [Set<Text>], bag: Set<Text>) -> Int {
  items.sum(item => if item.has_any(bag) { 0 } else { @heaviest_shared(item, item) })
}

// No more of the counted bags hold this word than the other, and it isn't the only everyday one.
pub spec fn Rarity.is_as_unusual(self, word: Text, other: Text) -> Bool {
  bags_with(@shelf, word) <= bags_with(@shelf, other)
    and (@is_everyday_word(other) or not @is_everyday_word(word))
}

// Rule 6, of single words.
pub proof fn unusual_word_never_weighs_less(rarity: Rarity, unusual: Text, common: Text) {
  require rarity.is_as_unusual(unusual, common)
  claim rarity.weight(unusual) >= rarity.weight(common)
}

// On a shelf of under 100, an everyday word weighs less than any other.
pub proof fn everyday_word_is_lightest(rarity: Rarity, usual: Text, other: Text) {
  require rarity.shelf.size < 100,
    rarity.is_everyday_word(usual),
    not rarity.is_everyday_word(other)
  claim rarity.weight(usual) <= 2 and rarity.weight(usual) < rarity.weight(other)
}

// A word that only one bag holds weighs nearly the most, on a shelf of any size.
pub proof fn unique_word_is_heavy(rarity: Rarity, word: Text) {
  require bags_with(rarity.shelf, word) == 1, not rarity.is_everyday_word(word)
  claim rarity.weight(word) >= 27
}

// A word that's in half of all bags weighs 1, one in a tenth 5, and one in a hundredth 19.
fn weigh(holders: Size, bags: Size, is_everyday: Bool) -> Weight {
  assumed_holders = if is_everyday { assumed_bags / 2 } else { 1 }
  one_in = 4 * (bags + assumed_bags) / (holders + assumed_holders)
  (one_in.isqrt() - 1).clamp(0, max_weight)
}

// A word that fewer bags hold never weighs less, unless it alone is on the everyday list.
pub proof fn rarer_never_weighs_less(few: Size, many: Size, bags: Size, is_everyday: Bool) {
  require few <= many
  claim weigh(few, bags, is_everyday) >= weigh(many, bags, is_everyday)
  claim weigh(few, bags, false) >= weigh(many, bags, true)
}

// However small the shelf, a word that only one bag holds is worth far more than one that most do.
pub proof fn rare_outweighs_common(many: Size, bags: Size) {
  claim weigh(1, bags, false) >= 25
  claim if many * 2 >= bags { weigh(many, bags, true) <= 1 }
}

// On a shelf of under 100, an everyday word such as a shade is worth next to nothing, and less than
// any other word, however many of the bags hold either.
pub proof fn everyday_is_lightest_on_small_shelf(
  everyday_holders: Size,
  holders: Size,
  bags: Size,
) {
  require bags < 100, holders <= bags
  claim weigh(everyday_holders, bags, true) <= 2
  claim weigh(everyday_holders, bags, true) < weigh(holders, bags, false)
}
