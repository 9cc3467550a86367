// Rule 9, from the point where an item has been folded and split into words.
part of contents

// A count as README.md defines it.
spec fn is_readme_count(word: Str, at: Int) -> Bool {
  word is "one" | "two" | "three" | "four" | "five" | "six" | "seven" | "eight" | "nine" | "ten"
    or word is "eleven" | "twelve" | "dozen" | "dozens" | "few" | "several" | "many" | "assorted"
    or (at == 0 and every c in word.chars { c is '0'..='9' | '٠'..='٩' | '۰'..='۹' })
}

spec fn differ_only_in_counts(a: [Str], b: [Str]) -> Bool {
  a.size == b.size and every at in 0..a.size {
    a[at] == b[at] or (is_readme_count(a[at], at) and is_readme_count(b[at], at))
  }
}

// Changing any of an item's counts leaves the words that it's compared by as they were.
pub proof fn counts_change_no_words(a: Text, b: Text) {
  require differ_only_in_counts(split(fold(a)), split(fold(b)))
  claim words_of(a) == words_of(b)

  same_among(split(fold(a)), split(fold(b)), split(fold(a)).size)
}

// What `compared_words` makes of the first `count` words.
spec fn compared_among(typed: [Str], count: Int) -> [Text] {
  require 0 <= count <= typed.size

  if count == 0 { return [] }
  before = compared_among(typed, count - 1)
  if compared_form(typed[count - 1], count == 1) is some(form) { before + [form] } else { before }
}

proof fn same_among(a: [Str], b: [Str], count: Int) {
  require differ_only_in_counts(a, b), 0 <= count <= a.size
  claim compared_among(a, count) == compared_among(b, count)

  if count > 0 {
    same_among(a, b, count - 1)
    count_is_dropped(a[count - 1], count - 1)
    count_is_dropped(b[count - 1], count - 1)
  }
}

proof fn count_is_dropped(word: Str, at: Int) {
  claim if is_readme_count(word, at) { compared_form(word, at == 0) is none }
}
