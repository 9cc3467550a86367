import ./samples { Draft, Wording, entries_of, entry, plain_words, spelled }

fn sample() -> Glossary {
  Glossary([
    entry(1, :same, ["laptop", "MacBook", "حاسوب"]),
    entry(2, :same, ["hair dryer", "blowdryer"]),
    entry(3, :ignored, ["pcs", "travel"]),
    entry(4, :same, ["dryer bag", "travel iron", "Dyson Supersonic hair dryer"]),
    entry(5, :everyday, ["iron"]),
  ])
}

test "a one-word term is replaced or dropped, and a longer one adds its entry's word" {
  (item, words) = each(
    ("2 MacBooks", "#1"),
    ("6 pcs socks", "sock"),
    ("Dyson hair-dryer", "#2 dryer dyson hair"),
    ("hair and two dryers", "#2 dryer hair"),
    ("dryer hair", "dryer hair"),
    ("hair travel dryer", "dryer hair"),
    ("hair dryer bag", "#2 #4 bag dryer hair"),
    ("travel iron", "#4 #5"),
    ("Dyson Supersonic hair dryer", "#2 #4 dryer dyson hair supersonic"),
    ("blowdryer bag", "#2 bag"),
  )

  expect sample().words_of(item).sorted().join(" ") == words
}

test "a word that's there only as part of a longer term is no clue" {
  (item, words) = each(
    ("2 pcs MacBook case", "#1 case"),
    ("Dyson hair dryer", "#2 dyson"),
    ("hair dryer and hair clips", "#2 clip hair"),
    ("travel iron", "#4"),
    ("travel iron, old iron", "#4 #5 old"),
    ("red Dyson Supersonic hair dryer case", "#2 #4 case red"),
  )

  expect sample().clue_words(item).sorted().join(" ") == words
}

test "the words that are left agree with a plain model" (drafts: List<Draft>, item: Wording) {
  entries = entries_of(drafts)
  expect Set.of(Glossary(entries).words_of(spelled(item))) == plain_words(spelled(item), entries)
}

test "with no entries, any text keeps its words" (item: Text) {
  expect Glossary().words_of(item) == contents.words_of(item)
  expect Glossary().clue_words(item) == contents.words_of(item)
}

test "an entry's word can't be typed" (id: Int, before: Text) {
  word = entry(id, :same, ["oud"]).reading().word
  for item in [word, "{before} {word}", "{before} {word.replace("#", "＃")}"] {
    expect not contents.words_of(item).has(word)
  }
}

test "an entry is everyday by its kind, or if one of its terms has only everyday words" {
  glossary = Glossary([
    entry(1, :everyday, ["dates", "تمر"]),
    entry(2, :same, ["trainers", "sneakers"]),
    entry(3, :same, ["كحلي", "dark blue"]),
    entry(4, :same, ["blue violin", "laptop bag"]),
    entry(5, :same, ["dark dates"]),  // Only the built-in list counts.
  ])

  expect glossary.everyday.keys() == ["#1", "#2", "#3"]
}
