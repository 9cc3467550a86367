import ./samples { Draft, Wording, Wordings, entries_of, spelled, spelled_all }

fn summary(found: UnmatchedWords) -> List<(Text, Text, Int)> {
  found.items.map(each => (each.word, each.item, Int(each.reports)))
}

test "a word is shown as it was first spelled, without case or accents" {
  (item, word) = each(
    ("a dozen CRÈMES, creme", "cremes"),
    ("ten TENS", "tens"),
    ("عُـود", "عود"),
    ("ﾊﾞｯｸﾞ", "バッグ"),
    ("가방", "가방"),
    ("علي مبخرة", "مبخرة"),
    ("øf Łódź", "łodz"),
  )

  expect summary(most_reported([], [[item]], Glossary())) == [(word, item, 1)]
}

test "only the 50 commonest are shown, however late they were written" {
  var reports = List<Items>.filled_by(60, n => ["thing{n}"])
  reports.push(["thing59"])
  expect most_reported([], reports, Glossary()).items.map(each => each.word)
    == ["thing59"] + List.filled_by(49, n => "thing{n}")
}

type OneBag = List<Wording> where it.size <= 1

// An item's words, with those of every term that's found in it struck out.
fn plain_free_words(item: Wording, terms: [Text]) -> List<Text> {
  var struck = Set<Int>()
  for start in 0..item.size {
    for end in start + 1..=item.size {
      if terms.has(spelled(item[start..end])) {
        for at in start..end { struck.add(at) }
      }
    }
  }

  var free = List<Text>()
  for at, word in item {
    if not struck.has(at) { free.push(word.name) }
  }

  free
}

test "the words agree with a plain model" (drafts: List<Draft>, bag: OneBag, lost: List<Wordings>) {
  entries = entries_of(drafts.first_items(each(1, 3)))
  terms = entries.flat_map(each => each.terms)

  var expected = List<(Text, Text, Int)>()
  for item in lost.flat_map(items => copy items[..]) {
    for word in plain_free_words(item, terms) {
      is_held = bag.any(held => held.any(each => each.name == word))
      if is_held or expected.any(each => each.0 == word) { continue }
      reports = lost.count(items => items.any(each => plain_free_words(each, terms).has(word)))
      expected.push((word, spelled(item), reports))
    }
  }

  found = most_reported(
    [spelled_all(bag)],
    lost.map(items => Items.of(spelled_all(items)) else panic("too many items")),
    Glossary(entries),
  )

  expect summary(found) == expected.sorted_by(each => -each.2)
}
