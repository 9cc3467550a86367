import ./glossary { Entry }
import ./samples { Draft, Wording, entries_of, entry, item_of, plain_words, spelled, spelled_all }

fn glossary_of_longer_terms() -> Glossary {
  Glossary([
    entry(1, :same, ["hair dryer", "blowdryer"]),
    entry(2, :same, ["hair dryer brush", "airwrap"]),
    entry(3, :same, ["dryer bag", "travel iron"]),
    entry(4, :ignored, ["travel"]),
  ])
}

test "one item has to have all of a search's words, apart from those inside a longer term" {
  (search, item, is_found) = each(
    ("drones, red", "Red drone case", true),
    ("red drone", "drone", false),
    ("dro", "drone", false),
    ("hair dryer", "blowdryer", true),
    ("hair dryer", "dryer hair", false),
    ("hair dryer, hair", "blowdryer", false),
    ("hair dryer brush", "airwrap", true),
    ("hair dryer bag", "blowdryer", false),
    ("hair dryer bag", "blowdryer and travel iron", true),
    ("travel kettle", "kettle", true),
    ("travel iron", "iron", false),
  )

  expect Search(search, glossary_of_longer_terms()).finds(["red scarf", item]) == is_found
}

test "a search that's left with no words is refused" {
  expect Search(
    each("three", "501", "of the", "?", "2 travel"),
    glossary_of_longer_terms(),
  ) fails error.Error { status: 400, .. }
}

// Takes each word and term of the search that no longer term surrounds.
fn plain_required_words(search: Wording, entries: [Entry]) -> List<Text> {
  var spans = List<(Int, Int)>()
  for start in 0..search.size {
    for end in start + 1..=search.size {
      is_term = entries.any(each => each.terms.has(spelled(search[start..end])))
      if is_term or end == start + 1 { spans.push((start, end)) }
    }
  }

  var required = List<Text>()
  for (start, end) in spans {
    if spans.count(other => other.0 <= start and end <= other.1) > 1 { continue }
    text = spelled(search[start..end])
    match entries.first_where(each => each.terms.has(text)) {
      none => required.push(text)
      some(found) => if found.kind != :ignored { required.push("#{found.id}") }
    }
  }

  required
}

test "a search agrees with a plain model" (
  drafts: List<Draft>,
  search: Wording,
  bag: List<Wording>,
) {
  entries = entries_of(drafts.first_items(each(1, 3, 20)))
  required = plain_required_words(search, entries)
  expect Glossary(entries).required_words(spelled(search)) == required
  if required.is_empty() { return }

  items = spelled_all(bag.first_items(3))
  expect Search(spelled(search), Glossary(entries)).finds(items)
    == items.any(item => plain_words(item, entries).has_all(Set.of(required)))
}

test "each of an entry's terms finds the others, whatever else has an entry" (drafts: List<Draft>) {
  all = entries_of(drafts.first_items(20))
  for found in all.filter(each => each.kind != :ignored) {
    for term in found.terms {
      search = Search(term, Glossary(all))
      for other in found.terms { expect search.finds([item_of(other)]) }
    }
  }
}
