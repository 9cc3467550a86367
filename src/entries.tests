import ./samples { entry }

// Terms that an older build could save, each with how it reads now.
table Typed    | text: Str   | reading: Str {
  marbuta      | "مبخرة"     | "مبخره"
  heh          | "مبخره"     | "مبخره"
  urdu_heh     | "2 مبخرہ"   | "مبخره"
  filler       | "علي"       | ""
  one_letter   | "Ø"         | ""
  count        | "øne"       | ""
  pipe         | "pipes"     | "pipe"
  pipe_by_size | "pipe, ø 5" | "pipe"
  skis         | "skis"      | "ski"
  sky          | "sky"       | "sky"
}

test "a term stays just if it has words, and no older entry has one that reads the same" (
  typed: List<List<Typed>>,
) {
  var saved = List<Entry>(), expected = Saved { entries: [], owners: Map() }
  for id, terms in typed {
    saved.push(entry(id, :same, terms.map(term => "{term.text}")))
    kept = terms.filter(term => {
      term.reading != ""
        and not typed[..id].any(older => older.any(each => each.reading == term.reading))
    })

    if not kept.is_empty() {
      expected.entries.push(entry(id, :same, kept.map(term => "{term.text}")))
    }

    for term in kept { expected.owners[term.reading] = id }
  }

  left = Saved { entries: saved, owners: Map.of_pairs([("stale", 0)]) }.reread()
  expect left == expected

  // Startup goes on until this holds.
  expect left.reread() == left
}
