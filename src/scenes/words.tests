// How items are read into words. Looks give 30 points, unless a scene names a color, so a total
// of 30 means that no word is shared.
import /src/main { with_server }
import ./helpers {
  Staff, add_entry, described, entry_body, file_report, gist, hire_staff, ids, log_bag, ranking,
  search, stock, unmatched_words,
}

with main

// ## Scripts, letters and plurals

test "different things in Hindi, Malayalam, Thai or Japanese have nothing in common" {
  (found, lost) = each(
    ("किताब", "ताला"),  // A book and a lock.
    ("फूल", "फल"),       // Flowers and fruit.
    ("സാരി", "കസേര"),   // A sari and a chair.
    ("ข้าว", "ขาว"),     // Rice and white.
    ("かぎ", "かき"),   // A key and a persimmon.
  )

  with_server(() => {
    expect ranking(stock([[found]], [lost]).get("/reports/1/matches")) == [(1, 30, false)]
  })
}

test "one shared word earns one word's points, whatever is in it or beside it" {
  (found, lost) = each(("किताब", "किताब"), ("Lego™", "Lego"), ("saxo\u{ad}phone", "saxophone"))
  with_server(() => {
    expect ranking(stock([[found]], [lost]).get("/reports/1/matches")) == [(1, 57, true)]
  })
}

test "a shared \"and\" earns nothing in Arabic, and a toe isn't taken for \"to\"" {
  (found, lost, total) = each(
    ("قميص و حذاء", "عطر و جوارب", 30),  // A shirt and shoes, against perfume and socks.
    ("toe ring", "toe ring", 57),
    ("toe ring", "toe", 57),
  )

  with_server(() => {
    expect stock([[found]], [lost]).get("/reports/1/matches").int_at("bags.0.total") == total
  })
}

// Checks the total for a report of one item and a bag of another, and whether a search finds it.
fn check_pair(lost: Str, found: Str, total: Int) {
  with_server(() => {
    Staff { handler, agent, supervisor } = hire_staff()
    _ = (log_bag(handler, described([found])), file_report(agent, described([lost])))
    review = supervisor.get("/reports/1/matches")
    expect review.int_at("bags.0.total") == total
    expect review.text_at("description.contents.0") == lost
    expect review.text_at("bags.0.description.contents.0") == found
    for client in [handler, supervisor] {
      expect ids(search(client, "/bags", lost)).size == if total > 30 { 1 } else { 0 }
    }
  })
}

test "one word matches, and is found, whichever keyboard it was typed on" {
  (lost, found, total) = each(
    ("مبخره", "مبخرة", 57),
    ("مبخرہ", "مبخرة", 57),
    ("حلوي", "حلوى", 57),
    ("كرسي", "کرسی", 57),
    ("RAKI", "rakı", 57),
    ("smorrebrod", "Smørrebrød", 57),
    ("Lodz", "Łódź", 57),
    ("عبايه", "عباية", 31),  // An everyday word.
    ("عود", "العود", 30),
  )

  check_pair(lost, found, total)
}

test "filler is filler on any keyboard" {
  with_server(() => {
    Staff { handler, supervisor, .. } = hire_staff()
    for item in ["فى", "علي"] {
      expect search(handler, "/bags", item).status() == 400
      expect search(supervisor, "/bags", item).status() == 400
    }
  })
}

test "skis aren't a sky blue shirt, in matches, searches, unmatched words or the glossary" {
  with_server(() => {
    Staff { handler, agent, supervisor } = hire_staff()
    a = log_bag(handler, described(["sky blue shirt"]))
    path = "/reports/{file_report(agent, described(["skis"]))}/matches"
    expect unmatched_words(supervisor) == [`{"word":"skis","item":"skis","reports":1}`]

    b = log_bag(handler, described(["skis"], "navy"))
    expect ranking(supervisor.get(path)) == [(b, 49, false), (a, 30, false)]
    expect supervisor.get(path).json_at("question") == "null"
    for client in [handler, supervisor] {
      expect ids(search(client, "/bags", "skis")) == [b]
      expect ids(search(client, "/bags", "sky")) == [a]
    }

    for body in [entry_body("ignored", ["sky"]), entry_body("same", ["skis"])] {
      _ = add_entry(supervisor, body)
    }

    expect ranking(supervisor.get(path)) == [(b, 49, false), (a, 30, false)]
  })
}

test "a short word in i or o isn't taken for another, and plurals still meet" {
  (lost, found, total) = each(
    ("silk ties", "TI-84 calculator", 30),
    ("aloe vera gel", "Alo leggings", 30),
    ("Raspberry Pi", "apple pie", 30),
    ("Jo Malone candle", "Trader Joe's cookies", 30),
    ("ski", "skis", 57),
    ("sky", "skies", 57),
    ("tie", "ties", 57),
    ("pie", "pies", 57),
    ("aloe", "aloes", 57),
    ("duo", "duos", 57),
    ("chilli", "chillies", 57),
    ("mango", "mangoes", 57),
    ("Sony", "Soni", 57),  // This is README.md's limit.
  )

  check_pair(lost, found, total)
}

test "a digit counts as one of a short word's letters, and some short words are misread" {
  (lost, found, total) = each(
    ("X1i", "X1y", 30),
    ("X10i", "X10y", 57),
    ("go", "goes", 30),  // These two are among README.md's limits.
    ("tie", "Ty", 57),
  )

  check_pair(lost, found, total)
}

// This is one of README.md's limits.
test "a single Western digit isn't compared, even where it names a model" {
  with_server(() => {
    supervisor = stock([["PlayStation 4"], ["PlayStation 5"]], ["PlayStation 5"])
    review = supervisor.get("/reports/1/matches")
    expect ranking(review) == [(1, 52, true), (2, 52, true)] and gist(review) == "photo: "
    expect ids(search(supervisor, "/bags", "PlayStation 5")) == [1, 2]
  })
}

// ## Counts and shades

test "a shared count earns nothing" {
  (found, lost) =
    each(("12 shirts", "12 mangoes"), ("a few shirts", "a few books"), ("٢ قميص", "٢ حذاء"))

  with_server(() => {
    review = stock([[found]], [lost]).get("/reports/1/matches")
    expect ranking(review) == [(1, 30, false)]
    expect review.text_at("description.contents.0") == lost
    expect review.text_at("bags.0.description.contents.0") == found
  })
}

test "a count that the bag lacks costs nothing" {
  with_server(() => {
    supervisor = stock([["drone"]], ["drone", "10 shirts", "several socks"])
    expect ranking(supervisor.get("/reports/1/matches")) == [(1, 57, true)]
  })
}

test "a count doesn't match a model's number, or make it less rare" {
  with_server(() => {
    supervisor = stock([["iPhone 14"], ["iPhone 15"], ["14 shirts"]], ["iPhone 14"])
    expect ranking(supervisor.get("/reports/1/matches"))
      == [(1, 57, true), (2, 52, true), (3, 30, false)]
  })
}

test "a word that only looks like a count or a shade keeps its weight" {
  (found, lost) = each(("35mm film", "35mm camera"), ("gold", "gold coins"))
  with_server(() => {
    expect ranking(stock([[found]], [lost]).get("/reports/1/matches")) == [(1, 57, true)]
  })
}

test "the owner's bag beats a stranger's that shares only a count and a shade" {
  with_server(() => {
    supervisor = stock(
      [["saxophone", "shirts"], ["three books", "navy socks"]],
      ["saxophone", "three navy shirts"],
    )

    review = supervisor.get("/reports/1/matches")
    expect ranking(review) == [(1, 58, true), (2, 31, false)]
    expect review.json_at("question") == "null"
    queue = supervisor.get("/matches")
    expect queue.int_at("items.size") == 1 and ranking(queue, "items.0.bags") == [(1, 58, true)]
  })
}

test "shared shades don't make a strong match" {
  with_server(() => {
    supervisor = stock([["dark purple socks"]], ["dark purple dress"])
    expect ranking(supervisor.get("/reports/1/matches")) == [(1, 31, false)]
  })
}

test "a count and a shade don't make an item worth asking about" {
  with_server(() => {
    supervisor = stock([["drone", "three maroon shirts"], ["drone", "kettle"]], ["drone"])
    review = supervisor.get("/reports/1/matches")
    expect ranking(review) == [(1, 52, true), (2, 52, true)]
    expect review.text_at("question.about") == "contents"
    expect review.json_at("question.clues") == `[{"bag_id":2,"detail":"kettle"}]`
  })
}
