// Keeping the glossary's entries. glossary.tests has what they do to matches.
import sql
import tasks
import server/db
import server/scenarios
import server/test_db
import /src/entries
import /src/main { with_older_database, with_rows, with_server }
import ./helpers { add_entry, bag_totals, dryer_entry, entry_body, hire, laptop_entry, stock }

with main

test "a supervisor adds, replaces and removes entries, which are listed as typed, oldest first" {
  with_server(() => {
    supervisor = hire("sam", :supervisor)
    for body in [laptop_entry(), dryer_entry(), entry_body("ignored", ["pcs"])] {
      _ = add_entry(supervisor, body)
    }

    expect supervisor.put("/glossary/1", entry_body("everyday", [" Dates ", "date"])).status()
      == 204
    expect supervisor.delete("/glossary/2").status() == 204

    first = supervisor.get("/glossary?limit=1")
    expect first.json_at("items") == `[{"id":1,"kind":"everyday","terms":[" Dates ","date"]}]`
    expect supervisor.get("/glossary?after={first.text_at("next")}").body
      == `{"items":[{"id":3,"kind":"ignored","terms":["pcs"]}]}`

    expect supervisor.delete("/glossary/2").status() == 404
    for terms in [["oud"], ["pcs"]] {
      expect supervisor.put("/glossary/2", entry_body("same", terms)).status() == 404
    }
  })
}

test "an entry that makes no sense is refused, whether it's new or a replacement" {
  with_server(() => {
    supervisor = hire("sam", :supervisor)
    id = add_entry(supervisor, entry_body("same", List.filled(20, "é".repeat(80)[..])))
    _ = add_entry(supervisor, entry_body("everyday", ["a pair of red Yamaha alto saxophones"]))
    _ = add_entry(supervisor, entry_body("ignored", ["a few pcs"]))
    for body in [
      entry_body("same", []),
      entry_body("same", ["three"]),
      entry_body("same", ["501"]),
      entry_body("same", ["red Yamaha alto saxophone case"]),
      entry_body("ignored", ["hair clip"]),
      entry_body("ignored", ["oud", "hair clip"]),
      entry_body("same", ["oud", ""]),
      entry_body("same", ["o\u{0}ud"]),
      entry_body("same", ["x".repeat(81)]),
      entry_body("same", List.filled(21, "oud")),
      entry_body("similar", ["oud"]),
      `{"terms":["oud"]}`,
    ] {
      expect (body, supervisor.post("/glossary", body).status()) == (body, 400)
      expect (body, supervisor.put("/glossary/{id}", body).status()) == (body, 400)
    }
  })
}

test "a term can't read the same as another entry's, until that entry gives it up" {
  with_server(() => {
    supervisor = hire("sam", :supervisor)
    (laptop, dryer) = (add_entry(supervisor, laptop_entry()), add_entry(supervisor, dryer_entry()))
    other = add_entry(supervisor, entry_body("same", ["dryer", "dryers"]))
    before = supervisor.get("/glossary").body
    for body in [
      entry_body("same", ["LAPTOPS"]),
      entry_body("same", ["hair-dryers"]),
      entry_body("ignored", ["oud", "2 laptops"]),
    ] {
      expect supervisor.post("/glossary", body).status() == 409
      expect supervisor.put("/glossary/{other}", body).status() == 409
    }

    // A refusal changes nothing, and an entry doesn't clash with what it replaces.
    expect supervisor.get("/glossary").body == before
    expect supervisor.post("/glossary", entry_body("same", ["dryer"])).status() == 409
    expect supervisor.put("/glossary/{laptop}", entry_body("same", ["MacBook"])).status() == 204
    expect supervisor.delete("/glossary/{dryer}").status() == 204
    _ = add_entry(supervisor, entry_body("same", ["LAPTOPS", "hair-dryers", "oud"]))
  })
}

test "of eight entries that are sent at once with one term, only one is saved" {
  replacing = each(0, 4)
  with_server(() => {
    supervisors = [hire("sam", :supervisor), hire("sue", :supervisor)]
    ids = List.filled_by(replacing, n => add_entry(supervisors[0], entry_body("same", ["lute{n}"])))
    statuses = tasks.map_index(8, n => {
      (supervisor, body) = (supervisors[n % 2], entry_body("same", ["lute{n}", "oud"]))
      if n < replacing { return supervisor.put("/glossary/{ids[n]}", body).status() }
      supervisor.post("/glossary", body).status()
    })

    winner = statuses.find_where(status => status != 409) else panic("all were refused")
    expect statuses[winner] == if winner < replacing { 204 } else { 201 }
    expect statuses.count(status => status == 409) == 7
    expect test_db.rows("select terms[1] from glossary_entry where 'oud' = any(terms)")
      == [[some("lute{winner}")]]
  })
}

test "the glossary takes a 2,000th entry and no more, even when requests race" {
  nearly_full: Sql = """
    insert into glossary_entry (kind, terms)
    select 'same', array['thing' || n] from generate_series(1, 1999) as n
    """

  with_rows([nearly_full], () => {
    supervisor = hire("sam", :supervisor)
    statuses = tasks.map_index(
      4,
      n => supervisor.post("/glossary", entry_body("same", ["lute{n}"])).status(),
    )
    expect statuses.sorted() == [201, 409, 409, 409]

    expect supervisor.put("/glossary/1", laptop_entry()).status() == 204
    expect supervisor.delete("/glossary/2").status() == 204
    _ = add_entry(supervisor, dryer_entry())
    expect supervisor.post("/glossary", entry_body("same", ["oud"])).status() == 409
  })
}

// ## Entries that an older build saved

// Starts on a glossary with the readings that the build before the groups of letters saved.
fn with_older_glossary(autostart: Bool, scene: fn()) {
  saved: Sql = """
    insert into glossary_entry (kind, terms) values
      ('same', array['مبخرة', 'censer']),
      ('same', array['مبخره', 'burner']),
      ('ignored', array['علي']),
      ('same', array['skis'])
    """

  readings: Sql = """
    insert into reserved_term (reading, entry_id) values
      ('مبخرة', 1), ('censer', 1), ('مبخره', 2), ('burner', 2), ('علي', 3), ('ski', 4)
    """

  with_older_database(before: "reread_letters_and_short_words", [saved, readings], autostart, scene)
}

test "saved terms that now clash or have no words go, and new ones meet the new readings" {
  with_older_glossary(autostart: true, () => {
    supervisor = stock([["censer"]], ["مبخره"])
    expect supervisor.get("/glossary").json_at("items")
      == `[{"id":1,"kind":"same","terms":["مبخرة","censer"]},`
        + `{"id":2,"kind":"same","terms":["burner"]},{"id":4,"kind":"same","terms":["skis"]}]`
    expect bag_totals(supervisor, report_id: 1) == [57]
    for term in ["مبخره", "ski", "burners"] {
      expect supervisor.post("/glossary", entry_body("same", [term])).status() == 409
    }

    _ = add_entry(supervisor, entry_body("same", ["sky"]))
    listed = supervisor.get("/glossary").body
    scenarios.kill()
    scenarios.start([])
    expect supervisor.get("/glossary").body == listed

    // The reading is the older entry's, and goes with it.
    expect supervisor.delete("/glossary/1").status() == 204
    _ = add_entry(supervisor, entry_body("same", ["مبخره"]))
  })
}

fn reserved_terms() -> Text {
  rows = test_db.rows("select entry_id || ' ' || reading from reserved_term order by 1")
  rows.filter_map(row => row[0]).join(", ")
}

test "whatever fails as an older glossary is read again, each term that's left is reserved" {
  set_time_limit(5m)
  with_older_glossary(autostart: false, () => {
    simulate(() => {
      scenarios.start([])
      scenarios.wait(1s)
    })

    // The server rightly stops if it's refused its port, so this asks the database.
    expect scenarios.becomes_true(
      1m,
      () => reserved_terms() == "1 censer, 1 مبخره, 2 burner, 4 ski",
    )
    expect test_db.rows("select terms::text from glossary_entry order by id")
      == [[some(`{مبخرة,censer}`)], [some(`{burner}`)], [some(`{skis}`)]]
  })
}

test "several copies can read an older glossary again at the same time" {
  with_older_glossary(autostart: false, () => {
    with db.Pool = db.new_pool(), db.Db = test_db.of_scene() {
      _ = tasks.map_index(4, _ => entries.reread_saved())
    }

    expect reserved_terms() == "1 censer, 1 مبخره, 2 burner, 4 ski"
  })
}
