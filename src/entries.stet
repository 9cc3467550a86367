// Supervisors keep the glossary's entries.
import backoff
import error
import json { Json }
import sql { Row }
import server/db { Page, Tx }
import server/http { Created }
import server/row
import server/verbs { Verbs }
import ./access { Supervisor }
import ./contents
import ./glossary { Entry, Kind, Terms }
import ./inputs { Added, Paging }

pub fn add_routes(edit router: http.Router<Text>) {
  router.change("POST /glossary", add_entry)
  router.read("GET /glossary", list_entries)
  router.change("PUT /glossary/:id", replace_entry)
  router.change("DELETE /glossary/:id", remove_entry)
}

data EntryInput is Json { kind: Kind, terms: Terms }
  where kind != :ignored or terms.all(term => contents.words_of(term).size == 1),
    "each ignored term must be one word"

// The database refuses a 2,001st entry.
fn add_entry(supervisor: Supervisor, edit tx: Tx, new: EntryInput) -> Created<Added> {
  id = row.required(tx.execute_one<Int>("""
    insert into {access.entries(supervisor)} (kind, terms)
    values ({new.kind}, {new.terms}::text[]) returning id
    """))

  reserve_terms(supervisor, edit tx, id, new.terms)
  Created(Added { id })
}

fn list_entries(supervisor: Supervisor, paging: Paging) -> Page<Entry> {
  db.page<Entry>(access.entries(supervisor).read_only(), "id", paging.page())
}

pub fn load(supervisor: Supervisor, edit tx: Tx) -> List<Entry> {
  tx.all<Entry>("select * from {access.entries(supervisor)} order by id")
}

fn replace_entry(supervisor: Supervisor, edit tx: Tx, id: Int, new: EntryInput) {
  tx.must_change("""
    update {access.entries(supervisor)} set kind = {new.kind}, terms = {new.terms}::text[]
    where id = {id}
    """)

  tx.execute("delete from {access.reserved_terms(supervisor)} where entry_id = {id}")
  reserve_terms(supervisor, edit tx, id, new.terms)
}

fn remove_entry(supervisor: Supervisor, edit tx: Tx, id: Int) {
  tx.must_change("delete from {access.entries(supervisor)} where id = {id}")
}

fn reading_of(term: Str) -> Text { contents.words_of(term).join(" ") }

// Fails if a term reads the same as another entry's.
fn reserve_terms(supervisor: Supervisor, edit tx: Tx, id: Int, terms: Terms) {
  readings = terms.map(term => reading_of(term))
  reserved = tx.execute_all<Text>("""
    insert into {access.reserved_terms(supervisor)} (reading, entry_id)
    select reading, {id} from unnest({readings.sorted()}::text[]) as reading
    on conflict (reading) do nothing returning reading
    """)

  if readings.find_where(reading => not reserved.has(reading)) is some(at) {
    fail error.conflict("terms[{at}] reads the same as a term of another entry")
  }
}

// ## Entries that an older build saved

// The entries, oldest first, and the id of the one that has each reading.
data Saved { entries: List<Entry>, owners: Map<Text, Int> }

// Returns what's left when this build reads the terms. One goes if it has no words, or reads the
// same as an older entry's, and an entry goes with its last term.
fn Saved.reread(self) -> Saved {
  var left = Saved { entries: [], owners: Map() }
  for entry in @entries {
    var terms = List<Text>()
    for term in entry.terms {
      reading = reading_of(term)
      if reading.is_empty() { continue }
      if left.owners.get_or_insert(reading, entry.id) == entry.id { terms.push(term) }
    }

    if not terms.is_empty() {
      left.entries.push(Entry { id: entry.id, kind: entry.kind, terms })
    }
  }

  left
}

// Brings the saved glossary into line with how this build reads words. It writes nothing if that's
// so already, and several copies can run it at once.
pub fn reread_saved() {
  // It's safe to repeat, so it waits out a database that's away for a minute or so.
  backoff.retry_any_failure(reread_until_current, max_attempts: 20, max_delay: 5s)
}

fn reread_until_current() {
  loop {
    // Reading the largest glossary could take longer than a transaction may sit idle.
    saved = db.snapshot(tx => load_saved(edit tx))
    left = saved.reread()
    if left == saved { return }
    db.transaction(tx => if load_saved(edit tx) == saved { replace_saved(edit tx, saved, left) })
  }
}

data Reserved is Row { reading: Text, entry_id: Int }

fn load_saved(edit tx: Tx) -> Saved {
  reserved = tx.all<Reserved>("select * from {access.all_reserved_terms()}")
  Saved {
    entries: tx.all<Entry>("select * from {access.all_entries()} order by id"),
    owners: Map.of(reserved, each => (each.reading, each.entry_id)),
  }
}

fn replace_saved(edit tx: Tx, saved: Saved, left: Saved) {
  kept = Map.of(left.entries, entry => (entry.id, entry.terms))
  for Entry { id, terms, .. } in saved.entries {
    if kept.get(id) == terms { continue }
    tx.log_after_commit("glossary entry {id} lost terms that clash or have no words")
    match kept.get(id) {
      none => tx.must_change("delete from {access.all_entries()} where id = {id}")
      some(rest) =>
        tx.must_change("update {access.all_entries()} set terms = {rest}::text[] where id = {id}")
    }
  }

  tx.execute("delete from {access.all_reserved_terms()}")
  tx.execute("""
    insert into {access.all_reserved_terms()} (reading, entry_id)
    select * from unnest({left.owners.keys()}::text[], {left.owners.values()}::bigint[])
    """)
}
