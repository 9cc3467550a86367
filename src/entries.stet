// Supervisors keep the glossary's entries.
import error
import json { Json }
import server/db { Page, Tx }
import server/http { Created }
import server/row
import server/verbs { Verbs }
import ./access { Supervisor }
import ./contents
import ./glossary { Entry, Kind, Terms }
import ./inputs { Added, Paging }

pub fn add_routes(edit router: http.Router<Text>) {
  router.change("POST /glossary", add_entry)
  router.read("GET /glossary", list_entries)
  router.change("PUT /glossary/:id", replace_entry)
  router.change("DELETE /glossary/:id", remove_entry)
}

data EntryInput is Json { kind: Kind, terms: Terms }
  where kind != :ignored or terms.all(term => contents.words_of(term).size == 1),
    "each ignored term must be one word"

// The database refuses a 2,001st entry.
fn add_entry(supervisor: Supervisor, edit tx: Tx, new: EntryInput) -> Created<Added> {
  id = row.required(tx.execute_one<Int>("""
    insert into {access.entries(supervisor)} (kind, terms)
    values ({new.kind}, {new.terms}::text[]) returning id
    """))

  reserve_terms(supervisor, edit tx, id, new.terms)
  Created(Added { id })
}

fn list_entries(supervisor: Supervisor, paging: Paging) -> Page<Entry> {
  db.page<Entry>(access.entries(supervisor).read_only(), "id", paging.page())
}

pub fn load(supervisor: Supervisor, edit tx: Tx) -> List<Entry> {
  tx.all<Entry>("select * from {access.entries(supervisor)} order by id")
}

fn replace_entry(supervisor: Supervisor, edit tx: Tx, id: Int, new: EntryInput) {
  tx.must_change("""
    update {access.entries(supervisor)} set kind = {new.kind}, terms = {new.terms}::text[]
    where id = {id}
    """)

  tx.execute("delete from {access.reserved_terms(supervisor)} where entry_id = {id}")
  reserve_terms(supervisor, edit tx, id, new.terms)
}

fn remove_entry(supervisor: Supervisor, edit tx: Tx, id: Int) {
  tx.must_change("delete from {access.entries(supervisor)} where id = {id}")
}

// Fails if a term reads the same as another entry's.
fn reserve_terms(supervisor: Supervisor, edit tx: Tx, id: Int, terms: Terms) {
  readings = terms.map(term => contents.words_of(term).join(" "))
  reserved = tx.execute_all<Text>("""
    insert into {access.reserved_terms(supervisor)} (reading, entry_id)
    select reading, {id} from unnest({readings.sorted()}::text[]) as reading
    on conflict (reading) do nothing returning reading
    """)

  if readings.find_where(reading => not reserved.has(reading)) is some(at) {
    fail error.conflict("terms[{at}] reads the same as a term of another entry")
  }
}
