// Searches a list of bags or reports for an item.
import error
import json { Json }
import sql { Row }
import server/db { Page, PageRequest }
import server/http
import ./access { OneOf }
import ./contents { Item }
import ./entries
import ./glossary { Glossary }

// An empty `item` gets 400, and isn't taken for no search.
pub data Sought { item: Item? }
pub Sought is http.Query { null_is_none = false }

type Search { glossary: Glossary, required: List<Text> }

// Fails with 400 if the text is left with no words.
fn Search.new(text: Str, take glossary: Glossary) -> Search {
  claim fails == (old glossary).required_words(text).is_empty()
  claim if succeeds { result.required == (old glossary).required_words(text) }
  claim if succeeds { identical(result.glossary, old glossary) }

  required = glossary.required_words(text)
  if required.is_empty() {
    fail error.bad_request("item must have a word to search for")
  }

  Search { glossary, required }
}

fn Search.finds(self, items: [Item]) -> Bool {
  claim result == any item in items {
    every word in @required { @glossary.words_of(item).has(word) }
  }

  items.any(item => {
    words = @glossary.words_of(item)
    @required.all(word => words.has(word))
  })
}

// Rule 16.
pub proof fn item_finds_itself(glossary: Glossary, items: [Item], item: Item) {
  require items.has(item)
  claim if Search(item, glossary) returns search { search.finds(items) }
}

// Only a supervisor's search uses the glossary, since nothing that anyone else is sent may depend
// on it (rule 15).
fn search_by<A>(reader: OneOf<A>, request: http.Request, item: Str) -> Frozen<Search> {
  supervisor = reader.as_supervisor() else return Frozen.of(Search(item, Glossary()))
  loaded = db.snapshot(tx => entries.load(supervisor, edit tx))
  request.compute(() => Frozen.of(Search(item, Glossary(loaded))))
}

// ## Pages

pub trait Listed {
  row_id(self) -> Int
  items(self) -> [Item]
}

// On the last page, a search's `next` is null, and a whole list's is left out.
pub data Listing<R> { items: List<R>, next: Text?? }
pub Listing<R: Json> is Json

// Returns a page of the rows in `listed`, or of those that have the item if one is sought. `table`
// has the rows of every status.
pub inline fn list<R: Listed + Row + Copy + Owned, T: sql.Named, A>(
  reader: OneOf<A>,
  request: http.Request,
  table: sql.Rows<T>,
  listed: sql.Rows<T>,
  sought: Sought,
  wanted: PageRequest,
) -> Listing<R> {
  item = sought.item else {
    Page { items, next } = db.page<R>(listed, "id", wanted)
    return Listing { items, next: next.map(after => some(after)) }
  }

  search = search_by(reader, request, item)
  Page { items, next } = page_of_finds<R, T>(request, table, listed, search, wanted)
  Listing { items, next: some(next) }
}

// Rows are read in batches, so that a search can stop early and never holds a whole list.
const batch_size = 1_000
const most_rows_tried = 10_000

inline fn page_of_finds<R: Listed + Row + Copy + Owned, T: sql.Named>(
  request: http.Request,
  table: sql.Rows<T>,
  listed: sql.Rows<T>,
  search: Search,
  wanted: PageRequest,
) -> Page<R> {
  var found = List<R>(), after = wanted.after
  for _ in 0..most_rows_tried / batch_size {
    batch = db.page<R>(listed, "id", PageRequest { after, limit: batch_size })
    found.append(request.compute(() => batch.items.filter(row => search.finds(row.items()))))
    after = batch.next
    if after is none or found.size > wanted.limit { break }
  }

  if found.size <= wanted.limit { return Page { items: found, next: after } }

  // Only `db.page` can make a `next`. The last row may have left the list by now, but no row ever
  // leaves the table.
  found.truncate(wanted.limit)
  from_last = table.where("id >= {found[wanted.limit - 1].row_id()}")
  Page { items: found, next: db.page<R>(from_last, "id", PageRequest { limit: 1 }).next }
}
