// Handlers describe the bags that they find.
import error
import json { Json }
import sql { Row }
import server/db { Tx }
import server/http { Created }
import server/row
import server/verbs { Verbs }
import ./access { BagReader, Handler, Supervisor }
import ./contents { Item }
import ./inputs { Added, Label, Paging }
import ./luggage { Bag, Description }
import ./searches { Listed, Listing, Sought }

pub fn add_routes(edit router: http.Router<Text>) {
  router.change("POST /bags", add_bag)
  router.read("GET /bags", list_bags)
  router.read("GET /bags/:id", show_bag)
  router.change("PUT /bags/:id", correct_bag)
  router.change("POST /bags/:id/dispose", dispose_of_bag)
}

pub type Status = held | released | disposed
pub Status is Json
pub Status is Row

pub data BagRow { id: Int, status: Status, found_at: Moment, place: Text, description: Description }
pub BagRow is Json
pub BagRow is Row

BagRow is Listed {
  fn row_id(self) -> Int { @id }
  fn items(self) -> [Item] { @description.contents }
}

pub fn BagRow.check_is_held(self) {
  if @status != :held { fail error.conflict("the bag is no longer held") }
}

pub fn BagRow.for_matching(self) -> Bag {
  Bag { id: @id, found_at: @found_at, description: @description }
}

data BagInput is Json { found_at: Moment, place: Label, description: Description }

fn add_bag(handler: Handler, edit tx: Tx, new: BagInput) -> Created<Added> {
  inputs.check_has_happened("found_at", new.found_at)
  Description { color, shape, tag, contents } = new.description
  id = row.required(tx.execute_one<Int>("""
    insert into {access.bags_to_describe(handler)}
      (found_at, place, color, shape, tag, contents, logged_by)
    values ({new.found_at}, {new.place}, {color}, {shape}, {tag}, {contents}::text[], {handler.id})
    returning id
    """))

  Created(Added { id })
}

data Filter is http.Query { status: Status = :held }

fn list_bags(
  reader: BagReader,
  request: http.Request,
  filter: Filter,
  sought: Sought,
  paging: Paging,
) -> Listing<BagRow> {
  bags = access.bags(reader)
  listed = bags.where("status = {filter.status}")
  searches.list(reader, request, bags, listed, sought, paging.page())
}

fn show_bag(reader: BagReader, id: Int) -> BagRow {
  error.found(db.find<BagRow>(access.bags(reader), id))
}

// One misread digit would otherwise rule out the bag's owner for good.
fn correct_bag(handler: Handler, edit tx: Tx, id: Int, take new: BagInput) {
  bags = access.bags_to_describe(handler)
  bag = error.found(tx.find_for_update<BagRow>(bags, id))
  bag.check_is_held()
  inputs.check_has_happened("found_at", new.found_at)
  BagInput { found_at, place, description } = take new
  tx.save(bags, bag, BagRow { ..bag, found_at, place, description })
}

// For a bag that leaves without a report: it was never claimed, or was logged twice.
fn dispose_of_bag(supervisor: Supervisor, edit tx: Tx, id: Int) {
  bags = access.bags_to_decide(supervisor)
  error.found(tx.find_for_update<BagRow>(bags, id)).check_is_held()
  tx.must_change("update {bags} set status = 'disposed' where id = {id}")
}
