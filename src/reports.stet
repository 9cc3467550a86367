// Agents take passengers' reports. Each is about one bag.
import error
import json { Json }
import sql { Row }
import server/db { Tx }
import server/http { Created }
import server/row
import server/verbs { Verbs }
import ./access { Agent, ReportReader }
import ./contents { Item }
import ./inputs { Added, Label, Paging }
import ./journeys { Airport, Flights }
import ./luggage { Description, Report }
import ./searches { Listed, Listing, Sought }

pub fn add_routes(edit router: http.Router<Text>) {
  router.change("POST /reports", add_report)
  router.read("GET /reports", list_reports)
  router.read("GET /reports/:id", show_report)
  router.change("PUT /reports/:id", correct_report)
  router.change("POST /reports/:id/withdraw", withdraw_report)
}

pub type Status = open | matched | withdrawn
pub Status is Json
pub Status is Row

pub data ReportRow {
  id: Int,
  status: Status,
  passenger: Text,
  contact: Text,
  checked_in_at: Moment,
  flights: json.AsText<Flights>,
  description: Description,
}

pub ReportRow is Json
pub ReportRow is Row

ReportRow is Listed {
  fn row_id(self) -> Int { @id }
  fn items(self) -> [Item] { @description.contents }
}

pub fn ReportRow.check_is_open(self) {
  if @status != :open { fail error.conflict("the report is no longer open") }
}

// The airport that this service is at, which main reads from the settings.
pub data Here { airport: Airport }

pub fn ReportRow.for_matching(self, here: Here) -> Report {
  Report(@id, @checked_in_at, @flights.value, @description, here.airport)
}

data ReportInput is Json {
  passenger: Label,
  contact: Label,
  checked_in_at: Moment,
  flights: Flights,
  description: Description,
}

// The flights themselves may still be to come, as when a bag is missed at a transfer.
fn ReportInput.check_times(self) {
  inputs.check_has_happened("checked_in_at", @checked_in_at)
  if @checked_in_at > @flights[0].departs_at {
    fail error.bad_request("checked_in_at must not be after the first flight departs")
  }

  // This catches a mistyped year, and one so late that it couldn't be read back once it's saved.
  if @flights.any(flight => flight.arrives_at > @checked_in_at + 24h * 365) {
    fail error.bad_request("flights must land within a year of checked_in_at")
  }
}

fn add_report(agent: Agent, edit tx: Tx, new: ReportInput) -> Created<Added> {
  new.check_times()
  Description { color, shape, tag, contents } = new.description
  id = row.required(tx.execute_one<Int>("""
    insert into {access.reports_to_file(agent)}
      (passenger, contact, checked_in_at, flights, color, shape, tag, contents, filed_by)
    values ({new.passenger}, {new.contact}, {new.checked_in_at}, {json.AsText(new.flights)},
      {color}, {shape}, {tag}, {contents}::text[], {agent.id})
    returning id
    """))

  Created(Added { id })
}

data Filter is http.Query { status: Status = :open }

fn list_reports(
  reader: ReportReader,
  request: http.Request,
  filter: Filter,
  sought: Sought,
  paging: Paging,
) -> Listing<ReportRow> {
  reports = access.reports(reader)
  listed = reports.where("status = {filter.status}")
  searches.list(reader, request, reports, listed, sought, paging.page())
}

fn show_report(reader: ReportReader, id: Int) -> ReportRow {
  error.found(db.find<ReportRow>(access.reports(reader), id))
}

// Passengers remember more, and find their receipts.
fn correct_report(agent: Agent, edit tx: Tx, id: Int, take new: ReportInput) {
  reports = access.reports_to_file(agent)
  report = error.found(tx.find_for_update<ReportRow>(reports, id))
  report.check_is_open()
  new.check_times()
  ReportInput { passenger, contact, checked_in_at, flights, description } = take new
  tx.save(reports, report, ReportRow {
    ..report,
    passenger,
    contact,
    checked_in_at,
    flights: json.AsText(flights),
    description,
  })
}

// For a bag that has turned up somewhere else, or that the airline has paid for.
fn withdraw_report(agent: Agent, edit tx: Tx, id: Int) {
  reports = access.reports_to_file(agent)
  error.found(tx.find_for_update<ReportRow>(reports, id)).check_is_open()
  tx.must_change("update {reports} set status = 'withdrawn' where id = {id}")
}
