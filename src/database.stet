// The tables. `stet test` checks every statement in the program against them.
import server/db
import server/db_rules
import server/idempotency_sql

pub type Migrations {}

// At startup the server runs any of these that it hasn't run before. To change a table, add a step
// at the end, and never edit one that has run. For a rule that spans rows, such as a total, add a
// step from server/db_rules (`stet doc SQL-RULES.checked`).
pub Migrations is db.Schema {
  steps = [
    // Another app has another id, so neither starts on the other's database. Only change it if you
    // copy this project to begin a new app.
    db.app_id("65e00e196078128a"),
    idempotency_sql.create_table,
    db.step(
      "create_account",
      """
        create table account (
          id bigserial primary key,
          name text not null,
          role text not null,
          token_hash bytea unique);
        insert into account (name, role) values ('admin', 'admin')
        """,
    ),
    db.step(
      "create_bag",
      """
        create table bag (
          id bigserial primary key,
          status text not null default 'held' check (status in ('held', 'released', 'disposed')),
          found_at timestamptz not null,
          place text not null,
          color text not null,
          shape text not null,
          tag text not null check (length(tag) = 10 and tag !~ '[^0-9?]'),
          contents text[] not null,
          logged_by bigint not null references account);
        create index bag_by_status on bag (status, id)
        """,
    ),
    db.step(
      "create_report",
      """
        create table report (
          id bigserial primary key,
          status text not null default 'open' check (status in ('open', 'matched', 'withdrawn')),
          passenger text not null,
          contact text not null,
          checked_in_at timestamptz not null,
          flights jsonb not null,
          color text not null,
          shape text not null,
          tag text not null check (length(tag) = 10 and tag !~ '[^0-9?]'),
          contents text[] not null,
          filed_by bigint not null references account);
        create index report_by_status on report (status, id)
        """,
    ),

    // The keys let a bag go to only one report, and a report have only one bag.
    db.step(
      "create_release",
      """
        create table release (
          bag_id bigint primary key references bag,
          report_id bigint not null unique references report,
          released_by bigint not null references account,
          released_at timestamptz not null default now())
        """,
    ),
    db_rules.on_update("release_is_never_changed", "release", "false"),
    db_rules.on_delete("release_is_never_deleted", "release", "false"),
    db_rules.on_update("bag_is_final_once_gone", "bag", "old.status = 'held'"),
    db_rules.on_update("report_is_final_once_closed", "report", "old.status = 'open'"),
    db_rules.always(
      "released_bag_has_release",
      "bag",
      "(status = 'released') = exists (select 1 from release where bag_id = bag.id)",
    ),
    db_rules.always(
      "matched_report_has_release",
      "report",
      "(status = 'matched') = exists (select 1 from release where report_id = report.id)",
    ),
    db.step(
      "create_rejection",
      """
        create table rejection (
          report_id bigint not null references report,
          bag_id bigint not null references bag,
          rejected_by bigint not null references account,
          rejected_at timestamptz not null default now(),
          primary key (report_id, bag_id))
        """,
    ),

    // A bag and a report are final once they have a release, so these only need checking when it's
    // added. They share no code with src/luggage.stet, which decides the same things first.
    // Older builds keep them too, so going back to one is safe.
    db_rules.on_insert(
      "release_is_by_supervisor",
      "release",
      "exists (select 1 from account where id = new.released_by and role = 'supervisor')",
    ).ignorable(),
    db_rules.on_insert(
      "release_is_found_after_check_in",
      "release",
      """
        (select found_at from bag where id = new.bag_id)
          >= (select checked_in_at from report where id = new.report_id)
        """,
    ).ignorable(),
    db_rules.on_insert(
      "release_has_agreeing_tags",
      "release",
      """
        not exists (
          select 1 from bag, report, generate_series(1, 10) as place (n)
          where bag.id = new.bag_id and report.id = new.report_id
            and substr(bag.tag, place.n, 1) not in ('?', substr(report.tag, place.n, 1))
            and substr(report.tag, place.n, 1) <> '?')
        """,
    ).ignorable(),

    // The AIRPORT setting when the bag was released. A build from before this step leaves it null.
    db.step("add_release_airport", "alter table release add column airport text").ignorable(),

    // No flight up to the first that lands here is too long for the bag to have made it. As in
    // `earliest_arrival`, a quarter of a flight is rounded down to a microsecond.
    db_rules.on_insert(
      "release_had_time_to_fly_here",
      "release",
      """
        not exists (
          select 1 from bag, report,
            jsonb_array_elements(report.flights) with ordinality as leg (flight, n)
          where bag.id = new.bag_id and report.id = new.report_id
            and report.flights -> 0 ->> 'from' <> new.airport
            and leg.n <= (
              select min(landing.n)
              from jsonb_array_elements(report.flights) with ordinality as landing (flight, n)
              where landing.flight ->> 'to' = new.airport)
            and 1000000 * extract(epoch from bag.found_at - report.checked_in_at)
              < 3 * floor(250000 * extract(epoch from
                (leg.flight ->> 'arrives_at')::timestamptz
                  - (leg.flight ->> 'departs_at')::timestamptz)))
        """,
    ).ignorable(),

    // The first admin's only token is the ADMIN_TOKEN setting. A stored one would outlast it.
    db.step(
      "first_admin_has_no_stored_token",
      """
        update account set token_hash = null where id = 1;
        alter table account
          add constraint first_admin_has_no_stored_token check (id <> 1 or token_hash is null)
        """,
    ).ignorable(),

    // A reading is a term's words, and its key keeps two entries from having the same one. Each
    // build fills `reserved_term` again as it starts, if it reads any saved term differently.
    // An older build matches as if the glossary were empty.
    db.step(
      "create_glossary",
      """
        create table glossary_entry (
          id bigserial primary key,
          kind text not null check (kind in ('same', 'everyday', 'ignored')),
          terms text[] not null);
        create table reserved_term (
          reading text primary key,
          entry_id bigint not null references glossary_entry on delete cascade);
        create index reserved_term_by_entry on reserved_term (entry_id)
        """,
    ).ignorable(),
    db_rules.on_insert(
      "glossary_has_room",
      "glossary_entry",
      "(select count(*) from glossary_entry) <= 2000",
      message: "the glossary already has 2,000 entries",
    ).ignorable(),

    // This only marks a change in how words are read. An older build would take entries for "ski"
    // and "sky" as one, and go by readings that it didn't make.
    db.step("reread_letters_and_short_words", "select 1 as reread_letters_and_short_words"),
  ]
}
