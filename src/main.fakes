// Runs the real server beside its own database, on a simulated network and clock, for the tests in
// src/scenes. Each of those files says `with main` to get the providers below.
import keys { FakeKeys }
import sql
import server/db { Schema }
import server/scenarios
import server/test_db

with scenarios

pub const admin_token: Str = "the admin's token for tests"

// The test database accepts any client, so its password is empty.
with Keys, KeyChecks =
  FakeKeys.with_keys([("DATABASE_URL", "".bytes), ("ADMIN_TOKEN", admin_token.bytes)])

// Runs a scene on an empty database.
pub fn with_server(scene: fn()) { test_db.run(main, database.Migrations.steps, scene) }

pub fn with_settings(settings: [Str], scene: fn()) {
  test_db.run(main, database.Migrations.steps, settings: settings, scene)
}

pub fn with_rows(inserts: [Sql], scene: fn()) {
  test_db.run(main, database.Migrations.steps, inserts: inserts, scene)
}

// Runs a scene on rows that an older build saved. That build had the migrations before the first
// whose statement mentions `before`, and the server runs the rest as it starts.
pub fn with_older_database(before: Str, inserts: [Sql], autostart: Bool = true, scene: fn()) {
  steps = database.Migrations.steps
  end = steps.find_where(step => step.statement().with_placeholders().contains(before))
    else panic("no migration mentions that")
  test_db.run(main, steps[..end], autostart, inserts: inserts, scene)
}
