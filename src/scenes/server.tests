// Runs the real server beside a database, on a simulated network and clock, for the scenes in this
// folder. That clock starts on 2027-03-01.
import sql
import server/db { Schema }
import server/scenarios { anonymous, becomes_true, start }
import server/test_db
import ../database { Migrations }
import ../main

pub const admin_token: Str = "the admin's token for tests"

// The server starts on a database that has its tables, and only the first admin in them.
pub fn with_server(scene: fn()) { run(Migrations.steps, [], true, scene) }

// Earlier builds, by how many of the migrations each had.
pub table Build             | migrations: Int {
  before_random_job_ids     | 6
  with_a_stored_admin_token | 9
  before_revisions          | 10
  before_rules_version_2    | 16
}

// The server starts on the tables that an earlier build left, with these rows in them.
pub fn with_rows_from(build: Build, rows: [Sql], autostart: Bool = true, scene: fn()) {
  run(Migrations.steps[..build.migrations], rows, autostart, scene)
}

fn run(migrations: [db.Step], inserts: [Sql], autostart: Bool, scene: fn()) {
  test_db.run(
    main.main,
    migrations,
    autostart,
    ["ADMIN_TOKEN={admin_token}"],
    inserts: inserts,
    scene,
  )
}

// `start` doesn't wait for the server to listen. This returns as soon as it answers anything.
pub fn start_and_wait() {
  start([])
  expect becomes_true(1m, () => anonymous().get("/healthz").end is :status(_))
}
