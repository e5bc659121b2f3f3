// Reads and writes a scene's database directly, without the server.
import json
import sql
import server/db
import server/scenarios { TestClient }
import server/test_db
import ../applications
import ../assessment { Assessment }
import ../criteria { Criteria }
import ../samples
import ./clients { with_token }

// ## What's saved

// Works out each saved assessment again, from nothing but the rows.
pub fn expect_saved_assessments_are_earned() {
  for row in test_db.rows("""
    select history, criteria, as_of, assessment from application join opening on id = opening_id
    """) {
    [work, wanted, as_of, saved] = row.map(value => value else "") else panic("it has four columns")
    jobs = json.decode<applications.WorkHistory>(work).jobs
    expect json.decode<Assessment>(saved)
      == assessment.assess(jobs, json.decode<Criteria>(wanted), samples.month(as_of))
  }
}

// What applicants sent, which no upgrade may change.
pub fn submissions() -> List<List<Text?>> {
  test_db.rows(
    "select applicant_id, opening_id, submitted_at, history from application order by 1, 2"
  )
}

// All that a revision writes.
pub fn revised_rows() -> List<List<List<Text?>>> {
  [
    test_db.rows("select * from opening order by id"),
    test_db.rows("select * from opening_revision order by opening_id, revision"),
    test_db.rows("select * from application order by applicant_id, opening_id"),
  ]
}

// Each row's version in Postgres, which any write changes.
pub fn row_versions() -> List<List<Text?>> {
  test_db.rows("select ctid from application order by applicant_id, opening_id")
}

// ## What earlier builds left

// Leaves each assessment as a build with other rules might have saved it.
pub fn assess_as_an_earlier_build() {
  with db.Pool = db.new_pool(), db.Db = test_db.of_scene() {
    _ = db.execute("""
      update application set assessment = '\{"verdict": "near_miss", "lacks": [], "required": [],
        "preferred": [], "preferred_score": 0.07, "required_months": 7.00, "months_short": 0.07}'
      """)
  }
}

// Account 2 is a manager, and 3 to 5 are applicants.
pub const old_accounts: Sql = """
  insert into account (name, role, token_hash)
  select name, role, sha256(('the token of ' || name)::bytea)
  from (values ('max', 'manager'), ('ann', 'applicant'), ('bo', 'applicant'), ('cy', 'applicant'))
    as people (name, role)
  """

pub fn old_client(name: Str) -> TestClient { with_token(name, "the token of {name}") }
