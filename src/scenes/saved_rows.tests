// Reads what a scene's server has saved, straight from its database.
import json
import server/test_db
import ../applications
import ../assessment { Assessment }
import ../criteria { Criteria }
import ../samples

// Works out each saved assessment again, from nothing but the rows.
pub fn expect_saved_assessments_are_earned() {
  for row in test_db.rows("""
    select history, criteria, as_of, assessment from application join opening on id = opening_id
    """) {
    [work, wanted, as_of, saved] = row.map(value => value else "") else panic("it has four columns")
    jobs = json.decode<applications.WorkHistory>(work).jobs
    expect json.decode<Assessment>(saved)
      == assessment.assess(jobs, json.decode<Criteria>(wanted), samples.month(as_of))
  }
}

// What applicants sent, which no upgrade may change.
pub fn submissions() -> List<List<Text?>> {
  test_db.rows(
    "select applicant_id, opening_id, submitted_at, history from application order by 1, 2"
  )
}

// All that a revision writes.
pub fn revised_rows() -> List<List<List<Text?>>> {
  [
    test_db.rows("select * from opening order by id"),
    test_db.rows("select * from opening_revision order by opening_id, revision"),
    test_db.rows("select * from application order by applicant_id, opening_id"),
  ]
}

// Each row's version in Postgres, which any write changes.
pub fn row_versions() -> List<List<Text?>> {
  test_db.rows("select ctid from application order by applicant_id, opening_id")
}
