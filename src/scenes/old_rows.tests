// Rows as earlier builds saved them. Their JSON is written out here, and not by today's types, so
// that it stays as it was.
import sql
import server/db
import server/scenarios { TestClient }
import server/test_db
import ./clients { with_token }

// Max is a manager, with account 2. Ann, Bo and Cy are applicants, with 3 to 5.
pub const old_accounts: Sql = """
  insert into account (name, role, token_hash)
  select name, role, sha256(('the token of ' || name)::bytea)
  from (values ('max', 'manager'), ('ann', 'applicant'), ('bo', 'applicant'), ('cy', 'applicant'))
    as people (name, role)
  """

pub fn old_client(name: Str) -> TestClient { with_token(name, "the token of {name}") }

// One of Ann's jobs.
pub fn old_job(start: Str, end: Str?, skills: [Text]) -> Sql {
  """
    insert into job (applicant_id, employer, title, start_month, end_month, skills)
    values (3, 'Acme', 'Engineer', {start}, {end}, {skills}::text[])
    """
}

// One of Max's openings, which are numbered from 1.
pub fn old_opening(as_of: Str, criteria: Str, is_open: Bool = true) -> Sql {
  """
    insert into opening (manager_id, title, is_open, as_of, criteria)
    values (2, 'Engineer', {is_open}, {as_of}, {criteria}::text::jsonb)
    """
}

// Each job is from `job_json`. `results` has the members of the assessment but for its findings,
// which are left empty. Ann sent hers on 2026-12-05, and Bo a day later.
pub fn old_application(name: Str, opening: Int, jobs: [Text], results: Str) -> Sql {
  history = `{"jobs":[` + jobs.join(",") + "]}"
  assessment = `{"lacks":[],"required":[],"preferred":[],` + results + "}"
  """
    insert into application (applicant_id, opening_id, submitted_at, history, assessment)
    select id, {opening}, timestamptz '2026-12-02 10:00:00.123456Z' + id * interval '1 day',
      {history}::text::jsonb, {assessment}::text::jsonb
    from account where name = {name}
    """
}

// Leaves each assessment as a build with other rules might have saved it.
pub fn assess_as_an_earlier_build() {
  with db.Pool = db.new_pool(), db.Db = test_db.of_scene() {
    _ = db.execute("""
      update application set assessment = '\{"verdict": "near_miss", "lacks": [], "required": [],
        "preferred": [], "preferred_score": 0.07, "required_months": 7.00, "months_short": 0.07}'
      """)
  }
}
