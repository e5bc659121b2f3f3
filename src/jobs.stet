// The routes by which an applicant keeps their work history.
import clock
import error
import format { Flat }
import json { Json }
import sql { Row }
import time
import server/db { Tx }
import server/http { Created }
import server/row
import server/row_ids { Id }
import server/verbs { Verbs }
import ./access { Applicant, Jobs }
import ./experience { SkillTotal }
import ./history { Job, month_number }

pub fn add_routes(edit router: http.Router<Text>) {
  router.read("GET /jobs", list_jobs)
  router.change("POST /jobs", add_job)
  router.change("PUT /jobs/:id", replace_job)
  router.change("DELETE /jobs/:id", delete_job)
  router.read("GET /experience", show_experience)
}

const max_jobs = 100

data SavedJob is Json, Row { id: Id<Jobs>, job: Flat<Job> }
data JobList is Json { items: List<SavedJob> }

fn list_jobs(applicant: Applicant) -> JobList {
  jobs = access.own_jobs(applicant)
  JobList { items: db.all<SavedJob>("select * from {jobs} order by start_month, entry_order") }
}

// What a job has to meet when it's sent, and a saved one needn't.
fn check_sent(job: Job) {
  for at, skill in job.skills { skill.check_visible("skills[{at}]") }
  if job.is_dated_after(history.this_month()) {
    fail error.bad_request("a job's dates can't be in the future", code: "future_date")
  }
}

// Ids from a counter would tell an applicant how many jobs the others had entered. These have up to
// 15 digits, which any JSON reader keeps exactly.
fn new_job_id() -> Int { 1 + clock.random_id(999_999_999_999_999) }

fn add_job(applicant: Applicant, edit tx: Tx, job: Job) -> Created<SavedJob> {
  check_sent(job)
  jobs = access.own_jobs(applicant)
  if row.required(tx.one<Int>("select count(*) from {jobs}")) >= max_jobs {
    fail error.conflict("the work history is full", code: "too_many_jobs")
  }

  Created(row.required(tx.execute_one<SavedJob>("""
    insert into {jobs} (id, employer, title, start_month, end_month, skills)
    values ({new_job_id()}, {job.employer}, {job.title}, {job.start}, {job.end},
      {job.skills}::text[])
    returning *
    """)))
}

// Someone else's job gets 404, as if it didn't exist.
fn replace_job(applicant: Applicant, edit tx: Tx, id: Int, job: Job) -> SavedJob {
  check_sent(job)
  error.found(tx.execute_one<SavedJob>("""
    update {access.own_jobs(applicant)}
    set employer = {job.employer}, title = {job.title}, start_month = {job.start},
      end_month = {job.end}, skills = {job.skills}::text[]
    where id = {id} returning *
    """))
}

fn delete_job(applicant: Applicant, edit tx: Tx, id: Int) {
  tx.must_change("delete from {access.own_jobs(applicant)} where id = {id}")
}

data Experience is Json { as_of: time.YearMonth, skills: List<SkillTotal> }

fn show_experience(applicant: Applicant, request: http.Request) -> Experience {
  jobs = db.all<Job>("select * from {access.own_jobs(applicant)}")
  as_of = history.this_month()
  Experience { as_of, skills: request.compute(() => experience.totals(jobs, month_number(as_of))) }
}
