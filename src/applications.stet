// The routes by which an applicant applies, and reads their own assessments. No path names an
// applicant, and nothing in a reply depends on who else has applied.
import error
import json { AsText, Json }
import sql { Row }
import server/db { Page, Tx }
import server/http { Noted }
import server/owned
import server/verbs { Verbs }
import ./access { Applicant }
import ./assessment { Assessment, Verdict, assess }
import ./history { Job }
import ./openings { Opening }

pub fn add_routes(edit router: http.Router<Text>) {
  router.read("GET /applications", list_applications)
  router.query("GET /openings/:id/application", show_application)
  router.change_then("PUT /openings/:id/application", apply, find_application)
  router.change("DELETE /openings/:id/application", withdraw)
}

// The jobs as they were on applying, so that later edits can't part an assessment from its grounds.
pub data WorkHistory { jobs: List<Job> }
pub WorkHistory is Json { is_saved = true }

pub data Application is Json, Row {
  opening_id: Int,
  applicant_id: Int,
  submitted_at: Moment,
  revision: Int,
  assessment: AsText<Assessment>,
  history: AsText<WorkHistory>,
}

data Summary is Json, Row { opening_id: Int, submitted_at: Moment, verdict: Verdict }

fn list_applications(applicant: Applicant, paging: owned.Wanted<100>) -> Page<Summary> {
  db.page<Summary>(access.own_applications(applicant), "opening_id desc", paging.page())
}

fn find_application(applicant: Applicant, edit tx: Tx, opening_id: Int) -> Application? {
  applications = access.own_applications(applicant)
  tx.one<Application>("select * from {applications} where opening_id = {opening_id}")
}

fn show_application(applicant: Applicant, edit tx: Tx, id: Int) -> Application {
  error.found(find_application(applicant, edit tx, id))
}

// Applying again replaces the application with one from the work history as it is now. Returns the
// opening's id, from which the reply is found.
fn apply(applicant: Applicant, edit tx: Tx, id: Int) -> Noted<db.NoNote, Int> {
  opening = find_opening(edit tx, id)
  if not opening.is_open { fail error.conflict("the opening is closed", code: "closed") }

  history = current_history(applicant, edit tx)
  assessed = assess(history.jobs, opening.criteria.value, opening.as_of)
  save(applicant, edit tx, id, opening.revision, history, assessed)
  Noted { note: (), reply: id }
}

// main.stet has the rule that ties these three together, whichever route calls them. A proof can't
// see what a statement does, so keep each to its one statement.

fn find_opening(edit tx: Tx, id: Int) -> Opening {
  error.found(tx.find<Opening>(access.openings(), id))
}

fn current_history(applicant: Applicant, edit tx: Tx) -> WorkHistory {
  jobs = access.own_jobs(applicant)
  WorkHistory { jobs: tx.all<Job>("select * from {jobs} order by start_month, entry_order") }
}

fn save(
  applicant: Applicant,
  edit tx: Tx,
  opening_id: Int,
  revision: Int,
  history: WorkHistory,
  assessed: Assessment,
) {
  tx.execute("""
    insert into {access.own_applications_to_change(applicant)}
      (opening_id, revision, history, assessment)
    values ({opening_id}, {revision}, {AsText(history)}, {assessed.stamped()})
    on conflict (applicant_id, opening_id) do update
    set revision = excluded.revision, history = excluded.history, assessment = excluded.assessment,
      submitted_at = now()
    """)
}

// This works even after the opening has closed.
fn withdraw(applicant: Applicant, edit tx: Tx, id: Int) {
  applications = access.own_applications_to_change(applicant)
  tx.must_change("delete from {applications} where opening_id = {id}")
}
