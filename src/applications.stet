// The routes by which an applicant applies, and reads their own assessments. No path names an
// applicant, and nothing in a reply depends on who else has applied.
import error
import json { AsText, Json }
import sql { Row }
import server/db { Page, Tx }
import server/http { Response }
import server/owned
import server/row
import server/verbs { Verbs }
import ./access { Applicant }
import ./assessment { Assessment, Verdict, assess }
import ./history { Job }
import ./openings
import ./turns { Stage }

pub fn add_routes(edit router: http.Router<Text>) {
  router.read("GET /applications", list_applications)
  router.query("GET /openings/:id/application", show_application)
  turns.add_change_shown_again<Applicant>(
    edit router,
    "PUT /openings/:id/application",
    apply,
    apply_waits_from,
    show_again,
  )
  turns.add_change<Applicant>(
    edit router,
    "DELETE /openings/:id/application",
    withdraw,
    withdraw_waits_from,
  )
}

// The jobs as they were on applying, so that later edits can't part an assessment from its grounds.
pub data WorkHistory { jobs: List<Job> }
pub WorkHistory is Json { is_saved = true }

pub data Application is Json, Row {
  opening_id: Int,
  applicant_id: Int,
  submitted_at: Moment,
  revision: Int,
  assessment: AsText<Assessment>,
  history: AsText<WorkHistory>,
}

// What an applicant sent, without its assessment, which may be from another build's rules.
pub data Submission is Row {
  opening_id: Int,
  applicant_id: Int,
  submitted_at: Moment,
  history: AsText<WorkHistory>,
}

data Summary is Json, Row { opening_id: Int, submitted_at: Moment, verdict: Verdict }

fn list_applications(applicant: Applicant, paging: owned.Wanted<100>) -> Page<Summary> {
  db.page<Summary>(access.own_applications(applicant), "opening_id desc", paging.page())
}

fn find_application(applicant: Applicant, edit tx: Tx, opening_id: Int) -> Application? {
  applications = access.own_applications(applicant)
  tx.one<Application>("select * from {applications} where opening_id = {opening_id}")
}

fn show_application(applicant: Applicant, edit tx: Tx, id: Int) -> Application {
  error.found(find_application(applicant, edit tx, id))
}

// A repeat of an idempotency key is shown the application as it is now.
fn show_again(applicant: Applicant, edit tx: Tx, id: Int) -> Response? {
  http.json(200, json.encode(try find_application(applicant, edit tx, id)))
}

// Applying again replaces the application with one from the work history as it is now.
fn apply(applicant: Applicant, edit tx: Tx, id: Int) -> Response {
  opening = openings.find_in(edit tx, id)
  if not opening.is_open { fail error.conflict("the opening is closed", code: "closed") }

  history = current_history(applicant, edit tx)
  assessed = assess(history.jobs, opening.criteria.value, opening.as_of)
  Receipt { applicant_id, submitted_at } =
    save(applicant, edit tx, id, opening.revision, history, assessed)
  http.json(200, json.encode(Application {
    opening_id: id,
    applicant_id,
    submitted_at,
    revision: opening.revision,
    assessment: AsText(assessed),
    history: AsText(history),
  }))
}

// A revision has its opening's applications from the start, and only keeps out new ones at its end.
// An application to a closed opening is refused at once.
fn apply_waits_from(applicant: Applicant, edit tx: Tx, id: Int) -> Stage? {
  if tx.one<Bool>("select is_open from {access.openings()} where id = {id}") != true { return none }
  if has_applied(applicant, edit tx, id) { :begun } else { :ending }
}

fn has_applied(applicant: Applicant, edit tx: Tx, id: Int) -> Bool {
  applications = access.own_applications(applicant)
  tx.one<Int>("select opening_id from {applications} where opening_id = {id}") is not none
}

// main.stet has the rule that ties these two to `openings.find_in`, whichever route calls them. A
// proof can't see what a statement does, so keep each to its one statement.

fn current_history(applicant: Applicant, edit tx: Tx) -> WorkHistory {
  jobs = access.own_jobs(applicant)
  WorkHistory { jobs: tx.all<Job>("select * from {jobs} order by start_month, entry_order") }
}

data Receipt is Row { applicant_id: Int, submitted_at: Moment }

// `now()` is when the transaction began, which may be before the revision that it then read.
fn save(
  applicant: Applicant,
  edit tx: Tx,
  opening_id: Int,
  revision: Int,
  history: WorkHistory,
  assessed: Assessment,
) -> Receipt {
  row.required(tx.execute_one<Receipt>("""
    insert into {access.own_applications_to_change(applicant)}
      (opening_id, revision, history, assessment, submitted_at)
    values ({opening_id}, {revision}, {AsText(history)}, {assessed.stamped()}, clock_timestamp())
    on conflict (applicant_id, opening_id) do update
    set revision = excluded.revision, history = excluded.history, assessment = excluded.assessment,
      submitted_at = excluded.submitted_at
    returning applicant_id, submitted_at
    """))
}

// This works even after the opening has closed.
fn withdraw(applicant: Applicant, edit tx: Tx, id: Int) -> Response {
  applications = access.own_applications_to_change(applicant)
  tx.must_change("delete from {applications} where opening_id = {id}")
  http.empty(204)
}

// Someone with nothing to withdraw is refused at once.
fn withdraw_waits_from(applicant: Applicant, edit tx: Tx, id: Int) -> Stage? {
  if has_applied(applicant, edit tx, id) { :begun } else { none }
}
