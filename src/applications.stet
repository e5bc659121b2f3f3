// The routes by which an applicant applies, and reads their own assessments. No path names an
// applicant, and nothing in a reply depends on who else has applied.
import error
import json { AsText, Json }
import sql { Row }
import server/db { Page, Tx }
import server/http { Response }
import server/owned
import server/row
import server/verbs { Verbs }
import ./access { Applicant }
import ./assessment { Assessment, Verdict, assess }
import ./history { Job }
import ./openings
import ./turns { BeingRevised }

pub fn add_routes(edit router: http.Router<Text>) {
  router.read("GET /applications", list_applications)
  router.query("GET /openings/:id/application", show_application)
  turns.add_route<Applicant>(edit router, "PUT /openings/:id/application", put_application)
  turns.add_route<Applicant>(
    edit router,
    "DELETE /openings/:id/application",
    call => turns.change<Applicant>(call, withdraw),
  )
}

// The jobs as they were on applying, so that later edits can't part an assessment from its grounds.
pub data WorkHistory { jobs: List<Job> }
pub WorkHistory is Json { is_saved = true }

pub data Application is Json, Row {
  opening_id: Int,
  applicant_id: Int,
  submitted_at: Moment,
  revision: Int,
  assessment: AsText<Assessment>,
  history: AsText<WorkHistory>,
}

// What an applicant sent, without its assessment, which may be from another build's rules.
pub data Submission is Row {
  opening_id: Int,
  applicant_id: Int,
  submitted_at: Moment,
  history: AsText<WorkHistory>,
}

data Summary is Json, Row { opening_id: Int, submitted_at: Moment, verdict: Verdict }

fn list_applications(applicant: Applicant, paging: owned.Wanted<100>) -> Page<Summary> {
  db.page<Summary>(access.own_applications(applicant), "opening_id desc", paging.page())
}

fn find_application(applicant: Applicant, edit tx: Tx, opening_id: Int) -> Application? {
  applications = access.own_applications(applicant)
  tx.one<Application>("select * from {applications} where opening_id = {opening_id}")
}

fn show_application(applicant: Applicant, edit tx: Tx, id: Int) -> Application {
  error.found(find_application(applicant, edit tx, id))
}

type Call = http.Call<http.SignedIn<Text>>

// No reply is kept for an idempotency key, so a repeat is shown the application as it is now.
fn put_application(call: Call) -> Response {
  reply = turns.change<Applicant>(call, apply) catch error.Error { cause: :already_done, .. } {
    return show_again(call)
  }

  // An earlier build kept the opening's id as the reply.
  if reply.is_repeat { show_again(call) } else { reply }
}

fn show_again(call: Call) -> Response {
  (applicant, id) = (turns.admit<Applicant>(call), call.inputs<turns.InPath>().id)
  found = db.snapshot(tx => find_application(applicant, edit tx, id)) else fail error.from_cause(
    409,
    "this was done, and there's no longer anything to show for it",
    :already_done,
    code: "already_done",
  )

  http.json(200, json.encode(found)).as_repeat()
}

// Applying again replaces the application with one from the work history as it is now.
fn apply(applicant: Applicant, edit tx: Tx, id: Int) -> Response {
  if has_to_wait(applicant, edit tx, id) { fail BeingRevised { opening_id: id } }
  opening = openings.find_in(edit tx, id)
  if not opening.is_open { fail error.conflict("the opening is closed", code: "closed") }

  history = current_history(applicant, edit tx)
  assessed = assess(history.jobs, opening.criteria.value, opening.as_of)
  Receipt { applicant_id, submitted_at } =
    save(applicant, edit tx, id, opening.revision, history, assessed)
  http.json(200, json.encode(Application {
    opening_id: id,
    applicant_id,
    submitted_at,
    revision: opening.revision,
    assessment: AsText(assessed),
    history: AsText(history),
  }))
}

// A revision has its opening's applications from the start, and only keeps out new ones at its end.
fn has_to_wait(applicant: Applicant, edit tx: Tx, id: Int) -> Bool {
  turns.has_reached(edit tx, id, :begun)
    and tx.one<Bool>("select is_open from {access.openings()} where id = {id}") == true
    and (has_applied(applicant, edit tx, id) or turns.has_reached(edit tx, id, :ending))
}

fn has_applied(applicant: Applicant, edit tx: Tx, id: Int) -> Bool {
  applications = access.own_applications(applicant)
  tx.one<Int>("select opening_id from {applications} where opening_id = {id}") is not none
}

// main.stet has the rule that ties these two to `openings.find_in`, whichever route calls them. A
// proof can't see what a statement does, so keep each to its one statement.

fn current_history(applicant: Applicant, edit tx: Tx) -> WorkHistory {
  jobs = access.own_jobs(applicant)
  WorkHistory { jobs: tx.all<Job>("select * from {jobs} order by start_month, entry_order") }
}

data Receipt is Row { applicant_id: Int, submitted_at: Moment }

// `now()` is when the transaction began, which may be before the revision that it then read.
fn save(
  applicant: Applicant,
  edit tx: Tx,
  opening_id: Int,
  revision: Int,
  history: WorkHistory,
  assessed: Assessment,
) -> Receipt {
  row.required(tx.execute_one<Receipt>("""
    insert into {access.own_applications_to_change(applicant)}
      (opening_id, revision, history, assessment, submitted_at)
    values ({opening_id}, {revision}, {AsText(history)}, {assessed.stamped()}, clock_timestamp())
    on conflict (applicant_id, opening_id) do update
    set revision = excluded.revision, history = excluded.history, assessment = excluded.assessment,
      submitted_at = excluded.submitted_at
    returning applicant_id, submitted_at
    """))
}

// This works even after the opening has closed.
fn withdraw(applicant: Applicant, edit tx: Tx, id: Int) -> Response {
  if turns.has_reached(edit tx, id, :begun) and has_applied(applicant, edit tx, id) {
    fail BeingRevised { opening_id: id }
  }

  applications = access.own_applications_to_change(applicant)
  tx.must_change("delete from {applications} where opening_id = {id}")
  http.empty(204)
}
