// The routes for correcting an opening's criteria, and for the record of those corrections.
import error
import json { AsText, Json }
import sql { Row }
import server/db { Page, Tx }
import server/http
import server/owned
import server/row
import server/verbs { Verbs }
import ./access { Reviewer }
import ./applications { WorkHistory }
import ./assessment { Assessment, Verdict, assess }
import ./criteria { Criteria, NewCriteria }
import ./openings { Opening }
import ./outcome { Change, Outcome }

pub fn add_routes(edit router: http.Router<Text>) {
  router.read("GET /openings/:id/revisions", list_revisions)
  router.with(http.Options { max_body: openings.max_body }, group => {
    group.read("POST /openings/:id/trial", try_criteria)
  })
}

// ## Trying a correction

data Submission is Row {
  applicant_id: Int,
  name: Text,
  verdict: Verdict,
  history: AsText<WorkHistory>,
}

fn Submission.change_to(self, assessed: Assessment) -> Change {
  Change { applicant_id: @applicant_id, name: @name, from: @verdict, to: assessed.verdict }
}

fn find_opening(reviewer: Reviewer, edit tx: Tx) -> Opening {
  error.found(tx.find<Opening>(access.openings(), reviewer.opening_id))
}

// They're loaded one at a time, since a history can be over 1 MB.
fn find_submission(reviewer: Reviewer, edit tx: Tx, applicant_id: Int) -> Submission {
  row.required(tx.one<Submission>("""
    select applicant_id, name, verdict, history from {access.applications_for(reviewer)}
    join {access.applicants_for(reviewer)} on account.id = applicant_id
    where applicant_id = {applicant_id}
    """))
}

data Trial is Json { criteria: NewCriteria }

// A long snapshot isn't ended for being idle while a large history is assessed.
fn try_criteria(reviewer: Reviewer, trial: Trial) -> Outcome {
  trial.criteria.check_visible("criteria")
  var changes = List<Change>()
  revision = db.long_snapshot(edit changes, (tx, found) => {
    opening = find_opening(reviewer, edit tx)
    for id in tx.all<Int>("select applicant_id from {access.applications_for(reviewer)}") {
      sent = find_submission(reviewer, edit tx, id)
      found.push(sent.change_to(assess(sent.history.value.jobs, trial.criteria, opening.as_of)))
    }

    opening.revision
  })

  outcome.summarize(revision, changes)
}

// ## The record

// The first revision is the opening as it was posted, and has no `reason` or `revised_at`.
data Revision is Json, Row {
  revision: Int,
  criteria: AsText<Criteria>,
  reason: Text?,
  revised_at: Moment?,
}

data Numbered is Row { revision: Int }

// Each is loaded by itself, since a page of the largest criteria would hold the core for too long.
fn list_revisions(reviewer: Reviewer, paging: owned.Wanted<100>) -> Page<Revision> {
  rows = access.revisions_for(reviewer)
  page = db.page<Numbered>(rows, "revision", paging.page())
  items = page.items.map(item => {
    row.required(db.one<Revision>("select * from {rows} where revision = {item.revision}"))
  })

  Page { items, next: page.next }
}
