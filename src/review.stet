// The routes by which recruiters and an opening's manager read its applications. There's one list
// for each verdict.
import error
import json { AsText, Json }
import sql { Row }
import server/db { Page, Tx }
import server/http
import server/owned
import server/verbs { Verbs }
import ./access { Reviewer }
import ./applications { Application }
import ./assessment { Finding, Points, Verdict }
import ./experience { Months }

pub fn add_routes(edit router: http.Router<Text>) {
  router.query("GET /openings/:id/qualified", list_qualified)
  router.query("GET /openings/:id/near-misses", list_near_misses)
  router.query("GET /openings/:id/unqualified", list_unqualified)
  router.query("GET /openings/:id/applications/:applicant_id", show_application)
}

type Paging = owned.Wanted<100>

data Ranked is Json, Row {
  rank: Int,
  applicant_id: Int,
  name: Text,
  preferred_score: Points,
  required_months: Months,
}

// Applicants who tie share a rank. The pages go by the scores and not by the rank, which shifts as
// people apply.
fn list_qualified(reviewer: Reviewer, edit tx: Tx, paging: Paging) -> Page<Ranked> {
  rows: sql.Rows<Ranked> = """
    select rank() over (order by preferred_score desc, required_months desc) as rank,
      applicant_id, name, preferred_score, required_months
    from {access.applications_for(reviewer)}
    join {access.applicants_for(reviewer)} on account.id = applicant_id
    where verdict = {Verdict.qualified}
    """

  tx.page<Ranked>(
    rows,
    "preferred_score desc, required_months desc, applicant_id desc",
    paging.page(),
  )
}

data Shortfall is Json, Row {
  applicant_id: Int,
  name: Text,
  months_short: Months,
  lacks: AsText<List<Finding>>,
}

// The closest come first.
fn list_short(
  reviewer: Reviewer,
  edit tx: Tx,
  verdict: Verdict,
  paging: Paging,
) -> Page<Shortfall> {
  rows: sql.Rows<Shortfall> = """
    select applicant_id, name, months_short, assessment -> 'lacks' as lacks
    from {access.applications_for(reviewer)}
    join {access.applicants_for(reviewer)} on account.id = applicant_id
    where verdict = {verdict}
    """

  tx.page<Shortfall>(rows, "months_short, applicant_id", paging.page())
}

fn list_near_misses(reviewer: Reviewer, edit tx: Tx, paging: Paging) -> Page<Shortfall> {
  list_short(reviewer, edit tx, :near_miss, paging)
}

fn list_unqualified(reviewer: Reviewer, edit tx: Tx, paging: Paging) -> Page<Shortfall> {
  list_short(reviewer, edit tx, :unqualified, paging)
}

fn show_application(reviewer: Reviewer, edit tx: Tx, applicant_id: Int) -> Application {
  rows = access.applications_for(reviewer)
  error.found(tx.one<Application>("select * from {rows} where applicant_id = {applicant_id}"))
}
