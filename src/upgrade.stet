// The upgrade, which brings the saved assessments up to this build's rules as the server starts.
//
// No transaction is held while one is worked out, since Postgres ends any that's idle for 3 s, and
// the largest can take nearly that. Each is saved by itself, so a start that's cut short keeps what
// it has done, and copies that start together skip what the other has.
import sql { Row }
import server/db
import ./access
import ./applications { Submission }
import ./assessment { Assessment, assess }
import ./openings

pub fn bring_up_to_date() {
  for outdated in list_outdated() {
    Outdated { opening_id, applicant_ids } = outdated
    opening = openings.find(opening_id)
    Log.line("opening {opening_id}: bringing assessments up to date, {applicant_ids.size} in all")
    for applicant_id in applicant_ids {
      sent = find_outdated(opening_id, applicant_id) else continue
      save(sent, assess(sent.history.value.jobs, opening.criteria.value, opening.as_of))
    }
  }
}

data Outdated is Row { opening_id: Int, applicant_ids: List<Int> }

fn list_outdated() -> List<Outdated> {
  db.all<Outdated>("""
    select opening_id, array_agg(applicant_id) as applicant_ids
    from {access.outdated_applications()} group by opening_id
    """)
}

// main.stet has the rule that ties these two to `openings.find`. A proof can't see what a statement
// does, so keep each to its one statement.

fn find_outdated(opening_id: Int, applicant_id: Int) -> Submission? {
  db.one<Submission>("""
    select opening_id, applicant_id, submitted_at, history from {access.outdated_applications()}
    where opening_id = {opening_id} and applicant_id = {applicant_id}
    """)
}

// This does nothing if the application has been withdrawn or sent again since it was read.
fn save(sent: Submission, assessed: Assessment) {
  _ = db.execute("""
    update {access.outdated_applications()} set assessment = {assessed.stamped()}
    where opening_id = {sent.opening_id} and applicant_id = {sent.applicant_id}
      and submitted_at = {sent.submitted_at}
    """)
}
