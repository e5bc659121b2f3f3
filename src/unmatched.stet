// The route that shows which of its applicants' skills an opening's criteria miss.
import json { Json }
import sql { Row }
import server/db { Page }
import server/http
import server/owned
import server/verbs { Verbs }
import ./access { Reviewer }
import ./applications { Submission, WorkHistory }
import ./openings
import ./skill { SkillKey }

pub fn add_routes(edit router: http.Router<Text>) {
  router.read("GET /openings/:id/unmatched-skills", list_unmatched)
}

// A page is sorted one way by all of its columns, so the most come first by the count's negative.
data Unmatched is Row { skill: Text, applicants: Int, negated: Int = 0 }
Unmatched is Json { skip negated }

// The database can't tell which names are one skill, so they're counted here, and it only makes the
// page.
fn list_unmatched(reviewer: Reviewer, paging: owned.Wanted<100>) -> Page<Unmatched> {
  named = openings.find(reviewer.opening_id).criteria.value.keys()
  var counts = Map<Text, Int>()
  submissions: sql.Statement<Submission> = """
    select opening_id, applicant_id, submitted_at, history from {access.applications_for(reviewer)}
    """

  db.each_batch<Submission>(submissions, batch => {
    for sent in batch {
      for key in visible_keys(sent.history.value).difference(named) { counts.increment(Text(key)) }
    }
  })

  rows: sql.Rows<Unmatched> = """
    select skill collate "C" as skill, applicants, -applicants as negated
    from unnest({counts.keys()}::text[], {counts.values()}::bigint[]) as counted (skill, applicants)
    """

  db.page<Unmatched>(rows, "negated, skill", paging.page())
}

fn visible_keys(history: WorkHistory) -> Set<SkillKey> {
  var keys = Set<SkillKey>()
  for job in history.jobs {
    for skill in job.skills {
      if skill.is_visible() { keys.add(skill.key) }
    }
  }

  keys
}
