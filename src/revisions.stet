// The routes for correcting an opening's criteria, and for the record of those corrections.
import json { AsText, Json }
import sql { Row }
import server/db { Page }
import server/http
import server/owned
import server/row
import server/verbs { Verbs }
import ./access { Reviewer }
import ./criteria { Criteria }

pub fn add_routes(edit router: http.Router<Text>) {
  router.read("GET /openings/:id/revisions", list_revisions)
}

// ## The record

// The first revision is the opening as it was posted, and has no `reason` or `revised_at`.
data Revision is Json, Row {
  revision: Int,
  criteria: AsText<Criteria>,
  reason: Text?,
  revised_at: Moment?,
}

data Numbered is Row { revision: Int }

// Each is loaded by itself, since a page of the largest criteria would hold the core for too long.
fn list_revisions(reviewer: Reviewer, paging: owned.Wanted<100>) -> Page<Revision> {
  rows = access.revisions_for(reviewer)
  page = db.page<Numbered>(rows, "revision", paging.page())
  items = page.items.map(item => {
    row.required(db.one<Revision>("select * from {rows} where revision = {item.revision}"))
  })

  Page { items, next: page.next }
}
