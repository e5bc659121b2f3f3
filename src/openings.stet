// The routes for openings. Once one is posted, only revisions.stet changes its criteria, so that
// all of its applicants are measured alike.
import error
import format { Flat }
import json { AsText, Json }
import sql { Row }
import server/db { Page, Tx }
import server/http { Created, SignedIn }
import server/owned
import server/row
import server/row_ids { Id }
import server/verbs { Verbs }
import ./access { Manager, Openings }
import ./assessment { Verdict }
import ./criteria { Criteria, NewCriteria }
import ./history { Start }
import ./label { Label }
import ./outcome { Counts }
import ./turns { Stage }

pub fn add_routes(edit router: http.Router<Text>) {
  router.read("GET /openings", list_openings)
  router.read("GET /openings/:id", show_opening)
  turns.add_change<Manager>(
    edit router,
    "POST /openings/:id/close",
    close_opening,
    close_waits_from,
  )
  router.with(http.Options { max_body }, group => group.change("POST /openings", post_opening))
}

// For a request that has criteria. The largest take about 2 MB, if every character is escaped.
pub const max_body = 4 << 20

// Experience is counted up to and including `as_of`, the month in which the opening was posted.
pub data Opening is Json, Row {
  id: Id<Openings>,
  manager_id: Int,
  title: Text,
  is_open: Bool,
  as_of: Start,
  revision: Int,
  criteria: AsText<Criteria>,
}

Opening is row_ids.Searchable { skip criteria }

// `counts` has the sizes of the opening's lists, unless the caller may not know them.
data Counted is Json, Row { opening: Flat<Opening>, counts: AsText<Counts>? }

// One statement reads an opening and counts its lists, so both are from the same revision.
fn counted_for(user: SignedIn<Text>) -> sql.Rows<Counted> {
  verdicts =
    access.verdicts_for(user) else return "select *, null::jsonb as counts from {access.openings()}"

  """
    select *, (
      select jsonb_build_object(
        'qualified', count(*) filter (where verdict = {Verdict.qualified}),
        'near_miss', count(*) filter (where verdict = {Verdict.near_miss}),
        'unqualified', count(*) filter (where verdict = {Verdict.unqualified}))
      from {verdicts} where opening_id = opening.id) as counts
    from {access.openings()}
    """
}

data Summary is Json, Row {
  id: Int,
  manager_id: Int,
  title: Text,
  is_open: Bool,
  as_of: Start,
  revision: Int,
  counts: AsText<Counts>?,
}

data Filter is http.Query { is_open: Bool? = none }

fn list_openings(user: SignedIn<Text>, filter: Filter, paging: owned.Wanted<100>) -> Page<Summary> {
  var rows = counted_for(user)
  if filter.is_open is some(is_open) { rows = rows.where("is_open = {is_open}") }
  db.page<Summary>(rows, "id desc", paging.page())
}

fn show_opening(user: SignedIn<Text>, id: Int) -> Counted {
  error.found(db.one<Counted>("select * from {counted_for(user)} where id = {id}"))
}

// These two differ only in whether they're part of a transaction. main.stet's rules rely on them,
// and a proof can't see what a statement does, so keep each to its one statement.

pub fn find(id: Int) -> Opening { error.found(db.find<Opening>(access.openings(), id)) }

pub fn find_in(edit tx: Tx, id: Int) -> Opening {
  error.found(tx.find<Opening>(access.openings(), id))
}

data NewOpening is Json { title: Label, criteria: NewCriteria }

fn post_opening(manager: Manager, edit tx: Tx, new: NewOpening) -> Created<Opening> {
  wanted = new.criteria.checked()
  opening = row.required(tx.execute_one<Opening>("""
    insert into {access.own_openings(manager)} (title, as_of, criteria)
    values ({new.title}, {history.this_month()}, {AsText(wanted)}) returning *
    """))
  tx.execute("""
    insert into {access.own_revisions(manager, opening.id.value)} (revision, criteria)
    values ({opening.revision}, {opening.criteria})
    """)
  Created(opening)
}

// Another manager's opening gets 404.
fn close_opening(manager: Manager, edit tx: Tx, id: Int) -> http.Response {
  tx.must_change("update {access.own_openings(manager)} set is_open = false where id = {id}")
  http.empty(204)
}

// Another manager is refused at once.
fn close_waits_from(manager: Manager, edit tx: Tx, id: Int) -> Stage? {
  own = tx.one<Int>("select id from {access.own_openings(manager)} where id = {id}")
  if own is none { none } else { :begun }
}
