// How an opening's revision and the other changes to that opening take turns.
//
// A change that waited in the database for one of a revision's rows would keep its connection, and
// a few of those would leave none for anyone else. So it first asks whether a revision is in its
// way. If one is, it's rolled back, and waits here to be run again.
import error
import tasks
import type_parts
import server/db { Tx }
import server/http { Response, Writes }
import server/marks
import server/repeats
import server/row
import server/slots
import server/verbs { Caller }

// ## In the database

// How far a revision has got. Each stage is a lock, which it holds from then until it ends.
pub type Stage =
  | begun   // It has the opening and its applications, but new ones may still be added.
  | ending  // Nobody may apply.

// These locks belong to the whole database, so each statement adds the schema to the name.
fn lock_name(opening_id: Int, stage: Stage) -> Text { " opening {opening_id} {stage.name}" }

// Takes a revision to this stage, once the changes that found it hadn't got there have ended.
pub fn reach(edit tx: Tx, opening_id: Int, stage: Stage) {
  name = lock_name(opening_id, stage)
  tx.execute("select pg_advisory_xact_lock(hashtextextended(current_schema() || {name}, 0))")
}

// This never waits. If it's false, it stays so until the transaction ends.
pub fn has_reached(edit tx: Tx, opening_id: Int, stage: Stage) -> Bool {
  name = lock_name(opening_id, stage)
  row.required(
    tx.one<Bool>(
      "select not pg_try_advisory_xact_lock_shared(hashtextextended(current_schema() || {name}, 0))"
    )
  )
}

// ## In the server

pub data BeingRevised { opening_id: Int }

// Runs `f` once those ahead of it in a line have ended. The wait ends with the request's time.
pub fn in_line<R>(line: Str, f: fn() -> R fails error.Error) -> R {
  slots.run_when_free(line, () => 1, forever, f) else fail gave_up()
}

fn gave_up() -> error.Error { error.unavailable("the opening is being revised") }

// Only the first in an opening's line tries again. So however many wait, they use one connection
// and one core between them, even once the revision has ended.
fn after_any_revision(attempt: fn() -> Response fails error.Error | BeingRevised) -> Response {
  attempt() catch BeingRevised(revised) {
    in_line("changes to opening {revised.opening_id}", () => {
      loop {
        return attempt() catch BeingRevised(_) {
          if tasks.sleep(50ms) is :canceled or tasks.is_canceled() { fail gave_up() }
          continue
        }
      }
    })
  }
}

// ## Routes
// The library's `change` has no way to wait between two tries, so these take its steps themselves.

pub data InPath { id: Int }

// A method and a path that has an opening's `:id`, for callers of the type W.
pub type Route<W: Caller<Text>> { planned: read http.Planned<Writes, W.By> }

pub Route<W: Caller<Text>> is FromLiteral<()> {
  fn plan(pieces: [Str], _known: [type_parts.Nothing?]) -> http.Planned<Writes, W.By>
      fails type_parts.Refused {
    http.plan<Writes, Text, W.By>(pieces[0], W.checks, http.taken_by<InPath>)
  }

  fn fill(plan: http.Planned<Writes, W.By>, .._holes: ()) -> Route<W> { Route { planned: plan } }
}

// With a time limit of its own, a request that waits doesn't take one of the other routes' slots.
pub fn add_route<W: Caller<Text>>(
  edit router: http.Router<Text>,
  route: Route<W>,
  steps: concurrent fn(http.Call<W.By>) -> Response fails error.Error | BeingRevised,
) {
  from steps

  router.with(
    http.Options { time_limit: 30s },
    group => group.writes(
      route.planned,
      call => after_any_revision(() => steps(call)),
      before_body: call => _ = admit<W>(call),
    ),
  )
}

pub fn admit<W: Caller<Text>>(call: http.Call<W.By>) -> W {
  W.Tx.by_itself(tx => W.admit(call.verified(), call.inputs<W.Given>(), edit tx))
}

// Runs a handler as `router.change` does: in one transaction, and once for each idempotency key.
pub fn change<W: Caller<Text>>(
  call: http.Call<W.By>,
  handler: pure fn(
    W,
    edit Tx,
    Int,
  ) -> Response fails error.Error | BeingRevised allowing marks.InTx,
) -> Response {
  verbs.change_once<http.Router<Text>, W, InPath, Response, BeingRevised>(
    call,
    repeats.key_sent(call),
    :optional,
    (caller, tx) => handler(caller, edit tx, call.inputs<InPath>().id),
  )
}
