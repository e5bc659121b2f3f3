// How an opening's revision and the other changes to that opening take turns.
//
// A change that waited in the database for one of a revision's rows would keep its connection, and
// a few of those would leave none for anyone else. So it first asks whether a revision is in its
// way. If one is, it's rolled back, and waits here to be run again.
import error
import tasks
import type_parts
import server/db { Tx }
import server/http { Response, Writes }
import server/marks
import server/repeats
import server/row
import server/slots
import server/verbs { Caller }
import ./access { InOpening }

// ## In the database

// How far a revision has got. Each stage is a lock, which it holds from then until it ends.
pub type Stage =
  | begun   // It has the opening and its applications, but new ones may still be added.
  | ending  // Nobody may apply.

// These locks belong to the whole database, so each statement adds the schema to the name.
fn lock_name(opening_id: Int, stage: Stage) -> Text { " opening {opening_id} {stage.name}" }

// Takes a revision to this stage, once the changes that found it hadn't got there have ended.
pub fn reach(edit tx: Tx, opening_id: Int, stage: Stage) {
  name = lock_name(opening_id, stage)
  tx.execute("select pg_advisory_xact_lock(hashtextextended(current_schema() || {name}, 0))")
}

// This never waits. If it's false, it stays so until the transaction ends.
fn has_reached(edit tx: Tx, opening_id: Int, stage: Stage) -> Bool {
  name = lock_name(opening_id, stage)
  row.required(
    tx.one<Bool>(
      "select not pg_try_advisory_xact_lock_shared(hashtextextended(current_schema() || {name}, 0))"
    )
  )
}

// One step of a change, which is given its caller and the opening's id.
pub type Step<W: Any, R: Any> = pure fn(W, edit Tx, Int) -> R fails error.Error allowing marks.InTx

// `waits_from` gives the first stage at which a revision is in the change's way. It gives none for
// a change that's going to be refused, since that writes no row, and so can be answered at once.
// It's only asked during a revision, so that other changes don't pay for it.
fn has_to_wait<W: Any>(caller: W, edit tx: Tx, id: Int, waits_from: Step<W, Stage?>) -> Bool {
  if not has_reached(edit tx, id, :begun) { return false }
  match waits_from(caller, edit tx, id) else return false {
    :begun => true
    :ending => has_reached(edit tx, id, :ending)
  }
}

// ## In the server

data BeingRevised { opening_id: Int }

// Nothing tells this server when a revision ends, since it may be another copy's. This is soon
// enough that nobody notices the delay, and costs only twenty short transactions a second for an
// opening.
const time_between_tries = 50ms

// Runs `f` once those ahead of it in a line have ended. The wait ends with the request's time.
pub fn in_line<R>(line: Str, f: fn() -> R fails error.Error) -> R {
  // A line has one slot, so just one of those in it runs at a time.
  slots.run_when_free(line, max_slots: () => 1, timeout: forever, f: f) else fail gave_up()
}

fn gave_up() -> error.Error { error.unavailable("the opening is being revised") }

// Only the first in an opening's line tries again. So however many wait, they use one connection
// and one core between them, even once the revision has ended.
fn after_any_revision(attempt: fn() -> Response fails error.Error | BeingRevised) -> Response {
  attempt() catch BeingRevised(revised) {
    in_line("changes to opening {revised.opening_id}", () => {
      loop {
        return attempt() catch BeingRevised(_) {
          if tasks.sleep(time_between_tries) is :canceled or tasks.is_canceled() { fail gave_up() }
          continue
        }
      }
    })
  }
}

// ## Routes
// The library's `change` has no way to wait between two tries, so these take its steps themselves.

// A method and a path that has an opening's `:id`, for callers of the type W.
pub type Route<W: Caller<Text>> { planned: read http.Planned<Writes, W.By> }

pub Route<W: Caller<Text>> is FromLiteral<()> {
  fn plan(pieces: [Str], _known: [type_parts.Nothing?]) -> http.Planned<Writes, W.By>
      fails type_parts.Refused {
    http.plan<Writes, Text, W.By>(pieces[0], W.checks, http.taken_by<InOpening>)
  }

  fn fill(plan: http.Planned<Writes, W.By>, .._holes: ()) -> Route<W> { Route { planned: plan } }
}

// Adds a route as `router.change` does, but one that takes turns with its opening's revisions.
pub fn add_change<W: Caller<Text>>(
  edit router: http.Router<Text>,
  route: Route<W>,
  handler: Step<W, Response>,
  waits_from: Step<W, Stage?>,
) {
  from handler, waits_from

  add_route<W>(edit router, route, call => change<W>(call, handler, waits_from))
}

// The same, but a request that repeats an idempotency key gets whatever `show_again` finds now.
pub fn add_change_shown_again<W: Caller<Text>>(
  edit router: http.Router<Text>,
  route: Route<W>,
  handler: Step<W, Response>,
  waits_from: Step<W, Stage?>,
  show_again: fn(W, edit Tx, Int) -> Response? fails error.Error,
) {
  from handler, waits_from, show_again

  add_route<W>(edit router, route, call => {
    if unless_repeated(() => change<W>(call, handler, waits_from)) is some(reply) { return reply }

    (caller, id) = (admit<W>(call), call.inputs<InOpening>().id)
    (db.snapshot(tx => show_again(caller, edit tx, id)) else fail nothing_to_show()).as_repeat()
  })
}

// The library replays a repeat's reply if it kept one, and otherwise fails. Either may happen,
// since it keeps no reply that has a body, but an earlier build had it keep the opening's id.
fn unless_repeated(attempt: fn() -> Response fails error.Error | BeingRevised) -> Response? {
  reply = attempt() catch error.Error { cause: :already_done, .. } { return none }
  if reply.is_repeat { none } else { reply }
}

// This is the refusal from the library's `change_then`, which clients take for a success. The
// library doesn't offer it, and only `from_cause` makes a 409 that's sent with x-already-done.
fn nothing_to_show() -> error.Error {
  error.from_cause(
    409,
    "this was done, and there's no longer anything to show for it",
    :already_done,
    code: "already_done",
  )
}

// With a time limit of its own, a request that waits doesn't take one of the other routes' slots.
fn add_route<W: Caller<Text>>(
  edit router: http.Router<Text>,
  route: Route<W>,
  steps: concurrent fn(http.Call<W.By>) -> Response fails error.Error | BeingRevised,
) {
  from steps

  router.with(
    http.Options { time_limit: 30s },
    group => group.writes(
      route.planned,
      call => after_any_revision(() => steps(call)),
      before_body: call => _ = admit<W>(call),
    ),
  )
}

fn admit<W: Caller<Text>>(call: http.Call<W.By>) -> W {
  W.Tx.by_itself(tx => W.admit(call.verified(), call.inputs<W.Given>(), edit tx))
}

// Runs a handler in one transaction, and once for each idempotency key.
fn change<W: Caller<Text>>(
  call: http.Call<W.By>,
  handler: Step<W, Response>,
  waits_from: Step<W, Stage?>,
) -> Response {
  verbs.change_once<http.Router<Text>, W, InOpening, Response, BeingRevised>(
    call,
    repeats.key_sent(call),
    :optional,
    (caller, tx) => {
      id = call.inputs<InOpening>().id
      if has_to_wait(caller, edit tx, id, waits_from) { fail BeingRevised { opening_id: id } }
      handler(caller, edit tx, id)
    },
  )
}
