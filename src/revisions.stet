// The routes for correcting an opening's criteria, and for the record of those corrections.
import cores
import error
import json { AsText, Json }
import sql { Row }
import server/db { Page, Tx }
import server/http
import server/owned
import server/row
import server/verbs { Verbs }
import ./access { Reviewer, Reviser }
import ./applications { WorkHistory }
import ./assessment { Assessment, Verdict, assess }
import ./criteria { Criteria, NewCriteria }
import ./history { Job, Start }
import ./openings { Opening }
import ./outcome { Change, Outcome }
import ./turns
import ./visibility

pub fn add_routes(edit router: http.Router<Text>) {
  router.read("GET /openings/:id/revisions", list_revisions)
  router.with(http.Options { max_body: openings.max_body }, group => {
    group.read("POST /openings/:id/trial", try_criteria)
    group.write("POST /openings/:id/revisions", post_revision)
  })
}

// ## A saved application

// An application with its applicant's name and present verdict, as a trial and a revision both load
// it. The history stays as JSON until `jobs` is called, so that a revision can read it on a helper
// thread.
data Listed is Row { applicant_id: Int, name: Text, verdict: Verdict, history: Text }

fn Listed.jobs(self) -> List<Job> {
  history = json.decode_saved<WorkHistory>(@history) catch _ {
    panic("a saved history can be read")
  }

  history.jobs
}

fn Listed.change_to(self, assessed: Assessment) -> Change {
  Change { applicant_id: @applicant_id, name: @name, from: @verdict, to: assessed.verdict }
}

// They're loaded one at a time, since a history can be over 1 MB.
fn find_listed(reviewer: Reviewer, edit tx: Tx, applicant_id: Int) -> Listed {
  row.required(tx.one<Listed>("""
    select applicant_id, name, verdict, history from {access.applications_for(reviewer)}
    join {access.applicants_for(reviewer)} on account.id = applicant_id
    where applicant_id = {applicant_id}
    """))
}

// ## Trying a correction

data Trial is Json { criteria: NewCriteria }

// A long snapshot isn't ended for being idle while a large history is assessed.
fn try_criteria(reviewer: Reviewer, trial: Trial) -> Outcome {
  wanted = trial.criteria.checked()
  var changes = List<Change>()
  revision = db.long_snapshot(edit changes, (tx, found) => {
    opening = openings.find_in(edit tx, reviewer.opening_id)
    for id in tx.all<Int>("select applicant_id from {access.applications_for(reviewer)}") {
      sent = find_listed(reviewer, edit tx, id)
      found.push(sent.change_to(assess(sent.jobs(), wanted, opening.as_of)))
    }

    opening.revision
  })

  outcome.summarize(revision, changes)
}

// ## Revising

// One with nothing visible counts as empty, so it's refused in the same words, as such a skill is.
// Blank ones are on the record from before this was checked, so a saved reason is any Text.
type Reason = Text
  where it.char_count() <= 200 and it.chars.any(c => visibility.is_visible(c)),
    "must be 1 to 200 characters"

// `revision` is the one that it replaces.
data NewRevision is Json { criteria: NewCriteria, reason: Reason, revision: Int }

// The same, once its criteria have been checked.
data Correction { criteria: Criteria, reason: Reason, revision: Int }

// This is the one transaction that isn't serializable, since such a long one would lose to any
// application that was sent meanwhile, each time that it was tried. It locks what it reads instead.
// turns.stet has how other requests wait for it.
fn post_revision(reviser: Reviser, new: NewRevision) -> Outcome {
  correction = Correction {
    criteria: new.criteria.checked(),
    reason: new.reason,
    revision: new.revision,
  }

  turns.in_line("revisions of opening {reviser.reviewer.opening_id}", () => {
    db.bulk_transaction(tx => revise(reviser, edit tx, correction))
  })
}

// All that's proved of a revision's writes is claimed here. main.stet only says that nothing else
// makes them.
fn revise(reviser: Reviser, edit tx: Tx, correction: Correction) -> Outcome {
  // Each assessment that's saved is what the application's own history earns, under the
  // correction's criteria and the `as_of` of the opening that's locked. It's marked with the next
  // revision.
  claim before save(_, _, marked, sent, assessed) {
    last find_listed returned sent
      and marked == correction.revision + 1
      and any lock_opening returned opening {
        assessed == assess(sent.jobs(), correction.criteria, opening.as_of)
      }
  }

  // That same correction goes on the record, as that revision.
  claim before add_to_record(_, _, revision, recorded) {
    revision == correction.revision + 1 and recorded == correction
  }

  // The record is only dated once new applications are shut out, and none is assessed after that.
  claim before add_to_record(by, _, _, _) {
    turns.reach(_, by.reviewer.opening_id, :ending) returned _
  }

  claim before reassess { add_to_record never called }

  // The opening is given the criteria on the record, and only in place of the revision that the
  // manager named.
  claim before replace_criteria(_, _, revision, wanted) {
    any lock_opening returned opening {
      any add_to_record(_, _, number, recorded) returned _ {
        number == revision
          and wanted == recorded.criteria
          and opening.revision == recorded.revision
          and revision == opening.revision + 1
      }
    }
  }

  claim if succeeds { add_to_record returned _ and replace_criteria returned _ }

  turns.reach(edit tx, reviser.reviewer.opening_id, :begun)
  opening = lock_opening(reviser, edit tx)
  if opening.revision != correction.revision {
    fail error.conflict("that isn't the opening's present revision", code: "stale_revision")
  }

  // People can go on applying during the first pass. Any more then wait for the commit, so the
  // second pass finds all who are left.
  revision = opening.revision + 1
  earlier = reassess(reviser, edit tx, revision, correction.criteria, opening.as_of)
  turns.reach(edit tx, reviser.reviewer.opening_id, :ending)
  later = reassess(reviser, edit tx, revision, correction.criteria, opening.as_of)

  // It's dated last, when nobody can apply under the old criteria any more, or yet under the new.
  add_to_record(reviser, edit tx, revision, correction)
  replace_criteria(reviser, edit tx, revision, correction.criteria)
  outcome.summarize(revision, earlier + later)
}

fn reassess(
  reviser: Reviser,
  edit tx: Tx,
  revision: Int,
  wanted: Criteria,
  as_of: Start,
) -> List<Change> {
  var changes = List<Change>()
  for id in lock_applications_before(reviser, edit tx, revision) {
    sent = find_listed(reviser.reviewer, edit tx, id)
    assessed = assess_aside(sent, wanted, as_of)
    save(reviser, edit tx, revision, sent, assessed)
    changes.push(sent.change_to(assessed))
  }

  changes
}

// Reading the largest history can take most of a second, and so can assessing it. A revision must
// hold up nobody else, so it does that on a helper thread, unless they're all busy, while this core
// serves other requests. No such rule covers a trial, which saves the cost of handing each one
// over.
fn assess_aside(sent: Listed, wanted: Criteria, as_of: Start) -> Assessment {
  claim result == assess(sent.jobs(), wanted, as_of)

  cores.compute(() => assess(sent.jobs(), wanted, as_of)) else assess(sent.jobs(), wanted, as_of)
}

// The claims of `revise` tie these together. A proof can't see what a statement does, so keep each
// to its one statement.

// This keeps out another revision, or a closing, but not an application.
fn lock_opening(reviser: Reviser, edit tx: Tx) -> Opening {
  rows = access.own_openings(reviser.manager)
  error.found(tx.find_for_update<Opening>(rows, reviser.reviewer.opening_id))
}

fn add_to_record(reviser: Reviser, edit tx: Tx, revision: Int, correction: Correction) {
  tx.execute("""
    insert into {access.own_revisions(reviser.manager, reviser.reviewer.opening_id)}
      (revision, criteria, reason, revised_at)
    values ({revision}, {AsText(correction.criteria)}, {correction.reason}, clock_timestamp())
    """)
}

// The revision is part of the key that applications refer to, so none can be left at the old one.
fn replace_criteria(reviser: Reviser, edit tx: Tx, revision: Int, wanted: Criteria) {
  tx.must_change("""
    update {access.own_openings(reviser.manager)} set revision = {revision}, criteria = {AsText(wanted)}
    where id = {reviser.reviewer.opening_id}
    """)
}

fn lock_applications_before(reviser: Reviser, edit tx: Tx, revision: Int) -> List<Int> {
  rows = access.applications_to_revise(reviser)
  tx.all<Int>("select applicant_id from {rows} where revision < {revision} for update")
}

fn save(reviser: Reviser, edit tx: Tx, revision: Int, sent: Listed, assessed: Assessment) {
  tx.must_change("""
    update {access.applications_to_revise(reviser)}
    set revision = {revision}, assessment = {assessed.stamped()}
    where applicant_id = {sent.applicant_id}
    """)
}

// ## The record

// The first revision is the opening as it was posted, and has no `reason` or `revised_at`.
data Revision is Json, Row {
  revision: Int,
  criteria: AsText<Criteria>,
  reason: Text?,
  revised_at: Moment?,
}

data Numbered is Row { revision: Int }

// Each is loaded by itself, since a page of the largest criteria would hold the core for too long.
fn list_revisions(reviewer: Reviewer, paging: owned.Wanted<100>) -> Page<Revision> {
  rows = access.revisions_for(reviewer)
  page = db.page<Numbered>(rows, "revision", paging.page())
  items = page.items.map(item => {
    row.required(db.one<Revision>("select * from {rows} where revision = {item.revision}"))
  })

  Page { items, next: page.next }
}
