// What a trial or a revision does to an opening's lists.
import json { Json }
import ./assessment { Verdict }

// An applicant's verdict before and after. The two may be the same.
pub data Change { applicant_id: Int, name: Text, from: Verdict, to: Verdict }

pub data Counts is Json { qualified: Int, near_miss: Int, unqualified: Int }

pub data Outcome is Json { revision: Int, before: Counts, after: Counts, moves: List<Change> }

spec fn Counts.of(self, verdict: Verdict) -> Int {
  match verdict {
    :qualified => @qualified
    :near_miss => @near_miss
    :unqualified => @unqualified
  }
}

fn count(changes: [Change], verdict_of: fn(Change) -> Verdict) -> Counts {
  Counts {
    qualified: changes.count(change => verdict_of(change) == :qualified),
    near_miss: changes.count(change => verdict_of(change) == :near_miss),
    unqualified: changes.count(change => verdict_of(change) == :unqualified),
  }
}

pub fn summarize(revision: Int, changes: [Change]) -> Outcome {
  claim every verdict: Verdict {
    result.before.of(verdict) == changes.count(change => change.from == verdict)
      and result.after.of(verdict) == changes.count(change => change.to == verdict)
  }

  // Nobody changes lists unannounced, and nobody is said to move who doesn't.
  claim every change: Change {
    result.moves.has(change) == (changes.has(change) and change.from != change.to)
  }

  Outcome {
    revision,
    before: count(changes, change => change.from),
    after: count(changes, change => change.to),
    moves: changes
      .filter(change => change.from != change.to)
      .sorted_by(change => change.applicant_id),
  }
}
