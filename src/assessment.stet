// Measures a work history against an opening's criteria.
import big { Integer }
import format { Flat }
import json { AsText, Json }
import sql { Row }
import ./criteria { Criteria, MonthCount, Need, Preference, Preferred }
import ./experience { Months, earned, earned_from_related, months_in, related_is_the_rest }
import ./history { Job, Start, earliest_month, month_number }
import ./skill { Skill }

pub type Verdict = qualified | near_miss | unqualified
pub Verdict is Row

pub type Points = Decimal(2)

// How a work history compares with one need.
pub data Finding {
  skill: Skill,
  months_needed: MonthCount,
  within_months: MonthCount?,
  months_credited: Months,
  months_from_related: Months,  // The part of `months_credited` that related skills earned.
  months_too_old: Months,       // What would also have been credited, if it had been recent enough.
  months_short: Months,
}

pub data Assessment {
  verdict: Verdict,
  lacks: List<Finding>,  // Those of `required` that fall short.
  required: List<Finding>,
  preferred: List<Finding>,
  preferred_score: Points,
  required_months: Months,
  months_short: Months,
}

pub Assessment is Json { is_saved = true }

// Raise this with any change to what a history earns, including which names are one skill. The next
// start then works out every saved assessment again.
pub const rules_version = 2

// An assessment as it's saved. The version is in the same JSON, and not in a column of its own, so
// that a build which knows of no versions can't replace the one and leave the other.
pub data Stamped { rules_version: Int, assessment: Flat<Assessment> }
pub Stamped is Json { is_saved = true }

pub fn Assessment.stamped(self) -> AsText<Stamped> {
  AsText(Stamped { rules_version, assessment: Flat(self) })
}

// ## The rules, in hundredths of a month

// Whether a month is recent enough. A window of 1 holds only `as_of` itself.
spec fn is_recent(need: Need, as_of: Start, month: Int) -> Bool {
  if need.within_months is some(window) { month_number(as_of) - month < window }
}

// The first month that counts toward a need.
fn window_start(need: Need, as_of: Start) -> Size {
  claim every month in earliest_month..=month_number(as_of) {
    (month >= result) == is_recent(need, as_of, month)
  }

  window = need.within_months else return earliest_month
  month_number(as_of) + 1 - window
}

spec fn credit(jobs: [Job], need: Need, as_of: Start) -> Int {
  earned(jobs, need.names(), need.related, window_start(need, as_of), month_number(as_of) + 1)
}

spec fn reaches(jobs: [Job], need: Need, as_of: Start, percent: Int) -> Bool {
  credit(jobs, need, as_of) >= percent * need.months
}

spec fn credit_from_related(jobs: [Job], need: Need, as_of: Start) -> Int {
  (from, until) = (window_start(need, as_of), month_number(as_of) + 1)
  earned_from_related(jobs, need.names(), need.related, from, until)
}

spec fn too_old(jobs: [Job], need: Need, as_of: Start) -> Int {
  earned(jobs, need.names(), need.related, earliest_month, window_start(need, as_of))
}

spec fn shortfall(jobs: [Job], need: Need, as_of: Start) -> Int {
  max(100 * need.months - credit(jobs, need, as_of), 0)
}

spec fn describes(finding: Finding, jobs: [Job], need: Need, as_of: Start) -> Bool {
  finding.skill == need.skill
    and finding.months_needed == need.months
    and finding.within_months == need.within_months
    and finding.months_credited.units == credit(jobs, need, as_of)
    and finding.months_from_related.units == credit_from_related(jobs, need, as_of)
    and finding.months_too_old.units == too_old(jobs, need, as_of)
    and finding.months_short.units == shortfall(jobs, need, as_of)
}

// A number that the months of every preferred skill divide, so that their shares add up exactly.
spec fn denominator(preferred: [Preference]) -> Int {
  claim result >= 1
  claim every each in preferred { result % each.need.value.months == 0 }

  last = preferred.last() else return 1
  denominator(preferred[..preferred.size - 1]) * last.need.value.months
}

// The weight times the share of the months that's met. A hundredth of a point is `parts` of these.
spec fn worth(jobs: [Job], preference: Preference, as_of: Start, parts: Int) -> Int {
  need = preference.need.value
  preference.weight * (100 * need.months - shortfall(jobs, need, as_of)) * (parts / need.months)
}

spec fn total_worth(jobs: [Job], preferred: [Preference], as_of: Start) -> Int {
  preferred.sum(each => worth(jobs, each, as_of, denominator(preferred)))
}

// ## Working it out

fn measure(jobs: [Job], need: Need, as_of: Start) -> Finding {
  claim describes(result, jobs, need, as_of)

  (from, until) = (window_start(need, as_of), month_number(as_of) + 1)
  proof related_is_the_rest(jobs, need.names(), need.related, from, until)
  credited = months_in(jobs, need.names(), need.related, from, until)
  Finding {
    skill: need.skill,
    months_needed: need.months,
    within_months: need.within_months,
    months_credited: credited,
    months_from_related: credited - months_in(jobs, need.names(), [], from, until),
    months_too_old: months_in(jobs, need.names(), need.related, earliest_month, from),
    months_short: Months.units(max(100 * need.months - credited.units, 0)),
  }
}

fn Finding.reaches(self, percent: Int) -> Bool {
  @months_credited.units >= percent * @months_needed
}

// It's given nothing about preferred skills, so they can't sway it.
fn verdict_on(required: [Finding], near_miss_percent: Int) -> Verdict {
  if required.all(finding => finding.reaches(100)) { return :qualified }
  if required.all(finding => finding.reaches(near_miss_percent)) { return :near_miss }
  :unqualified
}

proof fn only_lacks_are_short(findings: [Finding]) {
  require every finding in findings { finding.months_short >= 0 }
  claim findings.filter(finding => finding.months_short > 0).sum(lack => lack.months_short.units)
    == findings.sum(finding => finding.months_short.units)
}

// With 30 skills, this can have 93 digits.
fn common_denominator(preferred: [Preference]) -> Integer {
  claim result.value() == denominator(preferred)

  var product = Integer.from_int(1)
  for preference in preferred { product = product.mul_int(preference.need.value.months) }

  product
}

fn worth_of(preference: Preference, finding: Finding, parts: Integer) -> Integer {
  met = 100 * finding.months_needed - finding.months_short.units
  quotient(parts, Integer.from_int(finding.months_needed)).mul_int(preference.weight * met)
}

fn quotient(n: Integer, divisor: Integer) -> Integer {
  claim if n.value() >= 0 and divisor.value() > 0 { result.value() == n.value() / divisor.value() }

  (n.div_rem_floor(divisor) else panic("no skill needs 0 months")).quotient
}

// Measures the preferred skills. Their shares are added exactly, and only the sum is rounded down.
fn weigh(jobs: [Job], wanted: Preferred, as_of: Start) -> (List<Finding>, Points) {
  claim never panics except ["deep recursion"]
  claim result.0.size == wanted.size
  claim every at, each in wanted { describes(result.0[at], jobs, each.need.value, as_of) }
  claim result.1.units == total_worth(jobs, wanted, as_of) / denominator(wanted)

  findings = wanted.map(preference => measure(jobs, preference.need.value, as_of))
  parts = common_denominator(wanted)
  var total = Integer.from_int(0)
  for at, preference in wanted {
    invariant total.value()
      == wanted[..at].sum(each => worth(jobs, each, as_of, denominator(wanted)))
    invariant 0 <= total.value() <= at * 10_000 * parts.value()

    proof a_weight_is_a_ceiling(jobs, preference, as_of, parts.value())
    total = total.add(worth_of(preference, findings[at], parts))
  }

  proof quotient_bound(total.value(), parts.value(), 300_001)
  score = quotient(total, parts).to_int() else panic("it's at most the sum of the weights")
  (findings, Points.units(score))
}

pub fn assess(jobs: [Job], wanted: Criteria, as_of: Start) -> Assessment {
  // Required skills alone decide the verdict.
  claim (result.verdict == :qualified)
    == every need in wanted.required { reaches(jobs, need, as_of, 100) }
  claim (result.verdict != :unqualified)
    == every need in wanted.required { reaches(jobs, need, as_of, wanted.near_miss_percent) }

  // Each required skill is reported with its exact months, and the lacks are just those that are
  // short.
  claim result.required.size == wanted.required.size
  claim every at, need in wanted.required { describes(result.required[at], jobs, need, as_of) }
  claim result.lacks == result.required.filter(finding => finding.months_short > 0)

  // The total that orders the near misses is that of the lacks which are shown beside it.
  claim result.months_short.units == wanted.required.sum(need => shortfall(jobs, need, as_of))
  claim result.months_short.units == result.lacks.sum(lack => lack.months_short.units)

  // Each preferred skill is reported as exactly, and so are the two numbers that decide the rank.
  claim result.preferred.size == wanted.preferred.size
  claim every at, preference in wanted.preferred {
    describes(result.preferred[at], jobs, preference.need.value, as_of)
  }

  claim result.preferred_score.units
    == total_worth(jobs, wanted.preferred, as_of) / denominator(wanted.preferred)
  claim result.required_months.units == wanted.required.sum(need => credit(jobs, need, as_of))

  // Nobody is turned down without a reason, or passed with something lacking.
  claim (result.verdict == :qualified) == result.lacks.is_empty()

  required = wanted.required.map(need => measure(jobs, need, as_of))
  proof only_lacks_are_short(required)
  (preferred, preferred_score) = weigh(jobs, wanted.preferred, as_of)
  Assessment {
    verdict: verdict_on(required, wanted.near_miss_percent),
    lacks: required.filter(finding => finding.months_short > 0),
    required_months: required.sum(finding => finding.months_credited),
    months_short: required.sum(finding => finding.months_short),
    required,
    preferred,
    preferred_score,
  }
}

// ## What must never happen

// No choice of preferred skills changes a verdict.
pub proof fn preferred_skills_never_decide(jobs: [Job], a: Criteria, b: Criteria, as_of: Start) {
  require a.required == b.required, a.near_miss_percent == b.near_miss_percent
  claim assess(jobs, a, as_of).verdict == assess(jobs, b, as_of).verdict
}

// Someone who never used a required skill by any of its names, or one that's related to it, is
// neither qualified nor a near miss, whatever else they've done.
pub proof fn a_missing_skill_rules_out(jobs: [Job], wanted: Criteria, need: Need, as_of: Start) {
  require wanted.required.has(need)
  require every job in jobs {
    not job.uses(need.skill)
      and (every other in need.also { not job.uses(other) })
      and every other in need.related { not job.uses(other.skill) }
  }

  claim assess(jobs, wanted, as_of).verdict == :unqualified
}

// A month under another name is worth no less than one under the main name, and isn't put down to a
// related skill.
pub proof fn other_names_count_in_full(jobs: [Job], need: Need, as_of: Start) {
  spec finding = measure(jobs, need, as_of)
  claim finding.months_credited.units - finding.months_from_related.units
    == range_list(window_start(need, as_of), month_number(as_of) + 1).sum(month => {
      is_used = any job in jobs {
        job.is_held_in(month)
          and (job.uses(need.skill) or any other in need.also { job.uses(other) })
      }

      if is_used { 100 } else { 0 }
    })
}

// No work goes missing: whatever the window, all that was done by `as_of` is either credited or
// shown as too old, and none of it is both.
pub proof fn every_month_is_accounted_for(jobs: [Job], need: Need, as_of: Start) {
  spec finding = measure(jobs, need, as_of)
  claim finding.months_credited.units + finding.months_too_old.units
    == earned(jobs, need.names(), need.related, 0, month_number(as_of) + 1)
}

// Nobody scores less than someone whose preferred skills are worth no more in all, however that
// worth is spread among the skills.
pub proof fn more_worth_never_scores_less(
  less: [Job],
  more: [Job],
  wanted: Criteria,
  as_of: Start,
) {
  require total_worth(less, wanted.preferred, as_of) <= total_worth(more, wanted.preferred, as_of)
  claim assess(less, wanted, as_of).preferred_score <= assess(more, wanted, as_of).preferred_score
}

// Nobody is placed behind someone who has no more credit than they do in any skill: not by their
// verdict, their rank or their place among the near misses. As it holds both ways round, the same
// credit gets the same place, whatever else is in the two histories.
pub proof fn more_credit_never_ranks_lower(
  less: [Job],
  more: [Job],
  wanted: Criteria,
  as_of: Start,
) {
  require every need in wanted.required { credit(less, need, as_of) <= credit(more, need, as_of) }
  require every each in wanted.preferred {
    credit(less, each.need.value, as_of) <= credit(more, each.need.value, as_of)
  }

  spec behind = assess(less, wanted, as_of)
  spec ahead = assess(more, wanted, as_of)
  claim Int(ahead.verdict) <= Int(behind.verdict)  // The best verdict comes first.
  claim ahead.preferred_score >= behind.preferred_score
  claim ahead.required_months >= behind.required_months
  claim ahead.months_short <= behind.months_short

  spec parts = denominator(wanted.preferred)
  prove every each in wanted.preferred {
    worth(less, each, as_of, parts) <= worth(more, each, as_of, parts)
  } by {
    more_credit_is_never_worth_less(less, more, each, as_of, parts)
  }

  more_worth_never_scores_less(less, more, wanted, as_of)

  prove every need in wanted.required {
    shortfall(more, need, as_of) <= shortfall(less, need, as_of)
  }
}

proof fn more_credit_is_never_worth_less(
  less: [Job],
  more: [Job],
  preference: Preference,
  as_of: Start,
  parts: Int,
) {
  require parts >= 1
  require credit(less, preference.need.value, as_of) <= credit(more, preference.need.value, as_of)
  claim worth(less, preference, as_of, parts) <= worth(more, preference, as_of, parts)
}

// However long a career in one preferred skill, it can't outweigh what the manager gave that skill.
// The whole weight takes all of the months.
pub proof fn a_weight_is_a_ceiling(jobs: [Job], preference: Preference, as_of: Start, parts: Int) {
  require parts >= 1, parts % preference.need.value.months == 0
  claim 0 <= worth(jobs, preference, as_of, parts) <= 100 * preference.weight * parts
  claim (worth(jobs, preference, as_of, parts) == 100 * preference.weight * parts)
    == reaches(jobs, preference.need.value, as_of, 100)
}
