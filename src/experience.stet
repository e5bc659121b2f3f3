// Turns jobs into months of experience in a skill. Its `names` are the skills that count in full.
import json { Json }
import ./history { Job, MonthNumber, earliest_month, month_number }
import ./skill { Skill }

// A month at 35% is 0.35 exactly, so nothing is rounded, and one percent of a month is one unit.
pub type Months = Decimal(2)

pub type Percent = Int where 1 <= it <= 99

// Another skill, whose months earn partial credit.
pub data Related is Json { skill: Skill, percent: Percent }

type Worth = Int where 0 <= it <= 100

// ## What experience is

// The percent of a month that a job earns.
spec fn job_worth(job: Job, names: [Skill], related: [Related]) -> Int {
  claim 0 <= result <= 100
  claim (result == 100) == job.uses_any(names)
  claim every other in related {
    if job.uses(other.skill) { result >= other.percent }
  }

  claim result == 0
    or result == 100
    or any other in related { job.uses(other.skill) and result == other.percent }

  if job.uses_any(names) { return 100 }
  last = related.last() else return 0
  rest = job_worth(job, names, related[..related.size - 1])
  if job.uses(last.skill) { max(rest, last.percent) } else { rest }
}

// A month earns what its best job does. The others add nothing.
spec fn month_worth(jobs: [Job], names: [Skill], related: [Related], month: Int) -> Int {
  claim 0 <= result <= 100
  claim every job in jobs {
    if job.is_held_in(month) { result >= job_worth(job, names, related) }
  }

  claim result == 0 or any job in jobs {
    job.is_held_in(month) and result == job_worth(job, names, related)
  }

  last = jobs.last() else return 0
  rest = month_worth(jobs[..jobs.size - 1], names, related, month)
  if last.is_held_in(month) { max(rest, job_worth(last, names, related)) } else { rest }
}

// The hundredths of a month that are earned from the month `from` until just before `until`.
pub spec fn earned(jobs: [Job], names: [Skill], related: [Related], from: Int, until: Int) -> Int {
  range_list(from, until).sum(month => month_worth(jobs, names, related, month))
}

// The part of that which comes from months in which no job used the skill, by any of its names.
pub spec fn earned_from_related(
  jobs: [Job],
  names: [Skill],
  related: [Related],
  from: Int,
  until: Int,
) -> Int {
  range_list(from, until).sum(month => {
    is_used = any job in jobs { job.is_held_in(month) and job.uses_any(names) }
    if is_used { 0 } else { month_worth(jobs, names, related, month) }
  })
}

// Taking away the related skills takes away just what they earned.
pub proof fn related_is_the_rest(
  jobs: [Job],
  names: [Skill],
  related: [Related],
  from: Int,
  until: Int,
) {
  claim earned_from_related(jobs, names, related, from, until)
    == earned(jobs, names, related, from, until) - earned(jobs, names, [], from, until)
}

// ## Working it out

// A job's months, and what each earns. It saves comparing skills' names again for every month.
data Stint { first: MonthNumber, last: MonthNumber?, worth: Worth }

fn Stint.covers(self, month: Int) -> Bool { @first <= month <= (@last else month) }

fn stint_of(job: Job, names: [Skill], related: [Related]) -> Stint {
  claim result.worth == job_worth(job, names, related)
  claim every month: Int { result.covers(month) == job.is_held_in(month) }

  var worth: Worth = if job.uses_any(names) { 100 } else { 0 }
  for other in related {
    if other.percent > worth and job.uses(other.skill) { worth = other.percent }
  }

  Stint { first: month_number(job.start), last: job.end.map(end => month_number(end)), worth }
}

fn best_worth(stints: [Stint], month: Int) -> Worth {
  claim every stint in stints {
    if stint.covers(month) { result >= stint.worth }
  }

  claim result == 0 or any stint in stints { stint.covers(month) and result == stint.worth }

  var best: Worth = 0
  for stint in stints {
    if stint.covers(month) { best = max(best, stint.worth) }
  }

  best
}

// The experience in a skill from the month `from` until just before `until`.
pub fn months_in(
  jobs: [Job],
  names: [Skill],
  related: [Related],
  from: Size,
  until: Size,
) -> Months {
  claim result.units == earned(jobs, names, related, from, until)

  stints = jobs.map(job => stint_of(job, names, related)).filter(stint => stint.worth > 0)
  var total = 0
  for month in from..until {
    invariant total == earned(jobs, names, related, from, month)

    total += best_worth(stints, month)
  }

  Months.units(total)
}

pub data SkillTotal is Json { skill: Skill, months: Months }

// Each skill of a work history, with its months up to and including `through`. The most come first.
pub fn totals(jobs: [Job], through: MonthNumber) -> List<SkillTotal> {
  claim every total in result {
    total.months.units == earned(jobs, [total.skill], [], earliest_month, through + 1)
  }

  claim every skill: Skill {
    (any total in result { total.skill.key == skill.key }) == any job in jobs { job.uses(skill) }
  }

  var skills = Set<Skill>()
  for at, job in jobs {
    invariant every skill: Skill {
      skills.has(skill) == any done in jobs[..at] {
        any listed in done.skills { listed.plain() == skill }
      }
    }

    skills.extend(job.skills.map(skill => skill.plain()))
  }

  prove every job in jobs {
    every listed in job.skills { skills.has(listed.plain()) }
  }

  skills
    .map(skill => SkillTotal {
      skill,
      months: months_in(jobs, [skill], [], earliest_month, through + 1),
    })
    .sorted_by(total => (-total.months.units, total.skill.text()))
}

// ## What must never happen

// Nobody has more experience than there were calendar months in which they held a job.
pub proof fn no_month_counts_twice(
  jobs: [Job],
  names: [Skill],
  related: [Related],
  from: Int,
  until: Int,
) {
  claim 0
    <= earned(jobs, names, related, from, until)
    <= 100 * range_list(from, until).count(month => jobs.any(job => job.is_held_in(month)))
}

// Listing more jobs never costs anything. As it holds both ways round, neither the order of the
// jobs nor listing one twice makes a difference.
pub proof fn more_jobs_never_hurt(
  jobs: [Job],
  more: [Job],
  names: [Skill],
  related: [Related],
  from: Int,
  until: Int,
) {
  require every job in jobs { more.has(job) }
  claim earned(jobs, names, related, from, until) <= earned(more, names, related, from, until)
}
