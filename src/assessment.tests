import format { Flat }
import ./samples { job, month, related, skill_named }

// As of 2026-12, this is 12 months of Go since 2025-01, with half credit for Rust.
fn recent_go() -> Need {
  Need { skill: skill_named("go"), months: 12, within_months: 24, related: [related("rust", 50)] }
}

fn any_time(name: Str, months: MonthCount) -> Need { Need { skill: skill_named(name), months } }

fn assessed(jobs: [Job], required: List<Need> = [recent_go()]) -> Assessment {
  preferred: List<Preference> = [
    Preference { need: Flat(any_time("docker", 6)), weight: 100 },
    Preference { need: Flat(any_time("aws", 3)) },
  ]

  assess(jobs, Criteria { required, preferred }, month("2026-12"))
}

test "the verdict turns at all of the months, and at three quarters of them" {
  expect assessed([job("2026-01", "", "go")]).verdict == :qualified
  expect assessed([job("2026-02", "", "go")]).verdict == :near_miss
  expect assessed([job("2026-04", "", "go")]).verdict == :near_miss
  expect assessed([job("2026-05", "", "go")]).verdict == :unqualified
  expect assessed([]).verdict == :unqualified
}

test "only months in the window count" {
  expect assessed([job("2025-01", "2025-12", "go")]).verdict == :qualified
  expect assessed([job("2024-12", "2025-11", "go")]).months_short == 1
  expect assessed([job("2026-02", "2027-01", "go")]).months_short == 1
  expect assessed([job("1940-01", "1940-12", "c")], [any_time("c", 12)]).verdict == :qualified
}

test "a near miss is told just what it lacks, and why" {
  jobs = [job("2024-07", "2025-08", "go sql"), job("2025-08", "2026-01", "rust")]
  assessment = assessed(jobs, [any_time("sql", 12), recent_go()])
  expect assessment.verdict == :near_miss
  expect assessment.lacks == [
    Finding {
      skill: skill_named("go"),
      months_needed: 12,
      within_months: 24,
      months_credited: 10.5,
      months_from_related: 2.5,
      months_too_old: 6,
      months_short: 1.5,
    },
  ]
}

test "nothing makes up for a required skill" {
  jobs = [job("1990-01", "", "docker aws sql"), job("2026-02", "", "go")]
  assessment = assessed(jobs, [any_time("sql", 12), recent_go()])
  expect assessment.verdict == :near_miss and assessment.preferred_score == 101
}

test "part of a preferred skill earns part of its weight" {
  expect assessed([job("2026-10", "", "docker")]).preferred_score == 50
  expect assessed([job("2026-11", "", "aws")]).preferred_score == 0.66
}
