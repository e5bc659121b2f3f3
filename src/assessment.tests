import codec
import format { Flat }
import random
import sha256
import ./criteria { Weight }
import ./samples { job, month, related, skill_named }

// As of 2026-12, this is 12 months of Go since 2025-01, with half credit for Rust.
fn recent_go() -> Need {
  Need { skill: skill_named("go"), months: 12, within_months: 24, related: [related("rust", 50)] }
}

fn any_time(name: Str, months: MonthCount) -> Need { Need { skill: skill_named(name), months } }

fn assessed(jobs: [Job], required: List<Need> = [recent_go()]) -> Assessment {
  preferred: List<Preference> = [
    Preference { need: Flat(any_time("docker", 6)), weight: 100 },
    Preference { need: Flat(any_time("aws", 3)) },
  ]

  assess(jobs, Criteria { required, preferred }, month("2026-12"))
}

test "the verdict turns at all of the months, and at three quarters of them" {
  expect assessed([job("2026-01", "", "go")]).verdict == :qualified
  expect assessed([job("2026-02", "", "go")]).verdict == :near_miss
  expect assessed([job("2026-04", "", "go")]).verdict == :near_miss
  expect assessed([job("2026-05", "", "go")]).verdict == :unqualified
  expect assessed([]).verdict == :unqualified
}

test "only months in the window count" {
  expect assessed([job("2025-01", "2025-12", "go")]).verdict == :qualified
  expect assessed([job("2024-12", "2025-11", "go")]).months_short == 1
  expect assessed([job("2026-02", "2027-01", "go")]).months_short == 1
  expect assessed([job("1940-01", "1940-12", "c")], [any_time("c", 12)]).verdict == :qualified
}

test "a near miss is told just what it lacks, and why" {
  jobs = [job("2024-07", "2025-08", "go sql"), job("2025-08", "2026-01", "rust")]
  assessment = assessed(jobs, [any_time("sql", 12), recent_go()])
  expect assessment.verdict == :near_miss
  expect assessment.lacks == [
    Finding {
      skill: skill_named("go"),
      months_needed: 12,
      within_months: 24,
      months_credited: 10.5,
      months_from_related: 2.5,
      months_too_old: 6,
      months_short: 1.5,
    },
  ]
}

test "nothing makes up for a required skill" {
  jobs = [job("1990-01", "", "docker aws sql"), job("2026-02", "", "go")]
  assessment = assessed(jobs, [any_time("sql", 12), recent_go()])
  expect assessment.verdict == :near_miss and assessment.preferred_score == 101
}

test "another name counts in full, once a month, and under the main name" {
  go = Need { ..any_time("go", 24), also: [skill_named("golang")], related: [related("rust", 50)] }
  jobs = [
    job("2020-01", "2020-12", "go"),
    job("2020-07", "2021-06", "golang"),
    job("2021-01", "2021-12", "rust"),
  ]

  assessment = assessed(jobs, [go])
  expect assessment.verdict == :near_miss
  expect assessment.lacks == [
    Finding {
      skill: skill_named("go"),
      months_needed: 24,
      within_months: none,
      months_credited: 21,
      months_from_related: 3,
      months_too_old: 0,
      months_short: 3,
    },
  ]
}

test "another name only counts toward the skill that lists it" {
  required: List<Need> = [
    Need { ..any_time("sql", 12), also: [skill_named("postgresql")] },
    any_time("postgresql", 6),
  ]
  specific = assessed([job("2020-01", "2020-12", "postgresql")], required)
  expect specific.verdict == :qualified and specific.required_months == 24
  expect assessed([job("2020-01", "2020-12", "sql")], required).verdict == :unqualified
}

test "part of a preferred skill earns part of its weight" {
  expect assessed([job("2026-10", "", "docker")]).preferred_score == 50
  expect assessed([job("2026-11", "", "aws")]).preferred_score == 0.66
}

// The score for some preferred skills, each given as (months needed, months held).
fn score_for(skills: [(Int, Int)], weight: Weight = 1) -> Points {
  var preferred = List<Preference>(), jobs = List<Job>()
  for at, (needed, held) in skills {
    preferred.push(Preference { need: Flat(any_time("s{at}", needed)), weight })
    if held > 0 { jobs.push(job(month_ago(held - 1), "", "s{at}")) }
  }

  assess(jobs, Criteria { required: [recent_go()], preferred }, month("2026-12")).preferred_score
}

test "only the sum of the preferred skills is rounded" {
  expect score_for([(120, 80), (120, 80), (120, 80)]) == 2
  expect score_for([(120, 120), (120, 119), (120, 0)]) == 1.99
  expect score_for([(3, 2), (7, 2)]) == 0.95
}

test "the sum is exact even where no machine integer holds its denominator" {
  expect score_for(List.filled_by(30, n => (1171 + n, 600)), weight: 100) == 1518.42
}

// ## A plain model
// It's written from the README's words, marks a calendar by hand, and shares no code with `assess`.
// Three skills and three years make overlaps and near misses common.

type Tool = go | rust | sql
type Ago = Int where -3 <= it <= 36  // Months before 2026-12.
type Few = Int where 1 <= it <= 12

data DrawnJob { began: Ago, length: Few?, tool: Tool, other_tool: Tool }

data DrawnNeed {
  months: Few,
  slack: Few?,
  next_percent: experience.Percent?,
  other_percent: experience.Percent?,
  is_other_also: Bool = false,  // The third tool is another name, in place of a related skill.
}

fn Tool.plus(self, steps: Int) -> Tool { Tool.all[(Int(self) + steps) % 3] }

fn month_ago(ago: Int) -> Text {
  "{month("2026-12").plus_months(-ago) else panic("it's in range")}"
}

fn DrawnJob.real(self) -> Job {
  end = @length.map(length => month_ago(@began - length + 1)) else ""
  job(month_ago(@began), end, "{@tool} {@other_tool}")
}

fn DrawnNeed.window(self) -> MonthCount? { @months + try @slack }

fn DrawnNeed.real(self, tool: Tool) -> Need {
  var others = List<experience.Related>()
  if @next_percent is some(percent) { others.push(related(tool.plus(1).name, percent)) }
  var also = List<Skill>()
  if @is_other_also {
    also.push(skill_named(tool.plus(2).name))
  } else if @other_percent is some(percent) {
    others.push(related(tool.plus(2).name, percent))
  }

  Need {
    skill: skill_named(tool.name),
    months: @months,
    within_months: @window(),
    also,
    related: others,
  }
}

fn DrawnNeed.modeled(self, tool: Tool, jobs: [DrawnJob]) -> Finding {
  var calendar = List.filled(37, 0)
  for drawn in jobs {
    for used in [drawn.tool, drawn.other_tool] {
      percent = if used == tool {
        100
      } else if used == tool.plus(1) {
        @next_percent else 0
      } else if @is_other_also {
        100
      } else {
        @other_percent else 0
      }

      for step in 0..(drawn.length else 99) {
        ago = drawn.began - step
        if ago >= 0 { calendar[ago] = max(calendar[ago], percent) }
      }
    }
  }

  recent = calendar.first_items(@window() else 37)
  Finding {
    skill: skill_named(tool.name),
    months_needed: @months,
    within_months: @window(),
    months_credited: Months.units(recent.sum()),
    months_from_related: Months.units(recent.filter(percent => percent < 100).sum()),
    months_too_old: Months.units(calendar.sum() - recent.sum()),
    months_short: Months.units(max(@months * 100 - recent.sum(), 0)),
  }
}

test "an assessment agrees with the model" (
  jobs: List<DrawnJob>,
  go: DrawnNeed,
  sql: DrawnNeed,
  bonuses: [(DrawnNeed, Weight); 3],
  near: experience.Percent,
) {
  wanted = Criteria {
    required: [go.real(:go), sql.real(:sql)],
    preferred: Tool.all.map(tool => {
      (need, weight) = bonuses[Int(tool)]
      Preference { need: Flat(need.real(tool)), weight }
    }),
    near_miss_percent: near,
  }

  required = [go.modeled(:go, jobs), sql.modeled(:sql, jobs)]
  preferred = Tool.all.map(tool => bonuses[Int(tool)].0.modeled(tool, jobs))
  lacks = required.filter(found => found.months_credited.units < found.months_needed * 100)
  is_far = lacks.any(found => found.months_short.units > found.months_needed * (100 - near))

  // Each of 1 to 12 months divides 27,720, so nothing is rounded until the end.
  var score = 0
  for at, found in preferred {
    met = min(found.months_credited.units, found.months_needed * 100)
    score += 27_720 * bonuses[at].1 * met / found.months_needed
  }

  expect assess(jobs.map(drawn => drawn.real()), wanted, month("2026-12")) == Assessment {
    verdict: if lacks.is_empty() { :qualified } else if is_far { :unqualified } else { :near_miss },
    lacks,
    required: copy required[..],
    preferred,
    preferred_score: Points.units(score / 27_720),
    required_months: required[0].months_credited + required[1].months_credited,
    months_short: required[0].months_short + required[1].months_short,
  }
}

type Shares = List<(Few, Few)> where it.size <= 30

// The histories above seldom meet just a part of several skills, as most of these do.
test "parts of many skills add up exactly" (shares: Shares, weight: Weight) {
  exact = shares.sum(((needed, held)) => 27_720 * weight * min(held, needed) / needed)
  expect score_for(shares.map(((needed, held)) => (Int(needed), Int(held))), weight)
    == Points.units(100 * exact / 27_720)
}

// ## The version of the rules

// If this fails, a history now earns something else, and saved assessments would disagree with new
// ones. Raise `rules_version`, and then put it here with the new digest.
test "the rules don't change without their version" {
  var earned = ""
  for code in 0x20..0x2_0000 {
    letter = Char.of(u32(code)) else continue
    earned.add(Str(skill_named("a{letter}b").key))
  }

  var rng = random.new(1)
  for _ in 0..500 {
    jobs = List.filled_by(rng.below(6), _ => seeded_job(edit rng))
    wanted = Criteria {
      required: [seeded_need(edit rng, :go), seeded_need(edit rng, :sql)],
      preferred: Tool.all.map(tool => {
        Preference { need: Flat(seeded_need(edit rng, tool)), weight: 1 + rng.below(100) }
      }),
    }

    earned.add(json.encode(assess(jobs, wanted, month("2026-12"))))
  }

  expect (rules_version, codec.hex(sha256.sha256(earned)[..8])) == (2, "3d387f6e75630d90")
}

fn seeded_job(edit rng: random.Rng) -> Job {
  length: Few? = if rng.below(4) == 0 { none } else { 1 + rng.below(12) }
  (tool, other_tool) = (Tool.all[rng.below(3)], Tool.all[rng.below(3)])
  DrawnJob { began: rng.below(40) - 3, length, tool, other_tool }.real()
}

fn seeded_need(edit rng: random.Rng, tool: Tool) -> Need {
  slack: Few? = if rng.below(2) == 0 { none } else { 1 + rng.below(12) }
  next_percent = 1 + rng.below(99)
  DrawnNeed { months: 1 + rng.below(12), slack, next_percent, other_percent: none }.real(tool)
}
