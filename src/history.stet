// The jobs of a work history, and the calendar months that they cover.
import json { Json }
import sql { Row }
import time { YearMonth }
import ./label { Label }
import ./skill { Skill }

// Calendar months are numbered in order, from January of the year 0.
pub type MonthNumber = Int where 0 <= it < 10_000 * 12

pub fn month_number(month: YearMonth) -> MonthNumber { month.year * 12 + month.month - 1 }

pub proof fn months_are_numbered_in_order(a: YearMonth, b: YearMonth) {
  claim (month_number(a) < month_number(b))
    == (a.year < b.year or (a.year == b.year and a.month < b.month))

  // The code and its claims both count months by these numbers, so no number may be skipped.
  claim if b.year == a.year and b.month == a.month + 1 { month_number(b) == month_number(a) + 1 }
  claim if a.month == 12 and b.month == 1 and b.year == a.year + 1 {
    month_number(b) == month_number(a) + 1
  }
}

// In UTC.
pub fn this_month() -> YearMonth { time.date(Clock.now()).year_month() }

// An earlier year is a slip, such as 0202 for 2020, that would earn centuries of experience.
const earliest_year = 1940
pub const earliest_month: MonthNumber = earliest_year * 12

pub type Start = YearMonth where it.year >= earliest_year, "can't be before 1940"
pub type Skills = List<Skill> where 1 <= it.size <= 50, "must have 1 to 50 skills"

// A job covers its first and last months, and those between. One that's still held has no `end`.
pub data Job { employer: Label, title: Label, start: Start, end: YearMonth? = none, skills: Skills }
  where month_number(end else start) >= month_number(start), "can't end before it starts"

pub Job is Json

pub Job is Row {
  start as "start_month"
  end as "end_month"
}

pub fn Job.is_dated_after(self, month: YearMonth) -> Bool { (@end else @start) > month }

pub fn Job.uses(self, skill: Skill) -> Bool {
  claim result == any listed in @skills { listed.key == skill.key }

  @skills.any(listed => listed.key == skill.key)
}

pub fn Job.uses_any(self, names: [Skill]) -> Bool {
  claim result == any name in names { @uses(name) }

  names.any(name => @uses(name))
}

pub spec fn Job.is_held_in(self, month: Int) -> Bool {
  month_number(@start) <= month and if @end is some(end) { month <= month_number(end) }
}
