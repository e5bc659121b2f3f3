// Short ways to write values in tests.
import time { YearMonth }
import ./experience { Percent, Related }
import ./history { Job }
import ./skill { Skill }

pub fn skill_named(name: Str) -> Skill { Skill.read(name) else panic("that's a skill") }

pub fn month(text: Str) -> YearMonth { YearMonth.read(text) else panic("that's a month") }

// An `end` of "" means that the job is still held. The skills are separated by spaces.
pub fn job(start: Str, end: Str, skills: Str) -> Job {
  Job {
    employer: "Acme",
    title: "Engineer",
    start: month(start),
    end: if end == "" { none } else { month(end) },
    skills: skills.words().map(name => skill_named(name)),
  }
}

pub fn related(name: Str, percent: Percent) -> Related {
  Related { skill: skill_named(name), percent }
}
