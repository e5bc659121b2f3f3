// What a hiring manager asks of an opening's applicants.
import format { Flat }
import json { Json }
import ./experience { Percent, Related }
import ./skill { Skill, SkillKey }

pub type MonthCount = Int where 1 <= it <= 1200, "must be 1 to 1200"
pub type OtherNames = List<Skill> where it.size <= 20, "can't have more than 20 skills"
pub type RelatedSkills = List<Related> where it.size <= 20, "can't have more than 20 skills"

// So many months of a skill. With `within_months`, only that many of the latest months count.
pub data Need {
  skill: Skill,
  months: MonthCount,
  within_months: MonthCount? = none,
  also: OtherNames = [],
  related: RelatedSkills = [],
} where months <= (within_months else months), "can't need more months than within_months"

// The skills that count in full toward a need.
pub fn Need.names(self) -> List<Skill> { [@skill] + @also }

pub type Weight = Int where 1 <= it <= 100

// Meeting the need earns `weight` points, and meeting part of it earns that part of them.
pub data Preference { need: Flat<Need>, weight: Weight = 1 }

pub type Required = List<Need> where 1 <= it.size <= 30, "must have 1 to 30 skills"
pub type Preferred = List<Preference> where it.size <= 30, "can't have more than 30 skills"

pub data Criteria { required: Required, preferred: Preferred = [], near_miss_percent: Percent = 75 }
pub Criteria is Json { is_saved = true }

// A skill may be in both lists, as when 24 months are required and 60 are preferred. Twice in one
// list, its months would count twice in the ranking.
//
// Saved criteria aren't held to this. Two names that an earlier build told apart may be one skill
// now, and their opening still has to load.
type Unambiguous = Criteria
  where are_distinct(it.required.map(need => need.skill)), "can't require a skill twice",
    are_distinct(it.preferred.map(each => each.need.value.skill)), "can't prefer a skill twice",
    it.needs().all(need => are_distinct(need.names())), "can't give a skill the same name twice",
    it.needs().all(need => are_distinct(need.skills())), "can't relate a skill twice, or to itself"

// The `criteria` of a request. A handler can only get at them by `checked`, so none can skip that.
pub type NewCriteria { sent: Unambiguous }

pub NewCriteria is StandIn {
  fn stand_in(self) -> Unambiguous { @sent }
  fn from_stand_in(take value: Unambiguous) -> NewCriteria? { NewCriteria { sent: value } }
}

// Refuses a skill that has nothing visible in it. A `where` couldn't name the one at fault.
pub fn NewCriteria.checked(self) -> Criteria {
  for at, need in @sent.required { need.check_visible("criteria.required[{at}]") }
  for at, each in @sent.preferred { each.need.value.check_visible("criteria.preferred[{at}]") }

  @sent
}

fn Need.check_visible(self, field: Str) {
  @skill.check_visible("{field}.skill")
  for at, other in @also { other.check_visible("{field}.also[{at}]") }
  for at, other in @related { other.skill.check_visible("{field}.related[{at}].skill") }
}

// The key of every skill that's named anywhere.
pub fn Criteria.keys(self) -> Set<SkillKey> {
  Set.of(@needs().flat_map(need => need.skills()).map(skill => skill.key))
}

fn Criteria.needs(self) -> List<Need> { @required + @preferred.map(each => each.need.value) }

fn Need.skills(self) -> List<Skill> { @names() + @related.map(other => other.skill) }

fn are_distinct(skills: [Skill]) -> Bool {
  Set.of(skills.map(skill => skill.key)).size == skills.size
}
