# Notes

## Open questions about the spec
- **What does "how recent it must be" mean?** Here, only the months inside the window count: "24
  months within the last 60". The other reading, where a whole career counts as long as the skill
  was used lately, would let one recent month revive ten old years.
- **Recent as of when?** As of the month in which the opening was posted, so that all of its
  applicants are measured alike, whenever they apply. Work done after that month doesn't count.
- **How narrow is a near miss?** The applicant has at least 75% of the months of *every* required
  skill. A manager may choose another share for an opening.
- **May related skills alone meet a requirement?** Yes, since the manager listed them. That holds
  even if the related skill is also one of the opening's preferred skills.
- **What ranks those who qualify?** Their preferred skills, and then their months in the required
  ones.

## Rules that must always hold
1. A calendar month counts once toward a skill, however many of my jobs overlapped in it.
2. Nobody qualifies while short of a required skill, whatever preferred skills they have, and
   everybody who has all the required months does qualify.
3. I get credit for all of my work that's recent enough, at the rate that the manager stated, and
   for nothing else.
4. A near miss is shown with exactly what it lacks.
5. No other applicant can see my assessment or my work history.
6. Everyone who applies to an opening is measured by the same criteria, and is on exactly one of its
   lists. Those who qualify are ranked by their experience alone.
