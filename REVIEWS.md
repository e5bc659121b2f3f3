# Reviews

## 2027-01-06, of 49e2b0b

### What was tried
All of it was on the built server, with Postgres.
- 200 random histories under 10 openings, against a separate model of the lists, ranks, scores and
  counts. They agreed across pages, and again after 470 revisions had raced applications and withdrawals.
- Strangers, the wrong roles and others' records, repeats with idempotency keys, and 130 jobs sent to
  one history, 20 at a time.
- Dates at their edges, malformed bodies and cursors, and 50 odd names for skills.
- A second copy killed during a revision, and a start on 3,020 outdated assessments.
- The largest histories and criteria, and 10,000 applications to one opening, which took 2 s to revise.
- README.md's examples.

### Bugs, worst first
All three are small, and about the names of skills. In the first two, an opening requires 24 months of
one skill, and the applicant has one job, from 2020-01 to 2022-12.

1. **Case matters in a Turkish skill.** The opening requires "İngilizce" (English) and the job has
   "ingilizce", or it requires "yazılım" (software) and the job has "YAZILIM". Each should qualify with
   36 months, since README.md says that case is ignored. Each is `unqualified`, with 0 months.
2. **Some invisible characters cost all of a skill's credit.** The opening requires "Go", and the job
   has `"Go\u2800"`, `"Go\u007f"` or `"Go\u009d"`. Each should qualify with 36 months, as `"Go\u200b"`
   does. README.md says that invisible characters are ignored, and NOTES.md says that control characters
   and the Braille blank aren't visible. Each job is accepted, and is `unqualified`, with 0 months.
3. **A skill within the size limit can be refused.** A job has "Schweißen" followed by 51 x's, which is
   60 characters. It should be accepted, since NOTES.md allows 60, and it is with s in place of ß. It
   gets 400. So do 31 of ß, and 31 of the Hindi letter U+0958, with "must be one line of 1 to 60
   characters".

### For the owner to decide
These were seen too, and could hurt a user. README.md or NOTES.md already names all but the first.
- **A long revision can hold up other openings.** While 20 people applied again during a revision of
  7 s, someone else waited 4 s, until it ended, to add a job or apply to another opening. With 5 people,
  they didn't wait. No request failed.
- **Anyone can put an opening's unmatched skills out of use.** One address signed up 220 applicants,
  which is within the hour's limit. Each applied with 5,000 long skills of their own. From then on
  `GET /openings/:id/unmatched-skills` got 507, even with `limit=1`, and a manager can't remove an
  application. With 150 it still answered.
- **Work since the month of posting is left out.** With Go from 2025-01 until now, `GET /experience` shows
  25 months. An opening from 2026-07 that needs 24 credits 19, and the lack says 5 short and 0 too old.
  Nothing in it accounts for the other 6.
- **An admin can read any assessment,** by issuing a token for its applicant, who just finds that their
  own has stopped working.
- **Any manager gets any opening's counts.** If only one person has applied, that's their verdict.
- **Look-alike names earn nothing,** such as "C♯" toward "C#", or "C++" with a Cyrillic С. They do show
  in the unmatched skills.
