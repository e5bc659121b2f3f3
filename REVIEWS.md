# Reviews

## 2027-01-06, of 49e2b0b

### What was tried
All of it was on the built server, with Postgres.
- 200 random histories under 10 openings, against a separate model of the lists, ranks, scores and
  counts. They agreed across pages, and again after 470 revisions had raced applications and withdrawals.
- Strangers, the wrong roles and others' records, repeats with idempotency keys, and 130 jobs sent to
  one history, 20 at a time.
- Dates at their edges, malformed bodies and cursors, and 50 odd names for skills.
- A second copy killed during a revision, and a start on 3,020 outdated assessments.
- The largest histories and criteria, and 10,000 applications to one opening, which took 2 s to revise.
- README.md's examples.

### Bugs, worst first
All three are small, and about the names of skills. In the first two, an opening requires 24 months of
one skill, and the applicant has one job, from 2020-01 to 2022-12.

1. **Case matters in a Turkish skill.** The opening requires "İngilizce" (English) and the job has
   "ingilizce", or it requires "yazılım" (software) and the job has "YAZILIM". Each should qualify with
   36 months, since README.md says that case is ignored. Each is `unqualified`, with 0 months.
2. **Some invisible characters cost all of a skill's credit.** The opening requires "Go", and the job
   has `"Go\u2800"`, `"Go\u007f"` or `"Go\u009d"`. Each should qualify with 36 months, as `"Go\u200b"`
   does. README.md says that invisible characters are ignored, and NOTES.md says that control characters
   and the Braille blank aren't visible. Each job is accepted, and is `unqualified`, with 0 months.
3. **A skill within the size limit can be refused.** A job has "Schweißen" followed by 51 x's, which is
   60 characters. It should be accepted, since NOTES.md allows 60, and it is with s in place of ß. It
   gets 400. So do 31 of ß, and 31 of the Hindi letter U+0958, with "must be one line of 1 to 60
   characters".

### For the owner to decide
These were seen too, and could hurt a user. README.md or NOTES.md already names all but the first.
- **A long revision can hold up other openings.** While 20 people applied again during a revision of
  7 s, someone else waited 4 s, until it ended, to add a job or apply to another opening. With 5 people,
  they didn't wait. No request failed.
- **Anyone can put an opening's unmatched skills out of use.** One address signed up 220 applicants,
  which is within the hour's limit. Each applied with 5,000 long skills of their own. From then on
  `GET /openings/:id/unmatched-skills` got 507, even with `limit=1`, and a manager can't remove an
  application. With 150 it still answered.
- **Work since the month of posting is left out.** With Go from 2025-01 until now, `GET /experience` shows
  25 months. An opening from 2026-07 that needs 24 credits 19, and the lack says 5 short and 0 too old.
  Nothing in it accounts for the other 6.
- **An admin can read any assessment,** by issuing a token for its applicant, who just finds that their
  own has stopped working.
- **Any manager gets any opening's counts.** If only one person has applied, that's their verdict.
- **Look-alike names earn nothing,** such as "C♯" toward "C#", or "C++" with a Cyrillic С. They do show
  in the unmatched skills.

## 2027-01-06, of 85e2db8
The code is the same as in the review above, so its findings stand. This one looked elsewhere.

### What was tried
All of it was on the built server, with Postgres. Large numbers of applications were copied by SQL.
- Upgrades from data that two real earlier builds wrote, 79b4869 and d14a8b3. All 480 applications kept
  what was submitted, and agreed with a fresh one. Idempotency keys lasted, and neither build would
  start again.
- The database's connections cut at a random moment in each of 25 revisions, and a dump and restore.
- A revision of over a minute, callers who hang up, and five trials at once.
- 280 people signing up, applying and withdrawing, up to 150 at a time.
- Lists, trials and revisions among 40,000 applications, even with Postgres's statistics out of date.
- Misspelled and repeated fields, a second id in the query or the body, odd reasons, and pages of
  unmatched skills that end on quotes, backslashes or the longest names.
- Leaks in headers, one idempotency key from two people, a repeat after withdrawing, a replaced token
  at a second copy, and the limit on sign-ups behind a proxy, with forged addresses.

### Bugs
There's one, and it's small. No verdict, rank or count was found wrong.

1. **The record dates a revision from before it took effect.** An opening requires 24 months of Go, and
   has 30 of the largest histories. Its manager revises it to 60 months, which takes 11 s. Five seconds
   in, Bo applies with 36 months. `revised_at` should be after his `submitted_at`, since he's told
   `qualified` at revision 1, and README.md says that the record shows "which criteria stood and when".
   It's 17:04:48, though he applied at 17:04:53, and the opening showed revision 1 until 17:04:59. So by
   the record, he applied when 60 months were required. With 3,000 ordinary applications, the same
   happened to someone who applied 0.2 s in. Bo does end up rightly assessed, at revision 2.

### For the owner to decide
The first two were seen with 91 of the largest histories in one opening.
- **An opening can't be closed during a long revision.** In one of 73 s, the closing waited 30 s and got
  503, and a new application was accepted while it waited. README.md gives that wait only for
  withdrawing and applying again. Those got 503 too, and the application that was to be withdrawn stayed.
- **Four long trials hold up every other opening's.** A trial of an opening with one application then
  took 36 s in place of 0.01 s, and so did its unmatched skills. No request failed.
- **A revision's reason may be a single space.** NOTES.md allows any text, but the record is meant to
  show later why someone was turned down, and can't be corrected.
