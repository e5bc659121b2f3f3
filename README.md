# Applicant experience screening

This HTTP service gives one employer a consistent first reading of its job applications. It works out
each applicant's months of experience in each skill from their dated work history. Then it ranks those
who qualify, and lists separately those who narrowly fall short, with exactly what each one lacks.

Four kinds of people use it:
- **Applicants** sign themselves up, enter their past jobs and apply. They see only their own assessments.
- **Hiring managers** post openings, and say how many months of each skill those need. They read the
  applications to their own openings, and can correct the criteria later.
- **Recruiters** read the applications to every opening.
- **Admins** add the staff's accounts, and replace lost tokens.

## A first example
You need Stet, Postgres 14 or later, and curl. Run these commands in bash, from the top of the project.
The first ones build the server, which takes a few minutes, and start it on a new, empty database:

    stet build
    export ADMIN_TOKEN=$(openssl rand -hex 16)
    DATA=$(mktemp -d) kit/bin/with-database tmp/main &
    curl -s --retry 30 --retry-delay 1 --retry-connrefused -o /dev/null 127.0.0.1:8080/healthz

Next, the admin adds a manager, who posts an opening. Ann signs up, enters two jobs and applies, and
the manager reads the near misses:

    call() { curl -s -H "Authorization: Bearer $1" "127.0.0.1:8080$2" "${@:3}"; echo; }
    token() { sed 's/.*"token":"\([^"]*\)".*/\1/'; }

    MANAGER=$(call $ADMIN_TOKEN /accounts --json '{"name": "Max", "role": "manager"}' | token)
    call $MANAGER /openings --json '{"title": "Backend engineer", "criteria": {
      "required": [{"skill": "Go", "months": 24, "within_months": 240,
                    "related": [{"skill": "Rust", "percent": 50}]}],
      "preferred": [{"skill": "Docker", "months": 12, "weight": 2}]}}'

    ANN=$(curl -s 127.0.0.1:8080/applicants --json '{"name": "Ann"}' | token)
    call $ANN /jobs --json '{"employer": "Acme", "title": "Engineer",
      "start": "2024-01", "end": "2025-06", "skills": ["Go", "Docker"]}'
    call $ANN /jobs --json '{"employer": "Initech", "title": "Contractor",
      "start": "2025-01", "end": "2025-11", "skills": ["Rust"]}'
    call $ANN /openings/1/application -X PUT

    call $MANAGER /openings/1/near-misses

Ann has 18 months of Go, and half credit for the 5 months of Rust that don't overlap them:

    {"items":[{"applicant_id":3,"name":"Ann","months_short":3.50,"lacks":[{"skill":"go",
      "months_needed":24,"within_months":240,"months_credited":20.50,"months_from_related":2.50,
      "months_too_old":0.00,"months_short":3.50}]}]}

When you're done, `kill %1` stops the server and its database.

## How applicants are screened
- **Months.** A job covers the calendar months from `start` to `end`, both included. One with no
  `end` is still held.
- **Names.** Skills are matched by name, ignoring case, invisible characters, and the kind and number
  of spaces. A non-breaking hyphen or an en dash is a hyphen, a curly apostrophe is a straight one, and
  a full-width form, as in "Ｃ＋＋", is its plain one. A name doesn't say its language, so i, I, İ and ı
  all match, and **words that differ only by that dot are one skill,** as the Turkish "kır" and "kir"
  are. Other accents tell names apart. So do letters of different alphabets, even if they look alike:
  "C++" with a Cyrillic С earns nothing toward "C++".
- **Credit.** A month earns 1 toward a skill if any job in it used that skill, or one of those in its
  `also`, such as "golang" for "go". Otherwise it earns the highest `percent` among the `related`
  skills that were used in it. Nothing is rounded, and findings keep the main name.
- **Recency.** Months count up to and including the opening's `as_of`, the month in which it was
  posted. With `within_months`, only that many of the latest count.
- **Verdict.** An applicant is `qualified` with all the `months` of every required skill. Otherwise
  they're a `near_miss` with at least `near_miss_percent` of every one (75 unless the criteria say),
  and `unqualified` if not.
- **Rank.** Each preferred skill is worth its `weight` (1 unless given) times the share of its months
  that's met. Those are added exactly, and the sum is rounded down to two places. Those who qualify
  are ranked by that `preferred_score`, and then by `required_months`, the sum of their credit in the
  required skills. Ties share a rank.
- **Lacks.** For each required skill that's short, `lacks` gives the months needed, credited and
  short, how many came from related skills, and how many more were too old to count.

## How many have applied
`GET /openings/:id`, and each item of `GET /openings`, has the present size of each of the opening's
three lists, even if it has closed:

    "counts":{"qualified":0,"near_miss":1,"unqualified":0}

Every manager, recruiter and admin gets them, for every opening. **An applicant gets no `counts`,**
since from those they could work out another applicant's verdict.

## Correcting the criteria
A manager can see which skills the criteria miss, try a correction, and apply it to everyone. This goes
on from the first example:

    call $MANAGER /openings/1/unmatched-skills

    CRITERIA='{"required": [{"skill": "Go", "months": 18, "also": ["golang"]}]}'
    call $MANAGER /openings/1/trial --json "{\"criteria\": $CRITERIA}"
    call $MANAGER /openings/1/revisions --json "{\"criteria\": $CRITERIA,
      \"reason\": \"18 months is enough\", \"revision\": 1}"

The trial saves nothing, and has the same reply as the revision, but with the present `revision`:

    {"revision":2,"before":{"qualified":0,"near_miss":1,"unqualified":0},
      "after":{"qualified":1,"near_miss":0,"unqualified":0},
      "moves":[{"applicant_id":3,"name":"Ann","from":"near_miss","to":"qualified"}]}

Every opening begins at revision 1. A revision names the one that it replaces, and gets 409 if that
isn't the present one, as a repeat does. It assesses each application again from its saved history and
the opening's `as_of`, even if the opening has closed, and takes effect all at once. Applicants see the
present criteria and their own new assessment, but never a reason.

The record of revisions shows which criteria stood and when, but not what anyone's assessment was
under them. No earlier assessment or history is kept, so that withdrawing really deletes an application.
A `revised_at` is no earlier than the `submitted_at` of any application that was accepted under the old
criteria, and no later than that of any accepted under the new.

A trial or a revision of 3,000 ordinary applications takes a second or two, and each of the largest
histories can add most of another. **Applying again, withdrawing and closing wait for a revision of that
opening to end.** After 30 seconds they get 503, having changed nothing, and have to be sent again. A
first application only waits for the revision's last step, so one may be accepted while a closing waits.
Those who wait hold up nobody else.

## Routes
Send a token as `Authorization: Bearer …`. The wrong role gets 403, and someone else's record gets
404. A list has its `items`, and a `next` to send as `?after=` if there are more than `?limit=` (at
most 100). A write may have an `idempotency-key` header, unless it makes a token or a revision.

| Who | Route | What it does |
|-|-|-|
| Anyone | `POST /applicants` | Signs up with a `name`, and returns a token |
| Anyone | `GET /healthz` | Says whether the server is ready |
| Signed in | `GET /me` | Shows the caller's account |
| Signed in | `GET /openings`, `GET /openings/:id` | Lists openings, optionally `?is_open=true`, or shows one's criteria. All but applicants also get `counts` |
| Applicant | `GET`, `POST /jobs`; `PUT`, `DELETE /jobs/:id` | Keeps their work history |
| Applicant | `GET /experience` | Totals their months in each skill, up to this month |
| Applicant | `PUT`, `GET`, `DELETE /openings/:id/application` | Applies, shows their assessment, or withdraws |
| Applicant | `GET /applications` | Lists their verdicts |
| Manager | `POST /openings`, `POST /openings/:id/close` | Posts an opening, or closes their own for good |
| The opening's manager | `POST /openings/:id/revisions` | Replaces its `criteria`, given a `reason` that isn't blank and the `revision` that's replaced |
| Recruiter, or the opening's manager | `GET /openings/:id/qualified` | Ranks those who qualify |
| The same | `GET /openings/:id/near-misses`, `…/unqualified` | Lists the others with their lacks, fewest months short first |
| The same | `GET /openings/:id/applications/:applicant_id` | Shows a whole assessment, and the history behind it |
| The same | `GET /openings/:id/unmatched-skills` | Lists each `skill` in the saved histories that the criteria name nowhere, with its number of `applicants`, the most first |
| The same | `POST /openings/:id/trial` | Shows what other `criteria` would do to the lists |
| The same | `GET /openings/:id/revisions` | Lists each revision's `criteria`, oldest first, and from the second on its `reason` and `revised_at` |
| Admin | `GET`, `POST /accounts` | Lists accounts, or adds one with a `name` and a `role`: `applicant`, `manager`, `recruiter` or `admin` |
| Admin | `POST /accounts/:id/token` | Replaces a token that's lost, or that should stop working. Account 1 gets 409, since its token is `ADMIN_TOKEN`: change that, and restart every copy of the server |

## Limits
- A skill's 60 characters are counted in its name as it's shown, where ß is ss. So 30 of ß fit, and 31
  get 400.
- Long trials may hold up other trials and the unmatched skills, even of other openings.
- A few hundred of the largest histories may make an opening's unmatched skills answer 507.
- The server doesn't limit one account's requests, and leaves that to a proxy. Without one, an applicant
  with the largest history can slow everyone else.
- Each copy of the server counts sign-ups for itself, and a restart clears its count.

NOTES.md has the other sizes.

## Running it on your own database
Set `DATABASE_URL` and `ADMIN_TOKEN`, and run `tmp/main` alone. It creates its own tables, and any number
of copies can share them. `ADMIN_TOKEN` is the first admin's token, and needs at least 16 bytes. The
server listens on `HOST` and `PORT`, which are 127.0.0.1 and 8080 unless you set them. Behind a proxy,
set `HOSTS` to its public names, and `STET_BEHIND_PROXY=https`.

**To upgrade, stop all of the older copies first,** or they'd go on saving assessments by their own
rules. Before it answers a request, the new build works out again each assessment that other rules
made, from the history saved with it, even if its opening has closed. So verdicts and ranks may change,
but what applicants submitted doesn't. New copies may start together, and a start that's cut short is
finished by the next. Once this build has started on a database, one from before revisions won't,
since it would overlook `also`.

## What's proved, and what's only tested
`stet prove` checks the proofs, which hold for every history and all criteria. `stet test --scripts` runs
the tests, which try particular cases. The numbers below are those of the rules in NOTES.md.

1. **A month counts once.** This is proved: a month earns what its best job does.
2. **Only the required skills decide who qualifies.** This is proved, and so is who is a near miss.
3. **All recent work earns its stated credit, and nothing else does.** The months are proved exact, in
   an assessment and in an applicant's totals. Which spellings are one skill is only tested, for every
   cased letter and every invisible character.
4. **A near miss is shown exactly what it lacks.** This is proved, with every number in each lack.
5. **Applicants learn nothing of each other, or of a revision's reason.** This is only tested. Scenes are
   played twice with one secret changed, and every route has to send other applicants the same bytes.
   Nothing checks how long a reply takes, and account ids do show how many accounts there are.
6. **Everyone is on one list, by the present criteria.** It's proved that applying, an upgrade and a
   revision each save just the assessment that the history earns under the opening's criteria. The
   database checks that each application has one verdict and is marked with its opening's present
   revision, and that criteria only change to those on the record. The lists and counts are only
   tested, against a plain model, and so is that no reply mixes two revisions.
7. **Rank follows experience alone.** It's proved that `required_months` is exact, that
   `preferred_score` is the exact sum rounded down once, and that more credit never lowers either.
   Sorting by those two is only tested.
8. **The same history gets the same assessment, in any build.** Beyond the proofs for rule 6, it's proved
   that the server doesn't listen until the upgrade has ended. That an upgrade reaches every outdated
   assessment is only tested.
9. **Nothing changes what an applicant submitted.** This is only tested, with faults and races. The
   compiler checks that a trial saves nothing.
10. **A revision does what its trial showed, or nothing.** This is only tested, with faults, a kill and
    rival revisions. It's proved that a revision only replaces the one that it names, and that the counts
    in its reply or a trial's, and who is said to move, follow exactly from the verdicts that were found.
11. **`as_of` and the record never change, and the record's times are true.** The database refuses any
    such change. It's proved that a revision shuts out new applications before it's dated, and that
    applying asks about that first. That the times then agree is only tested.
12. **A revision holds up nobody else.** This is only tested, with up to 600 requests waiting.
    slow/waiting.py times it on the built server, and has to be run by hand.

Who may use each route is only tested, and so are tokens, idempotency keys, the unmatched skills and the
limits. The database also checks that a closed opening stays closed.

**Where the proofs stop:**
- They don't see what a SQL statement does. It's only tested that each reads the right rows, stores just
  what it's given, and takes the right locks.
- They don't cover reading a request, reading saved JSON or writing a reply, and they don't say that a
  request succeeds.
- They cover the three ways that src/access.stet offers to change applications. If a programmer adds
  another, it needs claims of its own.
- An upgrade only knows that an assessment is outdated by its `rules_version`, which a programmer has to
  raise when the rules change. A test of a fixed sample fails as a reminder, but only if the change
  shows in that sample.
