# Applicant experience screening

An HTTP service on Postgres that works out months of experience per skill from dated work histories,
and separates qualified applicants from those who narrowly fall short.

## Running it
Build it with `stet build`. It needs Postgres 14 or later, and creates its own tables.

    export ADMIN_TOKEN=$(openssl rand -hex 16)
    kit/bin/with-database tmp/main &

That starts it on a development database. For your own, set `DATABASE_URL` and run `tmp/main` alone.
It listens on `HOST` and `PORT`, which are 127.0.0.1 and 8080 unless you set them. Behind a proxy, set
`HOSTS` to its public names, and `STET_BEHIND_PROXY=https`. The server doesn't limit one account's
requests, and leaves that to the proxy. Without one, an applicant with the largest history can slow
everyone else.

**To upgrade, stop all of the older copies first,** or they'd go on saving assessments by their own
rules. Before it answers a request, the new build works out again each assessment that other rules
made, from the history saved with it, even if its opening has closed. So verdicts and ranks may change,
but what applicants submitted doesn't. New copies may start together, and a start that's cut short is
finished by the next. Once this build has started on a database, one from before revisions won't,
since it would overlook `also`.

On an empty database, this posts an opening, applies to it, and shows the near miss:

    call() { curl -s -H "Authorization: Bearer $1" "127.0.0.1:8080$2" "${@:3}"; echo; }
    token() { sed 's/.*"token":"\([^"]*\)".*/\1/'; }

    MANAGER=$(call $ADMIN_TOKEN /accounts --json '{"name": "Max", "role": "manager"}' | token)
    call $MANAGER /openings --json '{"title": "Backend engineer", "criteria": {
      "required": [{"skill": "Go", "months": 24, "within_months": 240,
                    "related": [{"skill": "Rust", "percent": 50}]}],
      "preferred": [{"skill": "Docker", "months": 12, "weight": 2}]}}'

    ANN=$(curl -s 127.0.0.1:8080/applicants --json '{"name": "Ann"}' | token)
    call $ANN /jobs --json '{"employer": "Acme", "title": "Engineer",
      "start": "2024-01", "end": "2025-06", "skills": ["Go", "Docker"]}'
    call $ANN /jobs --json '{"employer": "Initech", "title": "Contractor",
      "start": "2025-01", "end": "2025-11", "skills": ["Rust"]}'
    call $ANN /openings/1/application -X PUT

    call $MANAGER /openings/1/near-misses

Ann has 18 months of Go, and half credit for the 5 months of Rust that don't overlap them:

    {"items":[{"applicant_id":3,"name":"Ann","months_short":3.50,"lacks":[{"skill":"go",
      "months_needed":24,"within_months":240,"months_credited":20.50,"months_from_related":2.50,
      "months_too_old":0.00,"months_short":3.50}]}]}

## How applicants are screened
- **Months.** A job covers the calendar months from `start` to `end`, both included. One with no
  `end` is still held. Skills are matched by name, ignoring case, invisible characters, and the kind
  and number of spaces. A non-breaking hyphen or an en dash is a hyphen, a curly apostrophe is a
  straight one, and a full-width form, as in "Ｃ＋＋", is its plain one. A name doesn't say its language,
  so i, I, İ and ı all match, and **words that differ only by that dot are one skill,** as the Turkish
  "kır" and "kir" are. The totals and the unmatched skills show a plain i. Other accents tell names
  apart. So do letters of different alphabets, even if they look alike: "C++" with a Cyrillic С earns
  nothing toward "C++".
- **Credit.** A month earns 1 toward a skill if any job in it used that skill, or one of those in its
  `also`, such as "golang" for "go". Otherwise it earns the highest `percent` among the `related`
  skills that were used in it. Nothing is rounded, and findings keep the main name.
- **Recency.** Months count up to and including the opening's `as_of`, the month in which it was
  posted. With `within_months`, only that many of the latest count.
- **Verdict.** An applicant is `qualified` with all the `months` of every required skill. Otherwise
  they're a `near_miss` with at least `near_miss_percent` of every one (75 unless the criteria say),
  and `unqualified` if not.
- **Rank.** Each preferred skill is worth its `weight` (1 unless given) times the share of its months
  that's met. Those are added exactly, and the sum is rounded down to two places. Those who qualify
  are ranked by that `preferred_score`, and then by `required_months`, the sum of their credit in the
  required skills. Ties share a rank.
- **Lacks.** For each required skill that's short, `lacks` gives the months needed, credited and
  short, how many came from related skills, and how many more were too old to count.

## How many have applied
`GET /openings/:id`, and each item of `GET /openings`, has the present size of each of the opening's
three lists, even if it has closed:

    "counts":{"qualified":0,"near_miss":1,"unqualified":0}

Every manager, recruiter and admin gets them, for every opening. **An applicant gets no `counts`,**
since from those they could work out another applicant's verdict.

## Correcting the criteria
A manager can see which skills the criteria miss, try a correction, and apply it to everyone:

    call $MANAGER /openings/1/unmatched-skills

    CRITERIA='{"required": [{"skill": "Go", "months": 18, "also": ["golang"]}]}'
    call $MANAGER /openings/1/trial --json "{\"criteria\": $CRITERIA}"
    call $MANAGER /openings/1/revisions --json "{\"criteria\": $CRITERIA,
      \"reason\": \"18 months is enough\", \"revision\": 1}"

The trial saves nothing, and has the same reply as the revision, but with the present `revision`:

    {"revision":2,"before":{"qualified":0,"near_miss":1,"unqualified":0},
      "after":{"qualified":1,"near_miss":0,"unqualified":0},
      "moves":[{"applicant_id":3,"name":"Ann","from":"near_miss","to":"qualified"}]}

Every opening begins at revision 1. A revision names the one that it replaces, and gets 409 if that
isn't the present one, as a repeat does. It assesses each application again from its saved history and
the opening's `as_of`, even if the opening has closed, and takes effect all at once. Applicants see the
present criteria and their own new assessment, but never a reason.

The record of revisions shows which criteria stood and when, but not what anyone's assessment was
under them. No earlier assessment or history is kept, so that withdrawing really deletes an application.
A `revised_at` is no earlier than the `submitted_at` of any application that was accepted under the old
criteria, and no later than that of any accepted under the new.

A trial or a revision of 3,000 ordinary applications takes a second or two, and each of the largest
histories can add most of another. **Applying again, withdrawing and closing wait for a revision of that
opening to end.** After 30 seconds they get 503, having changed nothing, and have to be sent again. A
first application only waits for the revision's last step, so one may be accepted while a closing waits.
Those who wait hold up nobody else.

## Limits
- A skill's 60 characters are counted in its name as it's shown, where ß is ss. So 30 of ß fit, and 31
  get 400.
- Long trials may hold up other trials and the unmatched skills, even of other openings.
- A few hundred of the largest histories may make an opening's unmatched skills answer 507.

NOTES.md has the other sizes.

## Routes
Send a token as `Authorization: Bearer …`. The wrong role gets 403, and someone else's record gets
404. A list has its `items`, and a `next` to send as `?after=` if there are more than `?limit=` (at
most 100). A write may have an `idempotency-key` header, unless it makes a token or a revision.

| Who | Route | What it does |
|-|-|-|
| Anyone | `POST /applicants` | Signs up with a `name`, and returns a token |
| Anyone | `GET /healthz` | Says whether the server is ready |
| Signed in | `GET /me` | Shows the caller's account |
| Signed in | `GET /openings`, `GET /openings/:id` | Lists openings, optionally `?is_open=true`, or shows one's criteria. All but applicants also get `counts` |
| Applicant | `GET`, `POST /jobs`; `PUT`, `DELETE /jobs/:id` | Keeps their work history |
| Applicant | `GET /experience` | Totals their months in each skill, up to this month |
| Applicant | `PUT`, `GET`, `DELETE /openings/:id/application` | Applies, shows their assessment, or withdraws |
| Applicant | `GET /applications` | Lists their verdicts |
| Manager | `POST /openings`, `POST /openings/:id/close` | Posts an opening, or closes their own |
| The opening's manager | `POST /openings/:id/revisions` | Replaces its `criteria`, given a `reason` that isn't blank and the `revision` that's replaced |
| Recruiter, or the opening's manager | `GET /openings/:id/qualified` | Ranks those who qualify |
| The same | `GET /openings/:id/near-misses`, `…/unqualified` | Lists the others with their lacks, fewest months short first |
| The same | `GET /openings/:id/applications/:applicant_id` | Shows a whole assessment, and the history behind it |
| The same | `GET /openings/:id/unmatched-skills` | Lists each `skill` in the saved histories that the criteria name nowhere, with its number of `applicants`, the most first |
| The same | `POST /openings/:id/trial` | Shows what other `criteria` would do to the lists |
| The same | `GET /openings/:id/revisions` | Lists each revision's `criteria`, oldest first, and from the second on its `reason` and `revised_at` |
| Admin | `GET`, `POST /accounts` | Lists accounts, or adds one with a `name` and a `role`: `applicant`, `manager`, `recruiter` or `admin` |
| Admin | `POST /accounts/:id/token` | Replaces a token that's lost, or that should stop working. Account 1 gets 409, since its token is `ADMIN_TOKEN`: change that, and restart every copy of the server |

## What's proved, and what's tested
**Proved,** for every work history and all criteria, of the code that makes an assessment:
- A calendar month earns what its best job does, so it never counts twice. Listing more jobs never
  lowers anyone's credit, and neither their order nor a repeated job changes it.
- Every number that's shown for a required or a preferred skill is exact: the months credited, from
  related skills, too old and short. All work up to `as_of` is either credited or shown as too old.
- A month under a name in `also` counts as one under the main name does, and not as from a related skill.
- An applicant qualifies exactly when every required skill has its months, and is a near miss exactly
  when they don't qualify but every one has the stated share. Preferred skills never change a
  verdict, and someone who never used a required skill, by any of its names, or a related one is
  always unqualified.
- The lacks are exactly the required skills that are short, and the total `months_short` is theirs.
- `required_months` is exact. `preferred_score` is the exact worth of the preferred skills, rounded
  down once, and no skill is worth more than its weight. Equal worth gets an equal score, and more
  never gets a lower one.
- Someone with at least as much credit as another in every skill never has a worse verdict, a lower
  score or more months short.
- The totals behind `GET /experience` have just the history's skills, each with its exact months.

**Proved** of the code that sums up a trial or a revision, given each applicant's verdict before and
after: `before` and `after` are exact, and `moves` has just those whose verdict differs. Finding those
verdicts is only tested, and so is listing each move once and in order.

**Proved** of every assessment that's saved, even by a route that's added later (the claims are in
src/main.stet and src/revisions.stet):
- Applying saves the assessment that the applicant's own history earns, under the opening's present
  criteria and `as_of`. The opening was found open, and the history was read, in the same transaction.
- An upgrade only replaces an assessment with the one that the application's saved history earns,
  under its own opening's criteria and `as_of`. The server doesn't listen until the upgrade has ended.
- A revision only replaces an assessment with the one that the saved history earns, under the criteria
  that it then puts on the record and the opening's `as_of`.

**Proved** of the step in a revision that replaces the opening's criteria: it uses those that were put on
the record, as the next revision, and only if the one that's named is the present one. No proof stops
other code from changing criteria. The database checks such a change against the record (see below).

**Where the proofs stop:**
- They don't see what a SQL statement does. It's only tested that statements read the right opening
  and the right jobs, and store just what they're given.
- They don't say that an upgrade or a revision reaches every application. That's tested, and the
  database refuses a revision that misses one.
- They cover the three ways that src/access.stet offers to change applications: an applicant's, the
  upgrade's and a revision's. If a programmer adds another, it needs claims of its own.
- They don't cover reading a request or writing its reply, and don't say that a request succeeds.
- Which names are the same skill is only tested. That's done for every cased letter, by Turkish rules
  as well as the usual ones, and for every invisible character.
- An assessment is out of date if it wasn't saved with this build's `rules_version`, which a
  programmer has to raise when the rules change. A test of a fixed sample of assessments and names
  fails as a reminder, but only if the change shows in that sample.

**Only tested:**
- Privacy. Scenes are played twice, with a difference in one applicant's history and application.
  Other applicants and a stranger then try every route, and must get the same bytes, refusals
  included. Every route is also tried on another applicant's records. Nothing checks how long a reply
  takes, and account ids do show how many accounts there are.
- The lists, their order and their ranks, which are SQL. They're compared with a model after each
  step as people apply, withdraw and apply again, and as the criteria are revised. On the built server
  that's done for 500 applicants, with preferred scores and ties across pages.
- That a revision does what its trial showed, and changes no history or `submitted_at`. That it's all
  or nothing, with faults, a kill, a rival revision, and people applying and withdrawing. That a reply
  which races it is from one revision, and that no applicant can tell its reason.
- That `revised_at` falls between the applications accepted before a revision and those after it.
- That nobody else is held up by those who wait for a revision, whatever they sent and even if there are
  600 of them, and that they change nothing if they give up. slow/waiting.py, which the gate doesn't
  run, times that on the built server, with the largest histories and criteria.
- That an opening's `counts` are the sizes of its lists, and that no applicant is sent them. They aren't
  saved, but counted by the statement that reads the opening. They're compared with the same model
  after each step, and a page of 100 openings with 300 applications each has to come within a second.
- The unmatched skills, with their counts and their order.
- That what's in the database agrees, by working out each saved assessment again from its rows.
- That an upgrade changes no history or `submitted_at`, brings back no withdrawn application, and
  leaves alone what's up to date. It's tried with faults, with two copies, and beside new applications.
- That a new skill or reason with nothing visible in it is refused, and that a saved one still loads.
- Who may use each route, and that each account has just one token that works.
- The order of jobs and of the totals by skill, and that those list each skill once.
- Each size and range in NOTES.md, at its edge and one past it, and the limit on sign-ups.
- Requests that race, lost replies and crashes, and the largest history and criteria.

**Checked as it's built:** a statement can only reach a table through src/access.stet. Only applying,
withdrawing, the upgrade and a revision can use its functions for changing applications. A trial saves
nothing, and no statement changes an opening's `as_of`.

**Checked at run time:**
- By the database, whoever writes to it: an opening's criteria only change to those on its record for
  the next revision, and each of its applications is marked with its present revision. No item of the
  record is changed or deleted, `as_of` never changes, a closed opening stays closed, an applicant has
  at most one application to an opening, with one verdict, and no token is stored for the first admin.
- The ranges of dates, sizes and criteria, and that criteria repeat no skill, as they come in.
- The limit on sign-ups. It's counted in memory, so each copy of the server has its own count, and a
  restart clears it.
