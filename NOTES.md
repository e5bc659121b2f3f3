# Notes

## Open questions about the spec
None.

## Rules that must always hold
1. A calendar month counts once toward a skill, however many of my jobs overlapped in it.
2. Nobody qualifies while short of a required skill, whatever preferred skills they have, and
   everybody who has all the required months does qualify.
3. I get credit for all of my work that's recent enough, at the rate that the manager stated, and
   for nothing else. Case, or a character that nobody can see, never costs me any.
4. A near miss is shown with exactly what it lacks.
5. No other applicant can see my assessment or my work history, or work out anything about them
   from a reply, a refusal or an id. No applicant sees a revision's reason.
6. At every moment, everyone who has applied to an opening is measured by its present criteria, and is
   on exactly one of its three lists, whose sizes are its counts. No reply mixes two revisions.
7. Those who qualify are ranked by their experience alone. Nobody has a lower `preferred_score` than
   someone whose preferred skills are worth no more in all.
8. Two applications to one opening with the same history have the same assessment, whichever build
   first saved them.
9. No upgrade, trial or revision changes what an applicant submitted, or when.
10. A revision does exactly what its trial showed, if no application has changed in between. One that
    fails or is cut short changes nothing.
11. An opening's `as_of` and the record of its revisions never change. By the record's times, everyone
    who applied was answered under the criteria that stood then.
12. One opening's revision, and the people who wait for it, never hold up anyone's signing up, work
    history or applications to other openings.

## Other rules

### Accounts and jobs
- An admin has no route to applications, but can issue a token for any account but the first admin's.
  An account has one token at a time.
- Work histories are taken on trust, and nothing stops one person from having two accounts.
- A job's id is random, with up to 15 digits. Jobs are listed by their start, and then as entered.
- Names, employers and titles are shown as they were sent, even if they're invisible, or have a mark
  that reverses text or a line separator. Whatever displays them has to allow for that.

### The names of skills
- Beyond case, spaces and invisible characters, only these match another character: U+2010, U+2011
  and U+2013 the hyphen, U+2018 and U+2019 the apostrophe, U+FF01 to U+FF5E their ASCII forms, and
  İ, ı and an i with U+0307 the plain i. The Braille blank and U+0085 are spaces, and the other control
  characters from U+007F to U+009F are invisible.
- A skill that's sent is refused if it has nothing visible in it, or has a character below U+0020 that
  isn't white space at an end.
- Skills are shown in lower case. The totals and the unmatched skills show one plain name for all of a
  skill's spellings.

### Criteria and lists
- Criteria need at least one required skill. They're refused if they need more months than their
  window has, or name a skill twice in one list. A skill may be both required and preferred. One
  skill's main, `also` and `related` names must all differ, but another skill may use them.
- An `also` or `related` name only counts toward the skill that lists it, so credit isn't passed along.
  Related skills alone may meet a requirement, even if they're also among the preferred skills.
- An application is a copy of the work history at that moment. Editing jobs doesn't change it until
  the applicant applies again, which they may do until the opening closes. They may withdraw at any
  time, which deletes it.
- Among applicants who share a rank, the newest account is listed first. An applicant isn't told their
  rank, since it depends on other people's assessments.
- A skill is unmatched however long ago it was used. Those with the same count are in the order of
  their code points.
- A list that's read a page at a time may have pages from before and after a revision.

### Revisions and upgrades
- A revision may leave the criteria as they are, and still counts as one. Its reason needs something
  visible, as a skill does, and is kept as it was sent.
- Nobody is notified when an upgrade or a revision changes a verdict or a rank.
- A start that can't bring every assessment up to date fails, and answers no request. Once a server has
  started, `/healthz` says that it's ready even while the database is down.
- Criteria that an earlier build saved may name one skill twice, as with "C++" and "Ｃ＋＋". It counts
  twice until they're revised.
- A skill that an earlier build saved may have nothing visible in it. It's listed with its job, and has
  to be taken out when that's edited. Its name in the totals may be empty, and it's never unmatched.
- A revision that an earlier build made may have a blank reason, and be dated from when it began.

### Sizes
- A history has up to 100 jobs, and a job 50 skills. An opening has up to 30 required and 30 preferred
  skills, and each of those 20 `also` and 20 related ones. Names, titles and reasons have up to 200
  characters. Months are 1 to 1200, percents 1 to 99, and weights 1 to 100.
- A job's dates can't be before 1940, or after the current month in UTC.
- A trial, a revision, the record and the unmatched skills each get 30 minutes and 1 GiB. The last needs
  about that much for a hundred or two of the largest histories, if they share no skill.
- One address may sign up 300 applicants an hour. Sign-ups that are refused count too.
