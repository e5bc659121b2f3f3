# Notes

## Open questions about the spec
None.

## Rules that must always hold
1. A calendar month counts once toward a skill, however many of my jobs overlapped in it.
2. Nobody qualifies while short of a required skill, whatever preferred skills they have, and
   everybody who has all the required months does qualify.
3. I get credit for all of my work that's recent enough, at the rate that the manager stated, and
   for nothing else.
4. A near miss is shown with exactly what it lacks.
5. No other applicant can see my assessment or my work history, or work out anything about them
   from a reply, a refusal or an id.
6. At every moment, everyone who has applied to an opening is measured by its present criteria, and is
   on exactly one of its lists. No reply mixes two revisions. Those who qualify are ranked by their
   experience alone.
7. Nobody has a lower `preferred_score` than someone whose preferred skills are worth no more in all.
   So only the sum is rounded, and never a skill's own share.
8. Two applications to one opening with the same history have the same assessment, whichever build
   first saved them.
9. No upgrade, trial or revision changes what an applicant submitted, or when.
10. A revision does exactly what its trial showed, if no application has changed in between. One that
    fails or is cut short changes nothing.
11. An opening's `as_of` and the record of its revisions never change, and no applicant sees a
    revision's reason.
12. An opening's counts are always the sizes of its three lists.
13. Case, or a character that nobody can see, never costs me credit for a skill.
14. One opening's revision, and the people who wait for it, never hold up anyone's signing up, work
    history or applications to other openings.
15. By the record's times, everyone who applied was answered under the criteria that stood then.

## Other rules
- Recency is a window, as in "24 months within the last 60". Only the months inside it count, so one
  recent month doesn't revive older ones.
- That window ends in the month in which the opening was posted, whenever someone applies. Work done
  after that month doesn't count.
- A near miss has at least 75% of the months of *every* required skill, unless the manager chooses
  another share for the opening.
- Related skills alone may meet a requirement, even if they're also among the preferred skills.
- Those who qualify are ranked by the `preferred_score` that's shown, and then by `required_months`.
- The service is for one employer. Every recruiter reads every opening's applications, and anyone
  who's signed in reads every opening's criteria.
- Every manager, recruiter and admin gets every opening's `counts`, even if they can't read its lists.
- An opening's criteria only change by a revision, which only its manager makes. A closed opening can
  be revised, but not reopened.
- A revision may leave the criteria as they are, and still counts as one. Its reason is any text of up
  to 200 characters with something visible in it, in the same sense as for a skill, and is kept as it was
  sent. A blank one that's already on the record is still listed.
- A revision is dated as it ends. One that an earlier build made keeps the time at which it began.
- A list that's read a page at a time may have pages from before and after a revision.
- An old opening that names one skill twice, as with "C++" and "Ｃ＋＋", counts it twice until its
  manager revises it. Tried or revised criteria can't do that.
- A skill is unmatched if the criteria don't have it as a main, `also` or `related` name, whenever it
  was used. Names with the same count are in the order of their code points.
- An application is a copy of the work history at that moment. Editing jobs doesn't change it until
  the applicant applies again, which they may do until the opening closes. They may withdraw at any
  time, which deletes it.
- Nobody is notified when an upgrade or a revision changes a verdict or a rank, and the old assessment
  isn't kept.
- A start that can't bring every assessment up to date fails, and answers no request.
- An applicant isn't told their rank, since it depends on other people's assessments.
- Among applicants who share a rank, the newest account is listed first.
- Work histories are taken on trust, and nothing stops one person from having two accounts.
- A job's id is random, with up to 15 digits. Jobs are listed by their start, and then as entered.
- A job's dates can't be before 1940, or after the current month in UTC.
- Credit isn't passed along: a skill that's related to a related skill earns nothing.
- Criteria need at least one required skill. They're refused if they need more months than their
  window has, or name a skill twice in one list. A skill may be both required and preferred. One
  skill's main, `also` and `related` names must all differ, but another skill may use them.
- Beyond case, spaces and invisible characters, only these match another character: U+2010, U+2011
  and U+2013 the hyphen, U+2018 and U+2019 the apostrophe, U+FF01 to U+FF5E their ASCII forms, and
  İ, ı and an i with U+0307 the plain i. Letters of different alphabets never match.
- In matching, the Braille blank and U+0085 are spaces, and the other control characters from U+007F to
  U+009F are ignored. A skill with one below U+0020 is refused, unless that's white space at an end.
- A new or edited job is refused if a skill has nothing visible in it, as it is for an empty one. So
  are new, tried or revised criteria. Control characters and the Braille blank aren't visible. Such a
  skill that's already saved still loads and is listed, but has to be taken out when its job is
  edited. In the totals, its name may be empty, and it's left out of the unmatched skills.
- Skills are shown in lower case. "golang" is only "go" for a required or preferred skill that lists
  it in `also`. The totals show one plain name for all of a skill's spellings.
- Names, employers and titles are shown as they were sent, even if they're invisible, or have a mark
  that reverses text or a line separator. Whatever displays them has to allow for that.
- An admin has no route to applications, but can issue a token for any account but the first admin's.
- An account has one token at a time.
- Sizes: 100 jobs in a history, 50 skills in a job, 30 required and 30 preferred skills in an opening,
  and 20 `also` and 20 related skills for each. A skill's name has up to 60 characters as it's
  shown, and other names and titles 200. Months are 1 to 1200, percents 1 to 99, and weights 1 to 100.
- A trial, a revision, the record and the unmatched skills each get 30 minutes and 1 GiB. The last needs
  about that much for a hundred or two of the largest histories, if they share no skill.
- One account's requests aren't limited. That's left to a proxy.
- One address may sign up 300 applicants an hour. Sign-ups that are refused count too.
- `/healthz` says that the server is ready even while the database is down.
