// Compares the lists and the counts with list_model.tests, after each of a series of actions.
import json
import server/scenarios { TestClient, day, move_clock }
import ../list_model { Action, Career, Lists, Person, Post }
import ./clients {
  add_account, add_job, apply_to, counts_at, delete_jobs, fields_of, post_opening, revise, rows_of,
  sign_up, try_out,
}
import ./old_rows { assess_as_an_earlier_build }
import ./saved_rows { expect_saved_assessments_are_earned, submissions }
import ./server { start_and_wait, with_server }

with scenarios

fn criteria_of(post: Post) -> Text {
  """
    \{"required": [\{"skill": "go", "months": {post.go}}],
    "preferred": [\{"skill": "docker", "months": {post.docker}, "weight": {post.weight}}],
    "near_miss_percent": {post.near_miss_percent}}
    """
}

fn replace_jobs(applicant: TestClient, career: Career) {
  delete_jobs(applicant)
  starts = ["2027-03", "2027-02", "2027-01", "2026-12", "2026-11", "2026-10"]
  if career.go > 0 { _ = add_job(applicant, starts[career.go - 1], "", "go") }
  if career.docker > 0 {
    _ = add_job(applicant, starts[career.docker - 1], "", "docker")
  }
}

// Takes each action on the server and in the model, and then compares all six lists and counts.
fn follow(actions: [Action]) {
  with_server(() => {
    (max, people) = (add_account("max", "manager"), Person.all.map(person => sign_up(person.name)))
    junior = post_opening(max, criteria_of(:junior)).int_at("id")
    move_clock(day * 31)
    ids = [junior, post_opening(max, criteria_of(:senior)).int_at("id")]

    var model = Lists()
    for action in actions {
      if action is :edit_jobs(person, career) | :edit_and_apply(person, career, _) {
        replace_jobs(people[Int(person)], career)
        model.edit_jobs(person, career)
      }

      match action {
        :edit_jobs(_, _) => {}
        :apply(person, post) | :edit_and_apply(person, _, post) => {
          expect apply_to(people[Int(person)], ids[Int(post)]).status() == model.apply(person, post)
        }
        :withdraw(person, post) => {
          reply = people[Int(person)].delete("/openings/{ids[Int(post)]}/application")
          expect reply.status() == model.withdraw(person, post)
        }
        :close_senior => {
          expect max.post("/openings/{ids[Int(Post.senior)]}/close", "").status() == 204
          model.close_senior()
        }
        :revise(post, terms) => {
          (id, sent) = (ids[Int(post)], submissions())
          tried = try_out(max, id, criteria_of(terms))
          expect counts_at(tried, "before") == model.counts(post)
          expect fields_of(json.parse(tried.body).at("moves"), ["name", "from", "to"])
            == model.revise(post, terms)
          expect counts_at(tried, "after") == model.counts(post)

          replaced = tried.int_at("revision")
          expect revise(max, id, replaced, criteria_of(terms)).body
            == tried.body.replace("\"revision\":{replaced}", "\"revision\":{replaced + 1}")
          expect sent == submissions()
        }
        :upgrade => {
          sent = submissions()
          assess_as_an_earlier_build()
          start_and_wait()
          expect sent == submissions()
        }
      }

      newest_first = max.get("/openings")
      for post in Post.all {
        path = "/openings/{ids[Int(post)]}"
        ranked = ["rank", "name", "preferred_score", "required_months"]
        expect rows_of(max, "{path}/qualified", ranked) == model.qualified(post)
        for (list, is_near) in [("near-misses", true), ("unqualified", false)] {
          expect rows_of(max, "{path}/{list}", ["name", "months_short"])
            == model.short(post, is_near)
        }

        expect counts_at(max.get(path), "counts") == model.counts(post)
        expect counts_at(newest_first, "items.{1 - Int(post)}.counts") == model.counts(post)
      }

      expect_saved_assessments_are_earned()
    }
  })
}

test "each applicant moves from list to list, and the ranks close up behind them" {
  (post, other) = each((Post.junior, Post.senior), (Post.senior, Post.junior))
  follow([
    :edit_and_apply(:ann, Career { go: 6, docker: 2 }, post),
    :edit_and_apply(:bo, Career { go: 5, docker: 1 }, post),
    :edit_and_apply(:cy, Career { go: 5, docker: 1 }, post),
    :edit_and_apply(:di, Career { go: 6, docker: 0 }, post),
    :edit_and_apply(:ed, Career { go: 3, docker: 2 }, post),
    :apply(:ann, other),  // Nothing that follows may touch these two.
    :apply(:cy, other),
    :edit_jobs(:ann, Career { go: 3, docker: 2 }),
    :apply(:ann, post),                                        // from first place to a near miss
    :withdraw(:cy, post),                                      // out of a tie
    :edit_and_apply(:ann, Career { go: 1, docker: 2 }, post),  // on to unqualified
    :edit_and_apply(:ed, Career { go: 5, docker: 1 }, post),   // up into a tie
    :apply(:cy, post),
    :edit_and_apply(:ann, Career { go: 6, docker: 1 }, post),  // and back to first place
    :revise(post, other),
    :apply(:di, post),
    :close_senior,
    :edit_jobs(:ed, Career { go: 0, docker: 0 }),
    :upgrade,
    :revise(post, post),
    :upgrade,
    :withdraw(:ann, post),
    :upgrade,
    :withdraw(:ann, post),
    :apply(:ann, post),
  ])
}

type Actions = List<Action> where it.size <= 16

// Everyone has applied to both openings before the actions begin, so that they have lists to
// change.
test "the lists agree with the model" (careers: [Career; 5], actions: Actions) {
  set_time_limit(5m)
  first = Person.all.flat_map(person => {
    [Action.edit_and_apply(person, careers[Int(person)], :junior), :apply(person, :senior)]
  })

  follow(first + actions)
}
