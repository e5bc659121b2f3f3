// An API on Postgres that screens applicants by their months of experience. Any number of copies
// can share the database. database.stet has the tables, and access.stet says who may do what.

import cores
import keys
import settings
import system
import server/config
import server/db { Db }
import server/http
import server/slots
import ./access { Role }
import ./accounts
import ./applications
import ./assessment { assess }
import ./database
import ./jobs
import ./openings
import ./review
import ./revisions
import ./turns
import ./unmatched
import ./upgrade

// Every application that's sent has the assessment that its history earns, under the criteria and
// `as_of` of its own opening, and is marked with their revision. That opening was open, and the
// history was the applicant's own, in the same transaction.
claim before applications.save(_, _, opening_id, revision, history, assessed) inside db.change {
  any openings.find_in(_, id) returned opening {
    id == opening_id
      and opening.is_open
      and revision == opening.revision
      and assessed == assess(history.jobs, opening.criteria.value, opening.as_of)
  }
}

claim before applications.save(applicant, _, _, _, history, _) inside db.change {
  any applications.current_history(owner, _) returned found {
    identical(owner, applicant) and found == history
  }
}

// It has also asked whether a revision is in its way, so none is accepted while one is being dated.
claim before applications.save(_, _, opening_id, _, _, _) inside db.change {
  turns.has_reached(_, opening_id, :begun) returned false
    or applications.apply_waits_from(_, _, opening_id) returned none
    or (applications.apply_waits_from(_, _, opening_id) returned some(:ending)
      and turns.has_reached(_, opening_id, :ending) returned false)
}

claim never uses access.own_applications_to_change except [applications.save, applications.withdraw]

// An upgrade replaces an assessment, whether or not its opening is open. The new one is
// what the history that's saved with it earns, under the criteria and `as_of` of its own opening.
claim before upgrade.save(sent, assessed) {
  any upgrade.find_outdated(opening_id, _) returned found {
    found == some(sent) and any openings.find(id) returned opening {
      id == opening_id
        and assessed == assess(sent.history.value.jobs, opening.criteria.value, opening.as_of)
    }
  }
}

claim never uses access.outdated_applications except [
  upgrade.list_outdated,
  upgrade.find_outdated,
  upgrade.save,
]

// No request is answered until that's done.
claim before http.serve { upgrade.bring_up_to_date returned _ }

// The only other write is a revision's. Its steps are only taken by `revisions.revise`, whose
// claims say what each is given.
claim never uses revisions.save except [revisions.reassess]
claim never uses revisions.reassess except [revisions.revise]
claim never uses revisions.add_to_record except [revisions.revise]
claim never uses revisions.replace_criteria except [revisions.revise]

claim never uses access.applications_to_revise except [
  revisions.lock_applications_before,
  revisions.save,
]

fn add_routes(edit router: http.Router<Text>) {
  accounts.add_routes(edit router)
  router.health("/healthz", () => true)

  // These load skills, and each name is normalized as it's read. Just loading the largest history
  // can take 0.9 s, which is over the usual limit.
  router.with(http.Options { cpu: 5s }, group => {
    jobs.add_routes(edit group)
    openings.add_routes(edit group)
    applications.add_routes(edit group)
    review.add_routes(edit group)
  })

  // These load many histories or criteria, which takes as long as there are of them. With a time
  // limit of their own, `cpu` is only for each stretch between two statements. A full page of the
  // largest criteria needs more than the usual memory.
  router.with(http.Options { cpu: 5s, time_limit: 30m, memory: 1 << 30 }, group => {
    revisions.add_routes(edit group)
    unmatched.add_routes(edit group)
  })
}

// HOSTS lists the names that the server answers to, and DATABASE_URL names the database.
fn main() {
  system.private_file_modes()  // so that this machine's other users can't read what it saves
  host = settings.host("HOST") else "127.0.0.1"
  port = settings.port("PORT") else 8080
  admin_token = Keys.get("ADMIN_TOKEN") else fail config.invalid("ADMIN_TOKEN", "it isn't set")
  if not keys.has_min_size(admin_token, 16) {
    fail config.invalid("ADMIN_TOKEN", "it's under 16 bytes, so it could be guessed")
  }

  http_config = http.Config { max_body: 65_536, staff_role: Int(Role.admin) }

  // Check the settings first, since a migration can't be undone.
  http_config.validate(host)

  // Transactions behave as if they ran one at a time, across all copies of the server. So what a
  // handler has checked is still true when it commits. Only a revision relies on locks instead.
  var opened = db.open_from_settings(db.all_serializable())
  opened.migrate<database.Migrations>()
  with Db = opened { upgrade.bring_up_to_date() }

  // Up to four cores serve requests. They share what's created above, the database's connections
  // and the lines in turns.stet. Each has its own copy of anything that's created inside this call.
  with slots.Slots = slots.SlotTable.new() {
    cores.each(config.core_count(port), _ => {
      with Db = opened {
        http.serve(
          host,
          port,
          http_config,
          request => access.sign_in(request, admin_token),
          http.json_errors,
          add_routes,
        )
      }
    })
  }
}
