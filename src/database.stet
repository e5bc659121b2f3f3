// The tables. Every statement in the program is checked against them.
import server/db
import server/db_rules
import server/idempotency_sql

pub type Migrations {}

// At startup the server runs any of these that it hasn't run before. To change a table, add a step
// at the end, and never edit one that has run.
pub Migrations is db.Schema {
  steps = [
    // Another app has another id, so neither starts on the other's database.
    db.app_id("fcbf13967cd7492d"),
    idempotency_sql.create_table,
    db.step(
      "create_account",
      """
        create table account (
          id bigserial primary key,
          name text not null,
          role text not null check (role in ('applicant', 'manager', 'recruiter', 'admin')),
          token_hash bytea unique);
        insert into account (name, role) values ('admin', 'admin')
        """,
    ),
    db.step(
      "create_job",
      """
        create table job (
          id bigserial primary key,
          applicant_id bigint not null references account,
          employer text not null,
          title text not null,
          start_month text not null,  -- as in 2024-03
          end_month text check (end_month >= start_month),
          skills text[] not null);
        create index job_by_applicant on job (applicant_id, start_month, id)
        """,
    ),
    db.step(
      "create_opening",
      """
        create table opening (
          id bigserial primary key,
          manager_id bigint not null references account,
          title text not null,
          is_open boolean not null default true,
          as_of text not null,  -- as in 2024-03
          criteria jsonb not null);
        create index opening_by_manager on opening (manager_id, id)
        """,
    ),
    // The generated columns can't disagree with the assessment that they're taken from.
    db.step(
      "create_application",
      """
        create table application (
          applicant_id bigint not null references account,
          opening_id bigint not null references opening,
          submitted_at timestamptz not null default now(),
          history jsonb not null,
          assessment jsonb not null,
          verdict text not null generated always as (assessment ->> 'verdict') stored,
          preferred_score numeric not null
            generated always as ((assessment ->> 'preferred_score')::numeric) stored,
          required_months numeric not null
            generated always as ((assessment ->> 'required_months')::numeric) stored,
          months_short numeric not null
            generated always as ((assessment ->> 'months_short')::numeric) stored,
          primary key (applicant_id, opening_id));
        create index application_by_opening on application (opening_id, verdict)
        """,
    ),
    // A job's id is random from here on, so this column takes over its counter, to keep the order
    // in which jobs were entered. No reply may show it, since its gaps count other people's jobs.
    db.step(
      "add_job_entry_order",
      """
        alter table job add column entry_order bigint;
        update job set entry_order = id;
        alter table job alter column entry_order set default nextval('job_id_seq'),
          alter column entry_order set not null
        """,
    ),
    // A saved assessment is only right for the criteria and the month that it was worked out from.
    db_rules.on_update(
      "opening_keeps_its_terms",
      "opening",
      "new.criteria = old.criteria and new.as_of = old.as_of",
    ),
    db_rules.on_update("closed_opening_stays_closed", "opening", "old.is_open or not new.is_open"),
    // The first admin signs in by ADMIN_TOKEN. A stored token would outlast a change to that.
    db.step(
      "first_admin_has_no_stored_token",
      """
        update account set token_hash = null where id = 1;
        alter table account add constraint first_admin_has_no_stored_token
          check (id <> 1 or token_hash is null)
        """,
    ),
    // An earlier build would overlook `also`, and save assessments that the criteria don't give.
    db.step(
      "create_opening_revision",
      """
        alter table opening add column revision bigint not null default 1, add unique (id, revision);
        create table opening_revision (
          opening_id bigint not null references opening,
          revision bigint not null,
          criteria jsonb not null,
          reason text check ((reason is null) = (revision = 1)),
          revised_at timestamptz check ((revised_at is null) = (revision = 1)),
          primary key (opening_id, revision));
        insert into opening_revision (opening_id, revision, criteria) select id, 1, criteria from opening
        """,
    ).block_rollback(),
    db_rules.on_update("revision_is_never_changed", "opening_revision", "false"),
    db_rules.on_delete("revision_is_never_deleted", "opening_revision", "false"),
    // No transaction can commit and leave an application at another revision than its opening's.
    db.step(
      "add_application_revision",
      """
        alter table application add column revision bigint not null default 1,
          add constraint application_is_at_the_present_revision foreign key (opening_id, revision)
            references opening (id, revision) deferrable initially deferred
        """,
    ),
    // Criteria may now change, but only to those that the record has for the next revision.
    db_rules.on_update(
      "opening_changes_only_by_revision",
      "opening",
      """
        new.as_of = old.as_of and (
          (new.revision = old.revision and new.criteria = old.criteria)
          or (new.revision = old.revision + 1 and exists (
            select 1 from opening_revision recorded where recorded.opening_id = new.id
              and recorded.revision = new.revision and recorded.criteria = new.criteria)))
        """,
    ),
    db_rules.drop("opening_keeps_its_terms"),
  ]
}
