// Who is calling, and which rows they may reach. A statement takes each table from one of these
// functions, and the library adds the owner's condition, so a handler can't forget it.

import error
import json { Json }
import keys
import sql { Row }
import server/auth
import server/db { Tx }
import server/http { SignedIn, Staff }
import server/row
import server/row_ids
import server/tables
import server/verbs { NoDatabase }
import ./assessment { Verdict, rules_version }

// ## Callers

// The library knows a role by its position. Only the last is what it calls staff.
pub type Role = applicant | manager | recruiter | admin
pub Role is Json
pub Role is Row

// The first migration adds this account.
pub const first_admin_id = 1

data TokenOwner is Row { id: Int, role: Role }

// The first admin's token is a setting. Every other is stored, as its hash.
pub fn sign_in(request: http.SignInRequest, admin_token: keys.Key) -> auth.SignIn<Text> {
  proof = auth.verify_key("ADMIN_TOKEN", request.bearer(), admin_token) catch e {
    return auth.key_unavailable(e)
  }

  if proof is not none {
    return auth.by_proof_lookup(proof, _ => :found("{first_admin_id}", Int(Role.admin)))
  }

  auth.by_hash(request.bearer(), hash => {
    owner = Accounts.whole().find_by_token<TokenOwner>("token_hash", hash) else return :unknown
    :found("{owner.id}", Int(owner.role))
  })
}

// The roles aren't ranks, so each kind of caller is a type that only its own check can make.
fn refuse_unless(user: SignedIn<Text>, roles: [Role]) {
  if not roles.any(role => Int(role) == user.role) { fail error.forbidden() }
}

pub check Applicant { user: SignedIn<Text> }

pub Applicant is verbs.Caller<Text> {
  checks = ["applicant"]

  fn admit(take by: SignedIn<Text>, _given: (), edit _tx: NoDatabase) -> Applicant {
    refuse_unless(by, [:applicant])
    Applicant { user: by }
  }
}

pub check Manager { user: SignedIn<Text> }

pub Manager is verbs.Caller<Text> {
  checks = ["manager"]

  fn admit(take by: SignedIn<Text>, _given: (), edit _tx: NoDatabase) -> Manager {
    refuse_unless(by, [:manager])
    Manager { user: by }
  }
}

// Someone who may read the applications to the opening in the path: any recruiter, or its manager.
pub check Reviewer { pub readonly opening_id: Int }

pub data InOpening { id: Int }

pub Reviewer is verbs.Caller<Text> {
  checks = ["recruiter or the opening's manager"]

  fn admit(take by: SignedIn<Text>, given: InOpening, edit tx: Tx) -> Reviewer {
    refuse_unless(by, [:manager, :recruiter])
    allowed = if by.role == Int(Role.recruiter) {
      openings()
    } else {
      Openings.readable(by.owner())
    }

    Reviewer {
      opening_id: error.found(tx.one<Int>("select id from {allowed} where id = {given.id}")),
    }
  }
}

// The manager of the opening in the path, who alone may revise it.
pub check Reviser { pub readonly manager: Manager, pub readonly reviewer: Reviewer }

pub Reviser is verbs.Caller<Text> {
  checks = ["the opening's manager"]

  fn admit(take by: SignedIn<Text>, given: InOpening, edit tx: Tx) -> Reviser {
    refuse_unless(by, [:manager])
    reviewer = Reviewer.admit(copy by, given, edit tx)
    Reviser { manager: Manager { user: by }, reviewer }
  }
}

// ## Accounts

pub type Accounts {}

Accounts is tables.OfMember {
  name = "account"
  member_column = "id"
}

pub fn own_account(user: SignedIn<Text>) -> sql.Rows<Accounts> { Accounts.readable(user.owner()) }

pub fn accounts_for_admin(admin: Staff<Text>) -> sql.Writable<Accounts, sql.Everyone> {
  Accounts.whole().for_staff(admin)
}

// Anyone may sign up, so the role is fixed here. Returns the new account's id.
pub fn add_applicant(edit tx: Tx, name: Str, token_hash: [u8; 32]) -> Int {
  row.required(tx.execute_one<Int>("""
    insert into {Accounts.whole().shared()} (name, role, token_hash)
    values ({name}, {Role.applicant}, {token_hash}) returning id
    """))
}

// ## Jobs

pub type Jobs {}

Jobs is tables.OfMember {
  name = "job"
  member_column = "applicant_id"
}

pub Jobs is row_ids.Table {
  Key = Int
  fn column() -> row_ids.Column { Jobs.whole().ids_in("id") }
}

pub fn own_jobs(applicant: Applicant) -> sql.Writable<Jobs> {
  Jobs.writable(applicant.user.owner())
}

// ## Openings

pub type Openings {}

Openings is tables.OfMember {
  name = "opening"
  member_column = "manager_id"
  fixed = ["as_of"]  // Every revision counts experience up to this month.
}

pub Openings is row_ids.Table {
  Key = Int
  fn column() -> row_ids.Column { Openings.whole().ids_in("id") }
}

// Anyone who's signed in may read any opening.
pub fn openings() -> sql.Rows<Openings> { Openings.whole().shared().read_only() }

pub fn own_openings(manager: Manager) -> sql.Writable<Openings> {
  Openings.writable(manager.user.owner())
}

// ## Revisions

pub type Revisions {}

Revisions is tables.OfParent {
  Parent = Openings
  name = "opening_revision"
  parent_column = "opening_id"
}

pub fn own_revisions(manager: Manager, opening_id: Int) -> sql.Writable<Revisions> {
  Revisions.under(Openings.as_parents(manager.user.owner())).writable().under_parent(opening_id)
}

// A reason may name an applicant, so the record is only for those who may read the applications.
pub fn revisions_for(reviewer: Reviewer) -> sql.Rows<Revisions> {
  Revisions.whole(Openings.whole()).shared().read_only().where("opening_id = {reviewer.opening_id}")
}

// ## Applications

pub type Applications {}

Applications is tables.OfMember {
  name = "application"
  member_column = "applicant_id"
  may_cross = ["opening_id", "opening_id, revision"]
}

pub fn own_applications(applicant: Applicant) -> sql.Rows<Applications> {
  Applications.readable(applicant.user.owner())
}

// This and the next two have to stay the only ways to write the table, since main.stet's rules say
// who may call them.
pub fn own_applications_to_change(applicant: Applicant) -> sql.Writable<Applications> {
  tables.any_owner_references<Applications>()  // They may apply to any manager's opening.
  Applications.writable(applicant.user.owner())
}

// Everyone's applications that were assessed by other rules than this build's.
pub fn outdated_applications() -> sql.Writable<Applications, sql.Everyone> {
  Applications.whole()
    .shared()
    .where("(assessment ->> 'rules_version')::bigint is distinct from {rules_version}")
}

pub fn applications_to_revise(reviser: Reviser) -> sql.Writable<Applications, sql.Everyone> {
  Applications.whole().shared().where("opening_id = {reviser.reviewer.opening_id}")
}

pub fn applications_for(reviewer: Reviewer) -> sql.Rows<Applications> {
  Applications.whole().shared().read_only().where("opening_id = {reviewer.opening_id}")
}

pub data Anonymized is Row { opening_id: Int, verdict: Verdict }

// Everyone's verdicts, to be counted. An applicant gets none, since from an opening's counts they
// could work out another's verdict.
pub fn verdicts_for(user: SignedIn<Text>) -> sql.Rows<Anonymized>? {
  claim (result is none) == (user.role == Int(Role.applicant))

  if user.role == Int(Role.applicant) { return none }
  Applications.whole().any_owner_read<Anonymized>("true")
}

pub data Named is Row { id: Int, name: Text }

pub fn applicants_for(reviewer: Reviewer) -> sql.Rows<Named> {
  Accounts.whole().any_owner_read<Named>(
    "id in (select applicant_id from {applications_for(reviewer)})"
  )
}
