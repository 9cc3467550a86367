// Who is calling, and which rows they may reach. A statement takes each table from one of these
// functions, so a handler can't reach a table that its caller has no business with.

import error
import json { Json }
import keys
import sql { Row }
import server/auth
import server/db { Tx }
import server/http { SignedIn, Staff }
import server/tables
import server/verbs

// ## Callers

// The library knows a role by its number, and calls the last one staff. Otherwise these aren't
// ranks: no role includes another.
pub type Role = agent | handler | supervisor | admin
pub Role is Json
pub Role is Row

// A migration adds this account.
pub const first_admin_id = 1

data TokenOwner is Row { id: Int, role: Role }

// The first admin's token is a setting. Every other is stored, as its hash.
pub fn sign_in(request: http.SignInRequest, admin_token: keys.Key) -> auth.SignIn<Text> {
  proof = auth.verify_key("ADMIN_TOKEN", request.bearer(), admin_token) catch e {
    return auth.key_unavailable(e)
  }

  if proof is not none {
    return auth.by_proof_lookup(proof, _ => :found("{first_admin_id}", Int(Role.admin)))
  }

  auth.by_hash(request.bearer(), hash => {
    owner = Accounts.whole().find_by_token<TokenOwner>("token_hash", hash) else return :unknown
    :found("{owner.id}", Int(owner.role))
  })
}

// A caller who has one of A's roles. Anyone else gets 403 before anything is read.
pub check OneOf<A> { pub readonly id: Int, role: Int }

pub trait Audience { const roles: List<Role> }

pub OneOf<A: Audience> is verbs.Caller<Text> {
  checks = Role.all.filter(role => not A.roles.has(role)).map(role => role.name)

  fn admit(take by: SignedIn<Text>, _given: (), edit _tx: verbs.NoDatabase) -> OneOf<A> {
    check_role(by, A.roles)
    id = by.id.to_int() else panic("sign_in returns an account's number")
    OneOf<A> { id, role: by.role }
  }
}

fn check_role(caller: SignedIn<Text>, allowed: [Role]) {
  if not allowed.any(role => Int(role) == caller.role) { fail error.forbidden() }
}

pub type Handlers {}
pub Handlers is Audience { roles = [:handler] }
pub type Handler = OneOf<Handlers>

pub type BagReaders {}
pub BagReaders is Audience { roles = [:handler, :supervisor] }
pub type BagReader = OneOf<BagReaders>

pub type Agents {}
pub Agents is Audience { roles = [:agent] }
pub type Agent = OneOf<Agents>

pub type ReportReaders {}
pub ReportReaders is Audience { roles = [:agent, :supervisor] }
pub type ReportReader = OneOf<ReportReaders>

pub type Supervisors {}
pub Supervisors is Audience { roles = [:supervisor] }
pub type Supervisor = OneOf<Supervisors>

pub fn OneOf.as_supervisor(self) -> Supervisor? {
  if @role == Int(Role.supervisor) { Supervisor { id: @id, role: @role } } else { none }
}

// ## Tables

pub type Accounts {}

Accounts is tables.OfMember {
  name = "account"
  member_column = "id"
}

pub fn accounts(admin: Staff<Text>) -> sql.Writable<Accounts, sql.Everyone> {
  Accounts.whole().for_staff(admin)
}

pub type Bags {}

Bags is tables.Shared {
  name = "bag"
  fixed = ["logged_by"]
}

// main.stet's claims say whose requests may reach this, and `all_reports`.
fn all_bags() -> sql.Writable<Bags, sql.Everyone> { Bags.rows() }

// Every way to the bags needs a handler or a supervisor. That's what keeps them from agents.
pub fn bags(_: BagReader) -> sql.Rows<Bags> { all_bags().read_only() }

pub fn bags_to_describe(_: Handler) -> sql.Writable<Bags, sql.Everyone> { all_bags() }

pub fn bags_to_decide(_: Supervisor) -> sql.Writable<Bags, sql.Everyone> { all_bags() }

pub type Reports {}

Reports is tables.Shared {
  name = "report"
  fixed = ["filed_by"]
}

fn all_reports() -> sql.Writable<Reports, sql.Everyone> { Reports.rows() }

// Handlers can't reach the reports, so they can't describe a bag to suit one.
pub fn reports(_: ReportReader) -> sql.Rows<Reports> { all_reports().read_only() }

pub fn reports_to_file(_: Agent) -> sql.Writable<Reports, sql.Everyone> { all_reports() }

// Agents read the reports, so a supervisor mustn't write what they know of a bag into one. They can
// only read a report, lock it, and mark it as matched.
pub fn reports_to_decide(_: Supervisor) -> sql.Rows<Reports> { all_reports().read_only() }

pub fn lock_report<R: Row + Owned>(_: Supervisor, edit tx: Tx, id: Int) -> R? {
  tx.find_for_update<R>(all_reports(), id)
}

pub fn mark_matched(_: Supervisor, edit tx: Tx, id: Int) {
  tx.must_change("update {all_reports()} set status = 'matched' where id = {id}")
}

pub type Releases {}
Releases is tables.Shared { name = "release" }

pub fn releases(_: Supervisor) -> sql.Writable<Releases, sql.Everyone> { Releases.rows() }

pub type Rejections {}
Rejections is tables.Shared { name = "rejection" }

pub fn rejections(_: Supervisor) -> sql.Writable<Rejections, sql.Everyone> { Rejections.rows() }

pub type Entries {}
Entries is tables.Shared { name = "glossary_entry" }

// This and `all_reserved_terms` are for startup, when there's no caller. main.stet's claims keep
// any request but a supervisor's from them.
pub fn all_entries() -> sql.Writable<Entries, sql.Everyone> { Entries.rows() }

pub fn entries(_: Supervisor) -> sql.Writable<Entries, sql.Everyone> { all_entries() }

pub type ReservedTerms {}
ReservedTerms is tables.Shared { name = "reserved_term" }

pub fn all_reserved_terms() -> sql.Writable<ReservedTerms, sql.Everyone> { ReservedTerms.rows() }

pub fn reserved_terms(_: Supervisor) -> sql.Writable<ReservedTerms, sql.Everyone> {
  all_reserved_terms()
}
