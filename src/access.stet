// Who is calling, and which rows they may reach. A statement takes each table from one of these
// functions, so a handler can't skip the test of its caller's role.

import json { Json }
import keys
import sql { Row }
import server/auth
import server/http { SignedIn, Staff }
import server/row_ids
import server/tables
import server/verbs

// ## Callers

// In order of rank, since the library knows a role by its number. A researcher reads, a
// volcanologist also records, and staff also manage the accounts.
pub type Role = researcher | volcanologist | staff
pub Role is Json
pub Role is Row

// A volcanologist, or anyone of a higher rank.
pub type Volcanologist = verbs.HasRole<Text, 1>
expect Int(Role.volcanologist) == 1

// The first migration adds this account, which is staff.
const admin_id: Str = "1"

data TokenOwner is Row { id: Int, role: Role }

// The admin's token is a setting. Every other is stored, as its hash.
pub fn sign_in(request: http.SignInRequest, admin_token: keys.Key) -> auth.SignIn<Text> {
  proof = auth.verify_key("ADMIN_TOKEN", request.bearer(), admin_token) catch e {
    return auth.key_unavailable(e)
  }

  if proof is not none {
    return auth.by_proof_lookup(proof, _ => :found(copy admin_id, Int(Role.staff)))
  }

  auth.by_hash(request.bearer(), hash => {
    owner = Accounts.whole().find_by_token<TokenOwner>("token_hash", hash) else return :unknown
    :found("{owner.id}", Int(owner.role))
  })
}

// ## Tables

pub type Accounts {}

Accounts is tables.OfMember {
  name = "account"
  member_column = "id"
}

// The whole team shares the deposits.
pub type Deposits {}
Deposits is tables.Shared { name = "deposit" }

pub Deposits is row_ids.Table {
  Key = Int
  fn column() -> row_ids.Column { Deposits.whole().ids_in("id") }
}

// No function here lets a statement write pits. They only change under their deposit's lock, in
// survey.stet.
pub type Pits {}
Pits is tables.Shared { name = "pit" }

pub Pits is row_ids.Table {
  Key = Int
  fn column() -> row_ids.Column { Pits.whole().ids_in("id") }
}

pub fn accounts_for_staff(staff: Staff<Text>) -> sql.Writable<Accounts, sql.Everyone> {
  Accounts.whole().for_staff(staff)
}

pub fn readable_deposits(_: SignedIn<Text>) -> sql.Rows<Deposits> { Deposits.rows().read_only() }

pub fn writable_deposits(_: Volcanologist) -> sql.Writable<Deposits, sql.Everyone> {
  Deposits.rows()
}

pub fn readable_pits(_: SignedIn<Text>) -> sql.Rows<Pits> { Pits.rows().read_only() }
