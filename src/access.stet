// Who is calling, and which rows they may reach. A statement takes each table from one of these
// functions, so a handler can't forget the rule.

import json { Json }
import keys
import sql { Row }
import server/auth
import server/http { Staff }
import server/tables
import server/verbs

// ## Callers

// In order of rank, since the library knows a role by its number.
pub type Role = manager | analyst | admin
pub Role is Json
pub Role is Row

// An analyst or an admin.
pub type Analyst = verbs.HasRole<Text, 1>
expect Int(Role.analyst) == 1

// The first migration adds this account, which is an admin.
pub const admin_id = 1

data TokenOwner is Row { id: Int, role: Role }

// The admin's token is a setting. Every other is stored, as its hash.
pub fn sign_in(request: http.SignInRequest, admin_token: keys.Key) -> auth.SignIn<Text> {
  proof = auth.verify_key("ADMIN_TOKEN", request.bearer(), admin_token) catch e {
    return auth.key_unavailable(e)
  }

  if proof is not none {
    return auth.by_proof_lookup(proof, _ => :found("{admin_id}", Int(Role.admin)))
  }

  auth.by_hash(request.bearer(), hash => {
    owner = Accounts.whole().find_by_token<TokenOwner>("token_hash", hash) else return :unknown
    :found("{owner.id}", Int(owner.role))
  })
}

// ## Tables

pub type Accounts {}

Accounts is tables.OfMember {
  name = "account"
  member_column = "id"
}

pub fn accounts_for_staff(staff: Staff<Text>) -> sql.Writable<Accounts, sql.Everyone> {
  Accounts.whole().for_staff(staff)
}

// Anyone who is signed in may read the catalog, which has no figures.

pub type Regions {}
Regions is tables.Shared { name = "region" }

pub fn regions() -> sql.Rows<Regions> { Regions.rows().read_only() }
pub fn regions_to_load(_: Analyst) -> sql.Writable<Regions, sql.Everyone> { Regions.rows() }

pub type Categories {}
Categories is tables.Shared { name = "category" }

pub fn categories() -> sql.Rows<Categories> { Categories.rows().read_only() }

pub fn categories_to_load(_: Analyst) -> sql.Writable<Categories, sql.Everyone> {
  Categories.rows()
}

pub type Products {}
Products is tables.Shared { name = "product" }

pub fn products() -> sql.Rows<Products> { Products.rows().read_only() }
pub fn products_to_load(_: Analyst) -> sql.Writable<Products, sql.Everyone> { Products.rows() }
