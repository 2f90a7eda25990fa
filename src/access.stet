// Who is calling, and which rows they may reach. A statement takes each table from one of these
// functions, so a handler can't forget the rule.

import error
import json { Json }
import keys
import sql { Row }
import server/auth
import server/db { Tx }
import server/http { SignedIn, Staff }
import server/tables
import server/verbs

// ## Callers

// In order of rank, since the library knows a role by its number.
pub type Role = manager | analyst | admin
pub Role is Json
pub Role is Row

// What a caller signed in with. ADMIN_TOKEN has no hash, since it isn't stored.
pub type Login { account: Int, token_hash: [u8; 32]? }

data Assignment is Row { region: Text? }

// A caller signs in before their body arrives, and may have lost access since. So each kind of
// caller below reads the account again, in the handler's own transaction.
fn live_account(edit tx: Tx, by: SignedIn<Login>) -> Assignment {
  var account = Accounts.readable(by.owner())
  if by.id.token_hash is some(hash) { account = account.where("token_hash = {hash}") }
  tx.one<Assignment>("select region from {account}") else fail error.new(401, "sign in to do this")
}

// A caller of any role.
pub check Member {}

pub Member is verbs.Caller<Login> {
  checks = ["token"]

  fn admit(take by: SignedIn<Login>, _: (), edit tx: Tx) -> Member {
    _ = live_account(edit tx, by)
    Member {}
  }
}

// An analyst or an admin.
pub check Analyst {}

pub Analyst is verbs.Caller<Login> {
  checks = ["token"]
  role = Int(Role.analyst)

  fn admit(take by: SignedIn<Login>, _: (), edit tx: Tx) -> Analyst {
    _ = live_account(edit tx, by)
    Analyst {}
  }
}

pub check Admin { staff: Staff<Login> }

pub Admin is verbs.Caller<Login> {
  checks = ["token"]

  fn admit(take by: Staff<Login>, _: (), edit tx: Tx) -> Admin {
    _ = live_account(edit tx, http.caller_of_staff(by))
    Admin { staff: by }
  }
}

// A caller who may read figures, and the region that they're kept to. None means the whole company.
// Anyone but a manager chose that region, and could have asked for the company.
pub check Reader { pub readonly region: Text?, is_manager: Bool }

data InRegion is http.Query { region: Text? = none }
data Asked { query: InRegion }

// Reads `?region=`, which a manager may leave out.
pub Reader is verbs.Caller<Login> {
  checks = ["token", "region"]

  fn admit(take by: SignedIn<Login>, given: Asked, edit tx: Tx) -> Reader {
    claim if succeeds {
      any Tx.one<Assignment>(_, _) returned found {
        found is some(stored)
          and result.is_manager == (stored.region is not none)
          and result.region
            == if stored.region is none { given.query.region } else { stored.region }
      }
    }

    account = live_account(edit tx, by)
    Reader {
      region: region_to_show(account.region, given.query.region),
      is_manager: account.region is not none,
    }
  }
}

// Fails for a region that this reader doesn't cover.
pub fn Reader.narrowed_to(self, region: Str) -> Reader {
  claim succeeds == (@region is none or @region == region)
  claim if succeeds { result.region == region and result.is_manager == @is_manager }

  Reader { region: region_to_show(@region, region), is_manager: @is_manager }
}

fn region_to_show(own: Text?, asked: Text?) -> Text? {
  // A manager gets their own region or nothing, and everyone else gets what they ask for.
  claim fails == (own is not none and asked is not none and asked != own)
  claim if succeeds {
    result == if own is none { asked } else { own }
  }

  if own is none { return asked }
  if asked is some(other) and own != other { fail error.forbidden("that isn't your region") }
  own
}

// The first migration adds this account, which is an admin.
pub const admin_id = 1

data TokenOwner is Row { id: Int, role: Role }

// The admin's token is a setting. Every other is stored, as its hash.
pub fn sign_in(request: http.SignInRequest, admin_token: keys.Key) -> auth.SignIn<Login> {
  proof = auth.verify_key("ADMIN_TOKEN", request.bearer(), admin_token) catch e {
    return auth.key_unavailable(e)
  }

  if proof is not none {
    admin = Login { account: admin_id, token_hash: none }
    return auth.by_proof_lookup_with_id(proof, _ => :found(admin, Int(Role.admin)), id_of)
  }

  auth.by_hash_with_id(request.bearer(), hash => {
    owner = Accounts.whole().find_by_token<TokenOwner>("token_hash", hash) else return :unknown
    :found(Login { account: owner.id, token_hash: hash }, Int(owner.role))
  }, id_of)
}

fn id_of(login: Login) -> Text { "{login.account}" }

// ## Tables

pub type Accounts {}

Accounts is tables.OfMember {
  name = "account"
  member_column = "id"
}

pub fn accounts(admin: Admin) -> sql.Writable<Accounts, sql.Everyone> {
  Accounts.whole().for_staff(admin.staff)
}

// Anyone who is signed in may read the catalog, which has no figures.

pub type Regions {}
Regions is tables.Shared { name = "region" }

pub fn regions() -> sql.Rows<Regions> { Regions.rows().read_only() }
pub fn regions_to_load(_: Analyst) -> sql.Writable<Regions, sql.Everyone> { Regions.rows() }

pub type Categories {}
Categories is tables.Shared { name = "category" }

pub fn categories() -> sql.Rows<Categories> { Categories.rows().read_only() }

pub fn categories_to_load(_: Analyst) -> sql.Writable<Categories, sql.Everyone> {
  Categories.rows()
}

pub type Products {}
Products is tables.Shared { name = "product" }

pub fn products() -> sql.Rows<Products> { Products.rows().read_only() }
pub fn products_to_load(_: Analyst) -> sql.Writable<Products, sql.Everyone> { Products.rows() }

// Figures are read through a Reader, so a manager's statements only reach their own region.
// No statement may move a row to another region.

pub type InvoiceLines {}

InvoiceLines is tables.Shared {
  name = "invoice_line"
  fixed = ["region"]
}

pub fn invoice_lines(reader: Reader) -> sql.Rows<InvoiceLines> {
  all = InvoiceLines.rows().read_only()
  if reader.region is some(region) { all.where("region = {region}") } else { all }
}

// A region's part of a company-wide agreement depends on every region's sales, whoever asks.
// src/main.stet names the one function that may use this.
pub fn invoice_lines_to_weigh(region: Str) -> sql.Rows<InvoiceLines> {
  InvoiceLines.rows().read_only().where("region = {region}")
}

pub fn invoice_lines_to_load(_: Analyst) -> sql.Writable<InvoiceLines, sql.Everyone> {
  InvoiceLines.rows()
}

pub type InvoiceNumbers {}
InvoiceNumbers is tables.Shared { name = "invoice_number" }

pub fn invoice_numbers(_: Analyst) -> sql.Writable<InvoiceNumbers, sql.Everyone> {
  InvoiceNumbers.rows()
}

pub type Rebates {}

Rebates is tables.Shared {
  name = "rebate"
  fixed = ["region"]
}

pub fn rebates(reader: Reader) -> sql.Rows<Rebates> {
  all = Rebates.rows().read_only()
  if reader.region is some(region) { all.where("region = {region}") } else { all }
}

pub fn rebates_to_load(_: Analyst) -> sql.Writable<Rebates, sql.Everyone> { Rebates.rows() }

pub type Agreements {}

Agreements is tables.Shared {
  name = "agreement"
  fixed = ["region"]
}

// A company-wide agreement has no region, and applies to each. Show its amount by `shown_amount`.
pub fn agreements(reader: Reader) -> sql.Rows<Agreements> {
  all = Agreements.rows().read_only()
  if reader.region is some(region) { all.where("region = {region} or region is null") } else { all }
}

// From a company-wide amount and their own part of it, a manager could work out the other regions'
// rebates and sales. So to them it's null.
pub fn shown_amount(reader: Reader) -> sql.Fragment<Agreements> {
  "case when region is not null or not {reader.is_manager} then amount end"
}

// An analyst's `?region=` only filters an agreement's shares, and doesn't hide its number.
pub fn agreements_to_trace(reader: Reader) -> sql.Rows<Agreements> {
  if reader.is_manager { agreements(reader) } else { Agreements.rows().read_only() }
}

pub fn agreements_to_load(_: Analyst) -> sql.Writable<Agreements, sql.Everyone> {
  Agreements.rows()
}

// A product costs the same in every region.
pub type UnitCosts {}
UnitCosts is tables.Shared { name = "unit_cost" }

pub fn unit_costs(_: Reader) -> sql.Rows<UnitCosts> { UnitCosts.rows().read_only() }
pub fn unit_costs_to_load(_: Analyst) -> sql.Writable<UnitCosts, sql.Everyone> { UnitCosts.rows() }
