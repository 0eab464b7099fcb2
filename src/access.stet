// Who is calling, and which rows they may reach. A statement takes each table from one of these
// functions, so a handler can only write what its caller's role allows.

import error
import json { Json }
import keys
import sql { Row }
import server/auth
import server/db { Tx }
import server/http { SignedIn, Staff }
import server/row_ids
import server/tables
import server/verbs

// ## Callers

// In order of rank, since the library knows a role by its number.
pub type Role = geologist | senior | admin
pub Role is Json
pub Role is Row

// The account that ADMIN_TOKEN signs in as. The first migration adds it.
pub const first_admin_id = 1

// Whose token a request came with. The hash is none for ADMIN_TOKEN, which isn't stored.
pub type Bearer { account_id: Int, token_hash: [u8; 32]? }
  // No stored token stands for account 1, and ADMIN_TOKEN stands for no other.
  claim (@account_id == 1) == (@token_hash is none)

fn Bearer.name(self) -> Text { "{@account_id}" }

// Anyone who is signed in.
pub check Geologist { pub account_id: Int, role: Int }

pub Geologist is verbs.Caller<Bearer> {
  checks = ["current token"]

  // `sign_in` runs before a request's body has arrived, and its token may have been replaced since.
  // This runs in the request's own transaction.
  fn admit(take by: SignedIn<Bearer>, _: (), edit tx: Tx) -> Geologist {
    if by.id.token_hash is some(hash) {
      own = Accounts.readable(by.owner()).where("token_hash = {hash}")
      if tx.one<Int>("select 1 from {own}") is none {
        fail error.new(401, "that token has been replaced", code: "token_replaced")
      }
    }

    Geologist { account_id: by.id.account_id, role: by.role }
  }
}

// A senior geologist or an admin.
pub check Senior { pub caller: Geologist }
const senior_rank = 1
expect senior_rank == Int(Role.senior)

pub Senior is verbs.Caller<Bearer> {
  checks = ["current token", "senior"]
  role = senior_rank

  fn admit(take by: SignedIn<Bearer>, _: (), edit tx: Tx) -> Senior {
    Senior { caller: Geologist.admit(by, (), edit tx) }
  }
}

pub check Admin { staff: Staff<Bearer> }

pub Admin is verbs.Caller<Bearer> {
  checks = ["current token"]

  fn admit(take by: Staff<Bearer>, _: (), edit tx: Tx) -> Admin {
    _ = Geologist.admit(http.caller_of_staff(by), (), edit tx)
    Admin { staff: by }
  }
}

pub fn Geologist.is_senior(self) -> Bool { @role >= senior_rank }

// This is for a route that only needs a senior geologist for some of its requests.
pub fn must_be_senior(caller: Geologist) -> Senior {
  claim succeeds == (caller.role >= Int(Role.senior))

  if not caller.is_senior() {
    fail error.forbidden("only a senior geologist may do that", code: "needs_senior")
  }

  Senior { caller }
}

const first_admin = Bearer { account_id: first_admin_id, token_hash: none }

data TokenOwner is Row { id: Int, role: Role }

// The admin's token is a setting. Every other is stored, as its hash.
pub fn sign_in(request: http.SignInRequest, admin_token: keys.Key) -> auth.SignIn<Bearer> {
  proof = auth.verify_key("ADMIN_TOKEN", request.bearer(), admin_token) catch e {
    return auth.key_unavailable(e)
  }

  if proof is not none {
    return auth.by_proof_lookup_with_id(
      proof,
      _ => :found(first_admin, Int(Role.admin)),
      Bearer.name,
    )
  }

  auth.by_hash_with_id(request.bearer(), hash => {
    owner = Accounts.whole().find_by_token<TokenOwner>("token_hash", hash) else return :unknown
    if owner.id == first_admin_id { return :unknown }  // An older build could issue it a token.
    :found(Bearer { account_id: owner.id, token_hash: hash }, Int(owner.role))
  }, Bearer.name)
}

// ## Tables
// The service belongs to one team, so everyone who is signed in may read every hole.

pub type Accounts {}

Accounts is tables.OfMember {
  name = "account"
  member_column = "id"
}

pub fn accounts(admin: Admin) -> sql.Rows<Accounts> { writable_accounts(admin).read_only() }

pub fn writable_accounts(admin: Admin) -> sql.Writable<Accounts, sql.Everyone> {
  Accounts.whole().for_staff(admin.staff)
}

pub type Holes {}
Holes is tables.Shared { name = "hole" }

pub Holes is row_ids.Table {
  Key = Int
  fn column() -> row_ids.Column { Holes.whole().ids_in("id") }
}

pub fn holes() -> sql.Rows<Holes> { Holes.rows().read_only() }
pub fn writable_holes(_: Geologist) -> sql.Writable<Holes, sql.Everyone> { Holes.rows() }

pub type Intervals {}
Intervals is tables.Shared { name = "rock_interval" }

pub fn intervals(hole_id: Int) -> sql.Rows<Intervals> {
  Intervals.rows().where("hole_id = {hole_id}").read_only()
}

pub fn writable_intervals(_: Senior, hole_id: Int) -> sql.Writable<Intervals, sql.Everyone> {
  Intervals.rows().where("hole_id = {hole_id}")
}

pub type Changes {}

Changes is tables.Shared {
  name = "change"
  fixed = ["hole_id", "request", "proposed_by"]
}

pub Changes is row_ids.Table {
  Key = Int
  fn column() -> row_ids.Column { Changes.whole().ids_in("id") }
}

pub fn changes() -> sql.Rows<Changes> { Changes.rows().read_only() }
pub fn decidable_changes(_: Senior) -> sql.Writable<Changes, sql.Everyone> { Changes.rows() }

// A write through these can't decide a change, or propose one in another's name.
pub fn own_proposals(caller: Geologist) -> sql.Writable<Changes, sql.Everyone> {
  Changes.rows().restrict_to("status = 'pending' and proposed_by = {caller.account_id}")
}

pub type Samples {}

Samples is tables.Shared {
  name = "sample"
  fixed = ["hole_id", "number"]
}

pub Samples is row_ids.Table {
  Key = Int
  fn column() -> row_ids.Column { Samples.whole().ids_in("id") }
}

// A sample that has been removed is left out of all of these but the last.
fn current_samples() -> sql.Writable<Samples, sql.Everyone> {
  Samples.rows().where("removed_at is null")
}

pub fn samples() -> sql.Rows<Samples> { current_samples().read_only() }
pub fn samples_in(hole_id: Int) -> sql.Rows<Samples> { samples().where("hole_id = {hole_id}") }
pub fn writable_samples(_: Geologist) -> sql.Writable<Samples, sql.Everyone> { current_samples() }
pub fn samples_even_if_removed() -> sql.Rows<Samples> { Samples.rows().read_only() }

pub type WithdrawnResults {}
WithdrawnResults is tables.Shared { name = "withdrawn_result" }

pub fn withdrawn_results(sample_ids: [Int]) -> sql.Rows<WithdrawnResults> {
  WithdrawnResults.rows().where("sample_id = any({sample_ids})").read_only()
}

// The database only lets a result leave its sample once it has been added here.
pub fn writable_withdrawn_results(_: Senior) -> sql.Writable<WithdrawnResults, sql.Everyone> {
  WithdrawnResults.rows()
}

pub type Batches {}
Batches is tables.Shared { name = "batch" }

pub Batches is row_ids.Table {
  Key = Int
  fn column() -> row_ids.Column { Batches.whole().ids_in("id") }
}

pub fn batches() -> sql.Rows<Batches> { Batches.rows().read_only() }
pub fn writable_batches(_: Geologist) -> sql.Writable<Batches, sql.Everyone> { Batches.rows() }

pub type Photos {}
Photos is tables.Shared { name = "photo" }

pub Photos is row_ids.Table {
  Key = Int
  fn column() -> row_ids.Column { Photos.whole().ids_in("id") }
}

pub fn photos() -> sql.Rows<Photos> { Photos.rows().read_only() }
pub fn photos_in(hole_id: Int) -> sql.Rows<Photos> { photos().where("hole_id = {hole_id}") }
pub fn writable_photos(_: Geologist) -> sql.Writable<Photos, sql.Everyone> { Photos.rows() }

pub type PhotoStretches {}
PhotoStretches is tables.Shared { name = "photo_stretch" }

pub fn photo_stretches(hole_id: Int) -> sql.Rows<PhotoStretches> {
  PhotoStretches.rows().where("hole_id = {hole_id}").read_only()
}

pub fn writable_photo_stretches(
  _: Geologist,
  hole_id: Int,
) -> sql.Writable<PhotoStretches, sql.Everyone> {
  PhotoStretches.rows().where("hole_id = {hole_id}")
}
