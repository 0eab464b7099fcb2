// Who is calling, and which rows they may reach. A statement takes each table from one of these
// functions, so a handler can only write what its caller's role allows.

import error
import json { Json }
import keys
import sql { Row }
import server/auth
import server/http { SignedIn, Staff }
import server/row_ids
import server/tables
import server/verbs

// ## Callers

// In order of rank, since the library knows a role by its number.
pub type Role = geologist | senior | admin
pub Role is Json
pub Role is Row

// Anyone who is signed in.
pub type Geologist = SignedIn<Text>

// A senior geologist or an admin.
pub type Senior = verbs.HasRole<Text, senior_rank>
const senior_rank = 1
expect senior_rank == Int(Role.senior)

pub fn must_be_senior(caller: Geologist) {
  if caller.role < senior_rank {
    fail error.forbidden("only a senior geologist may do that", code: "needs_senior")
  }
}

pub fn account_id(caller: Geologist) -> Int {
  caller.id.to_int() else panic("sign_in names a caller by their account's number")
}

// The first migration adds this account.
const admin_id: Str = "1"

data TokenOwner is Row { id: Int, role: Role }

// The admin's token is a setting. Every other is stored, as its hash.
pub fn sign_in(request: http.SignInRequest, admin_token: keys.Key) -> auth.SignIn<Text> {
  proof = auth.verify_key("ADMIN_TOKEN", request.bearer(), admin_token) catch e {
    return auth.key_unavailable(e)
  }

  if proof is not none {
    return auth.by_proof_lookup(proof, _ => :found(copy admin_id, Int(Role.admin)))
  }

  auth.by_hash(request.bearer(), hash => {
    owner = Accounts.whole().find_by_token<TokenOwner>("token_hash", hash) else return :unknown
    :found("{owner.id}", Int(owner.role))
  })
}

// ## Tables
// The service belongs to one team, so everyone who is signed in may read every hole.

pub type Accounts {}

Accounts is tables.OfMember {
  name = "account"
  member_column = "id"
}

pub fn accounts_for_staff(staff: Staff<Text>) -> sql.Writable<Accounts, sql.Everyone> {
  Accounts.whole().for_staff(staff)
}

pub type Holes {}
Holes is tables.Shared { name = "hole" }

pub Holes is row_ids.Table {
  Key = Int
  fn column() -> row_ids.Column { Holes.whole().ids_in("id") }
}

pub fn holes() -> sql.Rows<Holes> { Holes.rows().read_only() }
pub fn writable_holes(_: Geologist) -> sql.Writable<Holes, sql.Everyone> { Holes.rows() }

pub type Intervals {}
Intervals is tables.Shared { name = "rock_interval" }

pub fn intervals(hole_id: Int) -> sql.Rows<Intervals> {
  Intervals.rows().where("hole_id = {hole_id}").read_only()
}

pub fn writable_intervals(_: Senior, hole_id: Int) -> sql.Writable<Intervals, sql.Everyone> {
  Intervals.rows().where("hole_id = {hole_id}")
}

pub type Changes {}

Changes is tables.Shared {
  name = "change"
  fixed = ["hole_id", "request", "proposed_by"]
}

pub Changes is row_ids.Table {
  Key = Int
  fn column() -> row_ids.Column { Changes.whole().ids_in("id") }
}

pub fn changes() -> sql.Rows<Changes> { Changes.rows().read_only() }
pub fn decidable_changes(_: Senior) -> sql.Writable<Changes, sql.Everyone> { Changes.rows() }

// A write through these can't decide a change, or propose one in another's name.
pub fn own_proposals(caller: Geologist) -> sql.Writable<Changes, sql.Everyone> {
  Changes.rows().restrict_to("status = 'pending' and proposed_by = {account_id(caller)}")
}

pub type Samples {}

Samples is tables.Shared {
  name = "sample"
  fixed = ["hole_id", "number"]
}

pub Samples is row_ids.Table {
  Key = Int
  fn column() -> row_ids.Column { Samples.whole().ids_in("id") }
}

pub fn samples() -> sql.Rows<Samples> { Samples.rows().read_only() }
pub fn samples_in(hole_id: Int) -> sql.Rows<Samples> { samples().where("hole_id = {hole_id}") }
pub fn writable_samples(_: Geologist) -> sql.Writable<Samples, sql.Everyone> { Samples.rows() }

pub type Photos {}
Photos is tables.Shared { name = "photo" }

pub Photos is row_ids.Table {
  Key = Int
  fn column() -> row_ids.Column { Photos.whole().ids_in("id") }
}

pub fn photos() -> sql.Rows<Photos> { Photos.rows().read_only() }
pub fn photos_in(hole_id: Int) -> sql.Rows<Photos> { photos().where("hole_id = {hole_id}") }
pub fn writable_photos(_: Geologist) -> sql.Writable<Photos, sql.Everyone> { Photos.rows() }

pub type PhotoStretches {}
PhotoStretches is tables.Shared { name = "photo_stretch" }

pub fn photo_stretches(hole_id: Int) -> sql.Rows<PhotoStretches> {
  PhotoStretches.rows().where("hole_id = {hole_id}").read_only()
}

pub fn writable_photo_stretches(
  _: Geologist,
  hole_id: Int,
) -> sql.Writable<PhotoStretches, sql.Everyone> {
  PhotoStretches.rows().where("hole_id = {hole_id}")
}
