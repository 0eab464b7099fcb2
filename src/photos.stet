// The routes for photographs of core. A photograph belongs to the depths that it shows, and so to
// every interval there.
import error
import json { Json }
import sql { Row }
import server/db { Page, Tx }
import server/http { Created }
import server/row
import server/row_ids { Id }
import server/verbs { Verbs }
import ./access { Bearer, Geologist, Photos, Senior }
import ./depths { Depth, Span }
import ./holes
import ./inputs { Paging }
import ./logs { PhotoStretch }

pub fn add_routes(edit router: http.Router<Bearer>) {
  router.with(http.Options { cpu: 2s }, large => {
    large.with(http.Options { max_body: 20_000_000 }, group => {
      group.change("POST /holes/:hole_id/photos", add_photo)
    })

    large.read("GET /photos/:id", show_photo)
  })

  router.query("GET /holes/:hole_id/photos", list_photos)
  router.change("DELETE /photos/:id", delete_photo)
}

const max_photos = 10_000

// Goes by a file's first bytes, since a client can claim any type.
fn media_type_of(picture: [u8]) -> Str? {
  match picture {
    [0xFF, 0xD8, 0xFF, ..] => "image/jpeg"
    [0x89, 'P', 'N', 'G', '\r', '\n', 0x1A, '\n', ..] => "image/png"
    else => none
  }
}

// It has one stretch at first. A correction may divide that, or move other rock over it.
data Photo is Json { id: Id<Photos>, stretches: List<Span> }

// This isn't a Span, since the library would put "it" before that type's refusal.
data Depths is http.Query { top: Depth, bottom: Depth }

fn add_photo(
  caller: Geologist,
  edit tx: Tx,
  hole_id: Int,
  shown: Depths,
  body: http.Body,
) -> Created<Photo> {
  if shown.top >= shown.bottom { fail error.bad_request("top must be less than bottom") }
  stretch = Span { top: shown.top, bottom: shown.bottom }
  holes.must_exist(edit tx, hole_id)
  media_type =
    media_type_of(body.bytes) else fail error.new(415, "a photograph has to be a JPEG or a PNG")
  if row.required(tx.one<Int>("select count(*) from {access.photos_in(hole_id)}")) >= max_photos {
    fail error.conflict("a hole can have {max_photos} photographs", code: "too_many_photos")
  }

  id = row.required(tx.execute_one<Id<Photos>>("""
    insert into {access.writable_photos(caller)} (hole_id, media_type, picture)
    values ({hole_id}, {media_type}, {body.bytes}) returning id
    """))
  tx.insert(access.writable_photo_stretches(caller, hole_id), PhotoStretch {
    hole_id,
    photo_id: id.value,
    stretch,
  })

  Created(Photo { id, stretches: [stretch] })
}

data PhotoKey is Row { id: Id<Photos> }

fn list_photos(_: Geologist, edit tx: Tx, hole_id: Int, paging: Paging) -> Page<Photo> {
  holes.must_exist(edit tx, hole_id)
  page = tx.page<PhotoKey>(access.photos_in(hole_id), "id", paging.page())
  shown = tx.all<PhotoStretch>("""
    select * from {access.photo_stretches(hole_id)}
    where photo_id = any({page.items.map(photo => photo.id.value)}) order by top
    """)
  items = page.items.map(photo => Photo {
    id: photo.id,
    stretches: shown.filter(each => each.photo_id == photo.id.value).map(each => each.stretch),
  })

  Page { items, next: page.next }
}

data Picture is Row { id: Int, media_type: Text, picture: List<u8> }

fn show_photo(_: Geologist, id: Int) -> http.Response {
  found = error.found(db.find<Picture>(access.photos(), id))
  http.user_file(found.media_type, found.picture)
}

fn delete_photo(senior: Senior, edit tx: Tx, id: Int) {
  tx.must_change("delete from {access.writable_photos(senior.caller)} where id = {id}")
}
