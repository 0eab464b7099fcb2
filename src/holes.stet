// The routes for drill holes.
import error
import format { Flat }
import json { Json }
import sql { Row }
import server/db { Page, Tx }
import server/http { Created }
import server/row_ids { Id }
import server/verbs { Verbs }
import ./access { Bearer, Geologist, Holes }
import ./depths { Span }
import ./drill_log { Interval }
import ./inputs { Paging }
import ./logs
import ./texts { Label }

pub fn add_routes(edit router: http.Router<Bearer>) {
  router.change("POST /holes", add_hole)
  router.read("GET /holes", list_holes)
  router.with(
    reads_whole_log,
    group => group.query("GET /holes/:hole_id/intervals", list_intervals),
  )
}

// The largest hole takes about a tenth of a second to read, which is too near the usual limit.
pub const reads_whole_log = http.Options { cpu: 2s }

data NewHole is Json { name: Label }
data Hole is Json, Row { id: Id<Holes>, name: Text }

fn add_hole(caller: Geologist, edit tx: Tx, new: NewHole) -> Created<Hole> {
  added = tx.execute_one<Hole>("""
    insert into {access.writable_holes(caller)} (name) values ({new.name})
    on conflict (name) do nothing returning *
    """)
  Created(added else fail error.conflict("another hole has that name", code: "name_taken"))
}

fn list_holes(_: Geologist, paging: Paging) -> Page<Hole> {
  db.page<Hole>(access.holes(), "id", paging.page())
}

pub fn must_exist(edit tx: Tx, hole_id: Int) {
  _ = error.found(tx.find<Hole>(access.holes(), hole_id))
}

// Has writers to one hole take turns. They'd be correct without it, since transactions are
// serializable, but they would often deadlock, which costs a second.
pub fn lock(edit tx: Tx, caller: Geologist, hole_id: Int) {
  _ = error.found(tx.find_for_update<Hole>(access.writable_holes(caller), hole_id))
}

data IntervalView is Json { interval: Flat<Interval>, sample_ids: List<Int>, photo_ids: List<Int> }

fn list_intervals(_: Geologist, edit tx: Tx, hole_id: Int, paging: Paging) -> Page<IntervalView> {
  must_exist(edit tx, hole_id)
  page = tx.page<Interval>(access.intervals(hole_id), "top", paging.page())
  if page.items.is_empty() { return Page { items: [], next: page.next } }
  listed = Span { top: page.items[0].top, bottom: page.items[page.items.size - 1].bottom }
  samples = logs.load_samples_at(edit tx, hole_id, listed)
  photos = logs.load_photo_stretches_at(edit tx, hole_id, listed)
  items = page.items.map(interval => {
    span = interval.span()
    sample_ids = samples.filter(each => each.stretch.overlaps(span)).map(each => each.id)
    var photo_ids = photos.filter(each => each.stretch.overlaps(span)).map(each => each.photo_id)
    photo_ids.dedup()
    IntervalView { interval: Flat(interval), sample_ids, photo_ids }
  })

  Page { items, next: page.next }
}
