// Loads and saves a hole's accepted intervals, and where its samples and photographs are.
import json
import sql { Row }
import server/db { Tx }
import ./access { Senior }
import ./depths { Span }
import ./drill_log { DrillLog, Interval }
import ./edits { Edit, Effect }
import ./links { SampleSite }
import ./shifts { Shift }

pub fn load(edit tx: Tx, hole_id: Int) -> DrillLog {
  rows = tx.all<Interval>("select * from {access.intervals(hole_id)} order by top")
  as_stored(rows)
}

// `save` deletes rows by the tops of the log's intervals, so those have to be the stored rows.
fn as_stored(rows: [Interval]) -> DrillLog {
  claim result.intervals == rows

  log = DrillLog.of(rows) else panic("a constraint keeps a hole's intervals apart")
  if log.intervals.size != rows.size { panic("a rule keeps a hole's identical neighbors joined") }
  log
}

pub fn describes_any_of(edit tx: Tx, hole_id: Int, span: Span) -> Bool {
  rows = access.intervals(hole_id).where("top < {span.bottom} and bottom > {span.top}")
  tx.one<Int>("select 1 from {rows} limit 1") is not none
}

pub fn load_samples(edit tx: Tx, hole_id: Int) -> List<SampleSite> {
  load_samples_at(edit tx, hole_id, depths.whole_hole)
}

// Returns the samples that have any of `span` in them, in order of depth.
pub fn load_samples_at(edit tx: Tx, hole_id: Int, span: Span) -> List<SampleSite> {
  tx.all<SampleSite>("""
    select id, number, top, bottom from {access.samples_in(hole_id)}
    where top < {span.bottom} and bottom > {span.top} order by top
    """)
}

pub data PhotoStretch { hole_id: Int, photo_id: Int, stretch: Span }
pub PhotoStretch is Row

// Corrections can divide photographs without limit, so there's no way to load all of a hole's.
// This returns the stretches that overlap or touch `span`, by photograph and then by depth.
pub fn load_photo_stretches_at(edit tx: Tx, hole_id: Int, span: Span) -> List<PhotoStretch> {
  tx.all<PhotoStretch>("""
    select * from {access.photo_stretches(hole_id)}
    where top <= {span.bottom} and bottom >= {span.top} order by photo_id, top
    """)
}

data IntervalRow is Row { hole_id: Int, interval: Interval }

// Rows that the change didn't affect aren't written.
pub fn save(edit tx: Tx, senior: Senior, hole_id: Int, request: Edit, effect: Effect) {
  // A correction never moves the rock without its samples and photographs.
  claim if succeeds and request is :shift(shift) {
    (any move_samples(_, _, moved) returned _ { moved == effect.moved_samples() })
      and any move_photos(_, _, hole, carried_by, reach) returned _ {
        hole == hole_id and carried_by == shift and reach == request.reach()
      }
  }

  rows = access.writable_intervals(senior, hole_id)
  tops = effect.removed.map(interval => interval.top)
  tx.execute("delete from {rows} where top = any({tops})")
  _ = tx.insert_all(rows, effect.added.map(interval => IntervalRow { hole_id, interval }))

  if request is :shift(shift) {
    move_samples(edit tx, senior, effect.moved_samples())
    move_photos(edit tx, senior, hole_id, shift, request.reach())
  }
}

// It takes one statement, since a sample may land where another has yet to leave.
fn move_samples(edit tx: Tx, senior: Senior, moved: [SampleSite]) {
  by_id = json.AsText(Map.of(moved, site => ("{site.id}", site.stretch)))
  tx.execute("""
    update {access.writable_samples(senior.caller)}
    set top = ({by_id}::jsonb -> id::text ->> 'top')::numeric,
      bottom = ({by_id}::jsonb -> id::text ->> 'bottom')::numeric
    where id = any({moved.map(site => site.id)})
    """)
}

// A stretch that only touches the reach is taken too, since one that moves may have to join it.
fn move_photos(edit tx: Tx, senior: Senior, hole_id: Int, shift: Shift, reach: Span) {
  var moved_ids = List<Int>(), new_rows = List<PhotoStretch>()
  stored = load_photo_stretches_at(edit tx, hole_id, reach)
  for photo_id, parts in stored.group_by(each => each.photo_id) {
    before = parts.map(part => part.stretch)
    after = shift.carry_photo(before)
    if after == before { continue }
    moved_ids.push(photo_id)
    for stretch in after { new_rows.push(PhotoStretch { hole_id, photo_id, stretch }) }
  }

  rows = access.writable_photo_stretches(senior.caller, hole_id)
  tx.execute("""
    delete from {rows}
    where photo_id = any({moved_ids}) and top <= {reach.bottom} and bottom >= {reach.top}
    """)
  _ = tx.insert_all(rows, new_rows)
}
