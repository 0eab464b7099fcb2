// The routes for laboratory samples.
import error
import format { Flat }
import json { Json }
import sql { Row }
import server/db { Page, Tx }
import server/http { Created }
import server/row
import server/row_ids { Id }
import server/verbs { Verbs }
import ./access { Bearer, Geologist, Samples }
import ./assays { Assay }
import ./depths { Span }
import ./drill_log { DrillLog }
import ./holes { Label, Paging }
import ./links { LinkedSample, Placement }
import ./logs

pub fn add_routes(edit router: http.Router<Bearer>) {
  router.change("POST /holes/:hole_id/samples", add_sample)
  router.change("DELETE /samples/:id", delete_sample)
  router.change("PUT /samples/:id/result", record_result)
  router.with(holes.reads_whole_log, group => {
    group.query("GET /holes/:hole_id/samples", list_samples)
    group.query("GET /holes/:hole_id/flagged-samples", list_flagged)
    group.query("GET /samples/:id", show_sample)
  })
}

const max_samples = 10_000

data NewSample is Json { number: Label, stretch: Span }
data Sample is Json, Row { id: Id<Samples>, hole_id: Int, number: Text, stretch: Span }
data StoredSample is Row { sample: Sample, assay: json.AsText<Assay>? }
data SampleView is Json { sample: Flat<Sample>, placement: Flat<Placement>, result: Assay? }

fn StoredSample.view(self, log: DrillLog) -> SampleView {
  SampleView {
    sample: Flat(@sample),
    placement: Flat(links.place(log, @sample.stretch)),
    result: @assay.map(assay => assay.value),
  }
}

fn add_sample(caller: Geologist, edit tx: Tx, hole_id: Int, new: NewSample) -> Created<Sample> {
  holes.lock(edit tx, caller, hole_id)
  others = access.samples_in(hole_id)
  if row.required(tx.one<Int>("select count(*) from {others}")) >= max_samples {
    fail error.conflict("a hole can have {max_samples} samples", code: "too_many_samples")
  }

  if tx.one<Int>("select id from {others} where number = {new.number}") is not none {
    fail error.conflict("another sample in this hole has that number", code: "number_taken")
  }

  if not logs.load_samples_at(edit tx, hole_id, new.stretch).is_empty() {
    fail error.conflict("some of that rock is in another sample", code: "already_sampled")
  }

  Created(row.required(tx.execute_one<Sample>("""
    insert into {access.writable_samples(caller)} (hole_id, number, top, bottom)
    values ({hole_id}, {new.number}, {new.stretch.top}, {new.stretch.bottom}) returning *
    """)))
}

fn list_samples(_: Geologist, edit tx: Tx, hole_id: Int, paging: Paging) -> Page<SampleView> {
  holes.must_exist(edit tx, hole_id)
  log = logs.load(edit tx, hole_id)
  page = tx.page<StoredSample>(access.samples_in(hole_id), "top, id", paging.page())
  Page { items: page.items.map(sample => sample.view(log)), next: page.next }
}

data Flagged is Json { items: List<LinkedSample> }

fn list_flagged(_: Geologist, edit tx: Tx, hole_id: Int) -> Flagged {
  holes.must_exist(edit tx, hole_id)
  log = logs.load(edit tx, hole_id)
  linked = logs.load_samples(edit tx, hole_id).map(sample => sample.linked(log))
  Flagged { items: linked.filter(each => each.placement.value.crosses_boundary) }
}

fn find_sample(edit tx: Tx, id: Int) -> StoredSample {
  error.found(tx.find<StoredSample>(access.samples(), id))
}

fn show_sample(_: Geologist, edit tx: Tx, id: Int) -> SampleView {
  stored = find_sample(edit tx, id)
  stored.view(logs.load(edit tx, stored.sample.hole_id))
}

// This is for a sample that was entered by mistake.
fn delete_sample(caller: Geologist, edit tx: Tx, id: Int) {
  if find_sample(edit tx, id).assay is not none { fail result_is_final() }
  tx.must_change("delete from {access.writable_samples(caller)} where id = {id}")
}

// Sending the same result again does no harm, so a laboratory's file can be imported twice.
fn record_result(caller: Geologist, edit tx: Tx, id: Int, assay: Assay) {
  if find_sample(edit tx, id).assay is some(recorded) {
    if recorded.value != assay { fail result_is_final() }
    return
  }

  tx.must_change(
    "update {access.writable_samples(caller)} set assay = {json.AsText(assay)} where id = {id}"
  )
}

fn result_is_final() -> error.Error {
  error.conflict("the sample has a laboratory result, which is final", code: "result_is_final")
}
