// The routes for laboratory samples.
import error
import format { Flat }
import json { Json }
import sql { Row }
import server/db { Page, Tx }
import server/http { Created }
import server/row
import server/row_ids { Id }
import server/verbs { Verbs }
import ./access { Bearer, Geologist, Samples, Senior }
import ./additions { Refusal, max_metals }
import ./assays { Assay, Metal }
import ./depths { Span }
import ./drill_log { DrillLog }
import ./holes { Label, Paging }
import ./links { LinkedSample, Placement }
import ./logs
import ./results { Reason }

pub fn add_routes(edit router: http.Router<Bearer>) {
  router.change("POST /holes/:hole_id/samples", add_sample)
  router.change("DELETE /samples/:id", delete_sample)
  router.change("PUT /samples/:id/result", record_result)
  router.with(holes.reads_whole_log, group => {
    group.query("GET /holes/:hole_id/samples", list_samples)
    group.query("GET /holes/:hole_id/flagged-samples", list_flagged)
    group.query("GET /samples/:id", show_sample)
  })
}

const max_samples = 10_000

data NewSample is Json { number: Label, stretch: Span }
data Sample is Json, Row { id: Id<Samples>, hole_id: Int, number: Text, stretch: Span }

data StoredSample is Row {
  sample: Sample,
  assay: json.AsText<Assay>?,
  batches: json.AsText<Map<Text, Int>>,
}

data SampleView is Json {
  sample: Flat<Sample>,
  placement: Flat<Placement>,
  result: Assay?,
  batches: Map<Text, Int>,
}

fn StoredSample.view(self, log: DrillLog) -> SampleView {
  SampleView {
    sample: Flat(@sample),
    placement: Flat(links.place(log, @sample.stretch)),
    result: @assay.map(assay => assay.value),
    batches: @batches.value,
  }
}

fn add_sample(caller: Geologist, edit tx: Tx, hole_id: Int, new: NewSample) -> Created<Sample> {
  holes.lock(edit tx, caller, hole_id)
  others = access.samples_in(hole_id)
  if row.required(tx.one<Int>("select count(*) from {others}")) >= max_samples {
    fail error.conflict("a hole can have {max_samples} samples", code: "too_many_samples")
  }

  if tx.one<Int>("select id from {others} where number = {new.number}") is not none {
    fail error.conflict("another sample in this hole has that number", code: "number_taken")
  }

  if not logs.load_samples_at(edit tx, hole_id, new.stretch).is_empty() {
    fail error.conflict("some of that rock is in another sample", code: "already_sampled")
  }

  Created(row.required(tx.execute_one<Sample>("""
    insert into {access.writable_samples(caller)} (hole_id, number, top, bottom)
    values ({hole_id}, {new.number}, {new.stretch.top}, {new.stretch.bottom}) returning *
    """)))
}

fn list_samples(_: Geologist, edit tx: Tx, hole_id: Int, paging: Paging) -> Page<SampleView> {
  holes.must_exist(edit tx, hole_id)
  log = logs.load(edit tx, hole_id)
  page = tx.page<StoredSample>(access.samples_in(hole_id), "top, id", paging.page())
  Page { items: page.items.map(sample => sample.view(log)), next: page.next }
}

data Flagged is Json { items: List<LinkedSample> }

fn list_flagged(_: Geologist, edit tx: Tx, hole_id: Int) -> Flagged {
  holes.must_exist(edit tx, hole_id)
  log = logs.load(edit tx, hole_id)
  linked = logs.load_samples(edit tx, hole_id).map(sample => sample.linked(log))
  Flagged { items: linked.filter(each => each.placement.value.crosses_boundary) }
}

fn find_sample(edit tx: Tx, id: Int) -> StoredSample {
  error.found(tx.find<StoredSample>(access.samples(), id))
}

// Fails with 404 if there's no such sample, or it has been removed.
pub fn current_result(edit tx: Tx, id: Int) -> Assay? {
  find_sample(edit tx, id).assay.map(assay => assay.value)
}

data Removal is Json, Row { removed_by: Int, removed_at: Moment }
data StoredRemoved is Row { sample: Sample, removal: Removal }
data RemovedView is Json { sample: Flat<Sample>, removal: Flat<Removal> }

fn find_removed(edit tx: Tx, id: Int) -> RemovedView? {
  stored = try tx.one<StoredRemoved>("""
    select * from {access.samples_even_if_removed()}
    where id = {id} and removed_by is not null and removed_at is not null
    """)
  RemovedView { sample: Flat(stored.sample), removal: Flat(stored.removal) }
}

fn show_sample(_: Geologist, edit tx: Tx, id: Int) -> http.Response {
  if find_removed(edit tx, id) is some(removed) { return http.json(200, json.encode(removed)) }
  stored = find_sample(edit tx, id)
  http.json(200, json.encode(stored.view(logs.load(edit tx, stored.sample.hole_id))))
}

// This is for a sample that was entered by mistake. One that has withdrawn results is only marked
// as removed, since those are kept for good.
fn delete_sample(caller: Geologist, edit tx: Tx, id: Int) {
  if find_sample(edit tx, id).assay is not none { fail conflict(:result_is_final) }
  if tx.one<Int>("select 1 from {access.withdrawn_results([id])} limit 1") is none {
    tx.must_change("delete from {access.writable_samples(caller)} where id = {id}")
  } else {
    mark_removed(edit tx, access.must_be_senior(caller), id)
  }
}

fn mark_removed(edit tx: Tx, senior: Senior, id: Int) {
  tx.must_change("""
    update {access.writable_samples(senior.caller)}
    set removed_by = {senior.caller.account_id}, removed_at = now() where id = {id}
    """)
}

// Sending the same values again does no harm. If any is refused, none is added.
fn record_result(caller: Geologist, edit tx: Tx, id: Int, assay: Assay) {
  // Withdrawn values are always barred to a geologist, and never to a senior's PUT.
  claim before results.begin_additions(_, _, may_restore, _) { may_restore == caller.is_senior() }

  var additions = results.begin_additions(edit tx, [id], may_restore: caller.is_senior())
  var addition = error.found(additions.swap_remove(id))
  var refusals = List<Refusal>()
  for metal, value in assay.ppm {
    invariant every later: Text {
      if _rest.has(later) {
        not addition.added.has(later) and not addition.replacements.has(later)
      }
    }

    if addition.offer(metal, value) is :refused(refusal) { refusals.push(refusal) }
  }

  if refusals.min_by(refusal => Int(refusal)) is some(first) { fail conflict(first) }
  results.save(edit tx, caller, addition)
}

fn conflict(refusal: Refusal) -> error.Error {
  match refusal {
    :result_is_final =>
      error.conflict("the sample has a laboratory result, which is final", code: "result_is_final")
    :result_withdrawn => error.conflict(
      "one of those values was withdrawn, so only a senior geologist may record it again",
      code: "result_withdrawn",
    )
    :too_many_metals =>
      error.conflict("a result can have {max_metals} metals", code: "too_many_metals")
  }
}
