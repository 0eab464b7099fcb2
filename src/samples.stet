// The routes that add, show and delete samples. Their results are written by src/recording,
// src/batches and src/withdrawals.
import error
import format { Flat }
import json { Json }
import sql { Row }
import server/db { Page, Tx }
import server/http { Created }
import server/row
import server/row_ids { Id }
import server/verbs { Verbs }
import ./access { Bearer, Geologist, Samples, Senior }
import ./assays { Assay }
import ./depths { Span }
import ./drill_log { DrillLog }
import ./holes
import ./inputs { Paging }
import ./links { LinkedSample, Placement }
import ./logs
import ./texts { Label }

pub fn add_routes(edit router: http.Router<Bearer>) {
  router.change("POST /holes/:hole_id/samples", add_sample)
  router.change("DELETE /samples/:id", delete_sample)
  router.with(holes.reads_whole_log, group => {
    group.query("GET /holes/:hole_id/samples", list_samples)
    group.query("GET /holes/:hole_id/flagged-samples", list_flagged)
    group.query("GET /samples/:id", show_sample)
  })
}

const max_samples = 10_000

data NewSample is Json { number: Label, stretch: Span }
data Sample is Json, Row { id: Id<Samples>, hole_id: Int, number: Text, stretch: Span }

data StoredSample is Row {
  sample: Sample,
  assay: json.AsText<Assay>?,
  batches: json.AsText<Map<Text, Int>>,
}

data SampleView is Json {
  sample: Flat<Sample>,
  placement: Flat<Placement>,
  result: Assay?,
  batches: Map<Text, Int>,
}

fn StoredSample.view(self, log: DrillLog) -> SampleView {
  SampleView {
    sample: Flat(@sample),
    placement: Flat(links.place(log, @sample.stretch)),
    result: @assay.map(assay => assay.value),
    batches: @batches.value,
  }
}

fn add_sample(caller: Geologist, edit tx: Tx, hole_id: Int, new: NewSample) -> Created<Sample> {
  holes.lock(edit tx, caller, hole_id)
  others = access.samples_in(hole_id)
  if row.required(tx.one<Int>("select count(*) from {others}")) >= max_samples {
    fail error.conflict("a hole can have {max_samples} samples", code: "too_many_samples")
  }

  if tx.one<Int>("select id from {others} where number = {new.number}") is not none {
    fail error.conflict("another sample in this hole has that number", code: "number_taken")
  }

  if not logs.load_samples_at(edit tx, hole_id, new.stretch).is_empty() {
    fail error.conflict("some of that rock is in another sample", code: "already_sampled")
  }

  Created(row.required(tx.execute_one<Sample>("""
    insert into {access.writable_samples(caller)} (hole_id, number, top, bottom)
    values ({hole_id}, {new.number}, {new.stretch.top}, {new.stretch.bottom}) returning *
    """)))
}

fn list_samples(_: Geologist, edit tx: Tx, hole_id: Int, paging: Paging) -> Page<SampleView> {
  holes.must_exist(edit tx, hole_id)
  log = logs.load(edit tx, hole_id)
  page = tx.page<StoredSample>(access.samples_in(hole_id), "top, id", paging.page())
  Page { items: page.items.map(sample => sample.view(log)), next: page.next }
}

data Flagged is Json { items: List<LinkedSample> }

fn list_flagged(_: Geologist, edit tx: Tx, hole_id: Int) -> Flagged {
  holes.must_exist(edit tx, hole_id)
  log = logs.load(edit tx, hole_id)
  linked = logs.load_samples(edit tx, hole_id).map(sample => sample.linked(log))
  Flagged { items: linked.filter(each => each.placement.value.crosses_boundary) }
}

data Removal is Json { removed_by: Int, removed_at: Moment }
data RemovedView is Json { sample: Flat<Sample>, removal: Flat<Removal> }

type ShownSample = current(SampleView) | removed(RemovedView)

ShownSample is http.Reply {
  fn respond(take self) -> http.Response {
    match take self {
      :current(view) => http.Reply.respond(view)
      :removed(view) => http.Reply.respond(view)
    }
  }
}

// The database keeps `removed_by` and `removed_at` either both set or both null.
data AnySample is Row { stored: StoredSample, removed_by: Int?, removed_at: Moment? }

fn AnySample.removal(self) -> Removal? {
  Removal { removed_by: try @removed_by, removed_at: try @removed_at }
}

fn show_sample(_: Geologist, edit tx: Tx, id: Int) -> ShownSample {
  found = error.found(tx.find<AnySample>(access.samples_even_if_removed(), id))
  sample = found.stored.sample
  if found.removal() is some(removal) {
    :removed(RemovedView { sample: Flat(sample), removal: Flat(removal) })
  } else {
    :current(found.stored.view(logs.load(edit tx, sample.hole_id)))
  }
}

// Fails with 404 if there's no such sample, or it has been removed.
pub fn current_result(edit tx: Tx, id: Int) -> Assay? {
  error.found(tx.find<StoredSample>(access.samples(), id)).assay.map(assay => assay.value)
}

// This is for a sample that was entered by mistake. One that has withdrawn results is only marked
// as removed, since those are kept for good.
fn delete_sample(caller: Geologist, edit tx: Tx, id: Int) {
  if current_result(edit tx, id) is not none {
    fail error.conflict(
      "the sample has a laboratory result, which is final",
      code: "result_is_final",
    )
  }

  if tx.one<Int>("select 1 from {access.withdrawn_results([id])} limit 1") is none {
    tx.must_change("delete from {access.writable_samples(caller)} where id = {id}")
  } else {
    mark_removed(edit tx, access.must_be_senior(caller), id)
  }
}

fn mark_removed(edit tx: Tx, senior: Senior, id: Int) {
  tx.must_change("""
    update {access.writable_samples(senior.caller)}
    set removed_by = {senior.caller.account_id}, removed_at = now() where id = {id}
    """)
}
