// The routes that take values out of samples and the report, and that list what was taken.
import error
import json { Json }
import sql { Row }
import server/db { Page, Tx }
import server/http
import server/verbs { Verbs }
import ./access { Bearer, Geologist, Senior }
import ./assays { Assay, Metal, Values }
import ./batches
import ./inputs { Paging }
import ./results
import ./samples
import ./stored_batches
import ./texts { WithdrawalReason }

pub fn add_routes(edit router: http.Router<Bearer>) {
  router.change("POST /samples/:id/withdraw-result", withdraw_result)
  router.with(
    batches.whole_batch,
    group => group.change("POST /batches/:id/withdraw", withdraw_batch),
  )
  router.query("GET /samples/:id/withdrawn-results", list_withdrawn)
}

type Metals = List<Metal> where not it.is_empty(), "must have a metal"

// With no metals named, the whole result is withdrawn. A null is refused, since some clients write
// an empty list as one.
data SampleRequest { reason: WithdrawalReason, metals: Metals? }
SampleRequest is Json { null_is_none = false }

fn withdraw_result(senior: Senior, edit tx: Tx, id: Int, request: SampleRequest) {
  assay = samples.current_result(edit tx, id)
    else fail error.conflict("the sample has no result to withdraw", code: "no_result")
  metals = request.metals else assay.ppm.keys()
  if not metals.all(metal => assay.ppm.has(metal)) {
    fail error.conflict("the sample has no value for one of those metals", code: "no_result")
  }

  results.withdraw(edit tx, senior, id, metals, request.reason)
}

data BatchRequest is Json { reason: WithdrawalReason }

fn withdraw_batch(senior: Senior, edit tx: Tx, id: Int, request: BatchRequest) {
  current = stored_batches.load_current_metals(edit tx, id)
  if current.is_empty() {
    fail error.conflict("the batch has no values left to withdraw", code: "no_result")
  }

  for each in current {
    results.withdraw(edit tx, senior, each.sample_id, each.metals, request.reason)
  }
}

data WithdrawnRow is Row {
  id: Int,
  assay: json.AsText<Assay>,
  reason: Text,
  withdrawn_by: Int,
  withdrawn_at: Moment,
}

data WithdrawnView is Json { ppm: Values, reason: Text, withdrawn_by: Int, withdrawn_at: Moment }

fn list_withdrawn(_: Geologist, edit tx: Tx, id: Int, paging: Paging) -> Page<WithdrawnView> {
  _ = error.found(tx.one<Int>("select id from {access.samples_even_if_removed()} where id = {id}"))
  page = tx.page<WithdrawnRow>(access.withdrawn_results([id]), "id", paging.page())
  items = page.items.map(row => WithdrawnView {
    ppm: row.assay.value.ppm,
    reason: row.reason,
    withdrawn_by: row.withdrawn_by,
    withdrawn_at: row.withdrawn_at,
  })

  Page { items, next: page.next }
}
