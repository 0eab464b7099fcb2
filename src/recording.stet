// The route that records one sample's result by hand. A laboratory's file goes to src/batches.
import error
import server/db { Tx }
import server/http
import server/verbs { Verbs }
import ./access { Bearer, Geologist }
import ./additions { Refusal, max_metals }
import ./assays { Assay }
import ./results

pub fn add_routes(edit router: http.Router<Bearer>) {
  router.change("PUT /samples/:id/result", record_result)
}

// Sending the same values again does no harm. If any is refused, none is added.
fn record_result(caller: Geologist, edit tx: Tx, id: Int, assay: Assay) {
  // Withdrawn values are always barred to a geologist, and never to a senior's PUT.
  claim before results.begin_additions(_, _, may_restore, _) { may_restore == caller.is_senior() }

  var additions = results.begin_additions(edit tx, [id], may_restore: caller.is_senior())
  var addition = error.found(additions.swap_remove(id))
  var refusals = List<Refusal>()
  for metal, value in assay.ppm {
    invariant every later: Text {
      if _rest.has(later) {
        not addition.added.has(later) and not addition.replacements.has(later)
      }
    }

    if addition.offer(metal, value) is :refused(refusal) { refusals.push(refusal) }
  }

  if refusals.min_by(refusal => Int(refusal)) is some(first) { fail explain(first) }
  results.save(edit tx, caller, addition)
}

fn explain(refusal: Refusal) -> error.Error {
  match refusal {
    :result_is_final =>
      error.conflict("the sample has a laboratory result, which is final", code: "result_is_final")
    :result_withdrawn => error.conflict(
      "one of those values was withdrawn, so only a senior geologist may record it again",
      code: "result_withdrawn",
    )
    :too_many_metals =>
      error.conflict("a result can have {max_metals} metals", code: "too_many_metals")
  }
}
