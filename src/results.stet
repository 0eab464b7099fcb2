// Loads and saves samples' results.
import json
import sql { Row }
import server/db { Tx }
import ./access { Geologist, Senior }
import ./additions { Addition }
import ./assays { Assay, Metal, Values }
import ./texts { Label, WithdrawalReason }

data StoredResult is Row {
  sample_id: Int,
  assay: json.AsText<Assay>?,
  batches: json.AsText<Map<Text, Int>>,
}

// Returns an empty addition for each of these samples that exists. It may replace the values that
// the `reissued` batches added. The caller has to check who is asking before it passes
// `may_restore`.
pub fn begin_additions(
  edit tx: Tx,
  sample_ids: [Int],
  may_restore: Bool,
  reissued: Set<Int> = Set(),
) -> Map<Int, Addition> {
  claim if succeeds {
    every _, addition in result { addition.is_empty() }
  }

  var barred: Map<Int, List<Values>> = if may_restore {
    Map()
  } else {
    load_withdrawn(edit tx, sample_ids)
  }

  // Only a reissue needs to know each value's batch, which is as much again to read.
  results = tx.all<StoredResult>("""
    select id as sample_id, assay, case when {reissued.is_empty()} then '\{}' else batches end as batches
    from {access.samples()} where id = any({sample_ids})
    """)
  Map.of(results, stored => {
    id = stored.sample_id
    current: Values = if stored.assay is some(assay) { assay.value.ppm } else { Map() }
    (id, Addition(id, current, barred.swap_remove(id) else [], stored.batches.value, reissued))
  })
}

data LostValues is Row { sample_id: Int, assay: json.AsText<Assay> }

// Returns the different results that have been withdrawn from each sample, by its id.
fn load_withdrawn(edit tx: Tx, sample_ids: [Int]) -> Map<Int, List<Values>> {
  var by_sample = Map<Int, List<Values>>()
  rows = tx.all<LostValues>(
    "select distinct sample_id, assay from {access.withdrawn_results(sample_ids)}"
  )
  for each in rows {
    by_sample.get_or_insert(each.sample_id, []).push(each.assay.value.ppm)
  }

  by_sample
}

// The values that the sample already has stay in the database, and aren't written back. The
// database refuses a replacement unless `withdraw_replaced` has made room for it.
pub fn save(edit tx: Tx, caller: Geologist, addition: Addition, batch_id: Int? = none) {
  if addition.is_empty() { return }
  var values = copy addition.added
  for metal, value in addition.replacements { values[metal] = value }
  batches: Map<Text, Int> = if batch_id is some(id) {
    Map.of(values.keys(), metal => (copy metal, id))
  } else {
    Map()
  }

  tx.must_change("""
    update {access.writable_samples(caller)}
    set assay = jsonb_build_object(
      'ppm', coalesce(assay -> 'ppm', '\{}') || {json.AsText(values)}::jsonb),
      batches = batches || {json.AsText(batches)}::jsonb
    where id = {addition.sample_id}
    """)
}

// Moves some of a sample's current metals into one withdrawn result.
pub fn withdraw(
  edit tx: Tx,
  senior: Senior,
  sample_id: Int,
  metals: [Metal],
  reason: WithdrawalReason,
) {
  tx.execute("""
    insert into {access.writable_withdrawn_results(senior)} (sample_id, assay, reason, withdrawn_by)
    values (
      {sample_id},
      (select jsonb_build_object('ppm', jsonb_object_agg(held.key, held.value))
        from {access.samples()}, jsonb_each(sample.assay -> 'ppm') held
        where sample.id = {sample_id} and held.key = any({metals})),
      {reason}, {senior.caller.account_id})
    """)
  tx.must_change("""
    update {access.writable_samples(senior.caller)}
    set assay = nullif(jsonb_build_object('ppm', (assay -> 'ppm') - {metals}::text[]), '\{"ppm": \{}}'),
      batches = batches - {metals}::text[]
    where id = {sample_id}
    """)
}

// Moves the values that an addition replaces into one withdrawn result.
pub fn withdraw_replaced(edit tx: Tx, senior: Senior, addition: Addition, batch_name: Label) {
  // It takes nothing but values that a reissued batch added, and that have a replacement.
  claim before withdraw(_, _, sample_id, metals, _) {
    sample_id == addition.sample_id and every metal in metals {
      addition.replaceable.has(metal) and addition.replacements.has(metal)
    }
  }

  reason = WithdrawalReason.of("Replaced by {batch_name}")
    else panic("a name is far shorter than a reason")
  withdraw(edit tx, senior, addition.sample_id, addition.replacements.keys(), reason)
}
