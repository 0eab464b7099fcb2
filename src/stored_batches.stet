// Loads and saves batches. A batch's values are kept with their samples, by src/results.
import error
import json { Json }
import sql { Row }
import server/db { Tx }
import server/row
import server/row_ids { Id }
import ./access { Batches, Geologist }
import ./assays { Metal }
import ./imports { Import }
import ./results
import ./texts { Label }

pub data Batch {
  id: Id<Batches>,
  name: Text,
  imported_by: Int,
  imported_at: Moment,
  added: Int,
  replaced: Int,
  unchanged: Int,
  unknown_lines: List<Int>,
  over_range_lines: List<Int>,
}

pub Batch is Json
pub Batch is Row

pub fn must_exist(edit tx: Tx, ids: [Int]) {
  if ids.is_empty() { return }
  found = tx.all<Int>("select id from {access.batches()} where id = any({ids})")
  if found.size < Set.of(ids).size { fail error.not_found("one of those batches doesn't exist") }
}

// Samples are written in order of id, so that two batches can't deadlock.
pub fn save(edit tx: Tx, caller: Geologist, name: Label, planned: Import) -> Batch {
  // A geologist never takes a value out of the report.
  claim if not caller.is_senior() { results.withdraw_replaced never called }

  changed_ids = planned.additions
    .filter_map((id, each) => if each.is_empty() { none } else { some(id) })
    .sorted()
  added = changed_ids.sum(id => planned.additions[id].added.size)
  replaced = changed_ids.sum(id => planned.additions[id].replacements.size)

  // Replacing a value takes it out of the report, as any other withdrawal does.
  withdrawer = if replaced > 0 { some(access.must_be_senior(caller)) } else { none }
  batch = row.required(tx.execute_one<Batch>("""
    insert into {access.writable_batches(caller)}
      (name, imported_by, added, replaced, unchanged, unknown_lines, over_range_lines, sample_ids)
    values ({name}, {caller.account_id}, {added}, {replaced},
      {planned.unchanged}, {planned.unknown_lines}::int8[], {planned.over_range_lines}::int8[],
      {changed_ids}::int8[])
    returning *
    """))
  for id in changed_ids {
    addition = planned.additions[id]
    if withdrawer is some(senior) and not addition.replacements.is_empty() {
      results.withdraw_replaced(edit tx, senior, addition, name)
    }

    results.save(edit tx, caller, addition, batch.id.value)
  }

  batch
}

data Reached is Row { id: Int, sample_ids: List<Int> }

pub data CurrentMetals { sample_id: Int, metals: List<Metal> }
CurrentMetals is Row

// Returns the metals that each sample still has from this batch, or fails with 404. A value that
// has been withdrawn and recorded again no longer names the batch.
pub fn load_current_metals(edit tx: Tx, id: Int) -> List<CurrentMetals> {
  batch = error.found(tx.find<Reached>(access.batches(), id))
  tx.all<CurrentMetals>("""
    select sample.id as sample_id, array_agg(source.key) as metals
    from {access.samples()}, jsonb_each_text(sample.batches) source
    where sample.id = any({batch.sample_ids}) and source.value::bigint = {id}
    group by sample.id order by sample.id
    """)
}
