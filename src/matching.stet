// Finds the sample that each row of a laboratory's file names, and has src/imports work out what
// the file would do to those. It saves nothing.
import json { Json }
import sql { Row }
import server/db { Tx }
import ./access
import ./imports { Import, Match }
import ./results
import ./sheets { Sheet, SheetRow }

// Looking up a few rows at a time lets other requests run in between.
const rows_at_a_time = 100

pub fn plan_import(edit tx: Tx, sheet: Sheet, may_restore: Bool, reissued: Set<Int>) -> Import {
  var planned = Import.empty()
  for rows in sheet.rows.chunks(rows_at_a_time) {
    named = find_named(edit tx, rows)
    additions =
      results.begin_additions(edit tx, named.map(each => each.sample_id), may_restore, reissued)
    for each in rows {
      found: Match = match named.filter(sample => sample.line == each.line) {
        [] => :no_sample
        [only] => :one(additions[only.sample_id])
        else => :several
      }

      planned.add_row(sheet.columns, each, found)
    }
  }

  planned
}

data SampleName is Json { line: Int, hole: Text?, number: Text }
data NamedSample is Row { line: Int, sample_id: Int }

// Returns up to two samples for each row, which is enough to tell that it's ambiguous. Ordering
// them keeps the database to its index, however common a number is.
fn find_named(edit tx: Tx, rows: [SheetRow]) -> List<NamedSample> {
  // No stored name has a NUL, and the database would refuse to look for one.
  names = rows
    .filter(each => not each.number.has('\0') and not (each.hole else "").has('\0'))
    .map(each => SampleName { line: each.line, hole: each.hole, number: each.number })
  tx.all<NamedSample>("""
    select named.line, found.id as sample_id
    from json_to_recordset({json.encode(names)}::json) as named (line bigint, hole text, number text),
      lateral (
        (select sample.id from {access.samples()}
          where named.hole is null and sample.number = named.number order by sample.hole_id limit 2)
        union all
        select sample.id from {access.samples()}
          where sample.number = named.number
            and sample.hole_id = (select hole.id from {access.holes()} where hole.name = named.hole)
      ) found
    """)
}
