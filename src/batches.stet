// The routes for laboratories' batches of results.
import error
import json { Json }
import sql { Row }
import server/db { Page, Tx }
import server/http { Created }
import server/row
import server/row_ids { Id }
import server/verbs { Verbs }
import ./access { Batches, Bearer, Geologist, Senior }
import ./additions { Addition }
import ./holes { Label, Paging }
import ./imports { Import, Match }
import ./problems { Problem }
import ./results { Reason }
import ./sheets { Sheet, SheetRow, TooManyRows }

pub fn add_routes(edit router: http.Router<Bearer>) {
  router.with(whole_batch, large => {
    // An import holds its samples' withdrawn values, and each reissue adds to those.
    large.with(http.Options { max_body: 4_000_000, memory: 1 << 30 }, group => {
      group.change("POST /batches", import_batch)
    })

    large.read("GET /batches", list_batches)
  })
}

// A batch may lose to other writes a few times, and then wait for its turn to run alone.
pub const whole_batch = http.Options { cpu: 10s, time_limit: 2m }

// A query's Bool would take other spellings too, such as a checkbox's.
type TrueOrFalse = Text where it == "true" or it == "false", "must be true or false"

// A reissued file names the batches whose values it `replaces`. With `restore`, a file may bring
// back values that were withdrawn.
data NewBatch is http.Query {
  name: Label,
  replaces: List<Int> = [],
  restore: TrueOrFalse = "false",
}

data Batch is Json, Row {
  id: Id<Batches>,
  name: Text,
  imported_by: Int,
  imported_at: Moment,
  added: Int,
  replaced: Int,
  unchanged: Int,
  unknown_lines: List<Int>,
  over_range_lines: List<Int>,
}

type Imported = recorded(Batch) | refused(Refused)

data ProblemView is Json { line: Int, code: Text, column: Text? }

// It's about the request's own file, and shows nothing that's stored.
data Refused is Json { error: Literal, code: Literal, problems: List<ProblemView> }
Refused is row_ids.Searchable { skip problems }

Imported is http.Reply {
  fn respond(take self) -> http.Response {
    match take self {
      :recorded(batch) => Created(batch).respond()
      :refused(refused) => http.json(422, json.encode(refused))
    }
  }
}

fn refuse(found: [Problem]) -> Imported {
  :refused(Refused {
    error: "the file has problems, so none of it was recorded",
    code: "batch_refused",
    problems: found.map(each => ProblemView {
      line: each.line,
      code: each.code.name(),
      column: each.column,
    }),
  })
}

fn import_batch(caller: Geologist, edit tx: Tx, new: NewBatch, body: http.Body) -> Imported {
  // Nothing is recorded of a file that has a problem.
  claim before record(_, _, _, recorded) { recorded.problems.is_empty() }
  claim if succeeds and result is :refused(_) { record never called }

  // The batches that may lose values are the ones that the request names.
  claim before Addition.new(_, _, _, _, named) {
    every id: Int { named.has(id) == new.replaces.has(id) }
  }

  // Withdrawn values are barred, unless a senior geologist or an admin asks to restore them.
  claim before results.begin_additions(_, _, may_restore, _) {
    may_restore == (new.restore == "true") and (not may_restore or caller.is_senior())
  }

  is_restoring = new.restore == "true"
  if is_restoring { _ = access.must_be_senior(caller) }
  reissued = existing_batches(edit tx, new.replaces)
  sheet = Sheet.read(body.bytes) catch e {
    match e {
      Problem(problem) => return refuse([problem])
      TooManyRows(_) => fail error.new(413, "a batch can have {sheets.max_rows} rows")
    }
  }

  planned = plan(edit tx, sheet, is_restoring, reissued)
  if not planned.problems.is_empty() { return refuse(planned.problems) }
  :recorded(record(edit tx, caller, new.name, planned))
}

fn existing_batches(edit tx: Tx, ids: [Int]) -> Set<Int> {
  wanted = Set.of(ids)
  if wanted.is_empty() { return wanted }
  found = tx.all<Int>("select id from {access.batches()} where id = any({ids})")
  if found.size < wanted.size { fail error.not_found("one of those batches doesn't exist") }
  wanted
}

// Looking up a few rows at a time lets other requests run in between.
const rows_at_a_time = 100

fn plan(edit tx: Tx, sheet: Sheet, may_restore: Bool, reissued: Set<Int>) -> Import {
  var planned = Import.empty()
  for rows in sheet.rows.chunks(rows_at_a_time) {
    named = find_named(edit tx, rows)
    additions =
      results.begin_additions(edit tx, named.map(each => each.sample_id), may_restore, reissued)
    for each in rows {
      found: Match = match named.filter(sample => sample.line == each.line) {
        [] => :no_sample
        [only] => :one(additions[only.sample_id])
        else => :several
      }

      planned.add_row(sheet.columns, each, found)
    }
  }

  planned
}

data SampleName is Json { line: Int, hole: Text?, number: Text }
data NamedSample is Row { line: Int, sample_id: Int }

// Returns up to two samples for each row, which is enough to tell that it's ambiguous. Ordering
// them keeps the database to its index, however common a number is.
fn find_named(edit tx: Tx, rows: [SheetRow]) -> List<NamedSample> {
  // No stored name has a NUL, and the database would refuse to look for one.
  names = rows
    .filter(each => not each.number.has('\0') and not (each.hole else "").has('\0'))
    .map(each => SampleName { line: each.line, hole: each.hole, number: each.number })
  tx.all<NamedSample>("""
    select named.line, found.id as sample_id
    from json_to_recordset({json.encode(names)}::json) as named (line bigint, hole text, number text),
      lateral (
        (select sample.id from {access.samples()}
          where named.hole is null and sample.number = named.number order by sample.hole_id limit 2)
        union all
        select sample.id from {access.samples()}
          where sample.number = named.number
            and sample.hole_id = (select hole.id from {access.holes()} where hole.name = named.hole)
      ) found
    """)
}

// Samples are written in order of id, so that two batches can't deadlock.
fn record(edit tx: Tx, caller: Geologist, name: Label, planned: Import) -> Batch {
  // A geologist never takes a value out of the report.
  claim if not caller.is_senior() { results.withdraw_replaced never called }

  changed_ids = planned.additions
    .filter_map((id, each) => if each.is_empty() { none } else { some(id) })
    .sorted()
  added = changed_ids.sum(id => planned.additions[id].added.size)
  replaced = changed_ids.sum(id => planned.additions[id].replacements.size)

  // Replacing a value takes it out of the report, as any other withdrawal does.
  withdrawer = if replaced > 0 { some(access.must_be_senior(caller)) } else { none }
  batch = row.required(tx.execute_one<Batch>("""
    insert into {access.writable_batches(caller)}
      (name, imported_by, added, replaced, unchanged, unknown_lines, over_range_lines, sample_ids)
    values ({name}, {caller.account_id}, {added}, {replaced},
      {planned.unchanged}, {planned.unknown_lines}::int8[], {planned.over_range_lines}::int8[],
      {changed_ids}::int8[])
    returning *
    """))
  for id in changed_ids {
    addition = planned.additions[id]
    if withdrawer is some(senior) and not addition.replacements.is_empty() {
      results.withdraw_replaced(edit tx, senior, addition, name)
    }

    results.save(edit tx, caller, addition, batch.id.value)
  }

  batch
}

fn list_batches(_: Geologist, paging: Paging) -> Page<Batch> {
  db.page<Batch>(access.batches(), "id", paging.page())
}
