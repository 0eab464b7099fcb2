// The routes that import and list batches. A batch is a laboratory's file of results. src/sheets
// reads it, src/matching works out what it would do, and src/stored_batches saves that.
import error
import json { Json }
import server/db { Page, Tx }
import server/http { Created }
import server/row_ids
import server/verbs { Verbs }
import ./access { Bearer, Geologist }
import ./additions { Addition }
import ./inputs { Paging }
import ./matching
import ./problems { Problem }
import ./results
import ./sheets { Sheet, TooManyRows }
import ./stored_batches { Batch }
import ./texts { Label }

pub fn add_routes(edit router: http.Router<Bearer>) {
  router.with(whole_batch, large => {
    // An import holds its samples' withdrawn values, and each reissue adds to those.
    large.with(http.Options { max_body: 4_000_000, memory: 1 << 30 }, group => {
      group.change("POST /batches", import_batch)
    })

    large.read("GET /batches", list_batches)
  })
}

// A batch may lose to other writes a few times, and then wait for its turn to run alone.
pub const whole_batch = http.Options { cpu: 10s, time_limit: 2m }

// A query's Bool would take other spellings too, such as a checkbox's.
type TrueOrFalse = Text where it == "true" or it == "false", "must be true or false"

// A reissued file names the batches whose values it `replaces`. With `restore`, a file may bring
// back values that were withdrawn.
data NewBatch is http.Query {
  name: Label,
  replaces: List<Int> = [],
  restore: TrueOrFalse = "false",
}

type Imported = recorded(Batch) | refused(Refused)

data ProblemView is Json { line: Int, code: Text, column: Text? }

// It's about the request's own file, and shows nothing that's stored.
data Refused is Json { error: Literal, code: Literal, problems: List<ProblemView> }
Refused is row_ids.Searchable { skip problems }

Imported is http.Reply {
  fn respond(take self) -> http.Response {
    match take self {
      :recorded(batch) => Created(batch).respond()
      :refused(refused) => http.json(422, json.encode(refused))
    }
  }
}

fn refuse(found: [Problem]) -> Imported {
  :refused(Refused {
    error: "the file has problems, so none of it was recorded",
    code: "batch_refused",
    problems: found.map(each => ProblemView {
      line: each.line,
      code: each.code.name(),
      column: each.column,
    }),
  })
}

fn import_batch(caller: Geologist, edit tx: Tx, new: NewBatch, body: http.Body) -> Imported {
  // Nothing is recorded of a file that has a problem.
  claim before stored_batches.save(_, _, _, saved) { saved.problems.is_empty() }
  claim if succeeds and result is :refused(_) { stored_batches.save never called }

  // The batches that may lose values are the ones that the request names.
  claim before Addition.new(_, _, _, _, named) {
    every id: Int { named.has(id) == new.replaces.has(id) }
  }

  // Withdrawn values are barred, unless a senior geologist or an admin asks to restore them.
  claim before results.begin_additions(_, _, may_restore, _) {
    may_restore == (new.restore == "true") and (not may_restore or caller.is_senior())
  }

  is_restoring = new.restore == "true"
  if is_restoring { _ = access.must_be_senior(caller) }
  stored_batches.must_exist(edit tx, new.replaces)
  sheet = Sheet.read(body.bytes) catch e {
    match e {
      Problem(problem) => return refuse([problem])
      TooManyRows(_) => fail error.new(413, "a batch can have {sheets.max_rows} rows")
    }
  }

  planned = matching.plan_import(edit tx, sheet, is_restoring, Set.of(new.replaces))
  if not planned.problems.is_empty() { return refuse(planned.problems) }
  :recorded(stored_batches.save(edit tx, caller, new.name, planned))
}

fn list_batches(_: Geologist, paging: Paging) -> Page<Batch> {
  db.page<Batch>(access.batches(), "id", paging.page())
}
