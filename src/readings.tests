// Helpers that read a reply, or ask the server what it holds, in a form that a test can compare.
import json { Json }
import server/scenarios { Reply }
import ./team { admin }

// Returns the code of a reply that has to be a 409.
pub fn conflict(reply: Reply) -> Text {
  expect reply.status() == 409
  reply.text_at("code")
}

// What an import did. A test leaves out those that it expects to be zero or empty.
pub data Counts {
  added: Int = 0,
  replaced: Int = 0,
  unchanged: Int = 0,
  unknown_lines: List<Int> = [],
  over_range_lines: List<Int> = [],
}

pub fn counts(batch: Reply) -> Counts {
  expect batch.status() == 201
  Counts {
    added: batch.int_at("added"),
    replaced: batch.int_at("replaced"),
    unchanged: batch.int_at("unchanged"),
    unknown_lines: json.decode<List<Int>>(batch.json_at("unknown_lines")),
    over_range_lines: json.decode<List<Int>>(batch.json_at("over_range_lines")),
  }
}

data ListedProblem is Json { line: Int, code: Text, column: Text? }

// Returns a line for each problem of a refused file, such as "2 bad_value Au_ppm".
pub fn problems(refused: Reply) -> List<Text> {
  expect refused.status() == 422 and refused.text_at("code") == "batch_refused"
  json.decode_strict<List<ListedProblem>>(refused.json_at("problems"))
    .map(each => "{each.line} {each.code} {each.column else "-"}")
}

pub fn batch_count() -> Int { admin().get("/batches").int_at("items.size") }

// Returns the sample's values, and the batches that they came from.
pub fn values(sample_id: Int) -> (Text, Text) {
  shown = admin().get("/samples/{sample_id}")
  (
    if shown.contains("ppm") { shown.json_at("result.ppm") } else { "none" },
    shown.json_at("batches"),
  )
}

// Returns the values of each of the sample's withdrawn results, oldest first.
pub fn withdrawn(sample_id: Int) -> List<Text> {
  kept = admin().get("/samples/{sample_id}/withdrawn-results")
  List.filled_by(kept.int_at("items.size"), i => kept.json_at("items.{i}.ppm"))
}

// Returns a metal's average and assayed length, from the first line of the hole's report.
pub fn grade(hole_id: Int, metal: Str) -> Text {
  (report, line) = (admin().get("/report?hole={hole_id}"), "rock_types.0.metals.{metal}")
  "{report.json_at("{line}.average_ppm")} over {report.json_at("{line}.assayed_length")}"
}
