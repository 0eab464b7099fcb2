// The report of sampled length and average metal content by rock type, across holes.
import error
import json
import sql { Row }
import server/db { Tx }
import server/http
import server/verbs { Verbs }
import ./access { Geologist }
import ./assays { Assay }
import ./depths { Depth, Span }
import ./logs
import ./summary { Report }
import ./totals { Totals }

pub fn add_routes(edit router: http.Router<Text>) {
  // It reads every sample, so it takes longer than a request usually may.
  router.with(http.Options { cpu: 60s, time_limit: 5m, memory: 1 << 30 }, group => {
    group.query("GET /report", show_report)
  })
}

// With no holes named, the report is of all of them.
data ReportFilter is http.Query { hole: List<Int> = [] }

// A query sees the database at one moment, so a change is in the report whole or not at all.
fn show_report(_: Geologist, edit tx: Tx, filter: ReportFilter) -> Report {
  var totals = Totals.empty()
  for hole_id in chosen_holes(edit tx, filter.hole) { add_hole(edit totals, edit tx, hole_id) }
  Report.of(totals)
}

// A hole that's named twice is only returned once.
fn chosen_holes(edit tx: Tx, wanted: [Int]) -> List<Int> {
  if wanted.is_empty() { return tx.all<Int>("select id from {access.holes()}") }
  found = tx.all<Int>("select id from {access.holes()} where id = any({wanted})")
  if found.size < Set.of(wanted).size { fail error.not_found("one of those holes doesn't exist") }
  found
}

data SampledRock is Row { stretch: Span, assay: json.AsText<Assay>? }

// Reading a few samples at a time keeps memory low, and lets other requests run in between.
const batch_size = 500

fn add_hole(edit totals: Totals, edit tx: Tx, hole_id: Int) {
  log = logs.load(edit tx, hole_id)
  var reached: Depth = 0
  loop {
    batch = tx.all<SampledRock>("""
      select top, bottom, assay from {access.samples_in(hole_id)}
      where top >= {reached} order by top limit {batch_size}
      """)
    for sample in batch {
      contents = if sample.assay is some(assay) { assay.value.ppm } else { Map() }
      totals.add_sample(log, sample.stretch, contents)
      reached = sample.stretch.bottom
    }

    if batch.size < batch_size { return }
  }
}
