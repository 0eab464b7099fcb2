// The report of sampled length and average metal content by rock type, across holes.
import error
import json
import sql { Row }
import server/db { Tx }
import server/http
import server/slots
import server/verbs { Verbs }
import ./access { Bearer, Geologist }
import ./assays { Assay }
import ./depths { Depth, Meters, Span }
import ./drill_log { DrillLog }
import ./figures { Counted }
import ./logs
import ./summary { Report }
import ./totals { Totals }

pub fn add_routes(edit router: http.Router<Bearer>) {
  // It reads every sample, so it takes longer than a request usually may.
  router.with(http.Options { cpu: 60s, time_limit: 5m, memory: 1 << 30 }, group => {
    group.read("GET /report", show_report)
  })
}

// With no holes named, the report is of all of them.
data ReportFilter is http.Query { hole: List<Int> = [] }

// Each report holds one of the 16 database connections, so any more than these wait without one.
const max_running = 8

// A snapshot sees the database at one moment, so a change is in the report whole or not at all.
fn show_report(_: Geologist, filter: ReportFilter) -> Report {
  // The holes are chosen by the request's own filter, and the reply is their report, unchanged.
  claim before chosen_holes(_, wanted) { wanted == filter.hole }
  claim if succeeds {
    any make_report(_, asked) returned report { asked == filter and identical(result, report) }
  }

  slots.run_when_free(
    "reports",
    () => max_running,
    3m,
    () => db.snapshot(tx => make_report(edit tx, filter)),
  ) else fail error.new(429, "too many reports are being made", code: "busy")
}

fn make_report(edit tx: Tx, filter: ReportFilter) -> Report {
  // The report is of every sample in the chosen holes, each once and against its own hole's log.
  // - It supposes that the queries return what's stored, which is only tested.
  claim every holes: List<StoredHole> {
    if succeeds
        and (every hole in holes { hole.agrees_with_queries() })
        and last chosen_holes returned ids
        and ids == holes.map(hole => hole.id) {
      result.is_of(holes.flat_map(hole => hole.counted()))
    }
  }

  var totals = Totals.empty()
  ids = chosen_holes(edit tx, filter.hole)
  for at, hole_id in ids {
    invariant every holes: List<StoredHole> {
      if (every hole in holes { hole.agrees_with_queries() })
          and ids == holes.map(hole => hole.id) {
        identical(totals.counted, holes[..at].flat_map(hole => hole.counted()))
      }
    }

    add_hole(edit totals, edit tx, hole_id)
  }

  Report.of(totals)
}

// A hole that's named twice is only returned once.
fn chosen_holes(edit tx: Tx, wanted: [Int]) -> List<Int> {
  if wanted.is_empty() { return tx.all<Int>("select id from {access.holes()}") }
  found = tx.all<Int>("select id from {access.holes()} where id = any({wanted})")
  if found.size < Set.of(wanted).size { fail error.not_found("one of those holes doesn't exist") }
  found
}

data SampledRock is Row { stretch: Span, assay: json.AsText<Assay>? }

// Reading a few samples at a time keeps memory low, and lets other requests run in between.
const chunk_size = 500

fn add_hole(edit totals: Totals, edit tx: Tx, hole_id: Int) {
  claim every hole: StoredHole {
    if succeeds and hole.id == hole_id and hole.agrees_with_queries() {
      identical(totals.counted, old totals.counted + hole.counted())
    }
  }

  log = logs.load(edit tx, hole_id)
  var reached: Depth = 0
  spec var done = 0
  loop {
    invariant every hole: StoredHole {
      if hole.id == hole_id and hole.agrees_with_queries() {
        identical(log, hole.log)
          and hole.is_split_at(done, reached)
          and identical(totals.counted, old totals.counted + hole.counted()[..done])
      }
    }

    chunk = read_chunk(edit tx, hole_id, reached)
    prove every hole: StoredHole {
      if hole.id == hole_id and hole.agrees_with_queries() {
        chunk.size == min(chunk_size, hole.samples.size - done)
          and identical(chunk, hole.samples[done..done + chunk.size])
      }
    } by {
      chunk_is_next(hole, done, reached)
    }

    add_chunk(edit totals, log, chunk)
    if chunk.size < chunk_size { return }
    reached = chunk[chunk.size - 1].stretch.bottom
    spec done += chunk.size
  }
}

fn read_chunk(edit tx: Tx, hole_id: Int, from: Depth) -> List<SampledRock> {
  tx.all<SampledRock>("""
    select top, bottom, assay from {access.samples_in(hole_id)}
    where top >= {from} order by top limit {chunk_size}
    """)
}

fn add_chunk(edit totals: Totals, log: DrillLog, chunk: [SampledRock]) {
  claim identical(totals.counted, old totals.counted + chunk.map(sample => sample.counted(log)))

  for sample in chunk {
    contents = if sample.assay is some(assay) { assay.value.ppm } else { Map() }
    totals.add_sample(log, sample.stretch, contents)
  }
}

// ## What the proofs suppose of the database

// One hole as it's stored, with its samples in order of depth.
data StoredHole { id: Int, log: DrillLog, samples: List<SampledRock> }

spec fn StoredHole.agrees_with_queries(self) -> Bool {
  are_apart(@samples)
    and (every logs.load(_, id) returned log { id != @id or identical(log, @log) })
    and every read_chunk(_, id, from) returned chunk {
      id != @id or identical(chunk, @chunk_from(from))
    }
}

spec fn are_apart(samples: [SampledRock]) -> Bool {
  every i in 0..samples.size {
    every j in i + 1..samples.size { samples[i].stretch.bottom <= samples[j].stretch.top }
  }
}

spec fn StoredHole.chunk_from(self, from: Meters) -> [SampledRock] {
  rest = @samples.filter(sample => sample.stretch.top >= from)
  rest[..min(rest.size, chunk_size)]
}

// The first `count` samples begin above `depth`, and the rest don't.
spec fn StoredHole.is_split_at(self, count: Int, depth: Meters) -> Bool {
  0 <= count <= @samples.size
    and every i, sample in @samples { (sample.stretch.top >= depth) == (i >= count) }
}

spec fn StoredHole.counted(self) -> [Counted] { @samples.map(sample => sample.counted(@log)) }

spec fn SampledRock.counted(self, log: DrillLog) -> Counted {
  Counted {
    log,
    stretch: @stretch,
    contents: if @assay is some(assay) { assay.value.ppm } else { Map() },
  }
}

proof fn chunk_is_next(hole: StoredHole, done: Int, reached: Meters) {
  require hole.is_split_at(done, reached)
  claim identical(
    hole.chunk_from(reached),
    hole.samples[done..min(done + chunk_size, hole.samples.size)],
  )

  prove hole.samples[..done].filter(sample => sample.stretch.top >= reached).size == 0
}
