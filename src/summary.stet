// The report as it's sent: a line for each rock type, with an average for each metal.
import json { Json }
import ./assays { Ppm }
import ./depths { Meters }
import ./figures { Counted }
import ./totals { RockTotal, Totals }

pub data Report { sampled_length: Meters, rock_types: List<RockLine> }
pub Report is Json

// `rock_type` is none for undescribed rock.
pub data RockLine {
  rock_type: Text?,
  sampled_length: Meters,
  flagged_length: Meters,
  metals: Map<Text, MetalLine>,
}

pub RockLine is Json { writes_null = true }

pub data MetalLine { assayed_length: Meters, average_ppm: Ppm }

// Every figure is what these samples give, and each sampled rock type has one line.
pub spec fn Report.is_of(self, samples: [Counted]) -> Bool {
  @sampled_length.units == figures.whole_length(samples)
    and @sampled_length == @rock_types.sum(line => line.sampled_length)
    and (every line in @rock_types { line.is_of(samples) })
    and are_distinct(@rock_types)
    and every rock_type: Text? {
      (any line in @rock_types { line.rock_type == rock_type })
        == (figures.total(samples, rock_type, :sampled) > 0)
    }
}

spec fn are_distinct(lines: [RockLine]) -> Bool {
  every i, a in lines {
    every j, b in lines { i == j or a.rock_type != b.rock_type }
  }
}

spec fn RockLine.is_of(self, samples: [Counted]) -> Bool {
  @sampled_length.units == figures.total(samples, @rock_type, :sampled)
    and @flagged_length.units == figures.total(samples, @rock_type, :flagged)
    and every metal: Text {
      states(
        @metals.get(metal),
        figures.total(samples, @rock_type, :assayed(metal)),
        figures.total(samples, @rock_type, :weighted(metal)),
      )
    }
}

// A metal has a line just if some length was assayed for it. Its average is the nearest 0.0001 ppm.
spec fn states(line: MetalLine?, assayed: Int, weighted: Int) -> Bool {
  shown = line else return assayed == 0
  shown.assayed_length.units == assayed
    and -assayed < 2 * shown.average_ppm.units * assayed - weighted <= assayed
}

pub fn Report.of(totals: Totals) -> Report {
  claim result.is_of(totals.counted)

  var lines = totals.by_rock.map((rock_type, total) => rock_line(rock_type, total))
  prove lines.size == totals.by_rock.size
  prove every i, entry in totals.by_rock.entry_list() {
    lines[i].rock_type == entry.key and lines[i].sampled_length == entry.value.sampled_length
  }

  prove lines.map(line => line.sampled_length)
    == totals.by_rock.values().map(total => total.sampled_length)
  prove lines.sum(line => line.sampled_length).units == figures.whole_length(totals.counted)
  prove every i in 0..lines.size { lines[i].is_of(totals.counted) }
  prove every line in lines { line.is_of(totals.counted) }
  prove are_distinct(lines)
  prove every rock_type: Text? {
    (any line in lines { line.rock_type == rock_type }) == totals.by_rock.has(rock_type)
  }

  lines.sort_by(line => (line.rock_type is none, line.rock_type else ""))
  Report { sampled_length: lines.sum(line => line.sampled_length), rock_types: lines }
}

fn rock_line(rock_type: Text?, total: RockTotal) -> RockLine {
  claim result.rock_type == rock_type
  claim result.sampled_length == total.sampled_length
    and result.flagged_length == total.flagged_length
  claim every metal: Text {
    states(result.metals.get(metal), total.figure(:assayed(metal)), total.figure(:weighted(metal)))
  }

  var metals = total.metals.map((metal, sums) => {
    (copy metal, MetalLine { assayed_length: sums.assayed_length, average_ppm: sums.average() })
  })

  metals.sort_by(pair => pair.0[..])
  RockLine {
    rock_type,
    sampled_length: total.sampled_length,
    flagged_length: total.flagged_length,
    metals: Map.of_pairs(metals),
  }
}

// The report never makes rock look richer than its richest sample, or poorer than its poorest.
pub proof fn averages_stay_among_results(
  line: RockLine,
  samples: [Counted],
  metal: Text,
  poorest: Ppm,
  richest: Ppm,
) {
  require line.is_of(samples)
  require every sample in samples {
    if sample.share(line.rock_type, :sampled) > 0 and sample.contents.get(metal) is some(value) {
      2 * poorest.units <= figures.doubled(value) <= 2 * richest.units
    }
  }

  claim if line.metals.get(metal) is some(shown) { poorest <= shown.average_ppm <= richest }

  figures.weighted_is_between(samples, line.rock_type, metal, 2 * poorest.units, 2 * richest.units)
}

// Nor does it say that more rock was flagged or assayed than was sampled.
pub proof fn parts_fit_in_the_sampled_length(line: RockLine, samples: [Counted], metal: Text) {
  require line.is_of(samples)
  claim 0 <= line.flagged_length <= line.sampled_length
  claim if line.metals.get(metal) is some(shown) { 0 < shown.assayed_length <= line.sampled_length }
}
