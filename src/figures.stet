// What each figure in the report should be, worked out from the samples one centimeter at a time.
// This is only for claims, and it shares nothing with the code that they check.
import ./assays { Value, Values }
import ./centimeters
import ./depths { Span }
import ./drill_log { DrillLog }

// A sample, with the log of its hole. `contents` is empty if it has no result yet.
pub spec data Counted { log: DrillLog, stretch: Span, contents: Values }

// The first three are lengths, in centimeters. `weighted` is twice the content, times length.
pub type Figure = sampled | flagged | assayed(Text) | weighted(Text)

pub spec fn total(samples: [Counted], rock_type: Text?, figure: Figure) -> Int {
  samples.sum(sample => sample.share(rock_type, figure))
}

pub spec fn Counted.share(self, rock_type: Text?, figure: Figure) -> Int {
  length = centimeters.of_rock(@log.intervals, @stretch, rock_type)
  length * per_centimeter(figure, @crosses_boundary(), @contents)
}

pub spec fn per_centimeter(figure: Figure, is_flagged: Bool, contents: Values) -> Int {
  match figure {
    :sampled => 1
    :flagged => if is_flagged { 1 } else { 0 }
    :assayed(metal) => if contents.has(metal) { 1 } else { 0 }
    :weighted(metal) => if contents.get(metal) is some(value) { doubled(value) } else { 0 }
  }
}

// Twice what a value counts as, in units of 0.0001 ppm. One below detection counts as half its
// limit.
pub spec fn doubled(value: Value) -> Int {
  match value {
    :measured(content) => content.units + content.units
    :below(limit) => limit.units
  }
}

pub spec fn Counted.crosses_boundary(self) -> Bool {
  any interval in @log.intervals {
    @stretch.top < interval.top < @stretch.bottom
      or @stretch.top < interval.bottom < @stretch.bottom
  }
}

pub spec fn whole_length(samples: [Counted]) -> Int {
  samples.sum(sample => sample.stretch.bottom.units - sample.stretch.top.units)
}

pub proof fn weighted_is_between(
  samples: [Counted],
  rock_type: Text?,
  metal: Text,
  low: Int,
  high: Int,
) {
  require every sample in samples {
    if sample.share(rock_type, :sampled) > 0 and sample.contents.get(metal) is some(value) {
      low <= doubled(value) <= high
    }
  }

  spec assayed = total(samples, rock_type, :assayed(metal))
  claim low * assayed <= total(samples, rock_type, :weighted(metal)) <= high * assayed

  if samples.size > 0 {
    weighted_is_between(samples[..samples.size - 1], rock_type, metal, low, high)
  }
}
