// Ties a sample to the intervals at its depths. Links are worked out from the log whenever they're
// needed, and never stored, so they can't be out of date.
import format { Flat }
import json { Json }
import sql { Row }
import ./centimeters
import ./depths { Meters, Span }
import ./drill_log { Description, DrillLog, Interval, RockType, never_overlap, says }

// `length` is how much of the sample is in that interval.
pub data Link { interval: Span, rock_type: RockType, length: Meters }

pub data Placement { links: List<Link>, undescribed_length: Meters, crosses_boundary: Bool }
pub Placement is Json

// Where a sample was cut. Code that moves or relinks samples never sees their results.
pub data SampleSite { id: Int, number: Text, stretch: Span }
pub SampleSite is Row

pub data LinkedSample { site: Flat<SampleSite>, placement: Flat<Placement> }
pub LinkedSample is Json

pub fn SampleSite.linked(self, log: DrillLog) -> LinkedSample {
  claim result.site.value == self and result.placement.value == place(log, @stretch)

  LinkedSample { site: Flat(self), placement: Flat(place(log, @stretch)) }
}

pub fn place(log: DrillLog, sample: Span) -> Placement {
  claim result.links
    == log.intervals
      .filter(interval => interval.top < sample.bottom and sample.top < interval.bottom)
      .map(interval => link(interval, sample))

  // No centimeter is lost or counted twice.
  claim result.links.sum(each => each.length) + result.undescribed_length
    == sample.bottom - sample.top
  claim result.undescribed_length >= 0

  // Each rock type gets just the centimeters that the log describes as that rock.
  claim every rock_type: Text {
    length_in(result.links, rock_type).units
      == centimeters.of_rock(log.intervals, sample, rock_type)
  }

  claim result.undescribed_length.units == centimeters.of_rock(log.intervals, sample, none)

  claim result.crosses_boundary == any interval in log.intervals {
    sample.top < interval.top < sample.bottom or sample.top < interval.bottom < sample.bottom
  }

  // A sample that isn't flagged is the same rock all the way down.
  claim every depth: Meters, description: Description {
    if not result.crosses_boundary and sample.top <= depth < sample.bottom {
      says(log.intervals, depth, description) == says(log.intervals, sample.top, description)
    }
  }

  touched = log.overlapping(sample)
  links = touched.map(interval => link(interval, sample))
  proof links_count_centimeters(log.intervals, sample)
  Placement {
    undescribed_length: sample.length() - links.sum(each => each.length),
    crosses_boundary: touched.any(interval => not interval.span().contains(sample)),
    links,
  }
}

pub spec fn length_in(sample_links: [Link], rock_type: Text) -> Meters {
  sample_links.sum(link => if link.rock_type == rock_type { link.length } else { 0 })
}

fn link(interval: Interval, sample: Span) -> Link {
  claim result.interval.top == interval.top and result.interval.bottom == interval.bottom
  claim result.rock_type == interval.description.rock_type
  claim result.length == min(interval.bottom, sample.bottom) - max(interval.top, sample.top)

  Link {
    interval: interval.span(),
    rock_type: interval.description.rock_type,
    length: min(interval.bottom, sample.bottom) - max(interval.top, sample.top),
  }
}

proof fn links_count_centimeters(intervals: [Interval], sample: Span) {
  require never_overlap(intervals)

  spec links = intervals
    .filter(interval => interval.top < sample.bottom and sample.top < interval.bottom)
    .map(interval => link(interval, sample))
  claim every rock_type: Text {
    length_in(links, rock_type).units == centimeters.of_rock(intervals, sample, rock_type)
  } by {
    centimeters.count_by_interval(intervals, sample, rock_type)
  }

  claim (sample.bottom - sample.top - links.sum(each => each.length)).units
      == centimeters.of_rock(intervals, sample, none) by {
    centimeters.count_by_interval(intervals, sample, none)
  }
}
