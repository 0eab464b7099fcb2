// What a change asks for, and what that does to a hole. Nothing here touches the database.
import json { Json }
import ./depths { Span }
import ./drill_log { DrillLog, Interval }
import ./links { LinkedSample, SampleSite }

pub type Edit = describe(NewDescription)

pub Edit is Json {
  tag = :member("kind")
  is_saved = true
}

// The intervals may be in any order. What they leave out of the stretch becomes undescribed.
pub data NewDescription { stretch: Span, intervals: List<Interval> }

pub type Refusal = outside_stretch | overlapping_intervals | too_many_intervals

pub const max_intervals = 10_000

// Returns the depths at which the edit can change anything.
pub fn Edit.reach(self) -> Span {
  match self {
    :describe(new) => new.stretch
  }
}

pub fn Edit.applied_to(self, log: DrillLog) -> DrillLog {
  edited = match self {
    :describe(new) => log.spliced(new.stretch, new.as_log())
  }

  if edited.intervals.size > max_intervals { fail Refusal.too_many_intervals }
  edited
}

fn NewDescription.as_log(self) -> DrillLog {
  if not @intervals.all(interval => @stretch.contains(interval.span())) {
    fail Refusal.outside_stretch
  }

  DrillLog.of(@intervals.sorted_by(interval => interval.top))
    else fail Refusal.overlapping_intervals
}

// `relinked` has the samples whose links are different afterward, as they then are.
pub data Effect { removed: List<Interval>, added: List<Interval>, relinked: List<LinkedSample> }
pub Effect is Json { is_saved = true }

pub fn effect(before: DrillLog, after: DrillLog, samples: [SampleSite]) -> Effect {
  relinked = samples.filter_map(sample => {
    linked = sample.linked(after)
    if linked == sample.linked(before) { none } else { some(linked) }
  })

  Effect { removed: missing_from(after, before), added: missing_from(before, after), relinked }
}

fn missing_from(log: DrillLog, other: DrillLog) -> List<Interval> {
  present = Set.of(log.intervals)
  other.intervals.filter(interval => not present.has(interval))
}
