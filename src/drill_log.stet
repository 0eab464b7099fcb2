// A hole's accepted intervals, and how a new description is spliced into them.
import json { Json }
import sql { Row }
import unicode
import ./depths { Depth, Meters, Span, max_depth }

// Each rock type has one spelling, or "Granite" and "granite" would never be joined or added up.
pub type RockType = Text
  where 1 <= it.size <= 100 and it == unicode.lower(unicode.trim(it)),
    "must have 1 to 100 bytes, in lower case, with no space at either end"

pub type Term = Text where it.size <= 100
type Notes = Text where it.size <= 2_000

// Every field here is descriptive, so neighbors that differ in any of them stay apart.
pub data Description {
  rock_type: RockType,
  color: Term = "",
  grain_size: Term = "",
  alteration: Term = "",
  notes: Notes = "",
}

pub Description is Json
pub Description is Row

pub fn Description.is_plain_text(self) -> Bool {
  [@rock_type, @color, @grain_size, @alteration, @notes].all(field => {
    field.char_list().all(each => not is_control(each) or each is '\t' | '\n' | '\r')
  })
}

fn is_control(letter: Char) -> Bool { Int(letter) is 0..=0x1F | 0x7F..=0x9F }

pub data Interval { top: Depth, bottom: Depth, description: Description }
  where top < bottom, "top must be less than bottom"

pub Interval is Json
pub Interval is Row

pub fn Interval.span(self) -> Span { Span { top: @top, bottom: @bottom } }

// Depths that no interval covers are undescribed.
pub type DrillLog { pub readonly intervals: List<Interval> = [] }
  claim never_overlap(@intervals)
  claim are_joined(@intervals)

pub spec fn never_overlap(intervals: [Interval]) -> Bool {
  every i in 0..intervals.size {
    every j in i + 1..intervals.size { intervals[i].bottom <= intervals[j].top }
  }
}

// Any two intervals that touch differ in some field.
pub spec fn are_joined(intervals: [Interval]) -> Bool {
  every i in 1..intervals.size {
    intervals[i - 1].bottom != intervals[i].top
      or intervals[i - 1].description != intervals[i].description
  }
}

// Whether the centimeter that begins at `depth` has this description.
pub spec fn says(intervals: [Interval], depth: Meters, description: Description) -> Bool {
  any interval in intervals {
    interval.top <= depth < interval.bottom and interval.description == description
  }
}

pub fn DrillLog.empty() -> DrillLog { DrillLog {} }

// Returns none unless the intervals are in order of depth and don't overlap.
pub fn DrillLog.of(intervals: [Interval]) -> DrillLog? {
  claim (result is not none) == never_overlap(intervals)
  claim if result is some(log) {
    every depth: Meters, description: Description {
      says(log.intervals, depth, description) == says(intervals, depth, description)
    }
  }

  // It joins nothing that's joined already, and otherwise it has fewer intervals than it was given.
  claim if result is some(log) {
    if are_joined(intervals) {
      log.intervals == intervals
    } else {
      log.intervals.size < intervals.size
    }
  }

  var log = DrillLog {}
  for at, interval in intervals {
    invariant log.end() == if at == 0 { 0 } else { intervals[at - 1].bottom }

    if interval.top < log.end() { return none }
    log.append(interval)
  }

  log
}

pub fn DrillLog.overlapping(self, span: Span) -> [Interval] {
  claim result
    == @intervals.filter(interval => interval.top < span.bottom and span.top < interval.bottom)

  first = @intervals.partition_point(interval => interval.bottom <= span.top)
  end = @intervals.partition_point(interval => interval.top < span.bottom)
  @intervals[first..end]
}

// Returns the log in which `stretch` is described as it is in `new`.
pub fn DrillLog.spliced(self, stretch: Span, new: DrillLog) -> DrillLog {
  claim every depth: Meters, description: Description {
    says(result.intervals, depth, description)
      == if stretch.top <= depth < stretch.bottom {
        says(new.intervals, depth, description)
      } else {
        says(@intervals, depth, description)
      }
  }

  var log = DrillLog {}
  log.append_part(self, 0, stretch.top)
  log.append_part(new, stretch.top, stretch.bottom)
  log.append_part(self, stretch.bottom, max_depth)
  log
}

// Returns just what's described in `stretch`, moved down by `offset`.
pub fn DrillLog.moved_part(self, stretch: Span, offset: Meters) -> DrillLog {
  require 0 <= stretch.top + offset and stretch.bottom + offset <= max_depth
  claim every depth: Meters, description: Description {
    says(result.intervals, depth, description)
      == (stretch.top <= depth - offset < stretch.bottom
        and says(@intervals, depth - offset, description))
  }

  var log = DrillLog {}
  log.append_part(self, stretch.top, stretch.bottom, offset)
  log
}

fn DrillLog.end(self) -> Depth {
  if @intervals.last() is some(last) { last.bottom } else { 0 }
}

// Appends what `source` says between two depths, moved down by `offset`. The intervals that reach
// past those depths are trimmed.
fn DrillLog.append_part(
  edit self,
  source: DrillLog,
  top: Depth,
  bottom: Depth,
  offset: Meters = 0,
) {
  require @end() <= top + offset <= bottom + offset <= max_depth
  claim @end() <= bottom + offset
  claim every depth: Meters, description: Description {
    says(@intervals, depth, description)
      == (says(old @intervals, depth, description)
        or (top <= depth - offset < bottom and says(source.intervals, depth - offset, description)))
  }

  for at, interval in source.intervals {
    invariant @end() <= top + offset
      or (at > 0 and @end() <= source.intervals[at - 1].bottom + offset)

    (start, end) = (max(interval.top, top) + offset, min(interval.bottom, bottom) + offset)
    if start < end {
      @append(Interval { top: start, bottom: end, description: interval.description })
    }
  }
}

// This is the only place where neighbors are joined.
fn DrillLog.append(edit self, interval: Interval) {
  require @end() <= interval.top
  claim @end() == interval.bottom
  claim if are_joined(old @intervals + [interval]) {
    @intervals == old @intervals + [interval]
  } else {
    @intervals.size == old @intervals.size
  }

  claim every depth: Meters, description: Description {
    says(@intervals, depth, description)
      == (says(old @intervals, depth, description)
        or (interval.top <= depth < interval.bottom and interval.description == description))
  }

  if edit @intervals.last() is some(last)
      and last.bottom == interval.top
      and last.description == interval.description {
    last.bottom = interval.bottom
  } else {
    @intervals.push(interval)
  }
}

// A log has only one way to divide what it says into intervals. So if another log says the same
// through an interval and a centimeter to either side, it has that very interval.
pub proof fn interval_is_shared(log: DrillLog, other: DrillLog, interval: Interval) {
  require log.intervals.has(interval)
  require every depth: Meters, description: Description {
    if interval.top - 0.01 <= depth <= interval.bottom {
      says(log.intervals, depth, description) == says(other.intervals, depth, description)
    }
  }

  claim other.intervals.has(interval)

  // The other log has an interval at the same top, and neither of the two can end before the other.
  spec description = interval.description
  ends_where_it_says(log, interval)
  prove says(other.intervals, interval.top, description)
  if other.intervals.first_where(
    each => each.top <= interval.top < each.bottom and each.description == description
  ) is some(twin) {
    ends_where_it_says(other, twin)
  }
}

proof fn ends_where_it_says(log: DrillLog, interval: Interval) {
  require log.intervals.has(interval)
  claim not says(log.intervals, interval.top - 0.01, interval.description)
  claim not says(log.intervals, interval.bottom, interval.description)
}
