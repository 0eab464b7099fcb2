// What a stretch of a log holds, counted one centimeter at a time. This is only for claims, and it
// shares nothing with the code that they check.
import ./depths { Meters, Span }
import ./drill_log { Interval, never_overlap }

// How many of the stretch's centimeters are this rock type, or are undescribed if it's none.
pub spec fn of_rock(intervals: [Interval], stretch: Span, rock_type: Text?) -> Int {
  range_list(stretch.top.units, stretch.bottom.units)
    .count(centimeter => { is_rock(intervals, centimeter, rock_type) })
}

spec fn is_rock(intervals: [Interval], centimeter: Int, rock_type: Text?) -> Bool {
  if rock_type is some(name) {
    any interval in intervals {
      holds(interval, centimeter) and interval.description.rock_type == name
    }
  } else {
    every interval in intervals { not holds(interval, centimeter) }
  }
}

spec fn holds(interval: Interval, centimeter: Int) -> Bool {
  interval.top.units <= centimeter < interval.bottom.units
}

pub spec fn shared(interval: Interval, stretch: Span) -> Int {
  max(
    min(interval.bottom.units, stretch.bottom.units) - max(interval.top.units, stretch.top.units),
    0,
  )
}

// Counting centimeters gives the same as adding up what each interval shares with the stretch.
pub proof fn count_by_interval(intervals: [Interval], stretch: Span, rock_type: Text?) {
  require never_overlap(intervals)
  claim of_rock(intervals, stretch, rock_type)
    == if rock_type is some(name) {
      intervals.sum(each => if each.description.rock_type == name {
        shared(each, stretch)
      } else {
        0
      })
    } else {
      stretch.bottom.units - stretch.top.units - intervals.sum(each => shared(each, stretch))
    }

  if intervals.last() is some(last) {
    count_by_interval(intervals[..intervals.size - 1], stretch, rock_type)
    count_last(intervals, stretch.top.units, stretch.bottom.units, rock_type)
  }
}

proof fn count_last(intervals: [Interval], from: Int, to: Int, rock_type: Text?) {
  require never_overlap(intervals) and intervals.size > 0 and from <= to

  spec last = intervals[intervals.size - 1]
  spec above = intervals[..intervals.size - 1]
  spec length = max(min(last.bottom.units, to) - max(last.top.units, from), 0)
  claim range_list(from, to).count(at => is_rock(intervals, at, rock_type))
    == range_list(from, to).count(at => is_rock(above, at, rock_type))
      + if rock_type is some(name) {
        if name == last.description.rock_type { length } else { 0 }
      } else {
        -length
      }

  decreases to - from

  if from < to { count_last(intervals, from, to - 1, rock_type) }
}
