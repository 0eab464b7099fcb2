// Corrects a misplaced depth marker, by moving the core that it mislabeled to its true depth.
import json { Json }
import ./depths { Depth, Meters, Span, max_depth }
import ./drill_log { Description, DrillLog, Interval, says }

// The core that's recorded at `stretch` really begins at `new_top`.
pub data Shift { stretch: Span, new_top: Depth }
  where new_top != stretch.top and new_top + (stretch.bottom - stretch.top) <= max_depth,
    "new_top must move the stretch, and keep it within 20,000 m"

pub Shift is Json

pub fn Shift.offset(self) -> Meters { @new_top - @stretch.top }

pub fn Shift.destination(self) -> Span {
  Span { top: @new_top, bottom: @stretch.bottom + @offset() }
}

// The moved core replaces what was described where it lands, and leaves undescribed depths behind.
pub fn Shift.applied_to(self, log: DrillLog) -> DrillLog {
  claim every depth: Meters, description: Description {
    says(result.intervals, depth, description)
      == if @new_top <= depth < @new_top + (@stretch.bottom - @stretch.top) {
        says(log.intervals, depth - (@new_top - @stretch.top), description)
      } else {
        not (@stretch.top <= depth < @stretch.bottom) and says(log.intervals, depth, description)
      }
  }

  vacated = log.spliced(@stretch, DrillLog.empty())
  vacated.spliced(@destination(), log.moved_part(@stretch, @offset()))
}

// Returns where a sample is afterward. It's none if the shift would tear the sample in two, or land
// other rock on it.
pub fn Shift.carry_sample(self, sample: Span) -> Span? {
  claim (result is none) == (any depth: Meters { @is_in_the_way(sample, depth) })
  claim if result is some(carried) { carried.bottom - carried.top == sample.bottom - sample.top }

  if @stretch.contains(sample) {
    return Span { top: sample.top + @offset(), bottom: sample.bottom + @offset() }
  }

  prove if @stretch.overlaps(sample) { @is_in_the_way(sample, max(sample.top, @stretch.top)) }
  prove if @destination().overlaps(sample) { @is_in_the_way(sample, max(sample.top, @new_top)) }
  if @stretch.overlaps(sample) or @destination().overlaps(sample) { none } else { sample }
}

// The sample has a centimeter where the core comes from or goes to, but doesn't move with it whole.
spec fn Shift.is_in_the_way(self, sample: Span, depth: Meters) -> Bool {
  sample.top <= depth < sample.bottom
    and (sample.top < @stretch.top or sample.bottom > @stretch.bottom)
    and (@stretch.top <= depth < @stretch.bottom
      or @new_top <= depth < @new_top + (@stretch.bottom - @stretch.top))
}

// Returns the depths that a photograph shows afterward. It's carried like a description, so a shift
// may divide it, or land other rock on part of it.
pub fn Shift.carry_photo(self, shown: [Span]) -> List<Span> {
  claim every depth: Meters {
    covers(result, depth)
      == if @new_top <= depth < @new_top + (@stretch.bottom - @stretch.top) {
        covers(shown, depth - (@new_top - @stretch.top))
      } else {
        not (@stretch.top <= depth < @stretch.bottom) and covers(shown, depth)
      }
  }

  // The parts are in order and apart, as the next correction needs them to be.
  claim every i in 1..result.size { result[i - 1].bottom <= result[i].top }

  intervals = shown.map(span => Interval {
    top: span.top,
    bottom: span.bottom,
    description: Description { rock_type: "shown" },
  })

  log = DrillLog.of(intervals) else panic("a photograph's stretches are in order and apart")
  @applied_to(log).intervals.map(interval => interval.span())
}

spec fn covers(spans: [Span], depth: Meters) -> Bool {
  any span in spans { span.top <= depth < span.bottom }
}

// Each centimeter of a sample has the same description after a shift as it had before.
pub proof fn samples_keep_their_rock(
  shift: Shift,
  log: DrillLog,
  sample: Span,
  along: Meters,
  description: Description,
) {
  require 0 <= along < sample.bottom - sample.top
  claim if shift.carry_sample(sample) is some(carried) {
    says(shift.applied_to(log).intervals, carried.top + along, description)
      == says(log.intervals, sample.top + along, description)
  }
}

pub proof fn samples_stay_apart(shift: Shift, upper: Span, lower: Span) {
  require upper.bottom <= lower.top
  claim if shift.carry_sample(upper) is some(a) and shift.carry_sample(lower) is some(b) {
    a.bottom <= b.top or b.bottom <= a.top
  }
}
