// What a change asks for, and what that does to a hole. Nothing here touches the database.
import json { Json }
import ./depths { Meters, Span }
import ./drill_log { Description, DrillLog, Interval, says }
import ./links { LinkedSample, SampleSite }
import ./shifts { Shift }

pub type Edit = describe(NewDescription) | shift(Shift)

pub Edit is Json {
  tag = :member("kind")
  is_saved = true
}

// The intervals may be in any order. What they leave out of the stretch becomes undescribed.
pub data NewDescription { stretch: Span, intervals: List<Interval> }

pub type Refusal =
  | outside_stretch
  | overlapping_intervals
  | too_many_intervals
  | sample_in_the_way(Int)

pub const max_intervals = 10_000

// `relinked` has the samples whose depths or links are different afterward, as they then are.
pub data Effect {
  removed: List<Interval>,
  added: List<Interval>,
  moved_sample_ids: List<Int>,
  relinked: List<LinkedSample>,
}

pub Effect is Json { is_saved = true }

// Returns the samples that move, at their new depths.
pub fn Effect.moved_samples(self) -> List<SampleSite> {
  claim every site: SampleSite {
    result.has(site)
      == (@moved_sample_ids.has(site.id) and any linked in @relinked { linked.site.value == site })
  }

  moved_ids = Set.of(@moved_sample_ids)
  @relinked.map(linked => linked.site.value).filter(site => moved_ids.has(site.id))
}

// Returns the depths from the first to the last at which the edit can change anything.
pub fn Edit.reach(self) -> Span {
  match self {
    :describe(new) => new.stretch
    :shift(shift) => Span {
      top: min(shift.stretch.top, shift.new_top),
      bottom: max(shift.stretch.bottom, shift.destination().bottom),
    }
  }
}

pub fn Edit.effect_on(self, before: DrillLog, samples: [SampleSite]) -> Effect {
  // An edit is refused for these reasons and no others, and the refusal names the first that holds.
  claim if self is :describe(new) and new.strays_outside() {
    fails Refusal.outside_stretch
  } else if self is :describe(new) and new.overlaps_itself() {
    fails Refusal.overlapping_intervals
  } else if @applied_to(before).intervals.size > 10_000 {
    fails Refusal.too_many_intervals
  } else if self is :shift(shift)
      and any sample in samples { shift.carry_sample(sample.stretch) is none } {
    fails Refusal.sample_in_the_way(id) and any sample in samples {
      sample.id == id and shift.carry_sample(sample.stretch) is none
    }
  } else {
    succeeds
  }

  // Deleting `removed` from the stored log and inserting `added` gives just the edited log.
  claim if succeeds {
    every interval: Interval {
      @applied_to(before).intervals.has(interval)
        == (result.added.has(interval)
          or (before.intervals.has(interval) and not result.removed.has(interval)))
    }
  }

  // `removed` has only stored intervals, since rows are deleted by their tops alone. Neither list
  // has an interval that stays as it is.
  claim if succeeds {
    (every interval in result.removed {
      before.intervals.has(interval) and not @applied_to(before).intervals.has(interval)
    }) and every interval in result.added { not before.intervals.has(interval) }
  }

  // No interval is rewritten unless it overlaps or touches the edit's reach.
  claim if succeeds {
    every interval in result.removed + result.added {
      @reach().top <= interval.bottom and interval.top <= @reach().bottom
    }
  }

  // The samples that move are those that lie wholly in a corrected stretch.
  claim if succeeds {
    result.moved_sample_ids == samples.filter(sample => @moves(sample)).map(sample => sample.id)
  }

  // A sample is listed as relinked, as it is afterward, just if it moved or its links changed.
  claim if succeeds {
    every linked: LinkedSample {
      result.relinked.has(linked) == any sample in samples {
        linked == @carry(sample).linked(@applied_to(before))
          and (@moves(sample) or linked.placement.value != links.place(before, sample.stretch))
      }
    }
  }

  // The depths that are saved are the ones at which samples keep their rock.
  claim if succeeds and have_distinct_ids(samples) {
    every site: SampleSite {
      result.moved_samples().has(site)
        == any sample in samples { @moves(sample) and site == @carry(sample) }
    }
  }

  after = @applied_to(before)
  if after.intervals.size > max_intervals { fail Refusal.too_many_intervals }

  var moved_sample_ids = List<Int>(), relinked = List<LinkedSample>()
  for at, sample in samples {
    // Each entry in the two lists comes from a sample, and a sample that moves is in both.
    invariant every id in moved_sample_ids {
      any done in samples[..at] { @moves(done) and done.id == id }
    }

    invariant every linked in relinked {
      any done in samples[..at] {
        linked == @carry(done).linked(after)
          and linked.site.value == @carry(done)
          and (@moves(done) or linked.placement.value != links.place(before, done.stretch))
      }
    }

    invariant every done in samples[..at] {
      if @moves(done) {
        moved_sample_ids.has(done.id)
          and any linked in relinked { linked.site.value == @carry(done) }
      }
    }

    carried = @carry(sample)
    if carried != sample { moved_sample_ids.push(sample.id) }
    linked = carried.linked(after)
    if linked != sample.linked(before) { relinked.push(linked) }
  }

  // An interval far from the edit is neither removed nor added.
  proof keeps_distant_intervals(before, after, @reach())
  proof keeps_distant_intervals(after, before, @reach())
  Effect {
    removed: missing_from(after, before),
    added: missing_from(before, after),
    moved_sample_ids,
    relinked,
  }
}

fn Edit.applied_to(self, log: DrillLog) -> DrillLog {
  // A new description has the last word inside its stretch, and no say outside it.
  claim if succeeds and self is :describe(new) {
    every depth: Meters, description: Description {
      says(result.intervals, depth, description)
        == if new.stretch.top <= depth < new.stretch.bottom {
          says(new.intervals, depth, description)
        } else {
          says(log.intervals, depth, description)
        }
    }
  }

  claim if succeeds and self is :shift(shift) { result == shift.applied_to(log) }

  match self {
    :describe(new) => log.spliced(new.stretch, new.as_log())
    :shift(shift) => shift.applied_to(log)
  }
}

fn Edit.carry(self, sample: SampleSite) -> SampleSite {
  claim if self is :describe(_) { succeeds and result == sample }
  claim if succeeds and self is :shift(shift) {
    shift.carry_sample(sample.stretch) == result.stretch
  }

  claim if succeeds { result.id == sample.id and result.number == sample.number }
  claim if succeeds { (result != sample) == @moves(sample) }

  match self {
    :describe(_) => sample
    :shift(shift) => {
      stretch = shift.carry_sample(sample.stretch) else fail Refusal.sample_in_the_way(sample.id)
      SampleSite { ..sample, stretch }
    }
  }
}

// So two edits whose reaches don't overlap can't undo each other, and neither is superseded.
pub proof fn nothing_changes_out_of_reach(request: Edit, log: DrillLog, sample: SampleSite) {
  claim if request.applied_to(log) returns edited {
    every depth: Meters, description: Description {
      request.reach().top <= depth < request.reach().bottom
        or says(edited.intervals, depth, description) == says(log.intervals, depth, description)
    }
  }

  claim if sample.stretch.bottom <= request.reach().top
      or request.reach().bottom <= sample.stretch.top {
    request.carry(sample) == sample
  }
}

spec fn Edit.moves(self, sample: SampleSite) -> Bool {
  self is :shift(shift)
    and shift.stretch.top <= sample.stretch.top
    and sample.stretch.bottom <= shift.stretch.bottom
}

spec fn have_distinct_ids(samples: [SampleSite]) -> Bool {
  every a in samples {
    every b in samples { a.id != b.id or a == b }
  }
}

spec fn NewDescription.strays_outside(self) -> Bool {
  any interval in @intervals {
    interval.top < @stretch.top or interval.bottom > @stretch.bottom
  }
}

spec fn NewDescription.overlaps_itself(self) -> Bool {
  any i, a in @intervals {
    any j, b in @intervals { i != j and a.top < b.bottom and b.top < a.bottom }
  }
}

fn NewDescription.as_log(self) -> DrillLog {
  claim if @strays_outside() {
    fails Refusal.outside_stretch
  } else if @overlaps_itself() {
    fails Refusal.overlapping_intervals
  } else {
    succeeds
  }

  if not @intervals.all(interval => @stretch.contains(interval.span())) {
    fail Refusal.outside_stretch
  }

  DrillLog.of(@intervals.sorted_by(interval => interval.top))
    else fail Refusal.overlapping_intervals
}

// Returns the intervals of `other` that `log` doesn't have.
fn missing_from(log: DrillLog, other: DrillLog) -> List<Interval> {
  present = Set.of(log.intervals)
  other.intervals.filter(interval => not present.has(interval))
}

proof fn keeps_distant_intervals(log: DrillLog, other: DrillLog, reach: Span) {
  require every depth: Meters, description: Description {
    reach.top <= depth < reach.bottom
      or says(log.intervals, depth, description) == says(other.intervals, depth, description)
  }

  claim every interval in log.intervals {
    if interval.bottom < reach.top or reach.bottom < interval.top { other.intervals.has(interval) }
  } by {
    drill_log.interval_is_shared(log, other, interval)
  }
}
