// Adds up sampled length and metal by rock type. Nothing is rounded until an average is asked for.
import ./assays { Ppm, Value, Values }
import ./depths { Meters, Span }
import ./drill_log { DrillLog }
import ./figures { Counted, Figure, per_centimeter }
import ./links { length_in }

// `counted` has each sample that was added, as often as it was.
pub type Totals {
  pub readonly by_rock: ByRock = Map(),
  pub readonly counted: ProofOnly<List<Counted>> = proof_only([]),
}
  claim has_no_empty_total(@by_rock)
  claim whole_length(@by_rock).units == figures.whole_length(@counted)
  claim every rock_type: Text?, figure: Figure {
    figure_of(@by_rock, rock_type, figure) == figures.total(@counted, rock_type, figure)
  }

// Samples in undescribed rock are under the key none.
pub type ByRock = Map<Text?, RockTotal>

pub data RockTotal {
  sampled_length: Meters = 0,
  flagged_length: Meters = 0,
  metals: Map<Text, MetalTotal> = Map(),
}

// `weighted` is the sum of content times length, in halves of 0.0001 ppm and in centimeters.
pub data MetalTotal { assayed_length: Meters = 0, weighted: i128 = 0 }

pub fn Totals.empty() -> Totals { Totals {} }

spec fn whole_length(by_rock: ByRock) -> Meters {
  by_rock.values().sum(total => total.sampled_length)
}

spec fn has_no_empty_total(by_rock: ByRock) -> Bool {
  every rock_type: Text? {
    by_rock.has(rock_type) == (figure_of(by_rock, rock_type, :sampled) > 0)
      and figure_of(by_rock, rock_type, :sampled) >= 0
  }
}

spec fn figure_of(by_rock: ByRock, rock_type: Text?, figure: Figure) -> Int {
  if by_rock.get(rock_type) is some(total) { total.figure(figure) } else { 0 }
}

pub spec fn RockTotal.figure(self, figure: Figure) -> Int {
  match figure {
    :sampled => @sampled_length.units
    :flagged => @flagged_length.units
    :assayed(metal) => if @metals.get(metal) is some(sums) { sums.assayed_length.units } else { 0 }
    :weighted(metal) => if @metals.get(metal) is some(sums) { sums.weighted } else { 0 }
  }
}

// `contents` is empty for a sample that has no result yet.
pub fn Totals.add_sample(edit self, log: DrillLog, sample: Span, contents: Values) {
  claim identical(@counted, old @counted + [Counted { log, stretch: sample, contents }])

  placement = links.place(log, sample)
  is_flagged = placement.crosses_boundary
  prove every link in placement.links { link.length > 0 }
  for at, link in placement.links {
    invariant has_no_empty_total(@by_rock)
    invariant whole_length(@by_rock)
      == whole_length(old @by_rock) + placement.links[..at].sum(each => each.length)
    invariant every rock_type: Text?, figure: Figure {
      figure_of(@by_rock, rock_type, figure)
        == figure_of(old @by_rock, rock_type, figure)
          + if rock_type is some(name) {
            length_in(placement.links[..at], name).units
              * per_centimeter(figure, is_flagged, contents)
          } else {
            0
          }
    }

    add_part(edit @by_rock, link.rock_type, link.length, is_flagged, contents)
  }

  if placement.undescribed_length > 0 {
    add_part(edit @by_rock, none, placement.undescribed_length, is_flagged, contents)
  }

  @counted = proof_only(@counted + [Counted { log, stretch: sample, contents }])
}

fn add_part(
  edit by_rock: ByRock,
  rock_type: Text?,
  length: Meters,
  is_flagged: Bool,
  contents: Values,
) {
  claim if length > 0 and has_no_empty_total(old by_rock) { has_no_empty_total(by_rock) }
  claim whole_length(by_rock) == whole_length(old by_rock) + length
  claim every other: Text?, figure: Figure {
    figure_of(by_rock, other, figure)
      == figure_of(old by_rock, other, figure)
        + if other == rock_type {
          length.units * per_centimeter(figure, is_flagged, contents)
        } else {
          0
        }
  }

  by_rock.get_or_insert(rock_type, RockTotal {}).add(length, is_flagged, contents)
}

fn RockTotal.add(edit self, length: Meters, is_flagged: Bool, contents: Values) {
  claim @sampled_length == old @sampled_length + length
  claim every figure: Figure {
    @figure(figure)
      == (old self).figure(figure) + length.units * per_centimeter(figure, is_flagged, contents)
  }

  @sampled_length += length
  if is_flagged { @flagged_length += length }
  for metal, value in contents {
    invariant every name: Text {
      @figure(:assayed(name))
        == (old self).figure(:assayed(name))
          + if _rest.has(name) {
            0
          } else {
            length.units * per_centimeter(:assayed(name), is_flagged, contents)
          }
    }

    invariant every name: Text {
      @figure(:weighted(name))
        == (old self).figure(:weighted(name))
          + if _rest.has(name) {
            0
          } else {
            length.units * per_centimeter(:weighted(name), is_flagged, contents)
          }
    }

    edit sums = @metals.get_or_insert(metal, MetalTotal {})
    sums.assayed_length += length
    sums.weighted += i128(in_halves(value)) * length.units
  }
}

// A value below detection counts as half its limit, which may be half of a Ppm's smallest unit.
fn in_halves(value: Value) -> Int {
  match value {
    :measured(content) => 2 * content.units
    :below(limit) => limit.units
  }
}

// The average is weighted by length, and a half is rounded up.
pub fn MetalTotal.average(self) -> Ppm {
  require @assayed_length > 0 and @weighted >= 0
  claim 2 * result.units * @assayed_length.units - @weighted <= @assayed_length.units
  claim @weighted - 2 * result.units * @assayed_length.units < @assayed_length.units

  length = i128(@assayed_length.units)
  Ppm.units(Int((@weighted + length) / (2 * length)))
}
