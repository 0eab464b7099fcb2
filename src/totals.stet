// Adds up sampled length and metal by rock type. Nothing is rounded until an average is asked for.
import ./assays { Content, Metal, Ppm }
import ./depths { Meters, Span }
import ./drill_log { DrillLog }
import ./links { length_in }

// Samples in undescribed rock are under the key none.
pub type Totals { pub readonly by_rock: Map<Text?, RockTotal> = Map() }

pub data RockTotal {
  sampled_length: Meters = 0,
  flagged_length: Meters = 0,
  metals: Map<Text, MetalTotal> = Map(),
}

// `weighted` is the sum of content times length, each in its smallest unit.
pub data MetalTotal { assayed_length: Meters = 0, weighted: i128 = 0 }

pub fn Totals.empty() -> Totals { Totals {} }

spec fn Totals.whole_length(self) -> Meters { @by_rock.values().sum(total => total.sampled_length) }

spec fn Totals.length_of(self, rock_type: Text?) -> Meters {
  if @by_rock.get(rock_type) is some(total) { total.sampled_length } else { 0 }
}

// `contents` is empty for a sample that has no result yet.
pub fn Totals.add_sample(edit self, log: DrillLog, sample: Span, contents: Map<Metal, Content>) {
  claim @whole_length() == (old self).whole_length() + (sample.bottom - sample.top)
  claim every rock_type: Text {
    @length_of(rock_type)
      == (old self).length_of(rock_type) + length_in(links.place(log, sample).links, rock_type)
  }

  placement = links.place(log, sample)
  for at, link in placement.links {
    invariant @whole_length()
      == (old self).whole_length() + placement.links[..at].sum(each => each.length)
    invariant every rock_type: Text {
      @length_of(rock_type)
        == (old self).length_of(rock_type) + length_in(placement.links[..at], rock_type)
    }

    @add_part(link.rock_type, link.length, placement.crosses_boundary, contents)
  }

  if placement.undescribed_length > 0 {
    @add_part(none, placement.undescribed_length, placement.crosses_boundary, contents)
  }
}

fn Totals.add_part(
  edit self,
  rock_type: Text?,
  length: Meters,
  is_flagged: Bool,
  contents: Map<Metal, Content>,
) {
  claim @whole_length() == (old self).whole_length() + length
  claim every other: Text? {
    @length_of(other) == (old self).length_of(other) + if other == rock_type { length } else { 0 }
  }

  edit total = @by_rock.get_or_insert(rock_type, RockTotal {})
  total.sampled_length += length
  if is_flagged { total.flagged_length += length }
  for metal, content in contents {
    edit metal_total = total.metals.get_or_insert(metal, MetalTotal {})
    metal_total.assayed_length += length
    metal_total.weighted += i128(content.units) * length.units
  }
}

// The average is weighted by length, and a half is rounded up.
pub fn MetalTotal.average(self) -> Ppm {
  require @assayed_length > 0 and @weighted >= 0
  claim 2 * (result.units * @assayed_length.units - @weighted) <= @assayed_length.units
  claim 2 * (@weighted - result.units * @assayed_length.units) < @assayed_length.units

  length = i128(@assayed_length.units)
  Ppm.units(Int((2 * @weighted + length) / (2 * length)))
}
