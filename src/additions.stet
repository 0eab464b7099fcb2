// How a sample's result grows, metal by metal.
import ./assays { Metal, Value, Values }

pub const max_metals = 118

// The values that one caller is adding to one sample. `barred` has the withdrawn results that this
// caller may not bring back.
pub type Addition {
  pub readonly sample_id: Int,
  pub readonly current: Values,
  pub readonly barred: List<Values>,
  pub readonly added: Values = Map(),
}
  // It never overwrites a value, brings back a barred one or makes a result too large to read.
  claim every metal, _ in @added { not @current.has(metal) }
  claim every metal, value in @added { @barred.all(withdrawn => withdrawn.get(metal) != value) }
  claim @added.is_empty() or @current.size + @added.size <= 118

pub fn Addition.new(sample_id: Int, take current: Values, take barred: List<Values>) -> Addition {
  Addition { sample_id, current, barred }
}

// In order of precedence, for a reply that can only give one.
pub type Refusal = result_is_final | result_withdrawn | too_many_metals

pub type Outcome = added | unchanged | refused(Refusal)

pub fn Addition.offer(edit self, metal: Metal, value: Value) -> Outcome {
  spec held = (old @current).get(metal) else (old @added).get(metal)
  spec is_barred = (old @barred).any(withdrawn => withdrawn.get(metal) == value)
  claim match result {
    :unchanged => held == value
    :refused(:result_is_final) => held is not none and held != value
    :refused(:result_withdrawn) => held is none and is_barred
    :refused(:too_many_metals) =>
      held is none and not is_barred and @current.size + @added.size >= 118
    :added => held is none and @added.get(metal) == value
  }

  // Nothing else changes.
  claim identical(self, Addition { ..old self, added: @added })
  claim every other: Text {
    (other == metal and result is :added) or @added.get(other) == (old @added).get(other)
  }

  if (@current.get(metal) else @added.get(metal)) is some(recorded) {
    return if recorded == value { :unchanged } else { :refused(:result_is_final) }
  }

  if @barred.any(withdrawn => withdrawn.get(metal) == value) { return :refused(:result_withdrawn) }
  if @current.size + @added.size >= max_metals { return :refused(:too_many_metals) }
  @added[metal] = value
  :added
}
