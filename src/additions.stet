// How a sample's result grows, metal by metal, and how a reissued file corrects it.
import ./assays { Metal, Value, Values }

pub const max_metals = 118

// The values that one caller is giving one sample. `barred` has the withdrawn results that this
// request may not bring back, and `replaceable` the metals that came from a batch being reissued.
pub type Addition {
  pub readonly sample_id: Int,
  pub readonly current: Values,
  pub readonly barred: List<Values>,
  pub readonly replaceable: Set<Text>,
  pub readonly added: Values = Map(),
  pub readonly replacements: Values = Map(),
}
  // It never overwrites a value, brings back a barred one or makes a result too large to read.
  claim every metal, _ in @added { not @current.has(metal) }
  claim every metal, value in @added { @barred.all(withdrawn => withdrawn.get(metal) != value) }
  claim @added.is_empty() or @current.size + @added.size <= 118

  // It only replaces a value that it may, with one that differs and isn't barred.
  claim every metal, value in @replacements {
    @replaceable.has(metal)
      and @current.has(metal)
      and @current.get(metal) != value
      and @barred.all(withdrawn => withdrawn.get(metal) != value)
  }

// `batches` says which batch added each current value, and `reissued` has those that a file names.
pub fn Addition.new(
  sample_id: Int,
  take current: Values,
  take barred: List<Values>,
  batches: Map<Text, Int> = Map(),
  reissued: Set<Int> = Set(),
) -> Addition {
  claim every metal: Text {
    result.replaceable.has(metal) == (batches.get(metal) is some(id) and reissued.has(id))
  }

  var replaceable = Set<Text>()
  for metal, id in batches {
    if reissued.has(id) { replaceable.add(metal) }
  }

  Addition { sample_id, current, barred, replaceable }
}

pub fn Addition.is_empty(self) -> Bool { @added.is_empty() and @replacements.is_empty() }

// In order of precedence, for a reply that can only give one.
pub type Refusal = result_is_final | result_withdrawn | too_many_metals

pub type Outcome = added | replaced | unchanged | refused(Refusal)

// The value that the sample will have once this is saved.
pub spec fn Addition.final_value(self, metal: Str) -> Value? {
  @replacements.get(metal) else @current.get(metal) else @added.get(metal)
}

pub fn Addition.offer(edit self, metal: Metal, value: Value) -> Outcome {
  // Neither a PUT nor a file can give a metal twice.
  proved require not @added.has(metal) and not @replacements.has(metal)

  spec held = (old @current).get(metal)
  spec is_barred = (old @barred).any(withdrawn => withdrawn.get(metal) == value)
  spec may_replace = held is not none and (old @replaceable).has(metal)
  claim match result {
    :unchanged => held == value
    :refused(:result_is_final) => held is not none and held != value and not may_replace
    :refused(:result_withdrawn) => (held is none or may_replace) and held != value and is_barred
    :refused(:too_many_metals) =>
      held is none and not is_barred and @current.size + @added.size >= 118
    :added => held is none and @added.get(metal) == value
    :replaced => may_replace and @replacements.get(metal) == value
  }

  // Nothing else changes.
  claim identical(self, Addition { ..old self, added: @added, replacements: @replacements })
  claim every other: Text {
    (other == metal and result is :added) or @added.get(other) == (old @added).get(other)
  }

  claim every other: Text {
    (other == metal and result is :replaced)
      or @replacements.get(other) == (old @replacements).get(other)
  }

  if @current.get(metal) is some(recorded) {
    if recorded == value { return :unchanged }
    if not @replaceable.has(metal) { return :refused(:result_is_final) }
  }

  if @barred.any(withdrawn => withdrawn.get(metal) == value) { return :refused(:result_withdrawn) }
  if @current.has(metal) {
    @replacements[metal] = value
    return :replaced
  }

  if @current.size + @added.size >= max_metals { return :refused(:too_many_metals) }
  @added[metal] = value
  :added
}
