// A laboratory's result for one sample.
import json { Json }

// An element's symbol. Each has one spelling, so that the report adds up like with like.
pub type Metal = Text where is_symbol(it), "must be an element's symbol, such as Au or U"

fn is_symbol(text: Str) -> Bool { text.bytes is ['A'..='Z'] | ['A'..='Z', 'a'..='z'] }

// Parts per million by weight, which is the same as grams per tonne.
pub type Ppm = Decimal(4)
pub type Content = Ppm where 0 <= it <= 1_000_000

pub data Assay { ppm: Map<Metal, Content> } where 1 <= ppm.size <= 118, "must have 1 to 118 metals"
pub Assay is Json { is_saved = true }
