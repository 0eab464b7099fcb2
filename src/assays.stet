// A laboratory's result for one sample.
import format
import json { Json }

// An element's symbol. Each has one spelling, so that the report adds up like with like.
pub type Metal = Text where is_symbol(it), "must be an element's symbol, such as Au or U"

fn is_symbol(text: Str) -> Bool { text.bytes is ['A'..='Z'] | ['A'..='Z', 'a'..='z'] }

// Parts per million by weight, which is the same as grams per tonne.
pub type Ppm = Decimal(4)
pub type Content = Ppm where 0 <= it <= 1_000_000
pub type Limit = Ppm where 0 < it <= 1_000_000

// What the laboratory found of one metal. `below` is less than it can detect.
pub type Value = measured(Content) | below(Limit)

// In JSON, a value is a number such as 2.4000, or text such as "<0.0050". A number may be in
// quotes.
type Written = number(Content) | text(Text)
Written is Json { tag = :untagged }

pub Value is Json {
  fn put_to(self, edit out: json.Out, depth: format.Levels) {
    written: Written = match self {
      :measured(content) => :number(content)
      :below(limit) => :text("<{limit}")
    }

    written.put_to(edit out, depth)
  }

  fn get_from<I: format.Reader of json.In>(edit input: I, depth: format.Levels) -> Value? {
    match try Written.get_from(edit input, depth) {
      :number(content) => :measured(content)
      :text(text) => input.read_or_unfit(
        Value.read(text, number => Ppm.read(number)),
        "must be 0 to 1000000, or < and a limit above zero, to at most 4 places",
      )
    }
  }
}

// Reads a number, or < before one. `to_ppm` reads the number itself.
pub fn Value.read(text: Str, to_ppm: fn(Str) -> Ppm?) -> Value? {
  if text.strip_prefix("<") is some(limit) { return :below(try Limit.of(try to_ppm(limit))) }
  :measured(try Content.of(try to_ppm(text)))
}

pub type Values = Map<Metal, Value>

// src/additions keeps a sample's result to 118 metals.
pub data Assay { ppm: Map<Metal, Value> } where 1 <= ppm.size, "must have a metal"
pub Assay is Json { is_saved = true }
