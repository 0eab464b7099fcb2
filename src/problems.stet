// Why a laboratory's file is refused.
import ./additions { Refusal }

// The file's first line is 1, and only a value's problem has a column.
pub data Problem { line: Int, code: Code, column: Text? = none }

// `refused` is for a value that's well written, but that its sample can't take.
pub type Code =
  | bad_csv
  | bad_header
  | ambiguous_sample
  | repeated_sample
  | bad_value
  | refused(Refusal)

pub fn Code.name(self) -> Text {
  if self is :refused(refusal) { refusal.name } else { "{self}" }
}
