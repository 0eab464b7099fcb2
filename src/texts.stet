// The names and reasons that people type. A rock's descriptive fields are in src/drill_log.
import unicode

// The name of a hole or a batch, or the number of a sample.
pub type Label = Text
  where 1 <= it.char_count() <= 100 and it == unicode.trim(it),
    "must have 1 to 100 characters, and no space at either end"

// Why something is done. A change may leave it blank, but a withdrawal may not.
pub type Reason = Text where it.size <= 2_000
pub type WithdrawalReason = Reason where not unicode.trim(it).is_empty(), "can't be blank"
