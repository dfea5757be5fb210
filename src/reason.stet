// What a reviewer writes to explain a decision.
import ./blank

pub type Reason = Text
  where not blank.looks_empty(it) and it.char_count() <= 1_000, "needs 1 to 1,000 characters"
