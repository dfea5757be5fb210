// What a reviewer writes to explain a decision.
pub type Reason = Text
  where not it.is_blank() and it.char_count() <= 1_000, "needs 1 to 1,000 characters"
