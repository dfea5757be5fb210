import ./phrases { forbidding }

const now = Moment.epoch()

// The messages are numbered from 1. "risky" is forbidden, and one that ends in "!" stands alone.
fn line_of(texts: [Str]) -> Line {
  var line = Line.new()
  for i, text in texts {
    line.add(i + 1, text, text.ends_with("!"), forbidding(["risky"]), now)
  }

  line
}

fn Line.released(edit self) -> List<Int> {
  @release(forbidding(["risky"]), []).map(draft => draft.number)
}

fn by_rita() -> Approval { Approval { reviewer: "rita", at: now } }

test "messages wait behind a held one, even once they're approved" {
  var line = line_of(["hello", "risky", "fine", "risky too", "bye!"])
  expect line.released() == [1]
  line.approve(4, 1, by_rita())
  expect line.released().is_empty()
  line.approve(2, 1, by_rita())
  expect line.released() == [2, 3, 4, 5] and line.waiting.is_empty()
}

test "only a held message can be approved, in the revision that it's at" {
  var line = line_of(["risky", "fine"])
  expect line.approve(1, 2, by_rita()) fails :wording_changed
  expect line.approve(2, 1, by_rita()) fails :not_held
  expect line.approve(3, 1, by_rita()) fails :not_waiting
}

test "a held message stays held when its rule is retired" {
  var line = line_of(["risky"])
  expect line.release(forbidding([]), []).is_empty()
}

test "a line has room for 50" {
  var line = line_of(List.filled(50, "risky"[..]))
  expect line.add(51, "more", false, Policy {}, now) fails :line_is_full
}

test "stopping a message takes out the later ones that don't stand alone" {
  var line = line_of(["risky", "fine", "risky", "so", "aside!", "risky aside!", "and so"])
  expect line.stop(3, 2) fails :wording_changed
  expect line.stop(3, 1).dependents.map(draft => draft.number) == [4, 7]
  expect line.waiting.map(draft => draft.number) == [1, 2, 5, 6]
}

test "a message can be edited until its twentieth revision" {
  var line = line_of(["risky"])
  for revision in 1..20 {
    _ = line.reword(1, revision, "risky", forbidding(["risky"]), now)
  }

  expect line.reword(1, 20, "fine", Policy {}, now) fails :too_many_edits
}

test "a reply in review is the last reason to refuse an edit, which changes nothing" {
  var line = line_of(["risky", "risky"])
  for revision in 1..20 {
    _ = line.reword(1, revision, "risky", forbidding(["risky"]), now)
  }

  for number in [1, 2] {
    line.add(number + 2, "risky", false, forbidding(["risky"]), now, replies_to: number)
  }

  before = copy line.waiting
  expect line.reword(1, 20, "fine", Policy {}, now) fails :too_many_edits
  expect line.reword(2, 1, "fine", Policy {}, now) fails :reply_in_review
  expect line.waiting == before
}
