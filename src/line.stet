// An adviser's messages that haven't reached the client yet, in one conversation. Every message
// joins the back of the line, and can only be delivered from the front.
import server/store
import ./policy { Policy }
import ./words

const max_waiting = 50
const max_revisions = 20

pub data Approval { reviewer: Text, at: Moment }

// An approval is part of the wording, so it can't outlast an edit.
pub data Wording { revision: Int, text: Text, written_at: Moment, approval: Approval? = none }

pub data Draft {
  number: Int,  // its place among the conversation's messages, in the order written
  wording: Wording,
  stands_alone: Bool,  // The writer says that it makes sense without the messages ahead of it.
  broken_rules: List<Int>,
  first_written_at: Moment? = none,  // once it has been edited
  corrects: Int? = none,             // the number of a message that failed in a sample
  replies_to: Int? = none,           // the number of an earlier message, whichever side wrote this
}

fn Draft.waiting_since(self) -> Moment { @first_written_at else @wording.written_at }

pub fn Draft.needs_approval(self) -> Bool { not @broken_rules.is_empty() or @corrects is not none }

pub fn Draft.is_held(self) -> Bool { @needs_approval() and @wording.approval is none }

// A reviewer reads such a reply along with its quote.
fn Draft.is_reviewed_reply_to(self, number: Int) -> Bool {
  @replies_to == number and (@is_held() or @wording.approval is not none)
}

pub fn Draft.depends_on(self, earlier: Int) -> Bool { @number > earlier and not @stands_alone }

pub type Line { pub readonly waiting: List<Draft> = [], pub readonly last_released: Int = 0 }
  // allow(slow-guard): a line has at most `max_waiting` messages
  claim every i in 0..@waiting.size {
    every j in 0..i { @waiting[j].number < @waiting[i].number }
  }
  claim every draft in @waiting { draft.number > @last_released }

pub Line is store.Row

pub fn Line.new() -> Line { Line {} }

pub fn Line.has_correction_of(self, number: Int) -> Bool {
  @waiting.any(draft => draft.corrects == number)
}

pub fn Line.text_of(self, number: Int) -> Text? {
  @waiting.first_where(draft => draft.number == number)?.wording.text
}

pub data LineIndexes { waiting_since: store.Index<Moment> }

pub LineIndexes is store.Indexes<Text, Line> {
  fn add_keys(edit self, _id: Text, line: Line) {
    if line.waiting.first() is some(front) { @waiting_since.add(front.waiting_since()) }
  }
}

pub type Refusal =
  | line_is_full
  | not_waiting
  | wording_changed
  | not_held
  | too_many_edits
  | reply_in_review

pub fn Line.add(
  edit self,
  number: Int,
  text: Str,
  stands_alone: Bool,
  policy: Policy,
  now: Moment,
  corrects: Int? = none,
  replies_to: Int? = none,
) {
  require number > @last_released and @waiting.all(draft => draft.number < number)
  claim fails == (old @waiting.size >= 50)
  claim if succeeds {
    @waiting.size == old @waiting.size + 1
      and @waiting[..@waiting.size - 1] == old @waiting
      and @waiting.last() is some(added)
      and added.number == number
      and added.wording.text == text
      and added.wording.approval is none
      and added.stands_alone == stands_alone
      and added.corrects == corrects
      and added.replies_to == replies_to
      and added.is_held() == (corrects is not none or not policy.allows(words.readings(text)))
  }

  if @waiting.size >= max_waiting { fail Refusal.line_is_full }
  wording = Wording { revision: 1, text, written_at: now }
  @waiting.push(Draft {
    number,
    wording,
    stands_alone,
    broken_rules: policy.broken_by(words.readings(text)),
    corrects,
    replies_to,
  })
}

// Whoever acts on a message says which revision they read, and is refused if there's a newer one.
fn Line.place_of(self, number: Int, revision: Int) -> Size {
  claim succeeds == @has(number, revision)
  claim if succeeds {
    result < @waiting.size
      and @waiting[result].number == number
      and @waiting[result].wording.revision == revision
  }

  at = @waiting.find_where(draft => draft.number == number) else fail Refusal.not_waiting
  if @waiting[at].wording.revision != revision { fail Refusal.wording_changed }
  at
}

spec fn Line.has(self, number: Int, revision: Int) -> Bool {
  any draft in @waiting {
    draft.number == number and draft.wording.revision == revision
  }
}

pub fn Line.approve(edit self, number: Int, revision: Int, approval: Approval) {
  claim succeeds == any draft in old @waiting {
    draft.number == number and draft.wording.revision == revision and draft.is_held()
  }

  // Only the wording that the reviewer read is approved, and nothing else changes.
  claim @waiting.size == old @waiting.size
  claim every i, was in old @waiting {
    @waiting[i]
      == if succeeds and was.number == number and was.wording.revision == revision {
        Draft { ..was, wording: Wording { ..was.wording, approval: some(approval) } }
      } else {
        was
      }
  }

  at = @place_of(number, revision)
  if not @waiting[at].is_held() { fail Refusal.not_held }
  @waiting[at].wording.approval = some(approval)
}

// The message keeps its place, and is screened afresh. Returns it as it was.
pub fn Line.reword(
  edit self,
  number: Int,
  revision: Int,
  text: Str,
  policy: Policy,
  now: Moment,
) -> Draft {
  claim succeeds
    == ((old self).has(number, revision)
      and revision < 20
      and every draft in old @waiting { not draft.is_reviewed_reply_to(number) })
  claim if succeeds { (old @waiting).has(result) and result.number == number }

  // Neither an approval that was given, nor one that's on its way, carries over to the new text.
  claim @waiting.size == old @waiting.size
  claim every i, was in old @waiting {
    if succeeds and was.number == number {
      @waiting[i].number == number
        and @waiting[i].stands_alone == was.stands_alone
        and @waiting[i].corrects == was.corrects
        and @waiting[i].replies_to == was.replies_to
        and @waiting[i].waiting_since() == was.waiting_since()
        and @waiting[i].wording.text == text
        and @waiting[i].wording.approval is none
        and @waiting[i].wording.revision > was.wording.revision
        and @waiting[i].is_held()
          == (was.corrects is not none or not policy.allows(words.readings(text)))
    } else {
      @waiting[i] == was
    }
  }

  at = @place_of(number, revision)
  if revision >= max_revisions { fail Refusal.too_many_edits }
  if @waiting.any(draft => draft.is_reviewed_reply_to(number)) { fail Refusal.reply_in_review }
  earlier = copy @waiting[at]
  @waiting[at].first_written_at = earlier.waiting_since()
  @waiting[at].wording = Wording { revision: revision + 1, text, written_at: now }
  @waiting[at].broken_rules = policy.broken_by(words.readings(text))
  earlier
}

// A message that was taken out of the line, and the follow-ups that came out with it.
pub data Stopped { draft: Draft, dependents: List<Draft> }

pub fn Line.stop(edit self, number: Int, revision: Int) -> Stopped {
  claim succeeds == (old self).has(number, revision)
  claim if fails { @waiting == old @waiting }

  // No follow-up that may depend on it is left to be delivered.
  claim if succeeds {
    every draft in @waiting {
      (old @waiting).has(draft)
        and (draft.number < number or (draft.number > number and draft.stands_alone))
    }
  }

  // Nothing else is taken out, and nothing is lost.
  claim if succeeds {
    every draft in result.dependents {
      (old @waiting).has(draft) and draft.number > number and not draft.stands_alone
    }
  }

  claim if succeeds {
    result.draft.number == number and every draft in old @waiting {
      draft == result.draft or result.dependents.has(draft) or @waiting.has(draft)
    }
  }

  stopped = copy @waiting[@place_of(number, revision)]
  dependents = @waiting.filter(draft => draft.depends_on(number))
  @waiting.retain(draft => draft.number != number and not draft.depends_on(number))
  Stopped { draft: stopped, dependents }
}

// The message with this number, if there is one, is held if it breaks a rule that's now in force.
pub spec fn Line.is_up_to_date(self, number: Int?, policy: Policy) -> Bool {
  every draft in @waiting {
    if draft.number == number and not draft.is_held() {
      words.readings(draft.wording.text) returns _
        and policy.allows(words.readings(draft.wording.text))
    }
  }
}

// Removes and returns the messages that can be delivered now. It needn't screen the texts that have
// `passed`, or the message numbered `just_screened`, which this change added or edited.
pub fn Line.release(
  edit self,
  policy: Policy,
  passed: [Text],
  just_screened: Int? = none,
) -> List<Draft> {
  proved require @is_up_to_date(just_screened, policy)
  proved require every text in passed {
    words.readings(text) returns _ and policy.allows(words.readings(text))
  }

  // They come from the front, and the rest keep their places and their wording.
  claim result.size + @waiting.size == old @waiting.size and result == (old @waiting)[..result.size]
  claim every i, draft in @waiting {
    draft == Draft { ..(old @waiting)[result.size + i], broken_rules: draft.broken_rules }
  }

  // Nothing risky leaves without approval, and nothing that's held leaves at all.
  claim every draft in result {
    not draft.is_held()
      and (draft.wording.approval is not none or policy.allows(words.readings(draft.wording.text)))
  }

  // Whatever is left waits for a reviewer, and with reason.
  claim if @waiting.first() is some(front) {
    front.is_held()
      and ((old @waiting)[result.size].is_held()
        or not policy.allows(words.readings(front.wording.text)))
  }

  // Each was written after every message that has ever left before it.
  claim every i, draft in result {
    old @last_released < draft.number <= @last_released
      and every j in 0..i { result[j].number < draft.number }
  }

  claim @last_released >= old @last_released

  var count = 0, newly_broken = List<Int>()
  while count < @waiting.size and not @waiting[count].is_held() {
    invariant every i in 0..count {
      not @waiting[i].is_held()
        and (@waiting[i].wording.approval is not none
          or policy.allows(words.readings(@waiting[i].wording.text)))
    }

    invariant newly_broken.is_empty()

    // A rule may have been added while it waited.
    wording = @waiting[count].wording
    is_screened = @waiting[count].number == just_screened or passed.has(wording.text)
    if wording.approval is none and not is_screened {
      newly_broken = policy.broken_by(words.readings(wording.text))
    }

    if not newly_broken.is_empty() { break }
    count += 1
  }

  if not newly_broken.is_empty() { @waiting[count].broken_rules = newly_broken }
  released = copy @waiting[..count]
  @waiting = copy @waiting[count..]
  if released.last() is some(last) { @last_released = last.number }
  released
}
