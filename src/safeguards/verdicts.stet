// The rules on judging a sample: its verdicts, the findings and corrections that follow, and its
// sign-off.
part of safeguards

pub fn check_verdicts(before: State, after: State, is_reviewer: Bool, edit tx: Tx) {
  State { lines, records, sampling, findings, .. } = after

  // PROVED, and checked as well

  rightly_judged = sampling.verdicts.all_changes(before.sampling.verdicts, (key, was, now) => {
    is_reviewer
      and was is none
      and now is some(verdict)
      and is_rightly_judged(before.sampling, tx.user_id, key, verdict)
  })

  kept_verdicts = tx.keeps_rule("a verdict is a reviewer's, and is final", rightly_judged)
  proved require kept_verdicts

  findings_match = sampling.verdicts.all_changes(before.sampling.verdicts, (key, _, now) => {
    now?.outcome == :passed or finding_at(after, key) is not none
  })
    and findings.all_changes(before.findings, (key, was, now) => {
      was is not none or (now is some(finding) and is_rightly_opened(after, key, finding))
    })

  kept_findings = tx.keeps_rule("each fail opens a finding, and nothing else does", findings_match)
  proved require kept_findings

  rightly_settled = findings.all_changes(before.findings, (key, was, now) => {
    now is some(finding) and is_rightly_settled(after, key, was, finding, tx.user_id, is_reviewer)
  })

  kept_settlements = tx.keeps_rule(
    "a finding is settled once, by a waiver or an approved correction",
    rightly_settled,
  )
  proved require kept_settlements

  rightly_closed = sampling.samples.all_changes(before.sampling.samples, (number, _, now) => {
    sign_off = now?.sign_off else return true
    is_reviewer and sign_off.reviewer == tx.user_id and is_reviewed(after, number)
  })

  kept_sign_offs =
    tx.keeps_rule("a reviewer closes a sample, once it's judged and settled", rightly_closed)
  proved require kept_sign_offs

  // CHECKED, but not proved

  // Otherwise its delivery would be refused, and its line would be stuck.
  corrections_are_due = lines.all_changes(before.lines, (id, _, _) => {
    are_corrections_due(after, id)
  }) and findings.all_changes(before.findings, ((id, _), _, _) => are_corrections_due(after, id))

  tx.guard_rule("each waiting correction has an unsettled finding to itself", corrections_are_due)

  links_are_true = records.all_changes(before.records, ((id, _), _, now) => {
    now is some(record) and is_rightly_linked(after, id, record)
  })

  tx.guard_rule("a delivery shows as a correction just if it settled a finding", links_are_true)
}

// The sample was open, and nothing that was drawn has changed.
pub fn is_only_signed_off(was: Sample?, sample: Sample) -> Bool {
  was == Sample { ..sample, sign_off: none }
}

// The verdict is in the caller's own name, and for a place in a sample that was open.
fn is_rightly_judged(before: Sampling, caller: Str, key: (Int, Int), verdict: Verdict) -> Bool {
  (number, place) = key
  sample = before.samples.get(number) else return false
  verdict.reviewer == caller
    and sample.sign_off is none
    and 0 <= place < sample.population
    and verdict.is_pick == sample.picks.has(place)
}

// The conversation and number of the message at a place in a sample.
fn message_at(sampling: Sampling, key: (Int, Int)) -> (Text, Int)? {
  sample = try sampling.samples.get(key.0)
  message = try sampling.unreviewed.get((sample.adviser, sample.first + key.1))
  (message.conversation, message.number)
}

fn finding_at(state: State, key: (Int, Int)) -> Finding? {
  state.findings.get(try message_at(state.sampling, key))
}

// The finding is for the message that a verdict failed, and goes to that sample's adviser.
fn is_rightly_opened(after: State, key: (Text, Int), finding: Finding) -> Bool {
  judged = (finding.sample, finding.place)
  after.sampling.verdicts.get(judged)?.outcome is some(:failed(_))
    and message_at(after.sampling, judged) == key
    and after.sampling.samples.get(finding.sample)?.adviser == finding.adviser
}

// A finding begins unsettled, and its only change is to be settled.
fn is_rightly_settled(
  after: State,
  key: (Text, Int),
  was: Finding?,
  finding: Finding,
  caller: Str,
  is_reviewer: Bool,
) -> Bool {
  earlier = was else return finding.settlement is none
  earlier == Finding { ..finding, settlement: none } and match finding.settlement {
    some(:corrected(by)) => is_corrected(after, key.0, key.1, by)
    some(:waived(waiver)) => is_reviewer and waiver.reviewer == caller
    none => true
  }
}

// The client has message `by` in wording that was approved, marked as correcting the original.
fn is_corrected(state: State, id: Str, original: Int, by: Int) -> Bool {
  correction = state.records.get((id, by)) else return false
  :delivered(position) = correction.fate else return false
  delivery = state.chats.deliveries.get((id, position)) else return false
  marked = delivery.corrects else return false
  correction.draft.corrects == original
    and correction.draft.wording.approval is not none
    and correction.draft.wording.text == delivery.text
    and state.records.get((id, original))?.fate == :delivered(marked)
}

// Each pick has a verdict, and each message that failed has a finding that's settled.
fn is_reviewed(state: State, number: Int) -> Bool {
  sample = state.sampling.samples.get(number) else return false
  verdicts = state.sampling.verdicts
  sample.picks.all(place => verdicts.has((number, place)))
    and verdicts.all().under(number).keys().all(key => {
      verdicts.get(key)?.outcome == :passed or finding_at(state, key)?.settlement is not none
    })
}

fn are_corrections_due(state: State, id: Str) -> Bool {
  originals = state.line(id).waiting.filter_map(draft => draft.corrects)
  originals.all(original => {
    originals.count(each => each == original) == 1
      and state.findings.get((id, original)) is some(finding)
      and finding.settlement is none
  })
}

// A delivered correction has settled its finding, and no other delivery is marked as one.
fn is_rightly_linked(after: State, id: Str, record: Record) -> Bool {
  :delivered(position) = record.fate else return true
  original =
    record.draft.corrects else return after.chats.deliveries.get((id, position))?.corrects is none
  after.findings.get((id, original))?.settlement == :corrected(record.draft.number)
}

// Each finding that changed was unsettled, and has now been corrected.
pub spec fn only_corrects(before: State, after: State) -> Bool {
  every key: (Text, Int) {
    if after.findings.row(key) != before.findings.row(key) {
      after.findings.row(key) is some(finding)
        and before.findings.row(key) == Finding { ..finding, settlement: none }
        and finding.settlement is some(:corrected(by))
        and is_corrected(after, key.0, key.1, by)
    }
  }
}
