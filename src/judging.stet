// What reviewers decide about a sample once it's drawn. Each decision is final.
import error
import ./findings { Finding, Waiver }
import ./sampling { Outcome, Sample, SignOff, Verdict }
import ./state { State }

// A fail opens a finding.
pub fn judge(
  edit state: State,
  number: Int,
  place: Int,
  outcome: Outcome,
  reviewer: Str,
  now: Moment,
) {
  claim succeeds
    == (old state.sampling.samples.row(number) is some(drawn)
      and drawn.sign_off is none
      and 0 <= place < drawn.population
      and old state.sampling.verdicts.row((number, place)) is none)
  claim if succeeds {
    state.sampling.verdicts.row((number, place))?.outcome == outcome
  }

  // A client sees no change.
  claim identical(state.chats, old state.chats)

  sample = error.found(state.sampling.samples.get(number))
  error.check(0 <= place < sample.population, "The population has no such place.")
  check_open(sample)
  if state.sampling.verdicts.has((number, place)) {
    fail error.conflict("That place already has a verdict.", code: "already_judged")
  }

  verdict = Verdict { outcome, is_pick: sample.picks.has(place), reviewer, at: now }
  state.sampling.verdicts.insert((number, place), verdict)
  if outcome is :passed { return }

  message = state.sampling.message_at(sample, place)
  finding = Finding {
    adviser: sample.adviser,
    sample: number,
    place,
    order: state.findings.size(),
    own_order: state.findings.count_by(it => it.adviser, sample.adviser),
  }

  state.findings.insert((message.conversation, message.number), finding)
}

pub fn waive(edit state: State, id: Str, number: Int, waiver: Waiver) {
  claim succeeds
    == ((old state).has_message(id, number)
      and old state.findings.row((id, number)) is some(finding)
      and finding.settlement is none
      and every draft in (old state).line(id).waiting { draft.corrects != number })
  claim if succeeds {
    state.findings.row((id, number))?.settlement == :waived(waiver)
  }

  claim identical(state.chats, old state.chats)

  if not state.has_message(id, number) { fail error.not_found() }
  if state.finding_status(id, number) != :open {
    fail error.conflict("That message has no open finding.", code: "nothing_to_waive")
  }

  state.settle_finding(id, number, :waived(waiver))
}

// If the message at this place failed, its finding is settled.
spec fn needs_nothing(state: State, number: Int, sample: Sample, place: Int) -> Bool {
  if state.sampling.verdicts.row((number, place))?.outcome is some(:failed(_)) {
    Int.min_value() <= sample.first + place <= Int.max_value()
      and state.sampling.unreviewed.row((sample.adviser, sample.first + place)) is some(message)
      and state.findings.row((message.conversation, message.number))?.settlement is not none
  }
}

spec fn is_at_end(state: State, number: Int, sample: Sample) -> Bool {
  (every place in sample.picks { state.sampling.verdicts.row((number, place)) is not none })
    and every place: Int { needs_nothing(state, number, sample, place) }
}

pub fn close(edit state: State, number: Int, sign_off: SignOff) {
  claim succeeds
    == (old state.sampling.samples.row(number) is some(drawn)
      and drawn.sign_off is none
      and is_at_end(old state, number, drawn))
  claim if succeeds { state.sampling.samples.row(number)?.sign_off == sign_off }
  claim identical(state.chats, old state.chats)

  sample = error.found(state.sampling.samples.get(number))
  check_open(sample)
  if not is_finished(state, number, sample) {
    fail error.conflict("A pick is unjudged, or a finding unsettled.", code: "sample_unfinished")
  }

  state.sampling.samples.put(number, Sample { ..sample, sign_off: some(sign_off) })
}

fn check_open(sample: Sample) {
  if sample.sign_off is not none {
    fail error.conflict("That sample is closed.", code: "sample_closed")
  }
}

// This reads the verdicts themselves, since nothing proves the counts that a sample shows.
fn is_finished(state: State, number: Int, sample: Sample) -> Bool {
  claim result == is_at_end(state, number, sample)

  judged = state.sampling.verdicts.all().under(number).keys()
  for done, key in judged {
    invariant every earlier in judged[..done] { needs_nothing(state, number, sample, earlier.1) }

    if state.sampling.verdicts.get(key)?.outcome == :passed { continue }
    message = state.sampling.message_at(sample, key.1)
    finding = state.findings.get((message.conversation, message.number))
    if finding?.settlement is none { return false }
  }

  prove every place: Int {
    if state.sampling.verdicts.row((number, place)) is not none { judged.has((number, place)) }
  }

  sample.picks.all(place => state.sampling.verdicts.has((number, place)))
}
