// What reviewers decide about a sample once it's drawn. Each decision is final.
import error
import ./findings { Finding, Waiver }
import ./sampling { Outcome, Sample, SignOff, Verdict }
import ./state { State }

// A fail opens a finding.
pub fn judge(
  edit state: State,
  number: Int,
  place: Int,
  outcome: Outcome,
  reviewer: Str,
  now: Moment,
) {
  sample = error.found(state.sampling.samples.get(number))
  error.check(0 <= place < sample.population, "The population has no such place.")
  check_open(sample)
  if state.sampling.verdicts.has((number, place)) {
    fail error.conflict("That place already has a verdict.", code: "already_judged")
  }

  verdict = Verdict { outcome, is_pick: sample.picks.has(place), reviewer, at: now }
  state.sampling.verdicts.insert((number, place), verdict)
  if outcome is :passed { return }

  message = state.sampling.message_at(sample, place)
  finding = Finding {
    adviser: sample.adviser,
    sample: number,
    place,
    order: state.findings.size(),
    own_order: state.findings.count_by(it => it.adviser, sample.adviser),
  }

  state.findings.insert((message.conversation, message.number), finding)
}

pub fn waive(edit state: State, id: Str, number: Int, waiver: Waiver) {
  if not state.has_message(id, number) { fail error.not_found() }
  if state.finding_status(id, number) != :open {
    fail error.conflict("That message has no open finding.", code: "nothing_to_waive")
  }

  state.settle_finding(id, number, :waived(waiver))
}

pub fn close(edit state: State, number: Int, sign_off: SignOff) {
  sample = error.found(state.sampling.samples.get(number))
  check_open(sample)
  if not is_finished(state, number, sample) {
    fail error.conflict("A pick is unjudged, or a finding unsettled.", code: "sample_unfinished")
  }

  state.sampling.samples.put(number, Sample { ..sample, sign_off: some(sign_off) })
}

fn check_open(sample: Sample) {
  if sample.sign_off is not none {
    fail error.conflict("That sample is closed.", code: "sample_closed")
  }
}

// This reads each place and not the sample's counts, so that a sign-off rests on no index.
fn is_finished(state: State, number: Int, sample: Sample) -> Bool {
  for place in 0..sample.population {
    if state.sampling.verdicts.get((number, place))?.outcome is some(:failed(_)) {
      message = state.sampling.message_at(sample, place)
      if state.findings.get((message.conversation, message.number))?.settlement is none {
        return false
      }
    }
  }

  sample.picks.all(place => state.sampling.verdicts.has((number, place)))
}
