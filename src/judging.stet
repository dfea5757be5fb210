// What reviewers decide about a sample once it's drawn. Each decision is final.
import error
import ./findings { Finding, Waiver }
import ./sampling { Outcome, Verdict }
import ./state { State }

// A fail opens a finding.
pub fn judge(
  edit state: State,
  number: Int,
  place: Int,
  outcome: Outcome,
  reviewer: Str,
  now: Moment,
) {
  sample = error.found(state.sampling.samples.get(number))
  error.check(0 <= place < sample.population, "The population has no such place.")
  if state.sampling.verdicts.has((number, place)) {
    fail error.conflict("That place already has a verdict.", code: "already_judged")
  }

  verdict = Verdict { outcome, is_pick: sample.picks.has(place), reviewer, at: now }
  state.sampling.verdicts.insert((number, place), verdict)
  if outcome is :passed { return }

  message = state.sampling.message_at(sample, place)
  finding = Finding {
    adviser: sample.adviser,
    sample: number,
    place,
    order: state.findings.size(),
    own_order: state.findings.count_by(it => it.adviser, sample.adviser),
  }

  state.findings.insert((message.conversation, message.number), finding)
}

pub fn waive(edit state: State, id: Str, number: Int, waiver: Waiver) {
  if not state.has_message(id, number) { fail error.not_found() }
  if state.finding_status(id, number) != :open {
    fail error.conflict("That message has no open finding.", code: "nothing_to_waive")
  }

  state.settle_finding(id, number, :waived(waiver))
}
