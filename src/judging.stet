// What reviewers decide about a sample once it's drawn. Each decision is final.
import error
import ./sampling { Outcome, Verdict }
import ./state { State }

pub fn judge(
  edit state: State,
  number: Int,
  place: Int,
  outcome: Outcome,
  reviewer: Str,
  now: Moment,
) {
  sample = error.found(state.sampling.samples.get(number))
  error.check(0 <= place < sample.population, "The population has no such place.")
  if state.sampling.verdicts.has((number, place)) {
    fail error.conflict("That place already has a verdict.", code: "already_judged")
  }

  verdict = Verdict { outcome, is_pick: sample.picks.has(place), reviewer, at: now }
  state.sampling.verdicts.insert((number, place), verdict)
}
