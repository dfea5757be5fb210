test "a large backlog takes several samples, which leave nothing out" {
  now = Moment.epoch()
  var sampling = Sampling {}
  for number in 0..10_001 {
    sampling.add_unreviewed("ann", MessageId { conversation: "c", number })
  }

  expect sampling.draw("ann", "a", "rita", now) == 1 and sampling.draw("ann", "b", "rita", now) == 2
  expect sampling.draw("ann", "c", "rita", now) is none

  samples = sampling.samples.all().values()
  expect samples.map(sample => (sample.population, sample.picks.size)) == [(10_000, 1_000), (1, 1)]
  expect sampling.message_at(samples[1], 0).number == 10_000
}
