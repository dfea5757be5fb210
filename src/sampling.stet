// The messages that reached clients without a review, and the samples that are drawn from them.
import server/store
import ./draw { max_population, Percent, Population }

pub data MessageId { conversation: Text, number: Int }

pub data SignOff { reviewer: Text, at: Moment }

// A sample's population is the run of its adviser's unreviewed messages that begins at `first`.
// `picks` are places in that run.
pub data Sample {
  adviser: Text,
  first: Int,
  population: Population,
  percent: Percent,
  seed: Text,
  picks: List<Int>,
  drawn_by: Text,
  drawn_at: Moment,
  sign_off: SignOff? = none,
}

pub data SampleIndexes { is_open: store.Index<Bool> }

pub SampleIndexes is store.Indexes<Int, Sample> {
  fn add_keys(edit self, _number: Int, sample: Sample) { @is_open.add(sample.sign_off is none) }
}

pub type Outcome = passed | failed(reason: Text)

// `is_pick` repeats what the sample says, so that an index can count the picks that are judged.
pub data Verdict { outcome: Outcome, is_pick: Bool, reviewer: Text, at: Moment }

// Both are by sample.
pub data VerdictIndexes { of_pick: store.Index<Int>, failed: store.Index<Int> }

pub VerdictIndexes is store.Indexes<(Int, Int), Verdict> {
  fn add_keys(edit self, key: (Int, Int), verdict: Verdict) {
    if verdict.is_pick { @of_pick.add(key.0) }
    if verdict.outcome is :failed(_) { @failed.add(key.0) }
  }
}

pub type Sampling {
  pub percent: Percent = 10,

  // By adviser, and then counted from 0 in the order delivered.
  pub unreviewed: store.Table<(Text, Int), MessageId> = store.Table(),

  // How many of each adviser's unreviewed messages the samples so far were drawn from. That's a
  // count and not a date, so no change of the clock can leave a message out.
  pub covered: store.Table<Text, Int> = store.Table(),
  pub samples: store.Table<Int, Sample, store.InMemory, SampleIndexes> = store.Table(),  // from 1

  // By sample and place.
  pub verdicts: store.Table<(Int, Int), Verdict, store.InMemory, VerdictIndexes> = store.Table(),
}

pub Sampling is store.Tables

pub fn Sampling.add_unreviewed(edit self, adviser: Str, take message: MessageId) {
  @unreviewed.insert((adviser, @unreviewed.count_under(adviser)), message)
}

pub fn Sampling.count_undrawn(self, adviser: Str) -> Int {
  @unreviewed.count_under(adviser) - (@covered.get(adviser) else 0)
}

// Draws from the adviser's oldest messages that no sample covers yet, and returns the sample's
// number. Returns none if there are no such messages.
pub fn Sampling.draw(edit self, adviser: Str, seed: Str, reviewer: Str, now: Moment) -> Int? {
  // The sample begins where the last one ended, so no message is passed over or counted twice,
  // and its own fields are enough to draw it again.
  claim (result is none) == ((old self).count_undrawn(adviser) == 0)
  claim if result is some(number) {
    @samples.row(number) is some(sample)
      and sample.adviser == adviser
      and sample.first == (old @covered.row(adviser) else 0)
      and sample.population == min((old self).count_undrawn(adviser), 10_000)
      and sample.seed == seed
      and sample.percent == old @percent
      and sample.picks == draw.picks(sample.seed, sample.population, sample.percent)
      and @covered.row(adviser) == sample.first + sample.population
  }

  population = min(@count_undrawn(adviser), max_population)
  if population == 0 { return none }
  first = @covered.get(adviser) else 0
  picks = draw.picks(seed, population, @percent)
  number = @samples.size() + 1
  @samples.insert(number, Sample {
    adviser,
    first,
    population,
    percent: @percent,
    seed,
    picks,
    drawn_by: reviewer,
    drawn_at: now,
  })

  @covered.put(adviser, first + population)
  number
}

pub fn Sampling.message_at(self, sample: Sample, place: Int) -> MessageId {
  @unreviewed.get((sample.adviser, sample.first + place))
    else panic("the place is outside the sample's population")
}

pub fn Sampling.count_unjudged(self, number: Int, sample: Sample) -> Int {
  sample.picks.size - @verdicts.count_by(it => it.of_pick, number)
}

pub fn Sampling.count_failed(self, number: Int) -> Int {
  @verdicts.count_by(it => it.failed, number)
}

// Returns the sample and place of the first `limit` picks that lack a verdict, from `start` on.
pub fn Sampling.unjudged_picks(self, start: (Int, Int), limit: Int) -> List<(Int, Int)> {
  var found = List<(Int, Int)>()
  for row in @samples.all_with_key(it => it.is_open, true).from(start.0) {
    (number, sample) = (row.key(), row.value())
    if @count_unjudged(number, sample) == 0 { continue }
    for place in sample.picks {
      if found.size == limit { return found }
      if (number, place) >= start and not @verdicts.has((number, place)) {
        found.push((number, place))
      }
    }
  }

  found
}
