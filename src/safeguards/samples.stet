// The rules on which messages can be sampled, and on how samples are drawn.
part of safeguards

pub fn check_samples(before: State, after: State, is_reviewer: Bool, edit tx: Tx) {
  State { records, sampling, .. } = after

  // PROVED, and checked as well

  share_is_met = sampling.samples.all_changes(before.sampling.samples, (_, was, now) => {
    is_reviewer
      and now is some(sample)
      and (was is not none
        or i128(sample.picks.size) * 100 >= sample.population * before.sampling.percent)
  })

  kept_share = tx.keeps_rule("a reviewer draws each sample, and it meets the share", share_is_met)
  proved require kept_share

  // Each sample begins where its adviser's last one ended, and nothing else moves that mark.
  none_skipped = sampling.samples.all_changes(before.sampling.samples, (_, was, now) => {
    now is some(sample) and (was is not none or is_next_sample(before.sampling, sample))
  })
    and sampling.samples.totals_match(
      before.sampling.samples,
      key: sample => sample.adviser,
      amount: sample => sample.population,
      totals: sampling.covered,
      totals_before: before.sampling.covered,
      total: count => count,
    )

  kept_none_skipped =
    tx.keeps_rule("samples skip no message, and each can be drawn again", none_skipped)
  proved require kept_none_skipped

  may_set_share = is_reviewer or sampling.percent == before.sampling.percent
  kept_setter = tx.keeps_rule("only reviewers set the share", may_set_share)
  proved require kept_setter

  // CHECKED, but not proved

  none_escape = records.all_changes(before.records, ((conversation, number), _, now) => {
    now is some(record)
      and can_be_sampled(before, after, MessageId { conversation, number }, record)
  })

  tx.guard_rule("every unreviewed message can be sampled", none_escape)

  none_padded = sampling.unreviewed.all_changes(before.sampling.unreviewed, (key, _, now) => {
    now is some(message) and belongs_in_population(before, after, key, message)
  })

  tx.guard_rule("nothing else can be sampled, and no message twice", none_padded)
}

// The sample is of the adviser's oldest messages that no other covers, and its seed gives its
// picks.
fn is_next_sample(before: Sampling, sample: Sample) -> Bool {
  sample.first == (before.covered.get(sample.adviser) else 0)
    and sample.population == min(before.count_undrawn(sample.adviser), draw.max_population)
    and sample.percent == before.percent
    and sample.picks == draw.picks(sample.seed, sample.population, sample.percent)
}

// If the message reached the client without a review, this change made it eligible for a sample.
fn can_be_sampled(before: State, after: State, message: MessageId, record: Record) -> Bool {
  if record.from is :client or record.fate is not :delivered(_) { return true }
  if record.draft.wording.approval is not none { return true }
  first_new = (record.writer, before.sampling.unreviewed.count_under(record.writer))
  after.sampling.unreviewed.all().under(record.writer).from(first_new).values().has(message)
}

// This change delivered the message with no review, and gave it one place, which is at the end of
// its writer's population.
fn belongs_in_population(
  before: State,
  after: State,
  key: (Text, Int),
  message: MessageId,
) -> Bool {
  (adviser, place) = key
  record = after.records.get((message.conversation, message.number)) else return false
  first_new = before.sampling.unreviewed.count_under(adviser)
  added = after.sampling.unreviewed.all().under(adviser).from((adviser, first_new)).values()
  not before.records.has((message.conversation, message.number))
    and record.writer == adviser
    and record.from is :adviser
    and record.fate is :delivered(_)
    and record.draft.wording.approval is none
    and first_new <= place < first_new + added.size
    and added.count(each => each == message) == 1
}
