// The rules that every change to the stored data has to follow, which `State.rules` applies. Each
// part has one subject's rules, and then the functions that they use. Its rules are under headings:
// - PROVED, and checked as well: `stet prove` shows that no route can break it. It's also tested
//   after every change, and if it's broken, nothing is saved.
// - PROVED, and never run: testing it would mean screening the same text again.
// - CHECKED, but not proved: it's only tested after every change.
//
// A `spec fn` is only for proofs, and never runs.
part safeguards/people, safeguards/deliveries, safeguards/quotes, safeguards/lines
part safeguards/samples, safeguards/verdicts

import server/members { Members }
import server/saved_state { Tx }
import ./chats { Chats, Delivery, Quote }
import ./draw
import ./excerpts { Excerpt }
import ./findings { Finding }
import ./line { Draft }
import ./policy { Listed, Policy }
import ./records { Fate, Record }
import ./sampling { MessageId, Sample, Sampling, Verdict }
import ./state { State, admin_role }
import ./words

// What `State.rules` needs to know about the messages in a change. Each of the five actions in
// posting.stet claims it, so that the rules are proved one action at a time.
pub spec fn is_sound(before: State, after: State, caller: Str, is_reviewer: Bool) -> Bool {
  reviewer: Str? = if is_reviewer { caller } else { none }
  delivers_nothing_risky(before, after, caller, is_reviewer)
    and previews_nothing_risky(before, after)
    and quotes_nothing_risky(before, after)
    and quotes_as_written(before, after)
    and keeps_daily_limit(before, after)
    and only_corrects(before, after)
    and (every id: Text {
      if after.lines.row(id) != before.lines.row(id) {
        is_by_writer = before.chats.conversations.row(id)?.adviser == caller
        (every draft in after.line(id).waiting {
          is_writers_own(before.line(id).waiting, draft, is_by_writer)
            and is_approval_sound(before.line(id).waiting, draft, reviewer)
            and keeps_reviewed_quote(before.line(id).waiting, draft)
        })
          and every draft in before.line(id).waiting {
            is_on_record(after, id, after.line(id).waiting, draft.number)
          }
      }
    })
    and every key: (Text, Int) {
      if after.records.row(key) is some(record) and before.records.row(key) != record {
        is_rightly_credited(before, caller, key.0, record)
          and is_approval_sound(before.line(key.0).waiting, record.draft, reviewer)
          and (record.from is :client
            or keeps_reviewed_quote(before.line(key.0).waiting, record.draft))
      }
    }
}

// Every delivery, record, place in a population and replaced wording is still there, as it was.
pub spec fn keeps_messages(before: State, after: State) -> Bool {
  (every key: (Text, Int) {
    (if before.chats.deliveries.row(key) is some(was) { after.chats.deliveries.row(key) == was })
      and (if before.records.row(key) is some(was) { after.records.row(key) == was })
      and if before.sampling.unreviewed.row(key) is some(was) {
        after.sampling.unreviewed.row(key) == was
      }
  })
    and every key: (Text, Int, Int) {
      if before.replaced.row(key) is some(was) { after.replaced.row(key) == was }
    }
}
