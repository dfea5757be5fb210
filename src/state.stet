// The stored data, and the rules that every change has to follow.
import server/saved_state { Tx }
import server/store
import ./chats { Chats }
import ./findings { Finding, FindingStatus, Findings, Settlement }
import ./line { Draft, Line, LineIndexes }
import ./policy { Listed, Policy }
import ./records { Records }
import ./safeguards
import ./sampling { MessageId, Sampling }

// The library's role for the admin, who manages accounts and has no row in `people`.
pub const admin_role = 1

pub type Role = client | adviser | reviewer
pub data Person { name: Text, role: Role }

pub data PersonIndexes { role: store.Index<Text> }

pub PersonIndexes is store.Indexes<Text, Person> {
  fn add_keys(edit self, _id: Text, person: Person) { @role.add(person.role.name) }
}

pub type State {
  // by account id
  pub people: store.Table<Text, Person, store.InMemory, PersonIndexes> = store.Table(),
  pub policy: Policy = Policy {},
  pub chats: Chats = Chats {},

  // Each message is either in its conversation's line, or in `records`.
  pub lines: store.Table<Text, Line, store.InMemory, LineIndexes> = store.Table(),
  pub records: Records = store.Table(),

  // Messages as they were before an edit, by conversation, number and revision.
  pub replaced: store.Table<(Text, Int, Int), Draft> = store.Table(),
  pub sampling: Sampling = Sampling {},
  pub findings: Findings = store.Table(),
}

pub State is store.Tables

pub fn State.has_role(self, id: Str, role: Role) -> Bool { @people.get(id)?.role == role }

// For an id that was stored in another table.
pub fn State.name_of(self, id: Str) -> Text {
  @people.get(id)?.name else panic("nobody is removed from `people`")
}

pub fn State.line(self, id: Str) -> Line { @lines.get(id) else Line.new() }

// Numbers count both sides' messages from 1, in the order written.
pub fn State.last_number(self, id: Str) -> Int { @records.count_under(id) + @line(id).waiting.size }

pub fn State.has_message(self, id: Str, number: Int) -> Bool { 1 <= number <= @last_number(id) }

// Returns none if the message has no finding.
pub fn State.finding_status(self, id: Str, number: Int) -> FindingStatus? {
  finding = try @findings.get((id, number))
  finding.status(@lines.read(id, line => line.has_correction_of(number)) == true)
}

pub fn State.settle_finding(edit self, id: Str, number: Int, settlement: Settlement) {
  finding = @findings.get((id, number)) else panic("findings are never deleted")
  if finding.settlement is not none { panic("a finding is only settled once") }
  @findings.put((id, number), Finding { ..finding, settlement: some(settlement) })
}

pub const database = saved_state.Database<State>.new()

pub State is saved_state.Stored {
  keeps_members = true

  // This runs after every change, whichever route made it. If a rule is broken, nothing is saved.
  // Those with a `proved require` are also proved for every route.
  fn rules(before: State, after: State, edit tx: Tx) {
    // A new table won't compile until it's listed here.
    State { people, policy, chats, lines, records, replaced, sampling, findings } = after

    // Roles are for good, so nobody can come to review a message that they wrote.
    roles_are_fixed =
      people.all_changes(before.people, (_, was, _) => { was is none and tx.role >= admin_role })
    tx.guard_rule("only the admin gives a role, and it never changes", roles_are_fixed)

    is_reviewer = before.has_role(tx.user_id, :reviewer)
    rules_are_kept = policy.rules.all_changes(before.policy.rules, (_, was, now) => {
      is_reviewer
        and now is some(listed)
        and safeguards.is_added_or_retired(was, listed, tx.user_id)
    })

    tx.guard_rule("only reviewers add or retire a rule, and nobody rewrites one", rules_are_kept)

    parties_are_fixed = chats.conversations.all_changes(
      before.chats.conversations,
      (_, was, now) => {
        now is some(row) and match was {
          some(earlier) => earlier.adviser == row.adviser and earlier.client == row.client
          none => before.has_role(row.adviser, :adviser) and before.has_role(row.client, :client)
        }
      },
    )
    tx.guard_rule(
      "a conversation is between one adviser and one client, for good",
      parties_are_fixed,
    )

    // Messages that were already waiting may still be edited and delivered.
    none_to_disabled = chats.conversations.all_changes(before.chats.conversations, (id, was, _) => {
      was is not none or not safeguards.has_disabled_client(after, tx.members, id)
    })
      and lines.all_changes(before.lines, (id, _, _) => {
        not safeguards.has_disabled_client(after, tx.members, id)
          or after.line(id).waiting.all(draft => before.has_message(id, draft.number))
      })
      and records.all_changes(before.records, ((id, number), _, _) => {
        not safeguards.has_disabled_client(after, tx.members, id) or before.has_message(id, number)
      })

    tx.guard_rule("a disabled client gets no new conversation or message", none_to_disabled)

    // Its time of activity orders the client's list, so anything else would show what was held.
    only_deliveries_show = chats.conversations.all_changes(
      before.chats.conversations,
      (id, was, _) => {
        was is none or chats.last_position(id) > before.chats.last_position(id)
      },
    )

    tx.guard_rule("a conversation only changes when a message is delivered", only_deliveries_show)

    own_marks = chats.read_marks.all_changes(before.chats.read_marks, ((id, side), _, _) => {
      chats.conversations.get(id) is some(row)
        and tx.user_id == if side == "client" { row.client } else { row.adviser }
    })

    tx.guard_rule("each side marks only its own reading", own_marks)

    history_is_fixed = chats.deliveries.all_old_rows(before.chats.deliveries, _ => false)
      and records.all_old_rows(before.records, _ => false)
      and replaced.all_old_rows(before.replaced, _ => false)
      and sampling.unreviewed.all_old_rows(before.sampling.unreviewed, _ => false)
      and sampling.samples.all_changes(before.sampling.samples, (_, was, now) => {
        was is none or (now is some(sample) and safeguards.is_only_signed_off(was, sample))
      })

    kept_history = tx.keeps_rule("past messages and samples never change", history_is_fixed)
    proved require kept_history

    only_cleared = chats.deliveries.all_changes(before.chats.deliveries, (key, _, now) => {
      now is some(delivery) and safeguards.is_cleared(after, key, delivery)
    })

    tx.guard_rule("only wording that was cleared is delivered", only_cleared)

    // That rule believes what a message says of itself. These go by its text and the caller.
    if not tx.skips_proof {
      proved require safeguards.delivers_nothing_risky(before, after, tx.user_id, is_reviewer)
      proved require safeguards.previews_nothing_risky(before, after)
      proved require safeguards.quotes_nothing_risky(before, after)
    }

    within_daily_limit = chats.deliveries.all_changes(
      before.chats.deliveries,
      ((id, _), _, now) => {
        now is some(delivery) and safeguards.is_within_daily_limit(after, id, delivery)
      },
    )

    tx.guard_rule("a client sends at most 200 a day in a conversation", within_daily_limit)
    if not tx.skips_proof {
      proved require safeguards.keeps_daily_limit(before, after)
    }

    in_order = records.all_changes(before.records, ((id, number), _, now) => {
      now is some(record) and safeguards.is_in_order(after, id, number, record)
    })

    tx.guard_rule("an adviser's messages are delivered in the order written", in_order)

    all_arrive = records.all_changes(before.records, ((id, _), _, now) => {
      now is some(record) and safeguards.has_arrived(before, after, id, record.fate)
    })

    tx.guard_rule("a delivered message reaches the end of its conversation", all_arrive)

    reviewer: Str? = if is_reviewer { tx.user_id } else { none }
    approvals_are_sound = lines.all_changes(before.lines, (id, _, _) => {
      was_waiting = before.line(id).waiting
      after.line(id).waiting
        .all(draft => safeguards.is_approval_sound(was_waiting, draft, reviewer))
    })
      and records.all_changes(before.records, ((id, _), _, now) => {
        now is some(record)
          and safeguards.is_approval_sound(before.line(id).waiting, record.draft, reviewer)
      })

    kept_approvals = tx.keeps_rule(
      "an approval is a reviewer's, and for the wording that they read",
      approvals_are_sound,
    )

    proved require kept_approvals

    rightly_stopped = records.all_changes(before.records, (key, _, now) => {
      now is some(record) and safeguards.is_rightly_stopped(before, after, tx.user_id, key, record)
    })

    kept_stoppers = tx.keeps_rule(
      "only a reviewer rejects a message, and only its writer withdraws it",
      rightly_stopped,
    )
    proved require kept_stoppers

    follow_ups_go_back = records.all_changes(before.records, ((id, number), _, now) => {
      now is some(record) and safeguards.returns_follow_ups(before, after, id, number, record.fate)
    })

    kept_follow_ups =
      tx.keeps_rule("a stopped message's follow-ups go back to their writer", follow_ups_go_back)
    proved require kept_follow_ups

    only_writers = lines.all_changes(before.lines, (id, _, _) => {
      was_waiting = before.line(id).waiting
      is_by_writer = before.chats.conversations.get(id)?.adviser == tx.user_id
      after.line(id).waiting
        .all(draft => safeguards.is_writers_own(was_waiting, draft, is_by_writer))
    })
      and records.all_changes(before.records, ((id, _), _, now) => {
        now is some(record) and safeguards.is_rightly_credited(before, tx.user_id, id, record)
      })

    kept_writers = tx.keeps_rule("only its writer writes or edits a message", only_writers)
    proved require kept_writers

    none_lost = lines.all_changes(before.lines, (id, _, _) => {
      still_waiting = after.line(id).waiting
      before.line(id).waiting
        .all(draft => safeguards.is_on_record(after, id, still_waiting, draft.number))
    })

    kept_none_lost = tx.keeps_rule("a message that leaves the line is put on record", none_lost)
    proved require kept_none_lost

    wordings_are_kept = lines.all_changes(before.lines, (id, _, _) => {
      still_waiting = after.line(id).waiting
      before.line(id).waiting.all(was => safeguards.is_wording_kept(after, id, still_waiting, was))
    })

    tx.guard_rule("an edit keeps the wording that it replaces", wordings_are_kept)

    none_stuck = lines.all_changes(before.lines, (_, _, now) => {
      now is some(row) and (row.waiting.is_empty() or row.waiting[0].is_held())
    })

    kept_none_stuck = tx.keeps_rule("messages only wait behind one that's held", none_stuck)
    proved require kept_none_stuck

    none_escape = records.all_changes(before.records, ((conversation, number), _, now) => {
      now is some(record)
        and safeguards.can_be_sampled(before, after, MessageId { conversation, number }, record)
    })

    tx.guard_rule("every unreviewed message can be sampled", none_escape)

    none_padded = sampling.unreviewed.all_changes(before.sampling.unreviewed, (key, _, now) => {
      now is some(message) and safeguards.belongs_in_population(before, after, key, message)
    })

    tx.guard_rule("nothing else can be sampled, and no message twice", none_padded)

    share_is_met = sampling.samples.all_changes(before.sampling.samples, (_, was, now) => {
      is_reviewer
        and now is some(sample)
        and (was is not none
          or i128(sample.picks.size) * 100 >= sample.population * before.sampling.percent)
    })

    kept_share = tx.keeps_rule("a reviewer draws each sample, and it meets the share", share_is_met)
    proved require kept_share

    // Each sample begins where its adviser's last one ended, and nothing else moves that mark.
    none_skipped = sampling.samples.all_changes(before.sampling.samples, (_, was, now) => {
      now is some(sample)
        and (was is not none or safeguards.is_next_sample(before.sampling, sample))
    })
      and sampling.samples.totals_match(
        before.sampling.samples,
        key: sample => sample.adviser,
        amount: sample => sample.population,
        totals: sampling.covered,
        totals_before: before.sampling.covered,
        total: count => count,
      )

    kept_none_skipped =
      tx.keeps_rule("samples skip no message, and each can be drawn again", none_skipped)
    proved require kept_none_skipped

    may_set_share = is_reviewer or sampling.percent == before.sampling.percent
    kept_setter = tx.keeps_rule("only reviewers set the share", may_set_share)
    proved require kept_setter

    rightly_judged = sampling.verdicts.all_changes(before.sampling.verdicts, (key, was, now) => {
      is_reviewer
        and was is none
        and now is some(verdict)
        and safeguards.is_rightly_judged(before.sampling, tx.user_id, key, verdict)
    })

    kept_verdicts = tx.keeps_rule("a verdict is a reviewer's, and is final", rightly_judged)
    proved require kept_verdicts

    findings_match = sampling.verdicts.all_changes(before.sampling.verdicts, (key, _, now) => {
      now?.outcome == :passed or safeguards.finding_at(after, key) is not none
    })
      and findings.all_changes(before.findings, (key, was, now) => {
        was is not none
          or (now is some(finding) and safeguards.is_rightly_opened(after, key, finding))
      })

    kept_findings =
      tx.keeps_rule("each fail opens a finding, and nothing else does", findings_match)
    proved require kept_findings

    rightly_settled = findings.all_changes(before.findings, (key, was, now) => {
      now is some(finding)
        and safeguards.is_rightly_settled(after, key, was, finding, tx.user_id, is_reviewer)
    })

    kept_settlements = tx.keeps_rule(
      "a finding is settled once, by a waiver or an approved correction",
      rightly_settled,
    )
    proved require kept_settlements

    // Otherwise its delivery would be refused, and its line would be stuck.
    corrections_are_due = lines.all_changes(before.lines, (id, _, _) => {
      safeguards.are_corrections_due(after, id)
    })
      and findings.all_changes(
        before.findings,
        ((id, _), _, _) => safeguards.are_corrections_due(after, id),
      )

    tx.guard_rule("each waiting correction has an unsettled finding to itself", corrections_are_due)

    links_are_true = records.all_changes(before.records, ((id, _), _, now) => {
      now is some(record) and safeguards.is_rightly_linked(after, id, record)
    })

    tx.guard_rule("a delivery shows as a correction just if it settled a finding", links_are_true)

    // Otherwise it couldn't be shown or delivered, and its line would be stuck.
    replies_look_back = lines.all_changes(before.lines, (id, _, _) => {
      after.line(id).waiting.all(safeguards.looks_back)
    })
      and records.all_changes(before.records, (_, _, now) => {
        now is some(record) and safeguards.looks_back(record.draft)
      })

    tx.guard_rule("a reply answers an earlier message", replies_look_back)

    rightly_quoted = records.all_changes(before.records, ((id, _), _, now) => {
      now is some(record) and safeguards.is_rightly_quoted(after, id, record)
    })

    kept_quotes =
      tx.keeps_rule("a client's quote is of the message that its writer chose", rightly_quoted)
    proved require kept_quotes

    none_requoted = chats.deliveries.all_changes(before.chats.deliveries, (key, _, now) => {
      now is some(delivery) and safeguards.quotes_nothing_corrected(chats, key, delivery)
    })

    tx.guard_rule("a client's quote never repeats a message that was corrected", none_requoted)

    quotes_stay_as_read = lines.all_changes(before.lines, (id, _, _) => {
      was_waiting = before.line(id).waiting
      after.line(id).waiting.all(draft => safeguards.keeps_reviewed_quote(was_waiting, draft))
    })
      and records.all_changes(before.records, ((id, _), _, now) => {
        now is some(record)
          and (record.from is :client
            or safeguards.keeps_reviewed_quote(before.line(id).waiting, record.draft))
      })

    kept_reviewed_quotes =
      tx.keeps_rule("what a held or approved reply quotes never changes", quotes_stay_as_read)
    proved require kept_reviewed_quotes

    rightly_closed = sampling.samples.all_changes(before.sampling.samples, (number, _, now) => {
      sign_off = now?.sign_off else return true
      is_reviewer and sign_off.reviewer == tx.user_id and safeguards.is_reviewed(after, number)
    })

    kept_sign_offs =
      tx.keeps_rule("a reviewer closes a sample, once it's judged and settled", rightly_closed)
    proved require kept_sign_offs
  }
}
