// The rules on what reaches a client: its wording, its preview, its order and the daily limit.
part of safeguards

pub fn check_deliveries(before: State, after: State, is_reviewer: Bool, edit tx: Tx) {
  State { chats, records, .. } = after

  // PROVED, and checked as well

  within_daily_limit = chats.deliveries.all_changes(before.chats.deliveries, ((id, _), _, now) => {
    now is some(delivery) and is_within_daily_limit(after, id, delivery)
  })

  tx.guard_rule("a client sends at most 200 a day in a conversation", within_daily_limit)
  if not tx.skips_proof {
    proved require keeps_daily_limit(before, after)
  }

  // PROVED, and never run

  // `is_cleared` believes what a message says of itself. These go by its text and the caller.
  if not tx.skips_proof {
    proved require delivers_nothing_risky(before, after, tx.user_id, is_reviewer)
    proved require previews_nothing_risky(before, after)
  }

  // CHECKED, but not proved

  // Its time of activity orders the client's list, so anything else would show what was held.
  only_deliveries_show = chats.conversations.all_changes(
    before.chats.conversations,
    (id, was, _) => {
      was is none or chats.last_position(id) > before.chats.last_position(id)
    },
  )

  tx.guard_rule("a conversation only changes when a message is delivered", only_deliveries_show)

  only_cleared = chats.deliveries.all_changes(before.chats.deliveries, (key, _, now) => {
    now is some(delivery) and is_cleared(after, key, delivery)
  })

  tx.guard_rule("only wording that was cleared is delivered", only_cleared)

  in_order = records.all_changes(before.records, ((id, number), _, now) => {
    now is some(record) and is_in_order(after, id, number, record)
  })

  tx.guard_rule("an adviser's messages are delivered in the order written", in_order)

  all_arrive = records.all_changes(before.records, ((id, _), _, now) => {
    now is some(record) and has_arrived(before, after, id, record.fate)
  })

  tx.guard_rule("a delivered message reaches the end of its conversation", all_arrive)
}

fn is_within_daily_limit(after: State, id: Str, delivery: Delivery) -> Bool {
  delivery.from is :adviser or after.chats.count_from_client_on(id, delivery.at) <= 200
}

// The delivery is on record in these words, and either the client wrote it or it wasn't held.
fn is_cleared(after: State, key: (Text, Int), delivery: Delivery) -> Bool {
  (_, record) = after.records.find(it => it.position, key) else return false
  record.from == delivery.from
    and record.draft.wording.text == delivery.text
    and ((record.draft.broken_rules.is_empty() and record.draft.corrects is none)
      or record.draft.wording.approval is not none)
}

// An adviser's message comes after their last delivery, and ahead of all that's still waiting.
fn is_in_order(after: State, id: Str, number: Int, record: Record) -> Bool {
  :delivered(position) = record.fate else return true
  if record.from is :client { return true }
  if after.line(id).waiting.any(draft => draft.number < number) { return false }

  from_adviser = after.chats.deliveries.all_by(it => it.sender).under((id, record.from.name))
  from_adviser.before((id, record.from.name, position)).reversed().limit(1).keys().all(previous => {
    after.records.find(it => it.position, previous) is some(((_, earlier), _)) and earlier < number
  })
}

// If the message is on record as delivered, the client has it, after all that they had before.
fn has_arrived(before: State, after: State, id: Str, fate: Fate) -> Bool {
  :delivered(position) = fate else return true
  after.chats.deliveries.has((id, position))
    and before.chats.last_position(id) < position <= after.chats.last_position(id)
}

// The daily limit as a proof needs it, for every message that the change delivered.
spec fn keeps_daily_limit(before: State, after: State) -> Bool {
  every key: (Text, Int) {
    if after.chats.deliveries.row(key) is some(delivery)
        and before.chats.deliveries.row(key) is none
        and delivery.from is :client
        and after.chats.count_from_client_on(key.0, delivery.at) returns count {
      count <= 200
    }
  }
}

// Whatever the change delivered, either the conversation's client wrote it, or it breaks no rule in
// force, or it was waiting in just these words and has been approved. Screening each delivery once
// more, to test this, would double the time that a long release takes.
spec fn delivers_nothing_risky(
  before: State,
  after: State,
  caller: Str,
  is_reviewer: Bool,
) -> Bool {
  every key: (Text, Int) {
    if after.chats.deliveries.row(key) is some(delivery)
        and before.chats.deliveries.row(key) is none {
      match delivery.from {
        :client => before.chats.conversations.row(key.0)?.client == caller
        :adviser => (if words.readings(delivery.text) returns found { after.policy.allows(found) })
          or any draft in before.line(key.0).waiting {
            approval = after.records.row((key.0, draft.number))?.draft.wording.approval
            draft.wording.text == delivery.text
              and (draft.wording.approval is not none
                or (is_reviewer and approval?.reviewer == caller))
          }
      }
    }
  }
}

// If the change delivered an adviser's message, any text that its preview shows is either the whole
// message, or breaks no rule in force. An approval makes no difference.
pub spec fn previews_nothing_risky(before: State, after: State) -> Bool {
  every key: (Text, Int) {
    if after.chats.deliveries.row(key) is some(delivery)
        and before.chats.deliveries.row(key) is none {
      is_preview_safe(delivery, after.policy)
    }
  }
}

spec fn is_preview_safe(delivery: Delivery, policy: Policy) -> Bool {
  if delivery.from is :adviser and delivery.preview_text() returns some(shown) {
    shown == delivery.text or if words.readings(shown) returns found { policy.allows(found) }
  }
}
