// The rules on people: their roles, who may change the policy, and who is in a conversation.
part of safeguards

pub fn check_people(before: State, after: State, is_reviewer: Bool, edit tx: Tx) {
  State { people, policy, chats, lines, records, .. } = after

  // CHECKED, but not proved

  // Roles are for good, so nobody can come to review a message that they wrote.
  roles_are_fixed =
    people.all_changes(before.people, (_, was, _) => { was is none and tx.role >= admin_role })

  tx.guard_rule("only the admin gives a role, and it never changes", roles_are_fixed)

  rules_are_kept = policy.rules.all_changes(before.policy.rules, (_, was, now) => {
    is_reviewer and now is some(listed) and is_added_or_retired(was, listed, tx.user_id)
  })

  tx.guard_rule("only reviewers add or retire a rule, and nobody rewrites one", rules_are_kept)

  parties_are_fixed = chats.conversations.all_changes(before.chats.conversations, (_, was, now) => {
    now is some(row) and match was {
      some(earlier) => earlier.adviser == row.adviser and earlier.client == row.client
      none => before.has_role(row.adviser, :adviser) and before.has_role(row.client, :client)
    }
  })

  tx.guard_rule("a conversation is between one adviser and one client, for good", parties_are_fixed)

  // Messages that were already waiting may still be edited and delivered.
  none_to_disabled = chats.conversations.all_changes(before.chats.conversations, (id, was, _) => {
    was is not none or not has_disabled_client(after, tx.members, id)
  })
    and lines.all_changes(before.lines, (id, _, _) => {
      not has_disabled_client(after, tx.members, id)
        or after.line(id).waiting.all(draft => before.has_message(id, draft.number))
    })
    and records.all_changes(before.records, ((id, number), _, _) => {
      not has_disabled_client(after, tx.members, id) or before.has_message(id, number)
    })

  tx.guard_rule("a disabled client gets no new conversation or message", none_to_disabled)

  own_marks = chats.read_marks.all_changes(before.chats.read_marks, ((id, side), _, _) => {
    chats.conversations.get(id) is some(row)
      and tx.user_id == if side == "client" { row.client } else { row.adviser }
  })

  tx.guard_rule("each side marks only its own reading", own_marks)
}

// The caller is adding the rule, or else retiring it, under their own name.
fn is_added_or_retired(was: Listed?, listed: Listed, caller: Str) -> Bool {
  earlier = was else return listed.is_in_force() and listed.added_by == caller
  earlier.is_in_force()
    and not listed.is_in_force()
    and listed == Listed { ..earlier, retired_by: some(caller), retired_at: listed.retired_at }
}

fn has_disabled_client(state: State, members: Members, id: Str) -> Bool {
  state.chats.conversations.get(id) is some(row) and members.get(row.client)?.disabled == true
}
