// The stored data, and the rules that every change has to follow.
import server/saved_state { Tx }
import server/store
import ./chats { Chats }
import ./line { Draft, Line, LineIndexes }
import ./policy { Listed, Policy }
import ./records { Records }
import ./sampling { Sampling }

// The library's role for the admin, who manages accounts and has no row in `people`.
pub const admin_role = 1

pub type Role = client | adviser | reviewer
pub data Person { name: Text, role: Role }

pub data PersonIndexes { role: store.Index<Text> }

pub PersonIndexes is store.Indexes<Text, Person> {
  fn add_keys(edit self, _id: Text, person: Person) { @role.add(person.role.name) }
}

pub type State {
  // by account id
  pub people: store.Table<Text, Person, store.InMemory, PersonIndexes> = store.Table(),
  pub policy: Policy = Policy {},
  pub chats: Chats = Chats {},

  // Each message is either in its conversation's line, or in `records`.
  pub lines: store.Table<Text, Line, store.InMemory, LineIndexes> = store.Table(),
  pub records: Records = store.Table(),

  // Messages as they were before an edit, by conversation, number and revision.
  pub replaced: store.Table<(Text, Int, Int), Draft> = store.Table(),
  pub sampling: Sampling = Sampling {},
}

pub State is store.Tables

pub fn State.has_role(self, id: Str, role: Role) -> Bool { @people.get(id)?.role == role }

// For an id that was stored in another table.
pub fn State.name_of(self, id: Str) -> Text {
  @people.get(id)?.name else panic("nobody is removed from `people`")
}

pub fn State.line(self, id: Str) -> Line { @lines.get(id) else Line.new() }

// Numbers count both sides' messages from 1, in the order written.
pub fn State.last_number(self, id: Str) -> Int { @records.count_under(id) + @line(id).waiting.size }

pub fn State.has_message(self, id: Str, number: Int) -> Bool { 1 <= number <= @last_number(id) }

pub const database = saved_state.Database<State>.new()

pub State is saved_state.Stored {
  keeps_members = true

  // This runs after every change, whichever route made it. If a rule is broken, nothing is saved.
  fn rules(before: State, after: State, edit tx: Tx) {
    // A new table won't compile until it's listed here.
    State { people, policy, chats, lines: _, records: _, replaced: _, sampling: _ } = after

    // Roles are for good, so nobody can come to review a message that they wrote.
    roles_are_fixed =
      people.all_changes(before.people, (_, was, _) => { was is none and tx.role >= admin_role })
    tx.guard_rule("only the admin gives a role, and it never changes", roles_are_fixed)

    is_reviewer = before.has_role(tx.user_id, :reviewer)
    rules_are_kept = policy.rules.all_changes(before.policy.rules, (_, was, now) => {
      is_reviewer and now is some(listed) and (was is none or was?.rule == listed.rule)
    })

    tx.guard_rule("only reviewers add or retire a rule, and nobody rewrites one", rules_are_kept)

    parties_are_fixed = chats.conversations.all_changes(
      before.chats.conversations,
      (_, was, now) => {
        now is some(row) and match was {
          some(earlier) => earlier.adviser == row.adviser and earlier.client == row.client
          none => before.has_role(row.adviser, :adviser) and before.has_role(row.client, :client)
        }
      },
    )
    tx.guard_rule(
      "a conversation is between one adviser and one client, for good",
      parties_are_fixed,
    )
  }
}
