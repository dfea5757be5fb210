// The stored data, and where each change to it is checked against the rules.
import server/saved_state { Tx }
import server/store
import ./chats { Chats, Side }
import ./findings { Finding, FindingStatus, Findings, Settlement }
import ./line { Draft, Line, LineIndexes }
import ./policy { Policy }
import ./records { Fate, Record, Records }
import ./safeguards
import ./sampling { Sampling }

// The library's role for the admin, who manages accounts and has no row in `people`.
pub const admin_role = 1

pub type Role = client | adviser | reviewer
pub data Person { name: Text, role: Role }

pub data PersonIndexes { role: store.Index<Text> }

pub PersonIndexes is store.Indexes<Text, Person> {
  fn add_keys(edit self, _id: Text, person: Person) { @role.add(person.role.name) }
}

pub type State {
  // by account id
  pub people: store.Table<Text, Person, store.InMemory, PersonIndexes> = store.Table(),
  pub policy: Policy = Policy {},
  pub chats: Chats = Chats {},

  // Each message is either in its conversation's line, or in `records`.
  pub lines: store.Table<Text, Line, store.InMemory, LineIndexes> = store.Table(),
  pub records: Records = store.Table(),

  // Messages as they were before an edit, by conversation, number and revision.
  pub replaced: store.Table<(Text, Int, Int), Draft> = store.Table(),
  pub sampling: Sampling = Sampling {},
  pub findings: Findings = store.Table(),
}

pub State is store.Tables

pub fn State.has_role(self, id: Str, role: Role) -> Bool { @people.get(id)?.role == role }

// For an id that was stored in another table.
pub fn State.name_of(self, id: Str) -> Text {
  @people.get(id)?.name else panic("nobody is removed from `people`")
}

pub fn State.line(self, id: Str) -> Line { @lines.get(id) else Line.new() }

// Numbers count both sides' messages from 1, in the order written.
pub fn State.last_number(self, id: Str) -> Int { @records.count_under(id) + @line(id).waiting.size }

pub fn State.has_message(self, id: Str, number: Int) -> Bool { 1 <= number <= @last_number(id) }

// For a message that has been delivered or stopped.
pub fn State.put_on_record(edit self, id: Str, from: Side, draft: Draft, fate: Fate, now: Moment) {
  writer = @chats.conversation(id).person_on(from)
  @records.insert((id, draft.number), Record { from, writer, draft, fate, settled_at: now })
}

// Returns none if the message has no finding.
pub fn State.finding_status(self, id: Str, number: Int) -> FindingStatus? {
  finding = try @findings.get((id, number))
  finding.status(@lines.read(id, line => line.has_correction_of(number)) == true)
}

pub fn State.settle_finding(edit self, id: Str, number: Int, settlement: Settlement) {
  finding = @findings.get((id, number)) else panic("findings are never deleted")
  if finding.settlement is not none { panic("a finding is only settled once") }
  @findings.put((id, number), Finding { ..finding, settlement: some(settlement) })
}

pub const database = saved_state.Database<State>.new()

pub State is saved_state.Stored {
  keeps_members = true

  // This runs after every change, whichever route made it. If a rule is broken, nothing is saved.
  // Each subject's rules are in safeguards/, under headings that say which are proved.
  fn rules(before: State, after: State, edit tx: Tx) {
    // A new table won't compile until it's listed here.
    State { chats, records, replaced, sampling, people: _, policy: _, lines: _, findings: _ } =
      after

    // This one spans the subjects, and is PROVED, and checked as well. Keep its `proved require`
    // here, since a function only passes its helpers' on to the routes if it has one of its own.
    history_is_fixed = chats.deliveries.all_old_rows(before.chats.deliveries, _ => false)
      and records.all_old_rows(before.records, _ => false)
      and replaced.all_old_rows(before.replaced, _ => false)
      and sampling.unreviewed.all_old_rows(before.sampling.unreviewed, _ => false)
      and sampling.samples.all_changes(before.sampling.samples, (_, was, now) => {
        was is none or (now is some(sample) and safeguards.is_only_signed_off(was, sample))
      })

    kept_history = tx.keeps_rule("past messages and samples never change", history_is_fixed)
    proved require kept_history

    is_reviewer = before.has_role(tx.user_id, :reviewer)
    safeguards.check_people(before, after, is_reviewer, edit tx)
    safeguards.check_deliveries(before, after, is_reviewer, edit tx)
    safeguards.check_quotes(before, after, edit tx)
    safeguards.check_lines(before, after, is_reviewer, edit tx)
    safeguards.check_samples(before, after, is_reviewer, edit tx)
    safeguards.check_verdicts(before, after, is_reviewer, edit tx)
  }
}
