// These tests break each rule in `State.rules` on purpose. The routes never do, so nothing else
// would notice if a rule were weakened or removed.
import server/members
import ./chats { Conversation, Delivery, Quote }
import ./findings { Finding, Waiver }
import ./judging
import ./line { Approval, Wording }
import ./phrases { rule_against }
import ./policy { Listed }
import ./posting
import ./prescreening { Prescreened }
import ./records { Rejection }
import ./sampling { MessageId, Outcome, Sample, SignOff, Verdict }

const epoch = Moment.epoch()
const unscreened = Prescreened.nothing()

fn forbid(text: Str) -> Listed {
  Listed { rule: rule_against(text), added_by: "rita", added_at: Moment.epoch() }
}

fn between(adviser: Str, client: Str) -> Conversation {
  Conversation { adviser, client, active_at: Moment.epoch() }
}

// Ann's first message was delivered. The second and fourth are held, and the third is queued.
fn sample_state() -> State {
  var state = State {}
  state.people.insert("ann", Person { name: "ann", role: :adviser })
  state.people.insert("al", Person { name: "al", role: :adviser })
  state.people.insert("cy", Person { name: "cy", role: :client })
  state.people.insert("cleo", Person { name: "cleo", role: :client })
  state.people.insert("rita", Person { name: "rita", role: :reviewer })
  state.policy.rules.insert(1, forbid("guaranteed"))
  state.chats.conversations.insert("c", between("ann", "cy"))
  for text in ["hello", "guaranteed", "bye", "guaranteed too"] {
    _ = posting.send_as_adviser(edit state, "c", text, false, epoch)
  }

  state
}

fn is_allowed(user_id: Str, make_edit: fn(edit State)) -> Bool {
  broken_by(user_id, make_edit) == ""
}

// Returns the name of the first rule that `user_id` would break with this edit, or "".
fn broken_by(user_id: Str, make_edit: fn(edit State)) -> Text {
  broken_from(sample_state(), user_id, make_edit)
}

fn broken_from(before: State, user_id: Str, make_edit: fn(edit State)) -> Text {
  role = if user_id == "admin" { admin_role } else { 0 }
  var after = copy before, tx = saved_state.fake_tx(user_id, Moment.epoch(), role)
  make_edit(edit after)
  saved_state.run_rules(before, after, edit tx)
  tx.broken_rule.map(rule => rule.text()) else ""
}

test "only the admin gives a role, and it never changes" {
  reviewer = Person { name: "rex", role: :reviewer }
  expect is_allowed("admin", state => state.people.put("rex", reviewer))
  expect not is_allowed("rita", state => state.people.put("rex", reviewer))
  expect not is_allowed("admin", state => state.people.put("ann", reviewer))
  expect not is_allowed("admin", state => state.people.remove("ann"))
}

test "only reviewers add or retire a rule, and nobody rewrites one" {
  expect is_allowed("rita", state => state.policy.rules.put(2, forbid("safe")))
  expect not is_allowed("ann", state => state.policy.rules.put(2, forbid("safe")))
  expect not is_allowed("ann", state => state.policy.retire(1, "ann", Moment.epoch()))
  expect not is_allowed("rita", state => state.policy.rules.put(1, forbid("safe")))
  expect not is_allowed("rita", state => state.policy.rules.remove(1))
}

test "a rule is added or retired under the reviewer's own name, and stays retired" {
  expect is_allowed("rita", state => state.policy.retire(1, "rita", epoch))
  expect not is_allowed("rita", state => state.policy.retire(1, "rex", epoch))
  expect not is_allowed("rita", state => state.policy.rules.put(each(1, 2), Listed {
    ..forbid("guaranteed"),
    added_by: "rex",
  }))

  var before = sample_state(), tx = saved_state.fake_tx("rita", epoch, 0)
  before.policy.retire(1, "rita", epoch)
  saved_state.run_rules(before, sample_state(), edit tx)
  expect tx.broken_rule is not none
}

test "a conversation is between one adviser and one client, for good" {
  expect is_allowed("ann", state => state.chats.conversations.put("d", between("ann", "cleo")))
  expect not is_allowed("ann", state => state.chats.conversations.put("d", between("ann", "rita")))
  expect not is_allowed("rita", state => state.chats.conversations.put("d", between("rita", "cy")))
  expect not is_allowed("ann", state => state.chats.conversations.put("c", between("ann", "cleo")))
  expect not is_allowed("ann", state => state.chats.conversations.remove("c"))
}

test "a disabled client gets no new conversation or message" {
  var tx = saved_state.fake_tx("ann", epoch, 0), before = sample_state()
  di = members.add_account(edit tx, "di", members.no_password(), database).id
  before.people.insert(di, Person { name: "di", role: :client })
  attempt = each("open", "hello", "guaranteed")
  if attempt != "open" { before.chats.conversations.insert("d", between("ann", di)) }

  var after = copy before
  after.chats.conversations.put("d", between("ann", di))
  if attempt != "open" {
    _ = posting.send_as_adviser(edit after, "d", attempt, false, epoch)
  }

  saved_state.run_rules(before, after, edit tx)
  expect tx.broken_rule is none

  members.disable(edit tx, di, members.allowed_by_app(), database)
  saved_state.run_rules(before, after, edit tx)
  expect tx.broken_rule?.text() == "a disabled client gets no new conversation or message"
}

test "a conversation only changes when a message is delivered" {
  expect broken_by("ann", state => {
    _ = posting.send_as_adviser(edit state, "c", "queued", false, epoch + 1s)
    _ = state.chats.conversations.update("c", row => { row.active_at = epoch + 1s })
  }).contains("only changes")

  expect is_allowed("cy", state => {
    _ = posting.send_as_client(edit state, "c", "hi", epoch + 1s)
  })
}

test "each side marks only its own reading" {
  (caller, side) = (each("ann", "al", "cy", "cleo", "rita"), each(Side.all))
  expect is_allowed(caller, state => state.chats.mark_read("c", side, 1))
    == (caller == if side is :client { "cy" } else { "ann" })
}

// Delivers a message as a faulty route might, without going through the line.
fn slip_past(edit state: State, number: Int, text: Str, broken_rules: List<Int> = []) {
  wording = Wording { revision: 1, text, written_at: epoch }
  draft = Draft { number, wording, stands_alone: false, broken_rules }
  position = state.chats.deliver("c", Delivery { from: :adviser, text, at: epoch })
  record = Record {
    from: :adviser,
    writer: "ann",
    draft,
    fate: :delivered(position),
    settled_at: epoch,
  }

  state.records.insert(("c", number), record)
}

fn approve(edit state: State, number: Int, reviewer: Str) {
  posting.approve(edit state, "c", number, 1, Approval { reviewer, at: epoch }, unscreened)
}

test "past messages never change" {
  expect broken_by("rita", state => state.chats.deliveries.remove(("c", 1)))
    .contains("never change")
  expect broken_by("rita", state => state.records.remove(("c", 1))).contains("never change")
}

test "only wording that was cleared is delivered" {
  off_record = Delivery { from: :adviser, text: "hi", at: epoch }
  expect broken_by("ann", state => { _ = state.chats.deliver("c", off_record) }).contains("cleared")
  expect broken_by("ann", state => slip_past(edit state, 2, "guaranteed", [1])).contains("cleared")
  expect broken_by("rita", state => {
    approve(edit state, 2, "rita")
    state.chats.deliveries.put(("c", 2), off_record)
  }).contains("cleared")
}

test "a message that's on record as delivered has reached the client, after all the others" {
  expect broken_by("rita", state => {
    approve(edit state, 2, "rita")
    state.chats.deliveries.remove(("c", 3))
  }).contains("reaches")

  expect broken_by("cy", state => {
    position = posting.send_as_client(edit state, "c", "hi", epoch)
    misplaced = each(0, position + 1)
    delivery = state.chats.deliveries.get(("c", position)) else panic("it was just sent")
    state.chats.deliveries.remove(("c", position))
    state.chats.deliveries.insert(("c", misplaced), delivery)
    alter_record(edit state, 5, record => { record.fate = :delivered(misplaced) })
  }).contains("reaches")
}

test "a client sends at most 200 a day in a conversation" {
  count = each(200, 201)
  broken = broken_by("cy", state => {
    for day in 0..count {
      _ = posting.send_as_client(edit state, "c", "hi", epoch + 24h * day)
    }

    for position in 2..=count + 1 {
      expect state.chats.deliveries.update(("c", position), delivery => { delivery.at = epoch })
    }
  })

  expect broken
    == if count == 200 { "" } else { "a client sends at most 200 a day in a conversation" }
}

test "an adviser's messages are delivered in the order written" {
  expect broken_by("ann", state => slip_past(edit state, each(0, 3), "bye")).contains("order")
}

test "an approval is a reviewer's, and for the wording that they read" {
  number = each(2, 4)
  expect is_allowed("rita", state => approve(edit state, number, "rita"))
  expect broken_by("ann", state => approve(edit state, number, each("ann", "rita")))
    .contains("approval")
  expect broken_by("rita", state => {
    posting.reword(edit state, "c", number, 1, "guaranteed to double", epoch, unscreened)
    posting.approve(
      edit state,
      "c",
      number,
      2,
      Approval { reviewer: "rita", at: epoch },
      unscreened,
    )
  }).contains("approval")
}

fn stop(edit state: State, number: Int, fate: Fate) {
  posting.stop(edit state, "c", number, 1, fate, epoch, unscreened)
}

fn rejected_by(reviewer: Str) -> Fate { :rejected(Rejection { reviewer, reason: "Too strong" }) }

fn alter_record(edit state: State, number: Int, alter: fn(edit Record)) {
  expect state.records.update(("c", number), alter)
}

test "only its writer writes or edits a message" {
  // The first wording is delivered at once, and the second is held.
  text = each("hello again", "guaranteed again")
  for caller in ["ann", "al", "cy", "rita"] {
    for broken in [
      broken_by(caller, state => posting.reword(edit state, "c", 2, 1, text, epoch, unscreened)),
      broken_by(caller, state => {
        _ = posting.send_as_adviser(edit state, "c", text, false, epoch)
      }),
    ] {
      expect broken
        == if caller == "ann" { "" } else { "only its writer writes or edits a message" }
    }
  }
}

test "an edit keeps the wording that it replaces" {
  text = each("hello again", "guaranteed again")
  expect broken_by("ann", state => {
    posting.reword(edit state, "c", 2, 1, text, epoch, unscreened)
    if each(true, false) {
      state.replaced.remove(("c", 2, 1))
    } else {
      _ = state.replaced.update(("c", 2, 1), draft => { draft.wording.text = "harmless" })
    }
  }).contains("replaces")
}

test "nobody gets around screening by writing as the client" {
  caller = each("cy", "ann", "rita", "cleo")
  broken = broken_by(caller, state => {
    _ = posting.send_as_client(edit state, "c", "guaranteed", epoch)
  })

  expect broken == if caller == "cy" { "" } else { "only its writer writes or edits a message" }
}

test "not even its writer changes a message without a new revision, or credits it to another" {
  expect broken_by("ann", state => {
    stop(edit state, 4, :withdrawn)
    alter_record(edit state, 4, record => match each("text", "stands_alone", "writer") {
      "text" => record.draft.wording.text = "hello"
      "stands_alone" => record.draft.stands_alone = true
      else => record.writer = "al"
    })
  }).contains("only its writer writes")
}

test "only a reviewer rejects a message, and only its writer withdraws it" {
  expect is_allowed("rita", state => stop(edit state, 2, rejected_by("rita")))
  expect is_allowed("ann", state => stop(edit state, 2, :withdrawn))
  for (caller, fate) in [
    ("ann", rejected_by("ann")),
    ("ann", rejected_by("rita")),
    ("rita", rejected_by("rex")),
    ("rita", Fate.withdrawn),
    ("cy", Fate.withdrawn),
    ("al", Fate.withdrawn),
  ] {
    expect broken_by(caller, state => stop(edit state, 2, fate)).contains("only a reviewer rejects")
  }
}

test "a message is only returned along with an earlier one that it depends on" {
  expect broken_by("ann", state => {
    stop(edit state, 4, :withdrawn)
    alter_record(edit state, 4, record => { record.fate = :returned(each(1, 2, 4)) })
  }).contains("only a reviewer rejects")

  expect broken_by("ann", state => {
    stop(edit state, 2, :withdrawn)
    alter_record(edit state, 3, record => { record.draft.stands_alone = true })
  }).contains("only a reviewer rejects")
}

test "a stopped message's follow-ups go back to their writer" {
  expect broken_by("rita", state => {
    stop(edit state, 2, rejected_by("rita"))
    match each("lost", "misfiled", "to another", "reworded", "still waiting") {
      "lost" => state.records.remove(("c", 3))
      "misfiled" => alter_record(edit state, 3, record => { record.fate = rejected_by("rita") })
      "to another" => alter_record(edit state, 3, record => { record.writer = "al" })
      "reworded" => alter_record(edit state, 3, record => { record.draft.wording.text = "" })
      else => {
        _ = state.lines.update(
          "c",
          row => row.add(4, "guaranteed too", false, sample_state().policy, epoch),
        )
      }
    }
  }).contains("follow-ups")
}

test "no message is lost or stuck" {
  expect broken_by("ann", state => state.lines.put("c", Line.new())).contains("on record")
  expect broken_by("rita", state => {
    _ = state.lines.update("c", row => row.approve(2, 1, Approval { reviewer: "rita", at: epoch }))
  }).contains("only wait")
}

test "every unreviewed message can be sampled" {
  expect broken_by("rita", state => {
    approve(edit state, 2, "rita")
    state.sampling.unreviewed.remove(("ann", 1))
  }).contains("sampled")
}

test "nothing else gets into a sample's population, and nothing gets in twice" {
  expect broken_by("rita", state => {
    approve(edit state, 2, "rita")

    // These are an old delivery, the approved one, the one that's in already, and a held one.
    state.sampling.add_unreviewed("ann", MessageId { conversation: "c", number: each(1, 2, 3, 4) })
  }).contains("nothing else")

  expect broken_by("rita", state => {
    approve(edit state, 2, "rita")
    state.sampling.add_unreviewed("al", MessageId { conversation: "c", number: 3 })
  }).contains("nothing else")
}

test "only reviewers set the share or draw a sample, which has to meet it" {
  expect is_allowed("rita", state => { _ = state.sampling.draw("ann", "seed", "rita", epoch) })
  expect not is_allowed("ann", state => { _ = state.sampling.draw("ann", "seed", "ann", epoch) })
  expect not is_allowed("ann", state => { state.sampling.percent = 1 })
  expect broken_by("rita", state => {
    _ = state.sampling.draw("ann", "seed", "rita", epoch)
    _ = state.sampling.samples.update(1, sample => sample.picks.clear())
  }).contains("meets the share")
}

test "samples skip no message, and each can be drawn again" {
  expect broken_by("rita", state => state.sampling.covered.put("ann", 1)).contains("skip")
  expect broken_by("rita", state => {
    _ = state.sampling.draw("ann", "seed", "rita", epoch)
    match each("mark", "first", "population", "percent", "picks") {
      "mark" => state.sampling.covered.put("ann", each(0, 2))
      "first" => alter_sample(edit state, sample => { sample.first = 1 })
      "population" => {
        alter_sample(edit state, sample => {
          sample.population = 0
          sample.picks = []
        })

        state.sampling.covered.put("ann", 0)
      }
      "percent" => alter_sample(edit state, sample => { sample.percent = 100 })
      else => alter_sample(edit state, sample => { sample.picks = [5] })
    }
  }).contains("skip")
}

fn alter_sample(edit state: State, alter: fn(edit Sample)) {
  expect state.sampling.samples.update(1, alter)
}

// Ann's three messages were delivered, and all are picks of sample 1. The last has passed.
fn drawn_state() -> State {
  var state = State { people: sample_state().people }
  state.chats.conversations.insert("c", between("ann", "cy"))
  for text in ["one", "two", "three"] {
    _ = posting.send_as_adviser(edit state, "c", text, false, epoch)
  }

  state.sampling.percent = 100
  _ = state.sampling.draw("ann", "seed", "rita", epoch)
  judge(edit state, 2, :passed)
  state
}

fn judge(edit state: State, place: Int, outcome: Outcome, reviewer: Str = "rita") {
  judging.judge(edit state, 1, place, outcome, reviewer, epoch)
}

test "a verdict is a reviewer's own" {
  (caller, named) = (each("rita", "ann", "cy"), each("rita", "ann", "cy"))
  expect broken_from(drawn_state(), caller, state => judge(edit state, 1, :passed, named))
    == if caller == "rita" and named == "rita" {
      ""
    } else {
      "a verdict is a reviewer's, and is final"
    }
}

test "a verdict is for a place in a sample, and is final" {
  pass = Verdict { outcome: :passed, is_pick: false, reviewer: "rita", at: epoch }
  expect broken_from(drawn_state(), "rita", state => {
    edit verdicts = state.sampling.verdicts
    match each("outside", "miscounted", "changed", "removed") {
      "outside" => verdicts.put(each((1, -1), (1, 3), (2, 0)), pass)
      "miscounted" => verdicts.put((1, 1), pass)
      "changed" => verdicts.put((1, 2), Verdict { ..pass, is_pick: true, at: epoch + 1s })
      else => verdicts.remove((1, 2))
    }
  }).contains("is final")
}

fn alter_finding(edit state: State, number: Int, alter: fn(edit Finding)) {
  expect state.findings.update(("c", number), alter)
}

test "each fail opens a finding, and nothing else does" {
  fault = each("none", "lost", "extra", "for a pass", "another's", "no verdict")
  broken = broken_from(drawn_state(), "rita", state => {
    judge(edit state, 0, :failed("Untrue"))
    finding = state.findings.get(("c", 1)) else panic("it just failed")
    match fault {
      "lost" => state.findings.remove(("c", 1))
      "extra" => state.findings.put(("c", 2), finding)
      "for a pass" => state.findings.put(("c", 3), Finding { ..finding, place: 2 })
      "another's" => alter_finding(edit state, 1, it => { it.adviser = "al" })
      "no verdict" => state.sampling.verdicts.remove((1, 0))
      else => {}
    }
  })

  expect broken
    == if fault == "none" { "" } else { "each fail opens a finding, and nothing else does" }
}

// Message 1 has an open finding, and message 2's was waived.
fn failed_state() -> State {
  var state = drawn_state()
  for place in [0, 1] { judge(edit state, place, :failed("Untrue")) }
  waive(edit state, 2)
  state
}

fn waive(edit state: State, number: Int, reviewer: Str = "rita") {
  judging.waive(edit state, "c", number, Waiver { reviewer, reason: "Needless", at: epoch })
}

test "a waiver is a reviewer's own" {
  (caller, named) = (each("rita", "ann", "cy"), each("rita", "ann", "cy"))
  broken = broken_from(failed_state(), caller, state => waive(edit state, 1, named))
  expect if caller == "rita" and named == "rita" {
    broken == ""
  } else {
    broken.contains("settled once")
  }
}

test "a finding's only change is to be settled, once" {
  another = Waiver { reviewer: "rita", reason: "Another", at: epoch }
  expect broken_from(failed_state(), "rita", state => {
    match each("removed", "moved", "reopened", "rewritten") {
      "removed" => state.findings.remove(("c", each(1, 2)))
      "moved" => alter_finding(edit state, each(1, 2), it => { it.sample = 2 })
      "reopened" => alter_finding(edit state, 2, it => { it.settlement = none })
      else => alter_finding(edit state, 2, it => { it.settlement = some(:waived(another)) })
    }
  }).contains("settled once")
}

fn correct(edit state: State, number: Int) {
  _ = posting.send_as_adviser(edit state, "c", "Sorry", false, epoch, corrects: number)
}

// Message 4 is a correction of message 1, and is held.
fn correcting_state() -> State {
  var state = failed_state()
  correct(edit state, 1)
  state
}

fn alter_delivery(edit state: State, position: Int, alter: fn(edit Delivery)) {
  expect state.chats.deliveries.update(("c", position), alter)
}

test "a finding is only corrected by an approved correction that the client has" {
  expect broken_from(correcting_state(), "rita", state => approve(edit state, 4, "rita")) == ""
  expect broken_from(correcting_state(), "rita", state => {
    if each(true, false) { return state.settle_finding("c", 1, :corrected(each(3, 4))) }
    approve(edit state, 4, "rita")
    alter_delivery(edit state, 4, delivery => { delivery.corrects = each(none, some(2)) })
  }).contains("settled once")

  expect broken_from(correcting_state(), "rita", state => {
    approve(edit state, 4, "rita")
    alter_record(edit state, 4, record => { record.draft.wording.approval = none })
  }).contains("cleared")
}

test "a client's quote never repeats a message that was corrected" {
  (number, hides_text) = (each(1, 2), each(true, false))
  var before = correcting_state()
  _ = posting.send_as_adviser(edit before, "c", "PS", false, epoch, replies_to: number)
  broken = broken_from(before, "rita", state => {
    approve(edit state, 4, "rita")
    alter_delivery(edit state, 5, it => { it.quote = Quote { position: number, hides_text } })
  })

  expect broken
    == if number == 1 and not hides_text {
      "a client's quote never repeats a message that was corrected"
    } else {
      ""
    }
}

test "a correction never changes what it corrects" {
  expect broken_from(correcting_state(), "ann", state => {
    stop(edit state, 4, :withdrawn)
    alter_record(edit state, 4, record => { record.draft.corrects = each(none, some(2)) })
  }).contains("only its writer writes")
}

test "a reply never changes what it answers" {
  var before = sample_state()
  _ = posting.send_as_adviser(edit before, "c", "Yes", false, epoch, replies_to: 1)
  expect broken_from(before, "ann", state => {
    stop(edit state, 5, :withdrawn)
    alter_record(edit state, 5, record => { record.draft.replies_to = each(none, some(2)) })
  }).contains("only its writer writes")
}

test "a reply answers an earlier message" {
  number = each(0, 1, 4, 5, 6)
  expect broken_by("ann", state => {
    _ = posting.send_as_adviser(edit state, "c", "Yes", false, epoch, replies_to: number)
  }) == if 1 <= number <= 4 { "" } else { "a reply answers an earlier message" }
}

test "a client's quote is of the message that its writer chose" {
  // Message 1 is at position 1, message 2 was withdrawn, and message 5 is at position 2.
  var before = sample_state()
  stop(edit before, 2, :withdrawn)
  _ = posting.send_as_client(edit before, "c", "Well?", epoch)
  (number, position) = (each(none, some(1), some(2), some(5)), each(none, some(1), some(2)))
  broken = broken_from(before, "ann", state => {
    _ = posting.send_as_adviser(edit state, "c", "Yes", false, epoch, replies_to: number)
    alter_delivery(edit state, 3, delivery => {
      delivery.quote = position.map(at => Quote { position: at, hides_text: false })
    })
  })

  is_right = (number, position) is (none | some(2), none) | (some(1), some(1)) | (some(5), some(2))
  expect broken
    == if is_right { "" } else { "a client's quote is of the message that its writer chose" }
}

test "what a held or approved reply quotes never changes" {
  // The first wording is delivered at once, and the second is held.
  (text, reply) = (each("hello again", "guaranteed again"), each("queued", "held", "approved"))
  var before = sample_state()
  answer = if reply == "queued" { "Yes" } else { "Yes, guaranteed" }
  _ = posting.send_as_adviser(edit before, "c", answer, false, epoch, replies_to: 2)
  if reply == "approved" { approve(edit before, 5, "rita") }

  // A faulty route overlooks the reply.
  broken = broken_from(before, "ann", state => {
    state = sample_state()
    posting.reword(edit state, "c", 2, 1, text, epoch, unscreened)
    _ = posting.send_as_adviser(edit state, "c", answer, false, epoch, replies_to: 2)
    if reply == "approved" { approve(edit state, 5, "rita") }
  })

  expect broken
    == if reply == "queued" { "" } else { "what a held or approved reply quotes never changes" }
}

test "each waiting correction has an unsettled finding to itself" {
  expect broken_from(correcting_state(), "ann", state => {
    expect state.lines.update(
      "c",
      row => row.add(5, "Sorry", false, Policy {}, epoch, each(1, 2, 3)),
    )
  }).contains("to itself")

  waiver = Waiver { reviewer: "rita", reason: "Needless", at: epoch }
  expect broken_from(
    correcting_state(),
    "rita",
    state => state.settle_finding("c", 1, :waived(waiver)),
  ).contains("to itself")
}

test "a delivery shows as a correction just if it settled a finding" {
  expect broken_from(correcting_state(), "rita", state => {
    approve(edit state, 4, "rita")
    alter_finding(edit state, 1, finding => { finding.settlement = none })
  }).contains("shows as a correction")

  expect broken_from(failed_state(), "ann", state => {
    _ = posting.send_as_adviser(edit state, "c", "Sorry", false, epoch)
    alter_delivery(edit state, 4, delivery => { delivery.corrects = 1 })
  }).contains("shows as a correction")
}

// Signs sample 1 off as a faulty route might, whatever state it's in.
fn sign_off(edit state: State, reviewer: Str = "rita") {
  alter_sample(edit state, sample => { sample.sign_off = SignOff { reviewer, at: epoch } })
}

fn finished_state() -> State {
  var state = failed_state()
  waive(edit state, 1)
  state
}

test "a reviewer closes a sample, once it's judged and settled" {
  expect broken_from(finished_state(), "rita", state => sign_off(edit state)) == ""
  expect broken_from(finished_state(), "ann", state => sign_off(edit state, "ann"))
    .contains("reviewer")
  expect broken_from(finished_state(), "rita", state => sign_off(edit state, "rex"))
    .contains("closes")
  for unfinished in [drawn_state(), failed_state(), correcting_state()] {
    expect broken_from(unfinished, "rita", state => sign_off(edit state)).contains("closes")
  }
}

test "a sample's only change is to be closed, once" {
  expect broken_from(finished_state(), "rita", state => {
    if each(true, false) { sign_off(edit state) }
    alter_sample(edit state, sample => sample.picks.clear())
  }).contains("never change")

  var closed = finished_state()
  sign_off(edit closed, "rex")
  expect broken_from(closed, "rita", state => match each("signed", "reopened", "removed") {
    "signed" => sign_off(edit state)
    "reopened" => alter_sample(edit state, sample => { sample.sign_off = none })
    else => state.sampling.samples.remove(1)
  }).contains("never change")
}

test "a closed sample gets no more verdicts" {
  var closed = drawn_state()
  sign_off(edit closed)
  pass = Verdict { outcome: :passed, is_pick: true, reviewer: "rita", at: epoch }
  expect broken_from(closed, "rita", state => state.sampling.verdicts.put((1, 0), pass))
    .contains("is final")
}
