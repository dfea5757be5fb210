// Runs generated steps on the server and on a plain model, which calls none of the server's code,
// and compares what each person sees after every step.
import server/scenarios { Reply, kill, start }
import ./scenes { Bank, column, with_bank }

with scenarios

table Wording | text: Str {
  plain       | "hello"
  excused     | "not guaranteed"
  risky       | "guaranteed"
  unwarned    | "returns"
  doubtful    | "sure"  // risky only after the step `add_rule`
}

// Which message a step is about, counting back from the latest.
type Back = Int where 0 <= it <= 3

type Step =
  | advise(Wording, stands_alone: Bool)
  | advise_risky
  | ask
  | approve(Back, revision_is_stale: Bool)
  | approve_first
  | reject(Back)
  | withdraw(Back)
  | reword(Back, Wording)
  | add_rule
  | read_all
  | draw
  | crash

type Steps = List<Step> where it.size <= 24

data Message {
  wording: Wording = :plain,
  stands_alone: Bool = false,
  revision: Int = 1,
  is_approved: Bool = false,
  status: Text = "queued",
}

fn Message.is_waiting(self) -> Bool { @status == "held" or @status == "queued" }

data Model {
  messages: List<Message> = [],
  seen: List<Text> = [],  // by the client
  unread: Int = 0,
  unsampled: Int = 0,
  has_third_rule: Bool = false,
}

fn Model.screen(edit self, at: Int) {
  wording = @messages[at].wording
  is_risky = wording is :risky | :unwarned or (wording is :doubtful and @has_third_rule)
  @messages[at].status = if is_risky and not @messages[at].is_approved { "held" } else { "queued" }
}

fn Model.text(self, at: Int) -> Text { "{@messages[at].wording.text} #{at}" }

fn Model.deliver(edit self) {
  for at in 0..@messages.size {
    if @messages[at].status == "queued" { @screen(at) }
    if @messages[at].status == "held" { return }
    if @messages[at].status != "queued" { continue }
    @messages[at].status = "delivered"
    @seen.push(@text(at))
    @unread += 1
    if not @messages[at].is_approved { @unsampled += 1 }
  }
}

fn Model.advise(edit self, bank: Bank, wording: Wording, stands_alone: Bool) {
  at = @messages.size
  @messages.push(Message { wording, stands_alone })
  @screen(at)
  body = "\{\"text\":\"{@text(at)}\",\"stands_alone\":{stands_alone}}"
  expect bank.adviser.post("{bank.path()}/messages", body).status() == 201
}

fn Model.approve(edit self, bank: Bank, at: Int, is_stale: Bool) {
  reply = bank.approve(at + 1, @messages[at].revision - if is_stale { 1 } else { 0 })
  if not did_work(reply, @messages[at].status == "held" and not is_stale) { return }
  @messages[at].is_approved = true
  @messages[at].status = "queued"
}

fn Model.stop(edit self, reply: Reply, at: Int, status: Str) {
  if not did_work(reply, @messages[at].is_waiting()) { return }
  @messages[at].status = status
  for edit later in @messages[at + 1..] {
    if later.is_waiting() and not later.stands_alone { later.status = "returned" }
  }
}

fn Model.reword(edit self, bank: Bank, at: Int, wording: Wording) {
  was = copy @messages[at]
  if not did_work(bank.reword(at + 1, "{wording.text} #{at}", was.revision), was.is_waiting()) {
    return
  }

  @messages[at] = Message { wording, stands_alone: was.stands_alone, revision: was.revision + 1 }
  @screen(at)
}

fn did_work(reply: Reply, should_work: Bool) -> Bool {
  expect reply.status() == if should_work { 200 } else { 409 }
  should_work
}

fn Model.find(self, back: Back) -> Int? {
  if @messages.is_empty() { none } else { max(@messages.size - 1 - back, 0) }
}

fn Model.run(edit self, bank: Bank, step: Step) {
  match step {
    :advise(wording, stands_alone) => @advise(bank, wording, stands_alone)
    :advise_risky => @advise(bank, :risky, false)
    :ask => {
      @messages.push(Message { wording: :risky, status: "delivered" })
      @seen.push(@text(@messages.size - 1))
      expect bank.say(bank.client, @text(@messages.size - 1)).status() == 201
    }
    :approve(back, is_stale) => if @find(back) is some(at) { @approve(bank, at, is_stale) }
    :approve_first => if @messages.find_where(it => it.is_waiting()) is some(at) {
      @approve(bank, at, false)
    }
    :reject(back) => if @find(back) is some(at) {
      @stop(bank.reject(at + 1, @messages[at].revision), at, "rejected")
    }
    :withdraw(back) => if @find(back) is some(at) {
      @stop(bank.withdraw(at + 1, @messages[at].revision), at, "withdrawn")
    }
    :reword(back, wording) => if @find(back) is some(at) { @reword(bank, at, wording) }
    :add_rule => {
      expect bank.reviewer.post("/rules", `{"phrase":"sure"}`).status() == 201
      @has_third_rule = true
    }
    :read_all => {
      expect bank.client.post("{bank.path()}/read", "\{\"position\":{@seen.size}}").status() == 204
      @unread = 0
    }
    :draw => {
      drawn = bank.reviewer.post("/samples", "")
      expect column(drawn, "population") == if @unsampled == 0 { "" } else { "{@unsampled}" }
      expect column(drawn, "size") == if @unsampled == 0 { "" } else { "{(@unsampled + 9) / 10}" }
      @unsampled = 0
    }
    :crash => {
      kill()
      start([])
    }
  }

  @deliver()
}

test "the server agrees with a plain model" (steps: Steps) {
  set_time_limit(2m)
  with_bank(bank => {
    var model = Model {}
    for step in steps {
      model.run(bank, step)
      expect bank.statuses() == model.messages.map(message => message.status).join(", ")
      expect bank.client_sees() == model.seen.join(", ")
      summary = bank.client.get(bank.path())
      expect summary.int_at("unread") == model.unread
      if model.seen.last() is some(last) {
        expect summary.text_at("preview.text") == last
      } else {
        expect not summary.contains("preview")
      }
    }
  })
}
