// Runs generated steps on the server and on a plain model, which calls none of the server's code,
// and compares what each person sees after every step.
import sha256
import server/scenarios { Reply, TestClient, kill, start, wait }
import ./scenes { Bank, column, disable, expect_conflict, join, with_bank }

with scenarios

// `breaks` is the phrase of the rules that it breaks, while one of those is in force. A wording
// with a `rest` is padded so that its preview is cut just before that, and `cut_breaks` is for that
// cut.
table Wording  | text: Str                  | rest: Str? | breaks: Str? | cut_breaks: Str? {
  plain        | "hello"                    | none       | none         | none
  excused      | "not guaranteed"           | none       | none         | none
  risky        | "guaranteed"               | none       | "guaranteed" | none
  unwarned     | "returns"                  | none       | "returns"    | none
  warned       | "returns, capital at risk" | none       | none         | none
  doubtful     | "sure"                     | none       | "sure"       | none
  warned_early | "returns, capital at risk" | "."        | none         | none
  warned_late  | "returns, capital at ris"  | "k"        | none         | "returns"
  excused_late | "guaranteed"               | " not"     | none         | "guaranteed"
  risky_early  | "guaranteed"               | " to grow" | "guaranteed" | "guaranteed"
  risky_late   | "guarantee"                | "d"        | "guaranteed" | none
  split_word   | "sure"                     | "ly"       | none         | "sure"
}

fn Wording.first_part(self) -> Text {
  @text.pad_start(if @rest is none { 0 } else { 80 }, '-')
}

// The conversations. Ann has two, and so does her client Cy.
table Pair | adviser: Str | client: Str {
  ann_cy   | "ann"        | "cy"
  ann_cleo | "ann"        | "cleo"
  al_cy    | "al"         | "cy"
}

type Side = adviser | client

// Which message a step is about, counting back from the latest.
type Back = Int where 0 <= it <= 3
type RuleNumber = Int where 1 <= it <= 4
type Share = Int where 1 <= it <= 100

// Steps stay in one conversation until `turn_to`, so that its line has time to grow.
type Step =
  | advise(Wording, stands_alone: Bool)
  | advise_risky
  | advise_everyone
  | follow(Back, Wording)
  | ask(Wording)
  | approve(Back, revision_is_stale: Bool)
  | approve_first
  | reject(Back)
  | withdraw(Back)
  | reword(Back, Wording)
  | mark_read(Side, Back)
  | turn_to(Pair)
  | disable_cleo  // Cy never is, so that most steps still have a client to watch them.
  | add_rule
  | retire(RuleNumber)
  | set_share(Share)
  | draw
  | crash

type Steps = List<Step> where it.size <= 40

data Message {
  sent_at: Moment,
  from: Side = :adviser,
  wording: Wording = :plain,
  stands_alone: Bool = false,
  revision: Int = 1,
  is_approved: Bool = false,
  status: Text = "queued",
  hides_preview: Bool = false,
}

fn Message.is_waiting(self) -> Bool { @status == "held" or @status == "queued" }

// No two messages are sent at the same time, so it's clear which has waited longer.
fn next_moment() -> Moment {
  wait(1s)
  Clock.now()
}

// Each rule's phrase, in the order added, or none once it's retired.
data Rules { phrases: List<Text?> = ["guaranteed", "returns"] }

fn Rules.forbid(self, phrase: Str?) -> Bool {
  phrase is some(broken) and @phrases.any(listed => listed == broken)
}

fn Message.screen(edit self, rules: Rules) {
  @status = if rules.forbid(@wording.breaks) and not @is_approved { "held" } else { "queued" }
}

data Chat {
  pair: Pair,
  bank: Bank,
  messages: List<Message> = [],
  delivered: List<Int> = [],  // places in `messages`, in the order that the client got them
  marks: [Int; 2] = [0, 0],   // how many of those each side has read
  is_client_disabled: Bool = false,
}

// Every message has its own text, so that one can't pass for another.
fn Chat.text_of(self, wording: Wording, at: Int) -> Text {
  "{wording.first_part()}{wording.rest else ""} {@pair.name} #{at}"
}

fn Chat.text(self, at: Int) -> Text { @text_of(@messages[at].wording, at) }

fn Chat.texts_with(self, statuses: [Str]) -> List<Text> {
  var texts = List<Text>()
  for at, message in @messages {
    if statuses.has(message.status) { texts.push(@text(at)) }
  }

  texts
}

fn Chat.find(self, back: Back) -> Int? {
  if @messages.is_empty() { none } else { max(@messages.size - 1 - back, 0) }
}

// Returns none for someone who's shut out.
fn Chat.person(self, side: Side) -> TestClient? {
  if side is :client and @is_client_disabled { return none }
  some(if side is :adviser { @bank.adviser } else { @bank.client })
}

// Returns the texts that went out with no review.
fn Chat.deliver(edit self, rules: Rules) -> List<Text> {
  var unreviewed = List<Text>()
  for at in 0..@messages.size {
    if @messages[at].status == "queued" { @messages[at].screen(rules) }
    if @messages[at].status == "held" { break }
    if @messages[at].status != "queued" { continue }
    @messages[at].status = "delivered"
    @messages[at].hides_preview = rules.forbid(@messages[at].wording.cut_breaks)
    @delivered.push(at)
    if not @messages[at].is_approved { unreviewed.push(@text(at)) }
  }

  unreviewed
}

fn Chat.advise(edit self, wording: Wording, stands_alone: Bool, rules: Rules) {
  at = @messages.size
  sent_at = next_moment()
  body = "\{\"text\":\"{@text_of(wording, at)}\",\"stands_alone\":{stands_alone}}"
  reply = @bank.adviser.post("{@bank.path()}/messages", body)
  if @is_client_disabled { return expect_conflict(reply, "client_disabled") }

  expect reply.status() == 201
  @messages.push(Message { sent_at, wording, stands_alone })
  @messages[at].screen(rules)
}

fn Chat.follow(edit self, earlier: Int, wording: Wording, rules: Rules) {
  at = @messages.size
  sent_at = next_moment()
  body = "\{\"text\":\"{@text_of(wording, at)}\",\"follows\":{earlier + 1}}"
  reply = @bank.adviser.post("{@bank.path()}/messages", body)
  if @is_client_disabled { return expect_conflict(reply, "client_disabled") }
  if not @messages[earlier].is_waiting() and @messages[earlier].status != "delivered" {
    return expect_conflict(reply, "follows_stopped")
  }

  expect reply.status() == 201
  @messages.push(Message { sent_at, wording })
  @messages[at].screen(rules)
}

fn Chat.ask(edit self, wording: Wording) {
  client = @person(:client) else return
  at = @messages.size
  @messages.push(Message { sent_at: next_moment(), from: :client, wording, status: "delivered" })

  @delivered.push(at)
  expect @bank.say(client, @text(at)).status() == 201
}

fn Chat.approve(edit self, at: Int, is_stale: Bool) {
  reply = @bank.approve(at + 1, @messages[at].revision - if is_stale { 1 } else { 0 })
  if not did_work(reply, @messages[at].status == "held" and not is_stale) { return }
  @messages[at].is_approved = true
  @messages[at].status = "queued"
}

fn Chat.stop(edit self, reply: Reply, at: Int, status: Str) {
  if not did_work(reply, @messages[at].is_waiting()) { return }
  @messages[at].status = status
  for edit later in @messages[at + 1..] {
    if later.is_waiting() and not later.stands_alone { later.status = "returned" }
  }
}

fn Chat.reword(edit self, at: Int, wording: Wording, rules: Rules) {
  was = copy @messages[at]
  wait(1s)
  reply = @bank.reword(at + 1, @text_of(wording, at), was.revision)
  if not did_work(reply, was.is_waiting()) { return }
  @messages[at] = Message { ..was, wording, revision: was.revision + 1, is_approved: false }
  @messages[at].screen(rules)
}

fn Chat.mark_read(edit self, side: Side, back: Back) {
  reader = @person(side) else return
  position = max(@delivered.size - back, 0)
  expect reader.post("{@bank.path()}/read", "\{\"position\":{position}}").status() == 204
  @marks[Int(side)] = max(@marks[Int(side)], position)
}

fn did_work(reply: Reply, should_work: Bool) -> Bool {
  expect reply.status() == if should_work { 200 } else { 409 }
  should_work
}

fn Chat.compare(self) {
  if not @is_client_disabled {
    expect @bank.client_sees() == @delivered.map(at => @text(at)).join(", ")
  }

  for staff in [@bank.adviser, @bank.reviewer] {
    listed = @bank.messages(staff)
    expect column(listed, "status") == @messages.map(message => message.status).join(", ")
    expect column(listed, "text") == List.filled_by(@messages.size, at => @text(at)).join(", ")
  }

  for side in Side.all {
    reader = @person(side) else continue
    summary = reader.get(@bank.path())
    expect summary.int_at("unread")
      == @delivered[@marks[Int(side)]..].count(at => @messages[at].from != side)
    @compare_preview(summary)
  }
}

fn Chat.compare_preview(self, summary: Reply) {
  last = @delivered.last() else {
    expect not summary.contains("preview")
    return
  }

  expect summary.int_at("preview.position") == @delivered.size
  if @messages[last].hides_preview {
    expect not summary.json_at("preview").contains("text")
  } else {
    expect summary.text_at("preview.text") == @text(last).first_bytes(80)
  }
}

data Model {
  chats: List<Chat>,
  current: Pair = :ann_cy,
  rules: Rules = Rules {},
  share: Int = 10,
  unsampled: Map<Text, List<Text>> = Map(),  // by adviser
}

fn new_model(bank: Bank) -> Model {
  (al, cleo) = (join(bank.admin, "al", "adviser"), join(bank.admin, "cleo", "client"))
  with_cleo = bank.adviser.post("/conversations", `{"client":"cleo"}`).text_at("id")
  with_al = al.post("/conversations", `{"client":"cy"}`).text_at("id")
  Model {
    chats: [
      Chat { pair: :ann_cy, bank },
      Chat { pair: :ann_cleo, bank: Bank { ..bank, client: cleo, id: with_cleo } },
      Chat { pair: :al_cy, bank: Bank { ..bank, adviser: al, id: with_al } },
    ],
  }
}

// This follows the Python that README.md gives to auditors.
fn audit(seed: Str, population: [Text], share: Int) -> List<Text> {
  wanted = (population.size * share + 99) / 100
  var picked = List<Text>()
  for place, text in population {
    var roll = 0
    for byte in sha256.sha256("{seed}:{place}")[..6] { roll = roll * 256 + Int(byte) }
    if roll % (population.size - place) < wanted - picked.size { picked.push(text) }
  }

  picked
}

fn Model.draw(edit self, reviewer: TestClient) {
  drawn = reviewer.post("/samples", "")
  for i in 0..drawn.int_at("items.size") {
    population = @unsampled.swap_remove(drawn.text_at("items.{i}.adviser")) else []
    picks = audit(drawn.text_at("items.{i}.seed"), population, @share)
    expect drawn.int_at("items.{i}.population") == population.size > 0
    expect drawn.int_at("items.{i}.size") == picks.size

    path = "/samples/{drawn.int_at("items.{i}.number")}"
    expect column(reviewer.get("{path}/population?limit=200"), "message.text")
      == population.join(", ")
    expect column(reviewer.get("{path}/picks?limit=200"), "message.text") == picks.join(", ")
  }

  expect @unsampled.is_empty()
}

fn Model.run(edit self, reviewer: TestClient, step: Step) {
  edit chat = @chats[Int(@current)]
  match step {
    :advise(wording, stands_alone) => chat.advise(wording, stands_alone, @rules)
    :advise_risky => chat.advise(:risky, false, @rules)
    :advise_everyone => for edit each in @chats { each.advise(:plain, false, @rules) }
    :follow(back, wording) => if chat.find(back) is some(at) { chat.follow(at, wording, @rules) }
    :ask(wording) => chat.ask(wording)
    :approve(back, is_stale) => if chat.find(back) is some(at) { chat.approve(at, is_stale) }
    :approve_first => if chat.messages.find_where(it => it.is_waiting()) is some(at) {
      chat.approve(at, false)
    }
    :reject(back) => if chat.find(back) is some(at) {
      chat.stop(chat.bank.reject(at + 1, chat.messages[at].revision), at, "rejected")
    }
    :withdraw(back) => if chat.find(back) is some(at) {
      chat.stop(chat.bank.withdraw(at + 1, chat.messages[at].revision), at, "withdrawn")
    }
    :reword(back, wording) => if chat.find(back) is some(at) { chat.reword(at, wording, @rules) }
    :mark_read(side, back) => chat.mark_read(side, back)
    :turn_to(pair) => @current = pair
    :disable_cleo => {
      disable(chat.bank.admin, "cleo")
      @chats[Int(Pair.ann_cleo)].is_client_disabled = true
    }
    :add_rule => {
      expect reviewer.post("/rules", `{"phrase":"sure"}`).status() == 201
      @rules.phrases.push("sure")
    }
    :retire(number) => {
      exists = number <= @rules.phrases.size
      expect reviewer.delete("/rules/{number}").status() == if exists { 204 } else { 404 }
      if exists { @rules.phrases[number - 1] = none }
    }
    :set_share(share) => {
      expect reviewer.put("/sampling", "\{\"percent\":{share}}").status() == 200
      @share = share
    }
    :draw => @draw(reviewer)
    :crash => {
      kill()
      start([])
    }
  }

  for edit each in @chats {
    for text in each.deliver(@rules) { @unsampled.get_or_insert(each.pair.adviser, []).push(text) }
  }
}

// Compares the lists that gather messages from several conversations.
fn Model.compare_lists(self, reviewer: TestClient) {
  for own in [@chats[Int(Pair.ann_cy)], @chats[Int(Pair.al_cy)]] {
    returned = own.bank.adviser.get("/returned")
    theirs = @chats.filter(chat => chat.pair.adviser == own.pair.adviser)
    expect texts_at(returned, "items", "message.text").sorted()
      == theirs.flat_map(chat => chat.texts_with(["rejected", "returned"])).sorted()
  }

  reviews = reviewer.get("/reviews")
  lines = List.filled_by(
    reviews.int_at("items.size"),
    i => texts_at(reviews, "items.{i}.waiting", "text"),
  )
  held_up = @chats.filter_map(chat => {
    first = try chat.messages.first_where(message => message.is_waiting())
    (first.sent_at, chat.texts_with(["held", "queued"]))
  })

  expect lines == held_up.sorted_by(it => it.0).map(it => it.1)
}

fn texts_at(reply: Reply, list: Str, field: Str) -> List<Text> {
  List.filled_by(reply.int_at("{list}.size"), i => reply.text_at("{list}.{i}.{field}"))
}

fn check_against_model(steps: [Step]) {
  with_bank(bank => {
    var model = new_model(bank)
    for step in steps {
      model.run(bank.reviewer, step)
      for chat in model.chats { chat.compare() }
      model.compare_lists(bank.reviewer)
    }

    // Whatever went out unreviewed, and hasn't been in a sample, has to be in this one.
    model.draw(bank.reviewer)
  })
}

test "the server agrees with a plain model" (steps: Steps) {
  set_time_limit(5m)
  check_against_model(steps)
}

// Generated steps seldom line these up.
test "edits in one conversation, while another waits" {
  check_against_model([
    :advise_risky,
    :advise(:plain, stands_alone: false),
    :turn_to(:al_cy),
    :advise_risky,
    :turn_to(:ann_cy),
    :reword(0, :risky),
    :reword(1, :unwarned),
    :reword(0, :unwarned),
    :approve_first,
  ])
}

test "rules come and go while messages wait" {
  check_against_model([
    :advise_risky,
    :advise(:doubtful, stands_alone: true),
    :advise(:unwarned, stands_alone: true),
    :add_rule,
    :retire(2),
    :retire(1),
    :follow(2, :risky),
    :reject(3),
    :follow(3, :plain),
    :retire(3),
    :approve_first,
    :reword(1, :unwarned),
  ])
}

test "a line can be worked through once its client is disabled, but not added to" {
  check_against_model([
    :turn_to(:ann_cleo),
    :advise_risky,
    :advise(:risky, stands_alone: true),
    :advise(:risky, stands_alone: true),
    :advise(:risky, stands_alone: true),
    :disable_cleo,
    :advise_risky,
    :reject(3),
    :follow(3, :plain),
    :follow(2, :plain),
    :crash,
    :reword(2, :plain),
    :withdraw(1),
    :approve_first,
    :advise_everyone,
  ])
}

test "each wording's preview, when it's sent or released in any way" {
  set_time_limit(2m)
  wording = each(Wording.all)
  check_against_model([
    :add_rule,
    :advise(wording, stands_alone: true),
    :approve_first,
    :ask(wording),
    :advise_risky,
    :reword(0, wording),
    :approve_first,
    :advise_risky,
    :advise(wording, stands_alone: true),
    :advise(:plain, stands_alone: false),
    :reject(2),
    :approve_first,
    :advise_risky,
    :advise(wording, stands_alone: true),
    :advise(:risky, stands_alone: true),
    :withdraw(2),
    :approve_first,
  ])
}
