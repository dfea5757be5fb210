// Runs generated steps on the server and on a plain model, which calls none of the server's code,
// and compares what each person sees after every step.
import json
import sha256
import server/scenarios { Reply, TestClient, kill, start, wait }
import ./scenes { Bank, column, disable, expect_conflict, join, with_bank }

with scenarios

// `breaks` is the phrase of the rules that it breaks, while one of those is in force. A wording
// with a `rest` is padded to its `width`, so that its preview (80) or its quote (60) is cut just
// before that, and `cut_breaks` is for that cut.
table Wording  | text: Str                  | width: Size | rest: Str? | breaks: Str? | cut_breaks: Str? {
  plain        | "hello"                    | 0           | none       | none         | none
  excused      | "not guaranteed"           | 0           | none       | none         | none
  risky        | "guaranteed"               | 0           | none       | "guaranteed" | none
  unwarned     | "returns"                  | 0           | none       | "returns"    | none
  warned       | "returns, capital at risk" | 0           | none       | none         | none
  doubtful     | "sure"                     | 0           | none       | "sure"       | none
  warned_early | "returns, capital at risk" | 80          | "."        | none         | none
  warned_late  | "returns, capital at ris"  | 80          | "k"        | none         | "returns"
  excused_late | "guaranteed"               | 80          | " not"     | none         | "guaranteed"
  risky_early  | "guaranteed"               | 80          | " to grow" | "guaranteed" | "guaranteed"
  risky_late   | "guarantee"                | 80          | "d"        | "guaranteed" | none
  split_word   | "sure"                     | 80          | "ly"       | none         | "sure"
  short_warned | "returns, capital at ris"  | 60          | "k"        | none         | "returns"
  short_risky  | "guaranteed"               | 60          | " too"     | "guaranteed" | "guaranteed"
  short_split  | "sure"                     | 60          | "ly"       | none         | "sure"
}

fn Wording.first_part(self) -> Text { @text.pad_start(@width, '-') }

// The conversations. Ann has two, and so does her client Cy.
table Pair | adviser: Str | client: Str {
  ann_cy   | "ann"        | "cy"
  ann_cleo | "ann"        | "cleo"
  al_cy    | "al"         | "cy"
}

type Side = adviser | client

// Which message a step is about, counting back from the latest.
type Back = Int where 0 <= it <= 3
type RuleNumber = Int where 1 <= it <= 4
type Share = Int where 1 <= it <= 100

// Counts back among all of a conversation's messages, or among those that failed.
type Target = any_message(Back) | failed(Back)

fn count_back(size: Int, back: Back) -> Int? {
  if size == 0 { none } else { max(size - 1 - back, 0) }
}

// Steps stay in one conversation until `turn_to`, so that its line has time to grow.
type Step =
  | advise(Wording, stands_alone: Bool)
  | advise_risky
  | advise_everyone
  | follow(Back, Wording)
  | ask(Wording)
  | reply(Back, Wording, stands_alone: Bool)
  | ask_about(Back, Wording)  // This counts back among the messages that the client has.
  | approve(Back, revision_is_stale: Bool)
  | approve_first
  | reject(Back)
  | withdraw(Back)
  | reword(Back, Wording)
  | mark_read(Side, Back)
  | turn_to(Pair)
  | disable_cleo  // Cy never is, so that most steps still have a client to watch them.
  | add_rule
  | retire(RuleNumber)
  | set_share(Share)
  | draw
  | draw_a_failure  // A plain message is sent, and the last in the latest sample fails.
  | judge(sample: Back, place: Back, passes: Bool)
  | pass_picks(sample: Back)
  | correct(Target, Wording, stands_alone: Bool)
  | waive(Target)
  | close(sample: Back)
  | crash

type Steps = List<Step> where it.size <= 40

data Message {
  sent_at: Moment,
  from: Side = :adviser,
  wording: Wording = :plain,
  stands_alone: Bool = false,
  revision: Int = 1,
  is_approved: Bool = false,
  status: Text = "queued",
  hides_preview: Bool = false,
  corrects: Int? = none,    // a place in `messages`
  finding: Text? = none,    // its status
  replies_to: Int? = none,  // a place in `messages`
  hides_quoted_text: Bool = false,
}

fn Message.is_waiting(self) -> Bool { @status == "held" or @status == "queued" }

fn Message.is_unsettled(self) -> Bool { @finding == "open" or @finding == "correcting" }

// No two messages are sent at the same time, so it's clear which has waited longer.
fn next_moment() -> Moment {
  wait(1s)
  Clock.now()
}

// Each rule's phrase, in the order added, or none once it's retired.
data Rules { phrases: List<Text?> = ["guaranteed", "returns"] }

fn Rules.forbid(self, phrase: Str?) -> Bool {
  phrase is some(broken) and @phrases.any(listed => listed == broken)
}

fn Message.is_risky_cut_at(self, width: Int, rules: Rules) -> Bool {
  @from is :adviser and @wording.width == width and rules.forbid(@wording.cut_breaks)
}

fn Message.screen(edit self, rules: Rules) {
  needs_review = rules.forbid(@wording.breaks) or @corrects is not none
  @status = if needs_review and not @is_approved { "held" } else { "queued" }
}

data Chat {
  pair: Pair,
  bank: Bank,
  messages: List<Message> = [],
  delivered: List<Int> = [],  // places in `messages`, in the order that the client got them
  marks: [Int; 2] = [0, 0],   // how many of those each side has read
  is_client_disabled: Bool = false,
}

// Every message has its own text, so that one can't pass for another.
fn Chat.text_of(self, wording: Wording, at: Int) -> Text {
  "{wording.first_part()}{wording.rest else ""} {@pair.name} #{at}"
}

fn Chat.text(self, at: Int) -> Text { @text_of(@messages[at].wording, at) }

fn Chat.texts_with(self, statuses: [Str]) -> List<Text> {
  var texts = List<Text>()
  for at, message in @messages {
    if statuses.has(message.status) { texts.push(@text(at)) }
  }

  texts
}

fn Chat.find(self, back: Back) -> Int? { count_back(@messages.size, back) }

fn Chat.aim(self, target: Target) -> Int? {
  failed = List.filled_by(@messages.size, at => at).filter(at => @messages[at].finding is not none)
  match target {
    :any_message(back) => @find(back)
    :failed(back) => count_back(failed.size, back).map(i => failed[i])
  }
}

// If this message is a correction, its original's finding gets this status.
fn Chat.move_finding(edit self, at: Int, status: Str) {
  if @messages[at].corrects is some(original) { @messages[original].finding = some(status) }
}

// Returns none for someone who's shut out.
fn Chat.person(self, side: Side) -> TestClient? {
  if side is :client and @is_client_disabled { return none }
  some(if side is :adviser { @bank.adviser } else { @bank.client })
}

data Sent { pair: Pair, at: Int }

fn Chat.settle_quote(edit self, at: Int, rules: Rules) {
  quoted = @messages[at].replies_to else return
  earlier = @messages[quoted]
  is_ruled_out = earlier.from is :adviser
    and @text(quoted).size <= 60
    and not earlier.is_approved
    and rules.forbid(earlier.wording.breaks)
  @messages[at].hides_quoted_text =
    earlier.is_risky_cut_at(60, rules) or is_ruled_out or earlier.finding == "corrected"
}

// Returns the messages that went out with no review.
fn Chat.deliver(edit self, rules: Rules) -> List<Sent> {
  var unreviewed = List<Sent>()
  for at in 0..@messages.size {
    if @messages[at].status == "queued" { @messages[at].screen(rules) }
    if @messages[at].status == "held" { break }
    if @messages[at].status != "queued" { continue }
    @messages[at].status = "delivered"
    @messages[at].hides_preview = @messages[at].is_risky_cut_at(80, rules)
    @settle_quote(at, rules)
    @delivered.push(at)
    @move_finding(at, "corrected")
    if not @messages[at].is_approved { unreviewed.push(Sent { pair: @pair, at }) }
  }

  unreviewed
}

fn Chat.advise(edit self, wording: Wording, stands_alone: Bool, rules: Rules) {
  at = @messages.size
  sent_at = next_moment()
  body = "\{\"text\":\"{@text_of(wording, at)}\",\"stands_alone\":{stands_alone}}"
  reply = @bank.adviser.post("{@bank.path()}/messages", body)
  if @is_client_disabled { return expect_conflict(reply, "client_disabled") }

  expect reply.status() == 201
  @messages.push(Message { sent_at, wording, stands_alone })
  @messages[at].screen(rules)
}

fn Chat.follow(edit self, earlier: Int, wording: Wording, rules: Rules) {
  at = @messages.size
  sent_at = next_moment()
  body = "\{\"text\":\"{@text_of(wording, at)}\",\"follows\":{earlier + 1}}"
  reply = @bank.adviser.post("{@bank.path()}/messages", body)
  if @is_client_disabled { return expect_conflict(reply, "client_disabled") }
  if not @messages[earlier].is_waiting() and @messages[earlier].status != "delivered" {
    return expect_conflict(reply, "follows_stopped")
  }

  expect reply.status() == 201
  @messages.push(Message { sent_at, wording })
  @messages[at].screen(rules)
}

fn Chat.reply(edit self, quoted: Int, wording: Wording, stands_alone: Bool, rules: Rules) {
  at = @messages.size
  sent_at = next_moment()
  reply = @bank.reply(@bank.adviser, @text_of(wording, at), quoted + 1, stands_alone)
  if @is_client_disabled { return expect_conflict(reply, "client_disabled") }

  expect reply.status() == 201
  @messages.push(Message { sent_at, wording, stands_alone, replies_to: quoted })
  @messages[at].screen(rules)
}

fn Chat.correct(edit self, original: Int, wording: Wording, stands_alone: Bool, rules: Rules) {
  at = @messages.size
  sent_at = next_moment()
  body = json.object().put("text", @text_of(wording, at)).put("corrects", original + 1)
  reply =
    @bank.adviser.post("{@bank.path()}/messages", body.put("stands_alone", stands_alone).finish())
  if @is_client_disabled { return expect_conflict(reply, "client_disabled") }
  if @messages[original].finding != "open" { return expect_conflict(reply, "nothing_to_correct") }

  expect reply.status() == 201
  @messages.push(Message { sent_at, wording, stands_alone, corrects: original })
  @messages[at].screen(rules)
  @move_finding(at, "correcting")
}

fn Chat.waive(edit self, at: Int) {
  reply = @bank.waive(at + 1)
  if @messages[at].finding != "open" { return expect_conflict(reply, "nothing_to_waive") }
  expect reply.status() == 200
  @messages[at].finding = some("waived")
}

fn Chat.ask(edit self, wording: Wording) {
  client = @person(:client) else return
  at = @messages.size
  @messages.push(Message { sent_at: next_moment(), from: :client, wording, status: "delivered" })

  @delivered.push(at)
  expect @bank.say(client, @text(at)).status() == 201
}

fn Chat.ask_about(edit self, back: Back, wording: Wording, rules: Rules) {
  client = @person(:client) else return
  i = count_back(@delivered.size, back) else return
  at = @messages.size
  @messages.push(Message {
    sent_at: next_moment(),
    from: :client,
    wording,
    status: "delivered",
    replies_to: @delivered[i],
  })

  @settle_quote(at, rules)
  @delivered.push(at)
  expect @bank.reply(client, @text(at), i + 1).status() == 201
}

fn Chat.approve(edit self, at: Int, is_stale: Bool) {
  reply = @bank.approve(at + 1, @messages[at].revision - if is_stale { 1 } else { 0 })
  if not did_work(reply, @messages[at].status == "held" and not is_stale) { return }
  @messages[at].is_approved = true
  @messages[at].status = "queued"
}

fn Chat.stop(edit self, reply: Reply, at: Int, status: Str) {
  if not did_work(reply, @messages[at].is_waiting()) { return }
  @messages[at].status = status
  @move_finding(at, "open")
  for later in at + 1..@messages.size {
    if not @messages[later].is_waiting() or @messages[later].stands_alone { continue }
    @messages[later].status = "returned"
    @move_finding(later, "open")
  }
}

fn Chat.reword(edit self, at: Int, wording: Wording, rules: Rules) {
  was = copy @messages[at]
  wait(1s)
  reply = @bank.reword(at + 1, @text_of(wording, at), was.revision)
  has_reply_in_review = @messages.any(other => {
    other.replies_to == at and other.is_waiting() and (other.status == "held" or other.is_approved)
  })

  if was.is_waiting() and has_reply_in_review { return expect_conflict(reply, "reply_in_review") }
  if not did_work(reply, was.is_waiting()) { return }
  @messages[at] = Message { ..was, wording, revision: was.revision + 1, is_approved: false }
  @messages[at].screen(rules)
}

fn Chat.mark_read(edit self, side: Side, back: Back) {
  reader = @person(side) else return
  position = max(@delivered.size - back, 0)
  expect reader.post("{@bank.path()}/read", "\{\"position\":{position}}").status() == 204
  @marks[Int(side)] = max(@marks[Int(side)], position)
}

fn did_work(reply: Reply, should_work: Bool) -> Bool {
  expect reply.status() == if should_work { 200 } else { 409 }
  should_work
}

data FindingFields { status: Text }
data QuoteFields { number: Int? = none, position: Int? = none, from: Side, text: Text? }
data StaffFields is json.Json { finding: FindingFields?, corrects: Int?, quote: QuoteFields? }
data ClientFields is json.Json { corrects: Int?, corrected_by: Int?, quote: QuoteFields? }

fn Chat.staff_quote(self, at: Int) -> QuoteFields? {
  quoted = try @messages[at].replies_to
  QuoteFields {
    number: quoted + 1,
    from: @messages[quoted].from,
    text: some(@text(quoted).first_bytes(60)),
  }
}

fn Chat.client_quote(self, at: Int) -> QuoteFields? {
  quoted = try @messages[at].replies_to
  QuoteFields {
    position: (try @delivered.find(quoted)) + 1,
    from: @messages[quoted].from,
    text: if @messages[at].hides_quoted_text { none } else { some(@text(quoted).first_bytes(60)) },
  }
}

fn Chat.compare_links(self, listed: Reply) {
  for i, at in @delivered {
    expect json.decode<ClientFields>(listed.json_at("items.{i}")) == ClientFields {
      corrects: @delivered.find_where(other => @messages[at].corrects == other).map(it => it + 1),
      corrected_by: @delivered
        .find_where(other => @messages[other].corrects == at)
        .map(it => it + 1),
      quote: @client_quote(at),
    }
  }
}

fn Chat.compare(self) {
  if not @is_client_disabled {
    expect @bank.client_sees() == @delivered.map(at => @text(at)).join(", ")
    @compare_links(@bank.messages(@bank.client))
  }

  for staff in [@bank.adviser, @bank.reviewer] {
    listed = @bank.messages(staff)
    expect column(listed, "status") == @messages.map(message => message.status).join(", ")
    expect column(listed, "text") == List.filled_by(@messages.size, at => @text(at)).join(", ")
    for at, message in @messages {
      shown = json.decode<StaffFields>(listed.json_at("items.{at}"))
      expect shown.finding?.status == message.finding
        and shown.corrects == message.corrects.map(it => it + 1)
        and shown.quote == @staff_quote(at)
    }
  }

  for side in Side.all {
    reader = @person(side) else continue
    summary = reader.get(@bank.path())
    expect summary.int_at("unread")
      == @delivered[@marks[Int(side)]..].count(at => @messages[at].from != side)
    @compare_preview(summary)
  }
}

fn Chat.compare_preview(self, summary: Reply) {
  last = @delivered.last() else {
    expect not summary.contains("preview")
    return
  }

  expect summary.int_at("preview.position") == @delivered.size
  if @messages[last].hides_preview {
    expect not summary.json_at("preview").contains("text")
  } else {
    expect summary.text_at("preview.text") == @text(last).first_bytes(80)
  }
}

data Sample {
  population: List<Sent>,
  picks: List<Int>,
  passes: Map<Int, Bool> = Map(),  // for each place that's judged
  is_closed: Bool = false,
}

fn Sample.unjudged(self) -> List<Int> { @picks.filter(place => not @passes.has(place)) }

fn Sample.failed(self) -> List<Sent> {
  @passes.filter_map((place, passes) => if passes { none } else { some(@population[place]) })
}

data Model {
  chats: List<Chat>,
  current: Pair = :ann_cy,
  rules: Rules = Rules {},
  share: Int = 10,
  unsampled: Map<Text, List<Sent>> = Map(),  // by adviser
  samples: List<Sample> = [],
  failures: List<Sent> = [],  // in the order judged
}

fn Model.texts(self, messages: [Sent]) -> Text {
  messages.map(sent => @chats[Int(sent.pair)].text(sent.at)).join(", ")
}

fn Model.unsettled(self, messages: [Sent]) -> List<Sent> {
  messages.filter(sent => @chats[Int(sent.pair)].messages[sent.at].is_unsettled())
}

fn new_model(bank: Bank) -> Model {
  (al, cleo) = (join(bank.admin, "al", "adviser"), join(bank.admin, "cleo", "client"))
  with_cleo = bank.adviser.post("/conversations", `{"client":"cleo"}`).text_at("id")
  with_al = al.post("/conversations", `{"client":"cy"}`).text_at("id")
  Model {
    chats: [
      Chat { pair: :ann_cy, bank },
      Chat { pair: :ann_cleo, bank: Bank { ..bank, client: cleo, id: with_cleo } },
      Chat { pair: :al_cy, bank: Bank { ..bank, adviser: al, id: with_al } },
    ],
  }
}

// This follows the Python that README.md gives to auditors.
fn audit(seed: Str, population: Int, share: Int) -> List<Int> {
  wanted = (population * share + 99) / 100
  var picked = List<Int>()
  for place in 0..population {
    var roll = 0
    for byte in sha256.sha256("{seed}:{place}")[..6] { roll = roll * 256 + Int(byte) }
    if roll % (population - place) < wanted - picked.size { picked.push(place) }
  }

  picked
}

fn Model.draw(edit self, reviewer: TestClient) {
  drawn = reviewer.post("/samples", "")
  for i in 0..drawn.int_at("items.size") {
    population = @unsampled.swap_remove(drawn.text_at("items.{i}.adviser")) else []
    picks = audit(drawn.text_at("items.{i}.seed"), population.size, @share)
    expect drawn.int_at("items.{i}.population") == population.size > 0
    expect drawn.int_at("items.{i}.size") == picks.size

    path = "/samples/{drawn.int_at("items.{i}.number")}"
    expect column(reviewer.get("{path}/population?limit=200"), "message.text") == @texts(population)
    expect column(reviewer.get("{path}/picks?limit=200"), "message.text")
      == @texts(picks.map(place => population[place]))
    @samples.push(Sample { population, picks })
  }

  expect @unsampled.is_empty()
}

fn Model.judge(edit self, i: Int, place: Int, passes: Bool) {
  bank = @chats[0].bank
  reply = if passes { bank.pass_place(place, i + 1) } else { bank.fail_place(place, i + 1) }
  if @samples[i].is_closed { return expect_conflict(reply, "sample_closed") }
  if @samples[i].passes.has(place) { return expect_conflict(reply, "already_judged") }

  expect reply.status() == 201
  @samples[i].passes[place] = passes
  if passes { return }
  sent = @samples[i].population[place]
  @chats[Int(sent.pair)].messages[sent.at].finding = some("open")
  @failures.push(sent)
}

fn Model.close(edit self, i: Int) {
  reply = @chats[0].bank.close(i + 1)
  if @samples[i].is_closed { return expect_conflict(reply, "sample_closed") }
  if not @samples[i].unjudged().is_empty() or not @unsettled(@samples[i].failed()).is_empty() {
    return expect_conflict(reply, "sample_unfinished")
  }

  expect reply.status() == 200
  @samples[i].is_closed = true
}

fn Model.run(edit self, reviewer: TestClient, step: Step) {
  edit chat = @chats[Int(@current)]
  match step {
    :advise(wording, stands_alone) => chat.advise(wording, stands_alone, @rules)
    :advise_risky => chat.advise(:risky, false, @rules)
    :advise_everyone => for edit each in @chats { each.advise(:plain, false, @rules) }
    :follow(back, wording) => if chat.find(back) is some(at) { chat.follow(at, wording, @rules) }
    :ask(wording) => chat.ask(wording)
    :reply(back, wording, stands_alone) => if chat.find(back) is some(at) {
      chat.reply(at, wording, stands_alone, @rules)
    }
    :ask_about(back, wording) => chat.ask_about(back, wording, @rules)
    :approve(back, is_stale) => if chat.find(back) is some(at) { chat.approve(at, is_stale) }
    :approve_first => if chat.messages.find_where(it => it.is_waiting()) is some(at) {
      chat.approve(at, false)
    }
    :reject(back) => if chat.find(back) is some(at) {
      chat.stop(chat.bank.reject(at + 1, chat.messages[at].revision), at, "rejected")
    }
    :withdraw(back) => if chat.find(back) is some(at) {
      chat.stop(chat.bank.withdraw(at + 1, chat.messages[at].revision), at, "withdrawn")
    }
    :reword(back, wording) => if chat.find(back) is some(at) { chat.reword(at, wording, @rules) }
    :mark_read(side, back) => chat.mark_read(side, back)
    :turn_to(pair) => @current = pair
    :disable_cleo => {
      disable(chat.bank.admin, "cleo")
      @chats[Int(Pair.ann_cleo)].is_client_disabled = true
    }
    :add_rule => {
      expect reviewer.post("/rules", `{"phrase":"sure"}`).status() == 201
      @rules.phrases.push("sure")
    }
    :retire(number) => {
      exists = number <= @rules.phrases.size
      expect reviewer.delete("/rules/{number}").status() == if exists { 204 } else { 404 }
      if exists { @rules.phrases[number - 1] = none }
    }
    :set_share(share) => {
      expect reviewer.put("/sampling", "\{\"percent\":{share}}").status() == 200
      @share = share
    }
    :draw => @draw(reviewer)
    :draw_a_failure => for part in [Step.advise(:plain, false), :draw, :judge(0, 0, false)] {
      @run(reviewer, part)
    }
    :judge(sample, back, passes) => if count_back(@samples.size, sample) is some(i) {
      @judge(i, max(@samples[i].population.size - 1 - back, 0), passes)
    }
    :pass_picks(sample) => if count_back(@samples.size, sample) is some(i) {
      for place in @samples[i].unjudged() { @judge(i, place, true) }
    }
    :correct(target, wording, stands_alone) => if chat.aim(target) is some(at) {
      chat.correct(at, wording, stands_alone, @rules)
    }
    :waive(target) => if chat.aim(target) is some(at) { chat.waive(at) }
    :close(sample) => if count_back(@samples.size, sample) is some(i) { @close(i) }
    :crash => {
      kill()
      start([])
    }
  }

  for edit each in @chats {
    for sent in each.deliver(@rules) { @unsampled.get_or_insert(each.pair.adviser, []).push(sent) }
  }
}

// Compares the lists that gather messages from several conversations.
fn Model.compare_lists(self, reviewer: TestClient) {
  for own in [@chats[Int(Pair.ann_cy)], @chats[Int(Pair.al_cy)]] {
    returned = own.bank.adviser.get("/returned")
    theirs = @chats.filter(chat => chat.pair.adviser == own.pair.adviser)
    expect texts_at(returned, "items", "message.text").sorted()
      == theirs.flat_map(chat => chat.texts_with(["rejected", "returned"])).sorted()
    expect column(own.bank.adviser.get("/findings"), "message.text")
      == @texts(@unsettled(@failures).filter(sent => sent.pair.adviser == own.pair.adviser))
  }

  reviews = reviewer.get("/reviews")
  lines = List.filled_by(
    reviews.int_at("items.size"),
    i => texts_at(reviews, "items.{i}.waiting", "text"),
  )
  held_up = @chats.filter_map(chat => {
    first = try chat.messages.first_where(message => message.is_waiting())
    (first.sent_at, chat.texts_with(["held", "queued"]))
  })

  expect lines == held_up.sorted_by(it => it.0).map(it => it.1)
}

fn Model.compare_samples(self, reviewer: TestClient) {
  expect column(reviewer.get("/findings"), "message.text") == @texts(@unsettled(@failures))
  expect column(reviewer.get("/picks?limit=200"), "message.text")
    == @texts(@samples.flat_map(sample => sample.unjudged().map(place => sample.population[place])))

  listed = reviewer.get("/samples?limit=200")
  var open = List<Text>()
  for i, sample in @samples.reversed() {
    expect listed.int_at("items.{i}.unjudged") == sample.unjudged().size
    expect listed.int_at("items.{i}.failed") == sample.failed().size
    expect listed.int_at("items.{i}.unsettled") == @unsettled(sample.failed()).size
    expect listed.json_at("items.{i}").contains("closed_by") == sample.is_closed
    if not sample.is_closed { open.push("{@samples.size - i}") }
  }

  expect column(reviewer.get("/samples?open=true&limit=200"), "number") == open.join(", ")
}

fn texts_at(reply: Reply, list: Str, field: Str) -> List<Text> {
  List.filled_by(reply.int_at("{list}.size"), i => reply.text_at("{list}.{i}.{field}"))
}

fn check_against_model(steps: [Step]) {
  with_bank(bank => {
    var model = new_model(bank)
    for step in steps {
      model.run(bank.reviewer, step)
      for chat in model.chats { chat.compare() }
      model.compare_lists(bank.reviewer)
      model.compare_samples(bank.reviewer)
    }

    // Whatever went out unreviewed, and hasn't been in a sample, has to be in this one.
    model.draw(bank.reviewer)
  })
}

test "the server agrees with a plain model" (steps: Steps) {
  set_time_limit(5m)
  check_against_model(steps)
}

// Generated steps seldom line these up.
test "edits in one conversation, while another waits" {
  check_against_model([
    :advise_risky,
    :advise(:plain, stands_alone: false),
    :turn_to(:al_cy),
    :advise_risky,
    :turn_to(:ann_cy),
    :reword(0, :risky),
    :reword(1, :unwarned),
    :reword(0, :unwarned),
    :approve_first,
  ])
}

test "rules come and go while messages wait" {
  check_against_model([
    :advise_risky,
    :advise(:doubtful, stands_alone: true),
    :advise(:unwarned, stands_alone: true),
    :add_rule,
    :retire(2),
    :retire(1),
    :follow(2, :risky),
    :reject(3),
    :follow(3, :plain),
    :retire(3),
    :approve_first,
    :reword(1, :unwarned),
  ])
}

test "a line can be worked through once its client is disabled, but not added to" {
  check_against_model([
    :turn_to(:ann_cleo),
    :advise_risky,
    :advise(:risky, stands_alone: true),
    :advise(:risky, stands_alone: true),
    :advise(:risky, stands_alone: true),
    :disable_cleo,
    :advise_risky,
    :reject(3),
    :follow(3, :plain),
    :follow(2, :plain),
    :crash,
    :reword(2, :plain),
    :withdraw(1),
    :approve_first,
    :advise_everyone,
  ])
}

test "each wording's preview, when it's sent or released in any way" {
  set_time_limit(2m)
  wording = each(Wording.all)
  check_against_model([
    :add_rule,
    :advise(wording, stands_alone: true),
    :approve_first,
    :ask(wording),
    :advise_risky,
    :reword(0, wording),
    :approve_first,
    :advise_risky,
    :advise(wording, stands_alone: true),
    :advise(:plain, stands_alone: false),
    :reject(2),
    :approve_first,
    :advise_risky,
    :advise(wording, stands_alone: true),
    :advise(:risky, stands_alone: true),
    :withdraw(2),
    :approve_first,
  ])
}

test "each wording's quote, when it's delivered, waiting, edited or stopped" {
  set_time_limit(2m)
  wording = each(Wording.all)
  check_against_model([
    :advise_everyone,
    :advise(wording, stands_alone: false),
    :reply(0, :plain, stands_alone: false),
    :approve_first,
    :ask_about(1, wording),
    :reply(0, :plain, stands_alone: false),
    :turn_to(:al_cy),
    :advise_risky,
    :reply(0, :plain, stands_alone: true),
    :ask_about(0, :plain),
    :add_rule,
    :reword(2, wording),
    :approve_first,
    :advise_risky,
    :advise(wording, stands_alone: false),
    :reply(0, :plain, stands_alone: true),
    :reject(2),
  ])
}

test "each wording's quote, after a new rule, a fail, a waiver or a correction" {
  set_time_limit(2m)
  wording = each(Wording.all)
  check_against_model([
    :advise(wording, stands_alone: false),
    :approve_first,
    :advise_risky,
    :reply(1, :plain, stands_alone: false),
    :add_rule,
    :ask_about(0, :plain),
    :approve_first,
    :retire(3),
    :ask_about(3, :plain),
    :turn_to(:al_cy),
    :draw,
    :advise(wording, stands_alone: false),
    :draw,
    :judge(0, 0, passes: false),
    :correct(:failed(0), :plain, stands_alone: false),
    :ask_about(0, :plain),
    :reply(2, :plain, stands_alone: false),
    :approve_first,
    :ask_about(3, :plain),
    :turn_to(:ann_cleo),
    :draw_a_failure,
    :waive(:failed(0)),
    :reply(0, :plain, stands_alone: false),
  ])
}

test "an edit under a reply that's held, approved, queued or stopped" {
  check_against_model([
    :advise_risky,
    :reply(0, :risky, stands_alone: true),
    :reword(1, :plain),
    :approve(0, revision_is_stale: false),
    :crash,
    :reword(1, :unwarned),
    :reword(0, :plain),
    :reword(1, :unwarned),
    :reply(0, :risky, stands_alone: true),
    :reword(1, :excused),
    :reword(2, :risky),
    :reject(0),
    :reword(1, :excused),
    :approve_first,
  ])
}

test "a review that begins with findings in every conversation agrees too" (steps: Steps) {
  set_time_limit(5m)
  start: List<Step> = [:advise_everyone, :advise_everyone, :draw]
  verdicts = List.filled_by(6, i => Step.judge(i % 2, i / 2, passes: false))
  check_against_model(
    start + verdicts + [:correct(:failed(0), :plain, stands_alone: false)] + steps
  )
}

test "several corrections in one line, each of which ends in its own way" {
  check_against_model([
    :draw_a_failure,
    :draw_a_failure,
    :draw_a_failure,
    :correct(:failed(0), :plain, stands_alone: false),
    :correct(:failed(1), :risky, stands_alone: false),
    :correct(:failed(2), :warned_late, stands_alone: true),
    :reword(2, :plain),
    :approve(0, revision_is_stale: false),
    :waive(:failed(2)),
    :withdraw(2),
    :close(2),
    :correct(:failed(1), :plain, stands_alone: false),
    :correct(:failed(0), :plain, stands_alone: false),
    :approve(0, revision_is_stale: false),
    :close(0),
    :crash,
    :approve_first,
    :close(0),
    :judge(0, 0, passes: true),
  ])
}

test "a correction that was waiting when its client was disabled can still go out" {
  check_against_model([
    :turn_to(:ann_cleo),
    :draw_a_failure,
    :draw_a_failure,
    :correct(:failed(0), :plain, stands_alone: false),
    :disable_cleo,
    :correct(:failed(1), :plain, stands_alone: false),
    :approve_first,
    :waive(:failed(1)),
    :close(0),
    :close(1),
  ])
}
