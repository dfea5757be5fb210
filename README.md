# Held Messages Keep Their Place

This is an HTTP service through which a bank's advisers write to their clients, while compliance staff
review what they say. Reviewers write rules about risky wording. An adviser's message that breaks a rule
is *held* until a reviewer decides on it, and their later messages are *queued* behind it, so that the
client gets them in the order written. The waiting messages in one conversation are called its *line*.

Reviewers also draw a repeatable *sample* of the messages that went out unreviewed. They judge it, and
sign it off once each message that failed is corrected or waived.

Read the [limits](#limits) before you rely on it. SPEC.md is the owner's brief, NOTES.md has the rules
that must always hold and some finer ones, and AGENTS.md is for whoever changes the code.

## Running it
Build the server, and start it with a name and a password for the first admin:

```sh
stet build
ADMIN_NAME=admin ADMIN_PASSWORD='admin password' tmp/main
```

It listens on `HOST` and `PORT` (127.0.0.1:8080), and saves its data in `DATA` (./data). All of the
data is also kept in memory.

Then run this in another shell. It needs Python 3, curl 7.82 or later, and a server with no data yet. It
sets up a reviewer, an adviser and a client, and takes two messages through review and a sample.

```sh
api() { curl -s "127.0.0.1:8080$2" -H "Authorization: Bearer $1" ${3:+--json "$3"}; echo; }
field() { python3 -c "import json, sys; print(json.load(sys.stdin)['$1'])"; }
login() { curl -s 127.0.0.1:8080/login -d "name=$1&password=$1+password" | field token; }
join() {
  code=$(api "$admin" /people "{\"name\":\"$1\",\"role\":\"$2\"}" | field code)
  curl -s 127.0.0.1:8080/activate -d "code=$code&password=$1+password"; login "$1"
}
admin=$(login admin); rita=$(join rita reviewer); ann=$(join ann adviser); cy=$(join cy client)

api "$rita" /rules '{"phrase":"guaranteed","excuses":["not"]}'
chat=/conversations/$(api "$ann" /conversations '{"client":"cy"}' | field id)
api "$ann" "$chat/messages" '{"text":"Your deposit is guaranteed."}'  # held
api "$ann" "$chat/messages" '{"text":"Shall I call you?"}'            # queued
api "$cy" "$chat/messages"                                            # nothing yet
api "$rita" "$chat/messages/1/approve" '{"revision":1}'
api "$cy" "$chat/messages"                                            # both, in order
api "$rita" /samples '{}'                                             # 1 of 1 unreviewed
api "$rita" /samples/1/verdicts '{"place":0,"result":"pass"}'
api "$rita" /samples/1/close '{}'                                     # signed off
```

## Routes
Bodies are JSON, and a `?` marks an optional field. `…` stands for `/conversations/:id`.

| Who | Route | Body, or what it returns |
|-|-|-|
| Admin | `POST /people` | `name`, `role` (client, adviser or reviewer). Returns a `code` to hand over |
| | `POST /people/:id/renew` | Returns the person with a new `code`, and ends the old one |
| | `GET /people`, `POST /people/:id/disable` | |
| Anyone | `POST /activate` | `code`, `password` |
| | `POST /login`, `POST /logout` | `name`, `password`. Returns a bearer `token` |
| All three roles | `GET /conversations`, `GET …` | Previews and unread counts |
| | `GET …/messages` | The caller's version of the conversation |
| Client, adviser | `POST …/messages` | `text`, `replies_to?`. An adviser may add `stands_alone` or `follows`, and `corrects` |
| | `POST …/read` | The `position` that they've read up to |
| Adviser | `POST /conversations` | The `client`'s name |
| | `PUT …/messages/:number` | `revision`, `text` |
| | `POST …/messages/:number/withdraw` | `revision` |
| | `GET /returned` | Their rejected and returned messages |
| Adviser, reviewer | `GET /findings` | Unsettled findings, earliest fail first. An adviser gets their own |
| Reviewer | `POST /rules` | `phrase`, `excuses?`, `distance?`, `warning?` |
| | `GET /rules`, `DELETE /rules/:number` | A deleted rule stays listed, as retired |
| | `GET /reviews` | Conversations with held messages, longest wait first |
| | `POST …/messages/:number/approve` | `revision` |
| | `POST …/messages/:number/reject` | `revision`, `reason` |
| | `GET …/messages/:number/revisions` | Every wording that it has had |
| | `GET /sampling`, `PUT /sampling` | `percent`, the required share: 1 to 100, and 10 at first |
| | `POST /samples`, `GET /samples` | Draws for every adviser, or lists what's been drawn. `?open=true` leaves out closed ones |
| | `GET /samples/:number/picks`, `GET /samples/:number/population` | Its messages, with any `verdict` |
| | `GET /picks` | Every pick that lacks a verdict, by `sample` and then `place` |
| | `POST /samples/:number/verdicts` | `place`, `result` (pass or fail), and for a fail a `reason` |
| | `POST …/messages/:number/waive` | `reason` |
| | `POST /samples/:number/close` | Returns the sample, with `closed_by` and `closed_at` |

Lists take a `limit` of 1 to 200. A conversation's or a sample's messages take `after`, which is the
count to skip, and other lists take `from`, which is the `next` of the page before.

### Accounts
- The admin invites each person, and hands them the code with which they choose a password. Inviting a
  name that's in use, in any case, gets 409 `taken`, even if its holder hasn't activated.
- A lost or expired code is renewed instead. That gets 409 `not_renewable` for someone who has activated
  or is disabled.
- An adviser's new message to a disabled client gets 409 `client_disabled`, as does a new conversation.

### Rules
- A rule holds an adviser's message that has its `phrase`. Phrases, excuses and warnings match whole
  words, whatever their case, accents, punctuation or invisible characters.
- A use of the phrase is excused if one of the `excuses` comes before or after it in the same sentence,
  with at most `distance` words between them. That's 0 to 20, and 3 by default.
- A rule with a `warning` doesn't hold a message that has the warning anywhere in it.
- A figure in a warning or an excuse has to be written as the rule has it, apart from spaces beside a
  sign, and whether a minus is `-`, `–` or `−`. A phrase is found whatever its signs and separators, so
  "100% safe" catches "100 safe".
- A figure is a number with whatever might belong to it. That's any point, comma, dash or sign that
  touches it, such as `+`, `<`, `£`, `A$` or `%`, and any other digit, currency sign, percent sign or `−`
  that's at most a space away. It leaves out brackets and quotes around it, a full stop or a comma after
  it, the hyphen in "30-day", and a dash with a space between.
- So the warning "5% fee" is met by "Fund - 5% fee" and "(5 % fee)". It isn't met by "0.5% fee" or "£5
  fee", or by the doubtful "Fund-5% fee" and "In 2024 5% fee".

### Messages
- Staff know a message by its `number`, in the order written. Its `status` is held, queued, delivered,
  rejected, withdrawn or returned. A client sees only a `position`, in the order delivered.
- Whoever acts on a waiting message sends the `revision` that they read. If there's a newer one, they get
  409 `wording_changed`.
- When a message is rejected or withdrawn, those waiting behind it are returned to the adviser, even if
  they were approved, unless they were marked `stands_alone`. All three are ways to be *stopped*.
- A new message that `follows` the number of one that was stopped gets 409 `follows_stopped`.
- After 200 messages in one conversation, a client gets 409 `daily_limit` there until midnight UTC.
- Send an `Idempotency-Key` header with a message, so that a retry doesn't write it twice.

### Previews and quotes
- A conversation's `preview` has the last delivery's first 80 characters. It has no `text` if that cuts an
  adviser's message down to wording that would have been held when it was delivered.
- `replies_to` names an earlier message, by its `number` for an adviser and its `position` for a client,
  or else gets 400. An edit keeps it. The reply has a `quote`, with that message's `from`, its first 60
  characters as `text`, and its `number` for staff or its `position` for the client.
- A client gets no `quote` of a message that was rejected, withdrawn or returned. Their quote of an
  adviser's message has no `text` if that would have been held when the reply was delivered, unless it's
  the whole of an approved message. Nor has it if the message's correction was delivered before the
  reply. In each case the reply goes out as usual, and staff see the whole quote.
- While a held or approved reply waits, an edit of the message that it answers gets 409
  `reply_in_review`. The adviser can withdraw the reply first, or edit it until it's only queued.

### Samples and findings
- A sample's *population* is what reached clients unreviewed since its adviser's last sample. Each of
  those messages has a `place`, and the *picks* are the places that have to be judged.
- A verdict is final, and another for that place gets 409 `already_judged`. A fail gives the message a
  `finding` in staff's versions, with the `reason` and a `status`: open, correcting, corrected or
  waived. The first two are unsettled. Only reviewers see its `waiver`.
- `corrects` is the number of a message whose finding is open, or else it gets 409 `nothing_to_correct`,
  as a waiver gets `nothing_to_waive`. A correction is always held. Once it's delivered, the client sees
  `corrects` on it and `corrected_by` on the original, each with the other's position.
- `corrected` means that the correction was delivered, and not that it was read. It counts even if the
  client was disabled while it waited.
- A sample counts its `unjudged` picks, its `failed` places and its `unsettled` findings. A close gets
  409 `sample_unfinished` until the first and last are 0. After it, a verdict or a close gets 409
  `sample_closed`.

An auditor can repeat a draw from the sample's own fields. This returns the `place` of each pick:

```python
import hashlib

def picks(seed, population, percent):
    wanted, picked = -(-population * percent // 100), []
    for place in range(population):
        roll = int.from_bytes(hashlib.sha256(f"{seed}:{place}".encode()).digest()[:6], "big")
        if roll % (population - place) < wanted - len(picked):
            picked.append(place)
    return picked
```

## How sure it is
`stet prove --thorough` checks the proofs, and `stet test --thorough --scripts` runs the tests. The proofs
take the store's word for what it saves, and the library's for who is signed in.

**These are proved of every change that any route saves.**
- An adviser's text is delivered only if it breaks no rule in force, or a reviewer approved exactly that
  text. A preview shows part of it only if that part broke no rule on delivery.
- A client's quote shows an adviser's words only if they broke no rule when the reply was delivered, or
  are the whole of an approved message. Previews and quotes from earlier releases stay as they were.
- A client's quote points to the message that the reply answers, and is left out if they don't have it.
  That message's text never changes while the reply is held, or approved and waiting.
- Only its writer writes, edits or withdraws a message. Only reviewers approve, reject, set the share,
  draw, judge, waive or close. A client sends at most 200 messages a day in one conversation.
- A message that leaves a line is put on record, and the first that still waits is held. A rejection or
  a withdrawal returns just the messages behind it that don't stand alone.
- A sample has the share in force, rounded up, begins where the last one ended, and can be drawn again.
  It's closed only if every pick is judged, and each fail is waived or corrected in approved wording.
- Deliveries, records, replaced wordings, verdicts and sign-offs never change.

**These are proved of the functions that the routes call.**
- A new or edited message of an adviser's is held exactly when it breaks a rule or is a correction. A line
  releases from the front, in the order written, and an approval goes only to the revision that it names.
- A preview or an unread count doesn't depend on any wording that's waiting, stopped or replaced.
- A verdict is accepted exactly for an unjudged place in an open sample, a waiver for an open finding, and
  a close for an open sample that's judged and settled.
- The check for a conversation admits just its client, its adviser and reviewers.

**These aren't proved, but are checked on every change,** which isn't saved if it fails.
- An adviser's deliveries are stored in the order written, and each unreviewed one can be sampled once.
- A client's quote has no text if its message was already corrected. A correction never replaces a waiver.
- An edit keeps the wording that it replaces, and no new message is written to a disabled client.
- Only the admin gives a role, only reviewers add or retire a rule, and neither is ever rewritten.

**The rest is only tested,** against examples, a plain model of the server, races, crashes and disk faults.
- The proofs rely on how text is split into words, sentences and figures, where it's cut short, and how
  messages are counted. Those are only tested, so a slip in them could let risky wording through.
- No proof says that a route ever accepts a request, that it passes on its own caller and what they sent,
  or what most of its response has.
- Tests compare what a client or an adviser can read with and without what they mustn't learn of, such as
  held messages and verdicts. They don't compare timing.
- Accounts, what a message may contain, how evenly picks are spread, data from earlier releases and the
  largest inputs are only tested too.

## Limits
Screening compares words, and doesn't understand them. Only a sample would find what it misses.
- **An excuse or a warning counts whatever it means.** "Not" excuses "Not only guaranteed", and "no
  capital at risk" has the warning "Capital at risk". "Can't" counts as the excuse "can", and one "not"
  can excuse two uses of a phrase. A warning is met across a full stop, as in "It is not. FDIC insured".
- **An ordinary spelling can get past a rule.** "$1000" gets past "$1,000", "safe & secure" past "safe
  and secure", "10×" past "10x", and "risk[1] free" past "risk free". "SafeBond" and "ℹ️SafeBond™" both get
  past "SafeBond™".
- **A deliberate disguise gets past too.** Examples are "guaran-teed", a hair space inside a word, a
  Cyrillic "а" for "a", Arabic's stretching line for a space, a struck-through "not", and a phrase that's
  split over two messages.
- **Some languages aren't screened reliably.** An excuse reaches past Greek's raised dot and Tibetan's
  full stop, and matches inside a Chinese word. Japanese voicing marks, Vietnamese tones and Hindi's and
  Thai's vowel signs count as accents, so another word may pass for an excuse. A phrase isn't found in
  running Lao, Khmer or Burmese, in a Korean word with an ending, in an Arabic or Hebrew word with "and"
  joined on, in Persian with a half-space or Arabic's "ي", or in another script's digits.
- **A word beside a figure isn't part of it.** "Up to £85,000 million" has the excuse "up to £85,000",
  and "minus 5% fee" has the warning "5% fee".
- **Nothing marks where a preview or a quote was cut.** It can cut "£1500" to "£150", or show a risky
  phrase less its last letter.

Review has these gaps.
- **An approval names only the reply's revision,** and not its quote's. Nothing records when a reviewer
  read a reply, so in two cases they can approve one whose quote has changed since. One is a reply that
  they read while it was only queued, whose quote was then edited, and which a new rule then held. The
  other is a held reply whose quote an earlier release let change.
- **An approved message isn't screened again,** even by a rule that's added while it still waits.
- **A message that was approved, or is in a closed sample, can't get a new finding,** and so can't be
  corrected with `corrects`.
- **A message can go out without the one that it relied on.** That happens to a follow-up that's sent
  just after a rejection, unless it has `follows`, and to a reply to a stopped message. Staff aren't told
  when a client's quote is missing or has no text.
- **A client can tell that messages waited,** since those that are released together have one time.
- **`POST /samples` ignores its body and its `Idempotency-Key`,** so a retry may return no samples.

Whoever runs the service should know these.
- **A client can write to a disabled adviser, and isn't told.** No reviewer is alerted either.
- **The admin can get at every conversation,** by inviting a reviewer and using the code themselves.
- **An admin can't be shut out.** A new `ADMIN_PASSWORD` leaves the old one in force, and a new
  `ADMIN_NAME` only adds another admin.
- **Some things are for good.** A password can't be changed or reset. A disabling can't be undone, and
  doesn't show in `GET /people`. An adviser with 10,000 messages in a conversation can't send even a
  correction there.
- **One adviser can fill the memory, which stops everyone's writes.** Advisers have no daily limit, no
  route removes anything, and `/healthz` doesn't show it.
- **Rules that are slow to screen can hold up a line.** A release that needs over 30 s fails, until a
  reviewer rejects some messages from the line's back.
