# Held Messages Keep Their Place

An HTTP service for a bank's advisers and their clients. It holds an adviser's risky wording for a
reviewer, queues their later messages behind it, and draws a repeatable sample of the rest. Reviewers
judge that sample, and sign it off once each message that failed is corrected or waived. NOTES.md has
its rules.

## Running it
Build it with `stet build`, and start it with a name and password for the first admin:

    ADMIN_NAME=admin ADMIN_PASSWORD='admin password' tmp/main

It listens on `HOST` and `PORT` (127.0.0.1:8080), and saves its data in `DATA` (./data). All of the
data is also kept in memory. In another shell:

```sh
api() { curl -s "127.0.0.1:8080$2" -H "Authorization: Bearer $1" ${3:+--json "$3"}; echo; }
field() { python3 -c "import json, sys; print(json.load(sys.stdin)['$1'])"; }
login() { curl -s 127.0.0.1:8080/login -d "name=$1&password=$1+password" | field token; }
join() {
  code=$(api "$admin" /people "{\"name\":\"$1\",\"role\":\"$2\"}" | field code)
  curl -s 127.0.0.1:8080/activate -d "code=$code&password=$1+password"; login "$1"
}
admin=$(login admin); rita=$(join rita reviewer); ann=$(join ann adviser); cy=$(join cy client)

api "$rita" /rules '{"phrase":"guaranteed","excuses":["not"]}'
chat=/conversations/$(api "$ann" /conversations '{"client":"cy"}' | field id)
api "$ann" "$chat/messages" '{"text":"Your deposit is guaranteed."}'  # held
api "$ann" "$chat/messages" '{"text":"Shall I call you?"}'            # queued
api "$cy" "$chat/messages"                                            # nothing yet
api "$rita" "$chat/messages/1/approve" '{"revision":1}'
api "$cy" "$chat/messages"                                            # both, in order
api "$rita" /samples '{}'                                             # 1 of 1 unreviewed
api "$rita" /samples/1/verdicts '{"place":0,"result":"pass"}'
api "$rita" /samples/1/close '{}'                                     # signed off
```

## Figures in warnings and excuses
**A figure is a number with whatever might belong to it, and it has to be written as the rule has it,**
apart from spaces beside a sign, and whether a minus is `-`, `–` or `−`. What might belong to a number is:
- any point, comma, dash or sign that touches it, such as `+`, `<`, `£`, `A$` or `%`
- any other digit, currency sign, percent sign or `−` that touches it, or is only a space away

Brackets and quotes around it don't, nor does a full stop or a comma after it, the hyphen in "30-day",
or a dash with a space between. So the warning "5% fee" is met by "Fund - 5% fee" and "(5 % fee)". It isn't
met by "0.5% fee" or "£5 fee", or by the doubtful "Fund-5% fee" and "In 2024 5% fee". A phrase is found
whatever its signs and separators, so "100% safe" catches "100 safe".

## Routes
Bodies are JSON, and a `?` marks an optional field. `…` stands for `/conversations/:id`.

| Who | Route | Body, or what it returns |
|-|-|-|
| Admin | `POST /people` | `name`, `role` (client, adviser or reviewer). Returns a `code` to hand over |
| | `POST /people/:id/renew` | Returns the person with a new `code`, and ends the old one |
| | `GET /people`, `POST /people/:id/disable` | |
| Anyone | `POST /activate` | `code`, `password` |
| | `POST /login`, `POST /logout` | `name`, `password`. Returns a bearer `token` |
| All three roles | `GET /conversations`, `GET …` | Previews and unread counts |
| | `GET …/messages` | The caller's version of the conversation |
| Client, adviser | `POST …/messages` | `text`, `replies_to?`. An adviser may add `stands_alone` or `follows`, and `corrects` |
| | `POST …/read` | The `position` that they've read up to |
| Adviser | `POST /conversations` | The `client`'s name |
| | `PUT …/messages/:number` | `revision`, `text` |
| | `POST …/messages/:number/withdraw` | `revision` |
| | `GET /returned` | Their rejected and returned messages |
| Adviser, reviewer | `GET /findings` | Unsettled findings, earliest fail first. An adviser gets their own |
| Reviewer | `POST /rules` | `phrase`, `excuses?`, `distance?`, `warning?` |
| | `GET /rules`, `DELETE /rules/:number` | A deleted rule stays listed, as retired |
| | `GET /reviews` | Conversations with held messages, longest wait first |
| | `POST …/messages/:number/approve` | `revision` |
| | `POST …/messages/:number/reject` | `revision`, `reason` |
| | `GET …/messages/:number/revisions` | Every wording that it has had |
| | `GET /sampling`, `PUT /sampling` | `percent`, the required share: 1 to 100, and 10 at first |
| | `POST /samples`, `GET /samples` | Draws for every adviser, or lists what's been drawn. `?open=true` leaves out closed ones |
| | `GET /samples/:number/picks`, `GET /samples/:number/population` | Its messages, with any `verdict` |
| | `GET /picks` | Every pick that lacks a verdict, by `sample` and then `place` |
| | `POST /samples/:number/verdicts` | `place`, `result` (pass or fail), and for a fail a `reason` |
| | `POST …/messages/:number/waive` | `reason` |
| | `POST /samples/:number/close` | Returns the sample, with `closed_by` and `closed_at` |

- Staff know a message by its `number`, in the order written. Its `status` is held, queued,
  delivered, rejected, withdrawn or returned. A client sees only a `position`, in the order delivered.
- A `revision` is the one that the caller read. If there's a newer one, they get 409 `wording_changed`.
- A `preview` has the last delivery's first 80 characters. It has no `text` if that cuts an adviser's
  message down to wording that would have been held when it was delivered.
- `replies_to` names an earlier message, by its `number` for an adviser and its `position` for a client,
  or else gets 400. An edit keeps it. The reply has a `quote`, with that message's `from`, its first 60
  characters as `text`, and its `number` for staff or its `position` for the client.
- A client gets no `quote` of a message that was rejected, withdrawn or returned. Their quote of an
  adviser's message has no `text` if that would have been held when the reply was delivered, unless it's
  the whole of an approved message. Nor has it if the message's correction was delivered before the
  reply. In each case the reply goes out as usual, and staff see the whole quote.
- Inviting a name that's in use, in any case, gets 409 `taken`, even if its holder hasn't activated.
  A lost or expired code is renewed instead. That gets 409 `not_renewable` for someone who has activated
  or is disabled.
- While a held or approved reply waits, an edit of the message that it answers gets 409
  `reply_in_review`. The adviser can withdraw the reply first.
- An adviser's new message to a disabled client gets 409 `client_disabled`, as does a new conversation.
- After 200 messages in one conversation, a client gets 409 `daily_limit` there until midnight UTC.
- A verdict is final, and another for that place gets 409 `already_judged`. A fail gives the message a
  `finding` in staff's versions, with the `reason` and a `status`: open, correcting, corrected or
  waived. The first two are unsettled. Only reviewers see its `waiver`.
- `corrects` is the number of a message whose finding is open, or else it gets 409 `nothing_to_correct`,
  as a waiver gets `nothing_to_waive`. A correction is always held. Once it's delivered, the client sees
  `corrects` on it and `corrected_by` on the original, each with the other's position.
- `corrected` means that the correction was delivered, and not that it was read. It counts even if the
  client was disabled while it waited.
- A sample counts its `unjudged` picks, its `failed` places and its `unsettled` findings. A close gets
  409 `sample_unfinished` until the first and last are 0. After it, a verdict or a close gets 409
  `sample_closed`.
- Lists take `limit` (1 to 200). A conversation's or a sample's messages take `after`, the count to
  skip, and other lists take `from`, the `next` of the page before.
- Send an `Idempotency-Key` header with a message, so that a retry doesn't write it twice.

An auditor can repeat a draw from the sample's own fields. This returns the `place` of each pick:

```python
import hashlib

def picks(seed, population, percent):
    wanted, picked = -(-population * percent // 100), []
    for place in range(population):
        roll = int.from_bytes(hashlib.sha256(f"{seed}:{place}".encode()).digest()[:6], "big")
        if roll % (population - place) < wanted - len(picked):
            picked.append(place)
    return picked
```

## How sure it is
A *line* is the adviser's waiting messages in one conversation. A *cut* is the start of a message
that's too long for a preview or a quote.

The proofs take the store's word for what it saves, and the library's for who is signed in. They also
take these on trust, which are only tested:
- **How text is split into words, sentences and figures.** "Breaks a rule" below is judged on those, so
  a slip there can let risky wording through. The limits have examples.
- **Where a cut falls.**
- **The counting** of a client's messages, for a day or in all, and of an adviser's unreviewed ones.

**Proved of every change that any route saves.** These don't say that a request is ever accepted, or
that a route saves what it was asked to. That's only tested.
- An adviser's text is delivered only if it breaks no rule in force, or a reviewer approved exactly
  that text. Only the conversation's client can have a text delivered as the client's.
- A preview shows a cut of an adviser's message only if that cut broke no rule when the message was
  delivered, even if it was approved. Messages from before previews were screened aren't covered.
- A client's quote shows an adviser's words only if they broke no rule when the reply was delivered, or
  are the whole of an approved message. Replies from an earlier release keep the quotes that they had.
- A waiting reply never changes which message it answers. If the client has that message, their quote
  points to it. If they don't, they get no quote.
- While a reply is held, or approved and waiting, the text of the message that it answers never changes.
  That a reviewer read it during that time is taken on trust (see the limits).
- A client sends at most 200 messages a day in one conversation.
- Only a conversation's adviser writes, edits or withdraws its adviser's messages, and each edit
  makes a later revision. Only a reviewer approves or rejects one, under their own name.
- When a message is rejected or withdrawn, those waiting behind it are returned to their writer, unless
  they're marked `stands_alone`. Nothing else is returned, so a reply that's sent afterwards isn't.
- A message that leaves a line is put on record. The first one that still waits is always held.
- Only reviewers draw samples or set the share. A sample has the share in force, and begins where
  its adviser's last one ended. Its stored seed gives the same picks again. That a draw reaches every
  adviser is only tested.
- Only a reviewer judges, waives or closes, under their own name. A place gets one verdict, and only
  while its sample is open. Each fail opens a finding, and nothing else does.
- A sample is closed only if every pick has a verdict, and each message that failed is corrected or
  waived. A finding is corrected only by a delivery in approved wording, which is marked with the
  original's position.
- Delivered messages and their previews, the records of stopped ones, replaced wordings, verdicts,
  waivers and sign-offs never change. Nor does a sample, apart from being closed. That a correction
  can't replace a waiver rests on a check at its delivery.

**Proved of the functions that the routes call.** That each route calls them, for its own caller and
with what they sent, is only tested.
- An adviser's new or edited message is held exactly when it breaks a rule in force, or is a
  correction. What it replies to makes no difference.
- A new reply is saved as answering the message that its writer named, and staff's quote has that
  message's number.
- A client's quote or a preview shows no text but the start of its own message, and none if that was
  hidden at delivery.
- A line releases only from the front, in the order written.
- An approval goes only to the revision that it names. An edit removes it, and keeps the time that
  the message began to wait.
- None of these changes the data that clients are shown:
  - sending a message that's held or queued
  - editing or approving a message behind a held one, or an edit that leaves the first one held
  - a rejection or a withdrawal, if what's left of the line is empty or begins with a held message
  - a verdict, a waiver or a sign-off
- A preview or an unread count doesn't depend on any wording that's waiting, stopped or replaced.
- A verdict is accepted exactly for an unjudged place in an open sample, a waiver for an unsettled
  finding with no correction waiting, and a close for an open sample that's judged and settled.
- A client's message is over their limits exactly when they've sent 200 that day or 10,000 in all, in
  that conversation. Nothing undelivered counts toward either.
- A sample's size is the share of its population, rounded up, and no place in it is picked twice.
- The check for a conversation admits just its client, its adviser and reviewers. The one for a
  staff route admits just its adviser, or just reviewers, as the route asks.

**Checked on every change,** which isn't saved if it fails:
- Each stored delivery has a record in the same words, and an adviser's come in the order written.
- A message that's on record as delivered is at the end of the client's conversation.
- An edit keeps the wording that it replaces.
- A reply answers an earlier message.
- A client's quote has no text if its message was corrected before the reply was delivered.
- A disabled client gets no new conversation or message, apart from those that were already waiting.
- Only a delivery moves a conversation in its client's list, and each side marks only its own reading.
- Every unreviewed delivery can be sampled, just once, and nothing else can.
- Each waiting correction has an unsettled finding to itself, and its delivery settles that finding.
  No other delivery is marked as a correction.
- Only the admin gives a role, and no role or pair of people in a conversation is ever rewritten.
- Only reviewers add or retire a rule, under their own names, and nothing else about it changes.

**Only tested**
- That case, accents, punctuation around words and invisible characters make no difference to a
  text's words. That's tried for every such character in Unicode, and on drawn text.
- That a sign such as ™ or ¹ on a phrase doesn't hide it, that Unicode's sentence marks end a
  sentence, and that an adviser's direction controls are refused. Each such character is tried, and so
  is each emoji that's made of several, such as 1️⃣.
- That no warning or excuse is met by a different figure. Every pair of 182 figures is tried, and every
  currency sign, dash and digit in Unicode.
- That a message or a reason with nothing visible in it is refused.
- That a full line is released even if it, its preview or a quote takes seconds to screen, and that
  replies go out under the largest rules.
- That an approved reply's quote has no text if an earlier release let it be edited after the approval.
- That a preview or a quote does have its text when nothing above hides it. The `from` and `text` of
  staff's quotes.
- That a reply is delivered and sampled when it would be without its quote, and that a client can't
  tell one to a stopped message from an ordinary message.
- The contents of each response, including the unread counts, who sees which fields, and `follows`.
- That an invitation never opens an account that exists, and that a renewal ends the old code.
- That a client can't tell from any route that messages were held, edited, approved behind a held
  one, rejected or withdrawn, or of a verdict, a waiver or an undelivered correction. That an adviser
  can't tell what was sampled or passed, who decided, or what failed for another adviser, even from a
  page's cursor. Timing isn't compared.
- A sample's three counts, the lists of picks and findings, and `corrected_by`.
- That a sample from the release before verdicts, and one of 10,000 fails, can be reviewed to the end.
- That picks are evenly spread and match the Python above; accounts; and races, crashes and disk
  faults.
- The whole server, against a plain model with two advisers and three conversations. Its rules and
  share change and a client is disabled, and it checks what each person sees, the order of the
  reviews, which messages each sample holds, and each quote, verdict, finding and sign-off.

## Limits
Screening compares words, and doesn't understand them. Only a sample would find what it misses.
- **An excuse or a warning counts whatever it means.** "Not" excuses "Not only guaranteed", and "no
  capital at risk" has the warning "Capital at risk". "Can't" counts as the excuse "can", and one "not"
  can excuse two uses of a phrase. A warning is met across a full stop, as in "It is not. FDIC insured".
- **An ordinary spelling can get past a rule.** "$1000" gets past "$1,000", "safe & secure" past "safe
  and secure", "10×" past "10x", and "risk[1] free" past "risk free". "SafeBond" and "ℹ️SafeBond™" both get
  past "SafeBond™".
- **A deliberate disguise gets past too.** Examples are "guaran-teed", a hair space inside a word, a
  Cyrillic "а" for "a", Arabic's stretching line for a space, a struck-through "not", and a phrase that's
  split over two messages.
- **Some languages aren't screened reliably.** An excuse reaches past Greek's raised dot and Tibetan's
  full stop, and matches inside a Chinese word. Japanese voicing marks, Vietnamese tones and Hindi's and
  Thai's vowel signs count as accents, so another word may pass for an excuse. A phrase isn't found in
  running Lao, Khmer or Burmese, in a Korean word with an ending, in an Arabic or Hebrew word with "and"
  joined on, in Persian with a half-space or Arabic's "ي", or in another script's digits.
- **A word beside a figure isn't part of it.** "Up to £85,000 million" has the excuse "up to £85,000",
  and "minus 5% fee" has the warning "5% fee".
- **Nothing marks where a preview or a quote was cut.** It can cut "£1500" to "£150", or show a risky
  phrase less its last letter.

Review has these gaps.
- **An approval names only the reply's revision,** and not its quote's. Nothing records when a reviewer
  read a reply, so in two cases they can approve one whose quote has changed since. One is a reply that
  they read while it was only queued, whose quote was then edited, and which a new rule then held. The
  other is a held reply whose quote an earlier release let change.
- **An approved message isn't screened again,** even by a rule that's added while it still waits.
- **A message that was approved, or is in a closed sample, can't get a new finding,** and so can't be
  corrected with `corrects`.
- **A message can go out without the one that it relied on.** That happens to a follow-up that's sent
  just after a rejection, unless it has `follows`, and to a reply to a stopped message. Staff aren't told
  when a client's quote is missing or has no text.
- **A client can tell that messages waited,** since those that are released together have one time.
- **`POST /samples` ignores its body and its `Idempotency-Key`,** so a retry may return no samples.

Whoever runs the service should know these.
- **A client can write to a disabled adviser, and isn't told.** No reviewer is alerted either.
- **The admin can get at every conversation,** by inviting a reviewer and using the code themselves.
- **An admin can't be shut out.** A new `ADMIN_PASSWORD` leaves the old one in force, and a new
  `ADMIN_NAME` only adds another admin.
- **Some things are for good.** A password can't be changed or reset. A disabling can't be undone, and
  doesn't show in `GET /people`. An adviser with 10,000 messages in a conversation can't send even a
  correction there.
- **One adviser can fill the memory, which stops everyone's writes.** Advisers have no daily limit, no
  route removes anything, and `/healthz` doesn't show it.
- **Rules that are slow to screen can hold up a line.** A release that needs over 30 s fails, until a
  reviewer rejects some messages from the line's back.
