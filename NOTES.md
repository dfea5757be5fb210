# Notes

## Rules that must always hold
1. Risky wording never reaches a client unless a reviewer approved exactly that wording.
2. A client gets an adviser's messages in the order that they were written, each at most once.
3. A message that wasn't delivered leaves no trace for the client: not in the conversation, a
   preview, a quote, an unread count or their daily limit.
4. When a message is rejected, the follow-ups that depend on it go back to their writer, and never
   to the client.
5. No message is lost or stuck. It waits only while it, or one ahead of it, needs a reviewer.
6. Each adviser's sample has the required share of their unreviewed messages, rounded up, and the
   same seed draws it again.
7. Only its client, its adviser and reviewers can read a conversation, and only reviewers decide on
   messages, rules and samples.
8. Only its writer writes, edits or withdraws a message.
9. A preview never shows a cut of an adviser's message that broke a rule in force when it was
   delivered. Nor does a client's quote, by the rules in force when the reply was delivered. Nor does
   that show a whole message that breaks one and wasn't approved, or any that was already corrected.
10. A sample is closed only if reviewers judged every pick, and each message that failed was either
    waived by a reviewer or corrected to its client in approved wording. No verdict, waiver or
    sign-off is ever changed.
11. A verdict, a waiver or an undelivered correction leaves no trace for the client.
12. An adviser learns of their own findings and nothing more: not who decided, what else was picked or
    passed, or anything of a sample.
13. A reply never shows as answering any message but the one that its writer chose.
14. A reply waits, is delivered and is sampled just as it would be without its quote.
15. Inviting someone never gives them another person's account.
16. No warning or excuse is met by a different figure, even under a rule from an earlier release.
17. An approved reply never quotes wording that has changed since its reviewer read it, apart from the
    two cases among README.md's limits, under "An approval names only the reply's revision".

## Other rules
Screening
- Phrases, excuses and warnings match whole words, whatever their case, accents, punctuation or
  invisible characters. Other forms of a word, misspellings, a word that's broken up by punctuation
  or a space, look-alike letters and a phrase that's split over two messages aren't caught.
  Screening needn't catch any deliberate disguise.
- In a warning or an excuse, a figure's punctuation does count, as README.md says. A footnote's number
  that touches a figure makes it doubtful, so "9%¹" isn't "9%".
- No language gets more matching than these rules give it. README.md says where that falls short.
- Letters such as ø, ł, ı and æ match o, l, i and ae. Greek's iota subscript counts as an accent.
- A sign such as ™, ¹ or 1️⃣ is a word of its own, so "m²" isn't "m2". A subscript digit, or a raised or
  circled Latin letter, is part of its word. A message is also read with a gap for each of those, so
  "sure¹ thing" has "sure thing". It's held if either reading has the phrase with no excuse.
- Each use of a phrase needs an excuse in its own sentence, before or after it, with at most
  `distance` words between them (0 to 20, and 3 by default). `.` `!` `?` `;` and a new line end one,
  apart from a decimal point, and so do other scripts' marks such as ؟ and ।. An excuse counts as in
  the sentence where it begins.
- A rule with a warning holds a message only if it has the phrase and lacks the warning, which may be
  anywhere in it. To hold the phrase either way, add a second rule without one. A warning's own
  words are screened like any others.
- An edited message is held only if its new wording breaks a rule, or it's a correction. Reviewers can
  read the earlier wordings.
- An adviser sees that a message is held, and any warning that it lacks, but not the phrase.
- A queued message is screened again as it leaves. An approved one isn't, apart from its preview, and
  retiring a rule doesn't release what it held.
- Clients' messages aren't screened or sampled, and never wait.

Conversations
- An adviser and a client have one conversation. Any adviser may open one with any client.
- Every message that waits behind another depends on it, unless its writer marked it `stands_alone`.
  Such a message still waits its turn.
- A message that `follows` the number of one that was stopped is refused with 409 `follows_stopped`.
  Without `follows`, one that's sent after a rejection is taken as new.
- Only a waiting message can be edited, withdrawn or rejected, and only a held one approved.
- A conversation's wait for review counts from when its first waiting message was sent, edits aside.
- Withdrawing a message returns its follow-ups as a rejection does, even approved ones. To send a
  returned message again, the adviser writes it as a new one.
- An adviser sees the reason for a rejection or a fail, as it was written, but not who decided.
- A preview is the first 80 characters of the last delivered message, for every role. A letter with
  its accents counts as one, and so does a flag or a joined emoji.
- If an adviser's message is longer, those 80 are judged as a message by themselves, even if it was
  approved. If they'd be held, the preview has no `text`. That's settled at delivery, so a later
  change to the rules makes no difference, and what an earlier release delivered keeps its text.

Replies
- An adviser may reply to any earlier message, even one that's waiting or was stopped. That doesn't
  make the reply depend on it: only `stands_alone` and `follows` decide that.
- Staff always get the quote, in the earlier message's latest wording.
- A reply to a message that was rejected, withdrawn or returned goes out with no quote for the client,
  who sees an ordinary message.
- If a quote cuts an adviser's message short, those 60 characters are judged as a message by
  themselves, whoever replies and even if it was approved. If they'd be held, the client's quote has
  no `text`. That's settled when the reply is delivered.
- An adviser's message that's quoted whole is judged in the same way, unless it was approved.
- A client's quote has no `text` either if its message's correction was delivered before the reply, even
  in the same release. The correction's own quote isn't affected, and a fail or a waiver changes none.
- While a held or approved reply waits, an edit of the message that it answers gets 409
  `reply_in_review`, after every other conflict. A reply that's only queued doesn't stop one. So the
  adviser can withdraw the reply, or edit it until it's only queued, which also ends any approval.
- If an earlier release allowed such an edit after the reply was approved, the client's quote has no
  `text`. That goes by the two saved times.
- A `replies_to` that names no message gets its 400 ahead of any conflict.

Samples
- A sample covers all that reached clients unreviewed since its adviser's last one. A reviewer starts
  each draw, and the share in force then applies.
- Messages that a reviewer approved aren't sampled. An adviser with nothing new gets no sample.
- A sample covers at most 10,000 messages, so a larger backlog gets several, each rounded up.
- Any reviewer may judge any place in an open sample, once. One that wasn't picked never stands in for
  a pick, but its fail has to be settled like any other.
- A bad place or reason gets 400 even in a closed sample. `sample_closed` comes before other conflicts.
- An open sample doesn't delay the next draw. Those from an earlier release start open, unjudged.
- `GET /samples?open=false` lists every sample, as if `open` were left out.

Findings and corrections
- A fail opens a finding. Findings are listed in the order that their fails were saved, whatever the
  clock said.
- Only an `open` finding can be corrected or waived, so it has one waiting correction at most. To waive
  one that's `correcting`, a reviewer first rejects its correction.
- A correction is held even if it breaks no rule, and again after each edit, which can't change what it
  corrects. Otherwise it's like any message, and counts toward the same limits. Since it's approved,
  it's never sampled.
- A finding is `corrected` once its correction is delivered, and `open` again if that's rejected,
  withdrawn or returned. The original keeps its text and place.
- A correction counts once it's delivered, even if its client was disabled while it waited.
- `nothing_to_correct` comes after `client_disabled` and `follows_stopped`, and before the limits.

Accounts
- A role never changes, and there's no change or reset of a password.
- The admin is trusted with every conversation. Their own account can't read one, but they see each
  invitation's code, and could use it first. A code lasts a week from its invitation or renewal.
- A disabled person's messages stay, and those that are waiting can still be reviewed.
- A new message to a disabled client, or a new conversation with them, gets 409 `client_disabled`,
  ahead of any other conflict. Asking to open one that exists still returns it, and its waiting
  messages can be edited, withdrawn and delivered. A client with no password yet can be written to.

Limits
- A message has up to 4,000 characters, with no direction overrides or Hangul fillers, and no control
  characters but tabs and line ends. An adviser's has no other direction controls either, though
  one that was stored before those were refused is left alone. A message has up to 20 revisions.
- A new or edited message of nothing but spaces and invisible characters gets 400, from either side,
  and so does such a reason for a rejection, a fail or a waiver. Stored ones are left alone.
- In one conversation, 50 messages can wait, and each side can write 10,000.
- A client may send 200 messages in one conversation in one UTC day, and then gets 409 `daily_limit`,
  or `too_many_messages` if both apply. Only their accepted messages count, including those from
  before a restart or an upgrade. A retry of one, with its key, still gets its first answer.
  Advisers have no daily limit.
- Screening gets about a second for a new message, and up to 30 s for a line that's being released.
  A preview's cut counts toward that time, and has no limit of its own. Quotes count toward the
  30 s, even for a new message. If a line needs more, the request fails, and a reviewer can first
  reject some from its back.
- 500 rules can be in force, each with 20 excuses. A phrase or an excuse has up to 200 characters, and
  a warning, or the reason for a rejection, a fail or a waiver, 1,000.
