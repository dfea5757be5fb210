# Notes

## Open questions for the owner
SPEC.md is a brief, so these were decided without asking.

1. **Which follow-ups depend on a rejected message?** The service can't read meaning, so every
   message that waits behind it does, unless its writer marked it `stands_alone`.
2. **Does a required warning clear its phrase?** Yes. A rule with a warning holds a message that has
   the phrase and lacks the warning. To hold the phrase either way, add a second rule without one.
3. **What period does a sample cover?** Everything that reached clients unreviewed since that
   adviser's last sample. A reviewer starts each draw, and the share in force then applies.
4. **Must a held message be reviewed once its writer has edited it?** Only if the new wording breaks
   a rule too. Reviewers can still read the earlier wordings.
5. **May an adviser learn which phrase was caught?** No, since that would help them to word around
   the rules. They do see that a message is held, and any warning that it lacks.
6. **Must screening stop an adviser who disguises a phrase?** It doesn't, and only a sample would find
   these: "guaran-teed", a hair space inside a word, a Cyrillic "а" for "a", Arabic's stretching line
   for a space, a struck-through "not", or a phrase that's split over two messages. Catching them
   would hold more innocent text, as joining the pieces would find "notable" in "no table".
7. **Do advisers need direction controls?** They're refused, since they can make "deetnaraug" show as
   "guaranteed". Arabic and Hebrew can be written without them, but pasted text may have some. The
   alternative is to hold such a message for review.
8. **Which languages do advisers write in?** A phrase isn't found in running Lao, Khmer or Burmese, in
   a Korean word with an ending, or in another script's digits. Hindi's and Thai's vowel signs count
   as accents, so another word may pass for an excuse. Each language would need its own matching.
10. **Is the admin trusted with every conversation?** In effect they are, since they can invite a
    reviewer and use the code themselves. The alternative is to have a reviewer confirm each new one.

## Rules that must always hold
1. Risky wording never reaches a client unless a reviewer approved exactly that wording.
2. A client gets an adviser's messages in the order that they were written, each at most once.
3. A message that wasn't delivered leaves no trace for the client: not in the conversation, a
   preview, an unread count or their daily limit.
4. When a message is rejected, the follow-ups that depend on it go back to their writer, and never
   to the client.
5. No message is lost or stuck. It waits only while it, or one ahead of it, needs a reviewer.
6. Each adviser's sample has the required share of their unreviewed messages, rounded up, and the
   same seed draws it again.
7. Only its client, its adviser and reviewers can read a conversation, and only reviewers decide on
   messages, rules and samples.
8. Only its writer writes, edits or withdraws a message.
9. A preview never shows a cut of an adviser's message that broke a rule in force when it was
   delivered.

## Other rules
Screening
- Phrases, excuses and warnings match whole words, whatever their case, accents, punctuation or
  invisible characters. Other forms of a word, misspellings, a word that's broken up by punctuation
  or a space, look-alike letters and a phrase that's split over two messages aren't caught.
- Letters such as ø, ł, ı and æ match o, l, i and ae. Greek's iota subscript counts as an accent.
- A sign such as ™ or ¹ is a word of its own, so "m²" isn't "m2". A subscript digit, or a raised or
  circled Latin letter, is part of its word. A message is also read with a space for each of those, so
  "sure¹ thing" has "sure thing". It's held if either reading has the phrase with no excuse.
- Each use of a phrase needs an excuse in its own sentence, before or after it, with at most
  `distance` words between them (0 to 20, and 3 by default). `.` `!` `?` `;` and a new line end one,
  apart from a decimal point, and so do other scripts' marks such as ؟ and ।. An excuse counts as in
  the sentence where it begins.
- A warning may be anywhere in the message. Its own words are screened like any others.
- A queued message is screened again as it leaves. An approved one isn't, and retiring a rule doesn't
  release what it held.
- Clients' messages aren't screened or sampled, and never wait.

Conversations
- An adviser and a client have one conversation. Any adviser may open one with any client.
- A message that `stands_alone` still waits its turn.
- A message that `follows` the number of one that was stopped is refused with 409 `follows_stopped`.
  Without `follows`, one that's sent after a rejection is taken as new.
- Only a waiting message can be edited, withdrawn or rejected, and only a held one approved.
- A conversation's wait for review counts from when its first waiting message was sent, edits aside.
- Withdrawing a message returns its follow-ups as a rejection does, even approved ones. To send a
  returned message again, the adviser writes it as a new one.
- An adviser sees the reason for a rejection, but not who decided, or what was sampled.
- A preview is the first 80 characters of the last delivered message, for every role. A letter with
  its accents counts as one, and so does a flag or a joined emoji.
- If an adviser's message is longer, those 80 are judged as a message by themselves, even if it was
  approved. If they'd be held, the preview has no `text`. That's settled at delivery, so a later
  change to the rules makes no difference, and what an earlier release delivered keeps its text.

Samples
- Messages that a reviewer approved aren't sampled. An adviser with nothing new gets no sample.
- A sample covers at most 10,000 messages, so a larger backlog gets several, each rounded up.
- What a reviewer concludes about a sampled message isn't recorded here.

Accounts
- A role never changes, and the admin can't read conversations. But the admin sees each invitation's
  code, which lasts a week, and could use it first. There's no change or reset of a password.
- A disabled person's messages stay, and those that are waiting can still be reviewed.
- A new message to a disabled client, or a new conversation with them, gets 409 `client_disabled`,
  ahead of any other conflict. Asking to open one that exists still returns it, and its waiting
  messages can be edited, withdrawn and delivered. A client with no password yet can be written to.

Limits
- A message has up to 4,000 characters, with no direction overrides or Hangul fillers, and no control
  characters but tabs and line ends. An adviser's has no other direction controls either. It has up
  to 20 revisions.
- In one conversation, 50 messages can wait, and each side can write 10,000.
- A client may send 200 messages in one conversation in one UTC day, and then gets 409 `daily_limit`,
  or `too_many_messages` if both apply. Only their accepted messages count, including those from
  before a restart or an upgrade. A retry of one, with its key, still gets its first answer.
  Advisers have no daily limit.
- Screening gets about a second for a new message, and up to 30 s for a line that's being released.
  If a line needs more, the request fails, and a reviewer can first reject some from its back.
- 500 rules can be in force, each with 20 excuses. A phrase or an excuse has up to 200 characters, and
  a warning or a rejection's reason 1,000.
