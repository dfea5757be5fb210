# Notes

## Rules that must always hold
1. Risky wording never reaches a client unless a reviewer approved exactly that wording.
2. A client gets an adviser's messages in the order that they were written, each at most once.
3. A message or a correction that wasn't delivered leaves no trace for the client: not in the
   conversation, a preview, a quote, an unread count or their daily limit.
4. When a message is rejected, the follow-ups that depend on it go back to their writer, and never
   to the client.
5. No message is lost or stuck. It waits only while it, or one ahead of it, needs a reviewer.
6. Each adviser's sample has the required share of their unreviewed messages, rounded up, and the
   same seed draws it again.
7. Only its client, its adviser and reviewers can read a conversation, and only reviewers decide on
   messages, rules and samples.
8. Only its writer writes, edits or withdraws a message.
9. A preview or a client's quote shows an adviser's words only if they'd pass as a message by
   themselves, whoever replies. The exceptions are the whole of a message in a preview, and the whole of
   an approved one in a quote. Nor does a client's quote show a message that was already corrected. All
   of that is settled when the previewed message or the reply is delivered, and nothing later changes it.
10. A sample is closed only if reviewers judged every pick, and each message that failed was either
    waived by a reviewer or corrected to its client in approved wording. No verdict, waiver or
    sign-off is ever changed.
11. A verdict or a waiver leaves no trace for the client.
12. An adviser learns of their own findings and nothing more: not who decided, what else was picked or
    passed, or anything of a sample.
13. A reply never shows as answering any message but the one that its writer chose.
14. A reply waits, is delivered and is sampled just as it would be without its quote.
15. Inviting someone never gives them another person's account.
16. No warning or excuse is met by a different figure, even under a rule from an earlier release.
17. An approved reply never quotes wording that has changed since its reviewer read it, apart from the
    two cases among README.md's limits, under "An approval names only the reply's revision".

## Other rules
These are the ones that neither SPEC.md nor README.md gives.

Screening
- Other forms of a word and misspellings aren't caught. Screening needn't catch any deliberate
  disguise, and no language gets more matching than these rules give it.
- Letters such as ø, ł, ı and æ match o, l, i and ae. Greek's iota subscript counts as an accent.
- A symbol such as ™, ¹ or 1️⃣ is a word of its own, so "m²" isn't "m2". A subscript digit, or a raised or
  circled Latin letter, is part of its word. A message is also read with a gap for each of those, so
  "sure¹ thing" has "sure thing". It's held if either reading has the phrase with no excuse.
- A footnote's number that touches a figure makes it doubtful, so "9%¹" isn't "9%".
- `.` `!` `?` `;` and a new line end a sentence, apart from a decimal point. So do the marks that Unicode
  lists for that, such as ؟ and ।, and a few other semicolons and emoji.
- An excuse counts as in the sentence where it begins. It can't overlap its phrase, so "not guaranteed"
  doesn't excuse "guaranteed".
- A warning's own words are screened like any others. To hold a phrase even with its warning, add a
  second rule without one.
- An edited message is held only if its new wording breaks a rule, or it's a correction. An edit ends
  any approval.
- An adviser sees that a message is held, and the warning that it lacks for each rule, but not the phrase.
- A queued message is screened again as it leaves. Retiring a rule doesn't release what it held.
- Clients' messages aren't screened or sampled, and never wait.

Conversations
- An adviser and a client have one conversation. Any adviser may open one with any client.
- A message that's marked `stands_alone` still waits its turn.
- Only a waiting message can be edited, withdrawn or rejected, and only a held one approved.
- A conversation's wait for review counts from when its first waiting message was sent, edits aside.
- To send a returned message again, the adviser writes it as a new one.
- An adviser sees the reason for a rejection or a fail, as it was written, but not who decided.

Previews and quotes
- Every role gets the same preview. In its length or a quote's, a letter with its accents counts as one
  character, and so does a flag or a joined emoji.
- An adviser may reply to any earlier message, even one that's waiting or was stopped. Staff's quote has
  that message's latest wording.
- A correction hides the text of quotes that come after it in the same release, but not of its own.
- If an earlier release allowed an edit of a message after its reply was approved, the client's quote has
  no `text`. That goes by the two saved times.

Samples and findings
- The share that's in force at a draw applies. An adviser with nothing new gets no sample, and an open
  sample doesn't delay the next draw. One from before there were verdicts starts open and unjudged.
- A sample covers at most 10,000 messages, so a larger backlog gets several, each rounded up.
- Any reviewer may judge any place in an open sample. One that wasn't picked never stands in for a
  pick, but its fail has to be settled like any other.
- `GET /samples?open=false` lists every sample, as if `open` were left out.
- Findings are listed in the order that their fails were saved, whatever the clock said.
- A finding is `correcting` while its correction waits, and `open` again if that's stopped. To waive it
  meanwhile, a reviewer first rejects the correction.
- An edit can't change what a correction corrects. Apart from being held, a correction is like any
  message, and counts toward the same limits. The original keeps its text and place.

Accounts
- The admin's own account can't read a conversation.
- A code lasts a week from its invitation or renewal. A client with no password yet can be written to.
- A disabled person's messages stay, and those that are waiting can still be reviewed.
- Asking to open a conversation that exists returns it, even if its client is disabled. Its waiting
  messages can still be edited, withdrawn and delivered.

Which refusal comes first
- For a new message: a `replies_to` that names no message (400), `client_disabled`, `follows_stopped`,
  `nothing_to_correct`, and then the limits, with `too_many_messages` ahead of `daily_limit`.
- For an edit, `reply_in_review` comes after every other conflict.
- For a verdict: a bad place or reason (400), `sample_closed`, and then other conflicts. `sample_closed`
  comes first for a close too.

Limits
- A message has up to 4,000 characters, with no direction overrides or Hangul fillers, and no control
  characters but tabs and line ends. An adviser's has no other direction controls either.
- A message of nothing but spaces and invisible characters gets 400, and so does such a reason for a
  rejection, a fail or a waiver. Only new or edited text is tested for this or the line above.
- A message has up to 20 revisions. In one conversation, 50 can wait, and each side can write 10,000.
- Only a client's accepted messages count toward their daily limit, including those from before a
  restart or an upgrade. A retry of one, with its key, still gets its first answer.
- Screening gets about a second for a new message, and up to 30 s for a line that's being released.
  A preview's cut counts toward that time, and has no limit of its own. Quotes count toward the
  30 s, even for a new message.
- 500 rules can be in force, each with 20 excuses. A phrase or an excuse has up to 200 characters, and
  a warning, or the reason for a rejection, a fail or a waiver, 1,000.
