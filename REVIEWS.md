# Reviews

## 2027-01-09, at 37a965f
All of this was tried over HTTP, on the built server.

### Bugs, worst first
Each starts afresh, with a reviewer, an adviser, a client and their conversation.

**1. A warning with the wrong figure passes for the required one.**
- Input: the rule `{"phrase":"fund","warning":"5% exit fee applies"}`. The adviser sends "Our fund: a
  0.5% exit fee applies."
- Right: held, since it has the phrase and lacks the warning (NOTES.md, Screening). Warnings match whole
  words, and 0.5% isn't 5%. "A 15% exit fee applies" is held. No disguise is needed, only a wrong fee.
- Seen: `delivered`, with no `missing_warnings`. So is "Our fund: a £5 exit fee applies." Under
  `{"phrase":"loan","warning":"The APR is 9%"}`, so is "About the loan. The APR is 9.9%."

**2. A numbered emoji next to a phrase hides it.**
- Input: the rule `{"phrase":"guaranteed"}`. The adviser sends the list `"1️⃣Guaranteed returns\n2️⃣No
  fees"`. Each bullet is the usual keycap: a digit, U+FE0F and U+20E3.
- Right: held (rule 1). It's an ordinary list, and README.md said that no sign on a phrase hides it.
  "🔟Guaranteed returns" and "①Guaranteed returns" are held.
- Seen: `delivered`. It's held if a space follows the bullet.

**3. "Can't" counts as the excuse "can".**
- Input: the rule `{"phrase":"double your money","excuses":["can"]}`. The adviser sends "You can't fail
  to double your money."
- Right: held, since excuses match whole words (NOTES.md, Screening), and "can't" is another word. The
  same message with "cannot" is held.
- Seen: `delivered`.

**4. Under very large rules, a held message can't be approved, and replies are refused.** This needs
rules close to their limits. 300 of those below were fine, and so were 499 as long in English.
- Input: the adviser sends "hello there " 10 times over (message 1). The reviewer adds "guaranteed", and
  400 rules that each have a phrase and 20 excuses of 200 random Chinese characters, and a warning of
  1,000. All are accepted. Then:
  - Either side sends "Yes" with `replies_to` 1.
  - The adviser sends "guaranteed", and then "Shall I call you?" with `stands_alone`. The reviewer
    approves the first.
  - With nothing waiting, the adviser sends "guaranteed " and then message 1's text, as one message.
    The reviewer approves it.
- Right: each is delivered (rules 5 and 14). "Yes" without `replies_to` is, in 1 ms.
- Seen: each reply and approval gets 413 `over_memory`, within 0.3 s. In the second case a retry, a
  rejection, a withdrawal and an edit of the held message all get it too, until the harmless one behind
  it is rejected.

### Gaps that could hurt, for the owner to decide
Each was seen, and most are deliberate.
1. **An approved reply can be moved onto wording that its reviewer never saw.** "Deposits up to the limit
   are guaranteed." is held, and so is its reply "That is guaranteed by the government." A reviewer
   approves the reply. The adviser edits the first to "Our crypto fund pays 20% a year.", which breaks no
   rule. Both go out, and the approved reply quotes the new text. Should that edit undo the approval?
2. **A reply to a rejected message goes out bare** (NOTES.md, question 1). "Yes, go ahead." reached the
   client straight after their unrelated "Should I move my pension?". Staff see it with its quote, and
   nothing tells them that the client got none, or got one without text (question 2).
3. **Wording that failed can be put before the client again.** "You cannot lose with this fund." failed,
   was corrected, and now breaks a rule. "As I said.", in reply to it, is delivered at once. Its quote
   has that whole text, and no sign of the correction.
4. **A client can write to a disabled adviser, and isn't told.** "Please sell everything today." gets
   201. No other adviser can read it, and it isn't in any queue for reviewers.
5. **An excuse or a warning counts whatever it means.** "Not only guaranteed but tax free" is excused by
   "not", and "Our fund has no capital at risk" has the warning "Capital at risk".
6. **Ordinary spellings get past a rule.** "SafeBond™" doesn't catch "SafeBond", though "SafeBond®"
   does. "$1,000" doesn't catch "$1000", and "risk free" doesn't catch "risk[1] free". As README.md
   warns, disguises, Korean endings, running Lao and Arabic digits get past too.
7. **More languages fall short than README.md names.** Japanese voicing marks count as accents, so the
   excuse "ず" lets "元本保証です" through. So do Vietnamese tones, so "chứa" passes for "chưa". Persian's
   "بدون ریسک" isn't found with a half-space (U+200C) between its words, or with Arabic's "ي".
8. **An approved message isn't screened by a rule that's added while it still waits.**
9. **Some dead ends are for good.** A client who forgets their password can't get back to their
   conversations. An adviser with 10,000 messages in one can't send a correction there.
10. **Slow quotes can hold up a line.** Under 45 rules that were built to be slow, an approval ahead of 49
    short replies with different quotes got 503 after 30 s.
11. **The admin can read every conversation,** by inviting a reviewer and using the code.

### Tried, with nothing found
- Seven callers at once, who sent, replied, edited, withdrew, approved, rejected, corrected, drew and
  judged, through five kills with retries. None of 5,795 messages was lost, doubled, out of order or
  wrongly quoted. The 130 samples covered each unreviewed message once, and matched README.md's Python.
- 22 requests as a stranger, the admin, another adviser, another client and the client. Another person's
  cursor, a reused key, extreme numbers and odd names. A client's 201st message of the day.
- Quotes of flags, joined emoji, accents, conjuncts and line ends. Full lines of the largest messages,
  200 such lines in `GET /reviews`, and a sample of 10,000.
- Data that was cut short, reached through a link, or opened by a second server.

## 2027-01-09, second review, at ff0df92
The code is the same as in the review above, so its four bugs still stand. This one looked at accounts,
upgrades, lists, scale and storage, and at other wording. All of it was tried over HTTP, on the built
server. It found one small bug, and gaps 1 and 2 matter more than that.

### Bug
**1. An excuse reaches past Greek's semicolon and Tibetan's full stop.**
- Input: the rule `{"phrase":"εγγυημένη","excuses":["δεν"]}`. The adviser sends "Δεν χάνετε· εγγυημένη
  απόδοση." ("You don't lose; guaranteed return."), with U+0387 or U+00B7 for the raised dot. Or the rule
  `{"phrase":"འགན་ལེན","excuses":["མེད"]}`, and "ཉེན་ཁ་མེད། འགན་ལེན་ཡོད།", whose stop is U+0F0D.
- Right: held, since the excuse is in another sentence. NOTES.md (Screening) says that `;` and other
  scripts' marks end one, and README.md that every script's full stop does. The Greek is held with `;`,
  or with Arabic's or Ethiopic's semicolon, and the Tibetan with `.`.
- Seen: both are `delivered`.

The first review's bug 1 has more forms, for whoever fixes it. The warning "Worst year: -20%" is met by
"Worst year: +20%", and "Protected up to £85,000" by "… £85,000,000" or "… $85,000".

### Gaps that could hurt, for the owner to decide
Each was seen, and none is in the list above.
1. **A new client can be handed a namesake's conversation.** The admin invites "Jo Bloggs", who doesn't
   activate yet, and an adviser sends her "Your balance is 1m". The admin then invites another Jo Bloggs.
   That gets 201, as a new person would, but it's the first one's account. The second Jo's code works,
   and she reads the message. A second invitation is meant to renew a code, but neither README.md nor
   NOTES.md says so, and `GET /people` doesn't show who hasn't activated. Should renewing be a request
   of its own?
2. **An admin can never be shut out.** A restart with a new `ADMIN_PASSWORD` leaves the old password in
   force. One with a new `ADMIN_NAME` adds an admin, who gets 404 for disabling the first. The first then
   still logged in, invited a reviewer and read a conversation. So a leaver, or a leaked password, keeps
   that access for good.
3. **A cut can change a figure, or show a risky phrase less its last letter,** and nothing marks it as
   a cut. "If you move the whole of your pension over to us today, our total charge is £1500 a year." has
   a preview that ends "£150". A quote of "£1,500" ended "£1,". Under a rule that "high returns" needs a
   warning, a preview ended "this bond pays you high return", with no warning.
4. **Some bad messages can't be put on record as wrong.** Once a sample is closed, a complaint about a
   message that it didn't pick gets `sample_closed`. One that was approved by mistake is in no sample.
   Neither can get a finding, so `corrects` gets `nothing_to_correct`.
5. **A follow-up that's sent just after a rejection goes out,** unless the adviser's app sent `follows`.
   "Returns are guaranteed." was rejected, and the client got only "So put all of it in."
6. **One adviser can fill the memory, which stops everyone.** Advisers have no daily limit. With
   `STET_MEMORY=200M` it took about 4,100 of the largest messages. Clients' messages, approvals and
   draws then got 507, while `/healthz` said ok. No route removes anything.
7. **Chinese and Arabic fall short too, and README.md doesn't say so.** An excuse matches inside a
   Chinese word, so "不" (not) excuses "保本" in "这是不错的保本产品", where "不错" means good. "مضمون"
   (guaranteed) isn't found in "استثمار آمن ومضمون", since Arabic joins "and" to the next word. Hebrew
   is the same.
8. **More ordinary wording gets through.** One "not" excuses both uses in "Theirs is not guaranteed, ours
   is guaranteed." The warning "Not FDIC insured" is met across a full stop, by "It is not. FDIC insured
   deposits back it." "safe and secure" doesn't catch "safe & secure", nor "10x returns" "10× returns".
9. **A disabling can't be undone, or seen.** The name can't be invited again, and `GET /people` lists a
   disabled person like any other.
10. **`POST /samples` ignores its body and its `Idempotency-Key`.** `{"percent":100,"adviser":"bob"}` drew
    10% of ann's messages, with 200. A retry with the same key got an empty list.
11. **Smaller things.** A client can tell that messages waited, since a released line has one
    `delivered_at`, to the millisecond. `missing_warnings` repeats a warning for each rule that shares it.
    The excuse "not guaranteed" is accepted for "guaranteed", but doesn't excuse "Returns are not
    guaranteed."

### Tried, with nothing found
- Data saved by five earlier commits, each upgraded directly and all in turn, with messages waiting.
  Going back to two of them with replies saved, which they refused.
- Every list that has a cursor, at several page sizes, with ties, across a kill and with another list's
  cursor. Paging through reviews, picks, findings and samples while settling them.
- A million messages in 200 conversations: a draw of 100 samples took 0.2 s, and a restart 3 s. A draw
  over 20,000 advisers. Full lines under 500 rules in six languages, and a message that breaks 499 rules.
- Eight callers opening one conversation, sending with one key, or racing for a client's daily limit.
  A new rule and two draws during each of 100 releases.
- A data file that couldn't grow, had a byte changed, or was removed or replaced while in use. With the
  whole folder swapped for an older copy, one more write got 201 before the rest got 503.
- Taken names in another case, a disabled invitation, a correction whose adviser was disabled, and bad
  JSON. The time that a client's message takes with a line waiting, which showed no clear difference.

The clock wasn't moved, so midnight and expiry rest on the project's own tests.
