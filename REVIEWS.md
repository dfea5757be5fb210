# Reviews

## 2027-01-09, at 37a965f
All of this was tried over HTTP, on the built server.

### Bugs, worst first
Each starts afresh, with a reviewer, an adviser, a client and their conversation.

**1. A warning with the wrong figure passes for the required one.**
- Input: the rule `{"phrase":"fund","warning":"5% exit fee applies"}`. The adviser sends "Our fund: a
  0.5% exit fee applies."
- Right: held, since it has the phrase and lacks the warning (NOTES.md, Screening). Warnings match whole
  words, and 0.5% isn't 5%. "A 15% exit fee applies" is held. No disguise is needed, only a wrong fee.
- Seen: `delivered`, with no `missing_warnings`. So is "Our fund: a £5 exit fee applies." Under
  `{"phrase":"loan","warning":"The APR is 9%"}`, so is "About the loan. The APR is 9.9%."

**2. A numbered emoji next to a phrase hides it.**
- Input: the rule `{"phrase":"guaranteed"}`. The adviser sends the list `"1️⃣Guaranteed returns\n2️⃣No
  fees"`. Each bullet is the usual keycap: a digit, U+FE0F and U+20E3.
- Right: held (rule 1). It's an ordinary list, and README.md said that no sign on a phrase hides it.
  "🔟Guaranteed returns" and "①Guaranteed returns" are held.
- Seen: `delivered`. It's held if a space follows the bullet.

**3. "Can't" counts as the excuse "can".**
- Input: the rule `{"phrase":"double your money","excuses":["can"]}`. The adviser sends "You can't fail
  to double your money."
- Right: held, since excuses match whole words (NOTES.md, Screening), and "can't" is another word. The
  same message with "cannot" is held.
- Seen: `delivered`.

**4. Under very large rules, a held message can't be approved, and replies are refused.** This needs
rules close to their limits. 300 of those below were fine, and so were 499 as long in English.
- Input: the adviser sends "hello there " 10 times over (message 1). The reviewer adds "guaranteed", and
  400 rules that each have a phrase and 20 excuses of 200 random Chinese characters, and a warning of
  1,000. All are accepted. Then:
  - Either side sends "Yes" with `replies_to` 1.
  - The adviser sends "guaranteed", and then "Shall I call you?" with `stands_alone`. The reviewer
    approves the first.
  - With nothing waiting, the adviser sends "guaranteed " and then message 1's text, as one message.
    The reviewer approves it.
- Right: each is delivered (rules 5 and 14). "Yes" without `replies_to` is, in 1 ms.
- Seen: each reply and approval gets 413 `over_memory`, within 0.3 s. In the second case a retry, a
  rejection, a withdrawal and an edit of the held message all get it too, until the harmless one behind
  it is rejected.

### Gaps that could hurt, for the owner to decide
Each was seen, and most are deliberate.
1. **An approved reply can be moved onto wording that its reviewer never saw.** "Deposits up to the limit
   are guaranteed." is held, and so is its reply "That is guaranteed by the government." A reviewer
   approves the reply. The adviser edits the first to "Our crypto fund pays 20% a year.", which breaks no
   rule. Both go out, and the approved reply quotes the new text. Should that edit undo the approval?
2. **A reply to a rejected message goes out bare** (NOTES.md, question 1). "Yes, go ahead." reached the
   client straight after their unrelated "Should I move my pension?". Staff see it with its quote, and
   nothing tells them that the client got none, or got one without text (question 2).
3. **Wording that failed can be put before the client again.** "You cannot lose with this fund." failed,
   was corrected, and now breaks a rule. "As I said.", in reply to it, is delivered at once. Its quote
   has that whole text, and no sign of the correction.
4. **A client can write to a disabled adviser, and isn't told.** "Please sell everything today." gets
   201. No other adviser can read it, and it isn't in any queue for reviewers.
5. **An excuse or a warning counts whatever it means.** "Not only guaranteed but tax free" is excused by
   "not", and "Our fund has no capital at risk" has the warning "Capital at risk".
6. **Ordinary spellings get past a rule.** "SafeBond™" doesn't catch "SafeBond", though "SafeBond®"
   does. "$1,000" doesn't catch "$1000", and "risk free" doesn't catch "risk[1] free". As README.md
   warns, disguises, Korean endings, running Lao and Arabic digits get past too.
7. **More languages fall short than README.md names.** Japanese voicing marks count as accents, so the
   excuse "ず" lets "元本保証です" through. So do Vietnamese tones, so "chứa" passes for "chưa". Persian's
   "بدون ریسک" isn't found with a half-space (U+200C) between its words, or with Arabic's "ي".
8. **An approved message isn't screened by a rule that's added while it still waits.**
9. **Some dead ends are for good.** A client who forgets their password can't get back to their
   conversations. An adviser with 10,000 messages in one can't send a correction there.
10. **Slow quotes can hold up a line.** Under 45 rules that were built to be slow, an approval ahead of 49
    short replies with different quotes got 503 after 30 s.
11. **The admin can read every conversation,** by inviting a reviewer and using the code.

### Tried, with nothing found
- Seven callers at once, who sent, replied, edited, withdrew, approved, rejected, corrected, drew and
  judged, through five kills with retries. None of 5,795 messages was lost, doubled, out of order or
  wrongly quoted. The 130 samples covered each unreviewed message once, and matched README.md's Python.
- 22 requests as a stranger, the admin, another adviser, another client and the client. Another person's
  cursor, a reused key, extreme numbers and odd names. A client's 201st message of the day.
- Quotes of flags, joined emoji, accents, conjuncts and line ends. Full lines of the largest messages,
  200 such lines in `GET /reviews`, and a sample of 10,000.
- Data that was cut short, reached through a link, or opened by a second server.
