# Notes

## Open questions for the owner
SPEC.md is a brief, so these were decided without asking.

1. **Which follow-ups depend on a rejected message?** The service can't read meaning, so every
   message that waits behind it does, unless its writer marked it `stands_alone`.
2. **Does a required warning clear its phrase?** Yes. A rule with a warning holds a message that has
   the phrase and lacks the warning. To hold the phrase either way, add a second rule without one.
3. **What period does a sample cover?** Everything that reached clients unreviewed since that
   adviser's last sample. A reviewer starts each draw, and the share in force then applies.
4. **Must a held message be reviewed once its writer has edited it?** Only if the new wording breaks
   a rule too. Reviewers can still read the earlier wordings.
5. **May an adviser learn which phrase was caught?** No, since that would help them to word around
   the rules. They do see that a message is held, and any warning that it lacks.

## Rules that must always hold
1. Risky wording never reaches a client unless a reviewer approved exactly that wording.
2. A client gets an adviser's messages in the order that they were written, each at most once.
3. A message that wasn't delivered leaves no trace for the client: not in the conversation, a
   preview or an unread count.
4. When a message is rejected, the follow-ups that depend on it go back to their writer, and never
   to the client.
5. No message is lost or stuck. It waits only while it, or one ahead of it, needs a reviewer.
6. Each adviser's sample has the required share of their unreviewed messages, rounded up, and the
   same seed draws it again.
7. Only its client, its adviser and reviewers can read a conversation, and only reviewers decide on
   messages, rules and samples.
