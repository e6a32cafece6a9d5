# Notes

## Open questions about the spec
None.

## Rules that must always hold
Rules 1 to 4 suppose that no more members are faulty than the group states. Rule 3 also supposes that the channels do what README.md asks of them.

1. No two honest members deliver different values for one broadcast.
2. What's delivered in an honest member's name is what that member broadcast.
3. Every honest member gets an honest member's broadcast, and any broadcast that another honest member got.
4. No honest member is reported for misbehavior.
5. Each sender's broadcasts are delivered in order, once each, with no gaps.
6. Each member counts once per round, and nothing that it sends makes another hold more than a fixed number of values.
7. A group that's too small for its stated number of faults is refused.
8. Every misquote that a member has on record has been reported, exactly once.
9. No member reports itself, however many are faulty.

## Other rules
- A member is ready with a value once more than (size + faults) / 2 members have echoed it, or more than `faults` are ready with it. It delivers once more than 2 * faults are ready.
- A member's first value in a round stands. Being reported doesn't stop its other votes from counting.
- Reports aren't stored. A misquote is reported once, and an equivocation once for each broadcast. Any other offending message is reported each time that it arrives.
- Too many liars can make a member ready with another value than it proposed itself. It doesn't count that as a misquote, by rule 9, though the members that get that ready do.
- A delivered broadcast is remembered until `window` more of its sender's have been delivered. After that, messages about it are ignored, so a contradiction or a misquote goes unnoticed.
- A message from a member to itself is ignored, since it was counted when it was made.
- A `from` or a `me` outside the group fails with `NotAMember`, and isn't reported as misbehavior.
- If a faulty sender never completes one broadcast, its later ones are never delivered. Other senders aren't held up.
