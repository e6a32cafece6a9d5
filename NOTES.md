# Notes

## Open questions about the spec
- **What happens to a message that there's no room for yet?** The spec limits state, and an honest member may be any distance ahead of another, so something has to wait somewhere. Dropping such a message could stall a sender's broadcasts for good. So `receive` refuses it as too early, and the channel has to offer it again. That leaves the channel's outgoing queue for a silent member with no limit. Limiting it would take a way to give up on a member, or to catch one up later.
- **Does "any payload" include floats and Maps?** Here it's any type that can be a Map's key. A liar could tell two members `0.0` and `-0.0`, or one Map in two orders, and they'd count as one value. Such payloads have to be sent as bytes or text.
- **Is a payload's size part of the limit on state?** Here the limit counts values. Their size is left to the payload's type or to the channel.
- **Must a member survive a restart?** The spec doesn't ask for it. One that loses its state counts as one of the faulty members, for good: its first broadcasts are lost without a failure, it delivers no more from senders that it had heard from, and it may report honest members. So restarting each member in turn breaks the group. The alternative is a Member that can be saved before its messages are sent.
- **Which statements are "contradictory"?** Here it's two values in one round, or a proposal that more than `faults` members vote against. Three other certain lies aren't reported: a sender's echo that differs from its own proposal, a vote that misquotes the observer's own broadcast, and an equivocation by a sender that proposed nothing to the observer. Each would need a new kind of report.
- **Should members check that they were given the same group?** Messages don't carry its numbers, so nothing does. A member that's given too few faults can be made to deliver a forged value.

## Rules that must always hold
Rules 1 to 4 suppose that no more members are faulty than the group states. Rule 3 also supposes that the channels do what README.md asks of them.

1. No two honest members deliver different values for one broadcast.
2. What's delivered in an honest member's name is what that member broadcast.
3. Every honest member gets an honest member's broadcast, and any broadcast that another honest member got.
4. No honest member is reported for misbehavior.
5. Each sender's broadcasts are delivered in order, once each, with no gaps.
6. Each member counts once per round, and nothing that it sends makes another hold more than a fixed number of values.
7. A group that's too small for its stated number of faults is refused.

## Other rules
- A member is ready with a value once more than (size + faults) / 2 members have echoed it, or more than `faults` are ready with it. It delivers once more than 2 * faults are ready.
- A member's first value in a round stands. Being reported doesn't stop its other votes from counting.
- Reports aren't stored. Each offending message is reported each time that it arrives, and an equivocation once for each broadcast.
- A delivered broadcast is remembered until `window` more of its sender's have been delivered. After that, messages about it are ignored, so a contradiction goes unnoticed.
- A message from a member to itself is ignored, since it was counted when it was made.
- A `from` or a `me` outside the group fails with `NotAMember`, and isn't reported as misbehavior.
- If a faulty sender never completes one broadcast, its later ones are never delivered. Other senders aren't held up.
