# Notes

## Open questions about the spec
- Is it acceptable that a program which sends messages as bytes has to give up its old messages, by `stet accept` with `Message:lost`, before it can release a new version of its payload? Stet counts all bytes as saved, and a message has no version. Nothing is really lost, since messages in transit have to be discarded anyway. Avoiding that step would change the form of messages.
- Is it enough that rule 18 depends on the user in two cases? Stet writes no versions inside a user's own type that lacks `is_saved = true`, and in JSON it then misreads them silently. And only a project that has saved/ is stopped from misreading unversioned bytes whose payload was past its first version. README.md warns of both.

## Rules that must always hold
Rules 1 to 4 and 11 suppose that no more members are faulty than the group states. Rules 3 and 11 also suppose that the channels do what README.md asks of them. Raising the window breaks none of these rules.

1. No two honest members deliver different values for one broadcast.
2. What's delivered in an honest member's name is what that member broadcast.
3. Every honest member gets an honest member's broadcast, and any broadcast that another honest member got.
4. No honest member is reported for misbehavior.
5. Each sender's broadcasts are delivered in order, once each, with no gaps.
6. Each member counts once per round, and nothing that it sends makes another hold more than a fixed number of values.
7. A group that's too small for its stated number of faults is refused.
8. Every misquote that a member has on record has been reported, exactly once.
9. No member reports itself, however many are faulty.
10. A member that's restored with every entry whose output was acted on is still honest. It never contradicts itself or reuses a broadcast's number, however often members restart, even all at once.
11. However many messages were lost, honest members that keep catching up, and keep their past deliveries, all deliver every honest member's broadcast, and any that one of them delivered.
12. A member that's restored with the window that it had answers every later call exactly as the original would have. If that window was raised, the snapshot has to be the one that it was raised from, or one that it has given since.
13. No stored data makes reading or restoring it panic.
14. Nothing that a peer sends makes a member panic.
15. The package installs cleanly, and a program that uses it can be released, with any calls and any payload. It needs no permission, trust or proofs for that, and gives the same answers as an ordinary build.
16. Raising the window keeps a member's position, its next broadcast's number and its journal's numbering.
17. While the window is never raised, every call answers as it did before windows could be raised, and whatever a member stored then still restores. That's only about undamaged data, and it gives way to rule 18.
18. A stored payload is never silently read as another version than it was stored with. Bytes that were stored without versions count as the first.
19. A snapshot of a member whose data was never damaged still restores, if its payload is unchanged or its values stay distinct.
20. A restored member has no delivery overdue, and can send again each of its own undelivered proposals.

## Other rules
- A member is ready with a value once more than (size + faults) / 2 members have echoed it, or more than `faults` are ready with it. It delivers once more than 2 * faults are ready.
- A member's first value in a round stands. Being reported doesn't stop its other votes from counting.
- Reports aren't stored. A misquote is reported once, and an equivocation once for each broadcast. Any other offending message is reported each time that it arrives.
- Too many liars can make a member ready with another value than it proposed itself. It doesn't count that as a misquote, by rule 9, though the members that get that ready do.
- A delivered broadcast is remembered until `window` more of its sender's have been delivered. After that, messages about it are ignored, so a contradiction or a misquote goes unnoticed.
- A delivered broadcast that a snapshot leaves out stays forgotten, however large the window is. That goes for one that damage has removed too, which can't be told from one that was forgotten before a raise.
- Restoring accepts any window that's at least the snapshot's. The snapshot is judged by its own window, and is damaged if that's below 1. The entries are all applied with the given one.
- A message from a member to itself is ignored, since it was counted when it was made.
- A `from` or a `me` outside the group fails with `NotAMember`, and isn't reported as misbehavior.
- If a faulty sender never completes one broadcast, its later ones are never delivered. Other senders aren't held up.
- Restoring names the first fault that it finds. It looks at `me`, then the snapshot's group, member and contents, and then each entry's member, number and effect.
- An entry that the snapshot covers is skipped wherever it is in the list, unless it's another member's. One that's numbered below 1 is out of turn.
- A snapshot is also damaged if it repeats a broadcast or a round's value, names a member, value or broadcast that can't exist, or has its member ready without cause, or not ready despite it. So is a snapshot or an entry that counts past 2^62, which no member lives to reach.
- A program that stores a payload type of its own may have to record that type before its release.
- A position that's ahead of the member isn't reported, and nor is one that's refused.
