# Notes

## Rules that must always hold
Rules 1 to 4 suppose that no more members are faulty than the group states. Raising the window breaks none of these rules.

1. No two honest members deliver different values for one broadcast.
2. What's delivered in an honest member's name is what that member broadcast.
3. Every honest member delivers an honest member's broadcast, and any that another honest member delivered, if the channels do what README.md asks of them. That holds however many messages were lost, so long as the members keep catching up and keep their past deliveries.
4. No honest member is reported for misbehavior.
5. Each sender's broadcasts are delivered in order, once each, with no gaps.
6. Each member counts once per round, and nothing that it sends makes another hold more than a fixed number of values.
7. A group that's too small for its stated number of faults is refused.
8. Every misquote that a member has on record has been reported, exactly once.
9. No member reports itself, however many are faulty.
10. A member that's restored with every entry whose output was acted on is still honest. It never contradicts itself or reuses a broadcast's number, however often members restart, even all at once.
11. A member that's restored with the window that it had answers every later call exactly as the original would have. If that window was raised, the snapshot has to be the one that it was raised from, or one that it has given since.
12. Raising the window keeps a member's position, its next broadcast's number and its journal's numbering.
13. A restored member has no delivery overdue, and can send again each of its own undelivered proposals.
14. A stored payload is never silently read as another version than it was stored with. Bytes that were stored without versions count as the first. This depends on the user in the two cases that README.md warns of:
    - A type of their own that holds entries or snapshots has to say `is_saved = true`.
    - Bytes without versions have to be carried over if their payload was past its first version. Only a project that has saved/ is stopped from misreading them.
15. Undamaged data still restores, even if an earlier version of the package stored it, so long as its payload is unchanged or its values stay distinct. That gives way to rule 14, and the entries after a raise need one of the snapshots that rule 11 names.
16. Nothing that a peer sends makes a member panic, and no stored data makes reading or restoring it panic.
17. The package installs cleanly, and a program that uses it can be released, with any calls and any payload. It needs no permission, trust or proofs for that, and gives the same answers as an ordinary build.

## Other rules
- A member is ready with a value once more than (size + faults) / 2 members have echoed it, or more than `faults` are ready with it. It delivers once more than 2 * faults are ready.
- A member's first value in a round stands. Being reported doesn't stop its other votes from counting.
- A message from a member to itself is ignored, since it was counted when it was made.
- A `from` or a `me` outside the group fails with `NotAMember`, and isn't reported as misbehavior.
- If a faulty sender never completes one broadcast, its later ones are never delivered. Other senders aren't held up.
- Reports aren't stored. A contradiction, an impersonation or a message about a broadcast that can't exist is reported each time that it arrives.
- A contradiction or a misquote goes unnoticed once its broadcast has been forgotten.
- Too many liars can make a member ready with another value than it proposed itself. It doesn't count that as a misquote, by rule 9, though the members that get that ready do.
- A position that's ahead of the member isn't reported, and nor is one that's refused.
- Restoring names the first fault that it finds. It looks at `me`, then the snapshot's group, member and contents, and then each entry's member, number and effect.
- Restoring applies all the entries with the given window, even those that were made with a smaller one.
- An entry that the snapshot covers is skipped wherever it is in the list, unless it's another member's. One that's numbered below 1 is out of turn.
- A snapshot is damaged if it repeats a broadcast or a round's value, names a member, value or broadcast that can't exist, or has its member ready without cause, or not ready despite it. So is a snapshot or an entry that counts past 2^62, which no member lives to reach.
- A delivered broadcast that damage has removed from a snapshot stays forgotten, however large the window is. It can't be told from one that was forgotten before a raise.
