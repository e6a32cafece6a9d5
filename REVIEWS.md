# Reviews

## 2027-01-08, at 8e32061
I found one bug, which is about speed. I found no wrong delivery, false blame, lost data or panic while README.md's advice was followed.

### What I tried
All of it ran in a separate project that had installed the package.
- 10,000 random groups of 1 to 9 members, with liars, lost and repeated messages, catching up, and restarts. Each member raised its window at its own times, from any snapshot that README.md allows. No member contradicted itself or reported a misquote or an equivocation twice, and everything was delivered.
- 3 million random calls, on this version and on the one before windows could be raised. They agreed, as did their answers and snapshots.
- 15 payloads through a raise, JSON and bytes, such as empty text, NUL, look-alike letters, optionals, empty records and extreme numbers. A snapshot of 2.5 GB read back in both forms.
- The same work with windows from 64 to 100,000, to compare times.

### Bugs
**1. With a large window, even an empty answer is slow, so catching up takes minutes where seconds would do.**
- Input: four honest members with 1 fault and Int payloads take turns to make 400,000 broadcasts, and no message is lost. After every 100, each answers each other's position, as README.md tells them to keep doing. Nobody is behind, so all 48,000 answers are empty.
- Right: about 2 s with any window. That's what a window of 100,000 takes without the answers, and there's nothing to send.
- Seen: 0.9 s with a window of 64, and **156 s** with 100,000, where one empty answer takes 7 ms or more. With answers after every broadcast, 100,000 broadcasts take 0.7 s with a window of 64, 14 s with 1,024 and **263 s** with 10,000. So raising the window can slow a group down, and README.md doesn't warn of it.

### Known gaps, for the owner to decide
README.md or NOTES.md names each of these. I ran them as member 0, in a group of 4 with 1 fault.
1. **After a raise, a sound snapshot and a whole journal can be refused as `damaged`.** With a window of 1, take snapshot A, deliver member 1's broadcasts 0 and 1, and take snapshot B. Raise to 3 from A, and receive member 3's late, honest ready for broadcast 0. Now B and the journal fail, though B is the latest snapshot. Raising from B, taking snapshot C, and then restarting once from A, as a fallback would, spoils C in the same way. A still restores, but a user who has since deleted it, or the entries that it needs, can't bring the member back.
2. **Rule 17 has an exception, on damaged data.** Deliver member 1's broadcast 0 on two readies, and empty the snapshot's `broadcasts`. The earlier version restored that, echoed the late proposal, and made an entry. With the same window, this one ignores the proposal, and refuses that snapshot with that entry as `damaged`. Ignoring it is safer, but the ticket says that nothing changes without a raise.
3. **Plausible damage isn't noticed.** A journal that had lost its only entry restored, and the member proposed `jam` under the number that it had used for `tea`. A snapshot with a lowered `delivered` count restored, and the member delivered that broadcast again, though the snapshot's own votes showed that the count was wrong.
4. **A liar can send a payload that can't be stored,** if its type contains itself and has no limit on depth. A 1.5 KB JSON message with a record 128 levels deep is read and put on record, and then neither its entry nor a snapshot can be written as bytes. With JSON for both, or bytes for both, I found no such depth.
5. **Mistakes in what the user gives aren't noticed.** A member that was given 0 faults delivered a forged value on one ready. A restart with the old window succeeded after a raise. And `answer` sends a ready of whatever `past_delivery` returns, so a wrong value makes an honest member lie. README.md didn't name that last one before this review.

## 2027-01-08, a second review, at 64db332
I looked where the review above didn't, and found two more bugs: one about what's stored as bytes, and one about speed. The code is the same, so its bug and gaps still stand.

### What I tried
All of it ran in separate projects that had installed the package.
- 2.9 million random calls against a model of my own in Python, in groups of 1 to 16 with any number of liars, restarts, and counts near 2^31, 2^53 and 2^62. Every entry, message, delivery, report and answer agreed, in order. So did 30,000 of those calls as JavaScript and as Wasm.
- 4 million damaged messages and snapshots, in JSON and bytes, with 10 types of payload. Nothing panicked, and whatever a member accepted could be stored and restored again.
- Storing payloads such as Decimals, i128s, Moments, UUIDs, Boxes and untagged variants, and changing a payload's type from one release to the next.
- Releasing it in an HTTP server, which took repeated messages from eight callers at once, in another package, and in libraries for other languages.
- Times with up to 3,000 members, values that are nearly alike, a window that fills backwards, and 5 million broadcasts through one member, which stayed within 13 MB.

### Bugs
**1. A program that stores entries or snapshots as bytes can't be released once its payload has a new version. With JSON it can.**
- Input: the payload is `data Price { amount: u32 }`, with `Price is Bytes { is_saved = true }`. Accept and release a program in which a group of 1 stores a snapshot, broadcasts an amount of 3, and stores the entry. Then change from dollars to cents as `stet doc HOW.migrate` says, with `version = 2` and an `upgrade` that multiplies by 100. Accept, release and restore.
- Right: it releases, and restoring delivers 300, as the same program does with JSON. Rule 15 says that a program can be released with any payload, and README.md offers bytes and JSON alike, "as for any type that you save".
- Seen: `stet check`, `stet accept` and `stet release` fail with two `old-bytes` errors, about the package's `Entry` and `Snapshot`. Short of editing the package, they offer to keep the old type, to give up what's stored, or to accept `Price:same`. With that last one it releases, and restoring **delivers 3 cents, with no failure**. In a group of 4, the member then answers with a ready of 3, and reports an honest peer's ready of 300 as a contradiction. A plain `stet build` with no saved/ gives those wrong answers with no error first.

**2. In a large group, one liar can make receiving and restoring take minutes, with values that begin alike.**
- Input: member 0 of 1,000, with 333 faults, the default window and texts of 64 KB. Only member 1 lies. For each of its first 64 broadcasts, it proposes to each member 65,532 `x`s and then that member's number in four digits. Member 0 receives its own proposals and the 998 honest echoes of each broadcast, and is then restored from those 63,936 entries.
- Right: seconds. With the four digits first, there are as many messages and as much state, and receiving takes 7 s and restoring 2 s.
- Seen: receiving takes **205 s**, and restoring **183 s**. It takes a large group to matter. With four broadcasts of 1 MB, receiving takes 15 s against 1.3 s for 300 members, and 1.9 s against 0.5 s for 100.

### Gaps, for the owner to decide
I ran each of these, the first five in a group of 4 with 1 fault. README.md names 3 to 5, and not the others.
1. **Adding a field to the payload, one member at a time, gets honest members blamed and another value delivered.** Only member 0 has the new field `count: Int = 1`, and it broadcasts tea with a count of 5, as JSON. The others skip that field as they read it. Member 0 reports all three for misquotes, and delivers its own broadcast with a count of 1. As bytes, the others can't read the message. README.md doesn't say that every member needs the same type of payload.
2. **Dropping a field from the payload can make a sound snapshot `damaged`.** Member 0 broadcasts tea with a count of 1, a liar echoes it with a count of 2, and member 0 stores a snapshot. With `removed = ["count"]`, that snapshot is read, but doesn't restore.
3. **A snapshot that has lost one of the member's own undelivered broadcasts restores, and then none of its broadcasts gets through.** Broadcast `tea`, lose its messages, and empty the snapshot's `broadcasts`. The restored member starts 63 more, and nobody delivers any, though they keep catching up. No member could have given that snapshot, so it could count as "plainly impossible".
4. **One past delivery that one honest member has lost can stop a peer.** Member 3 misses member 0's first 70 broadcasts, member 2 goes silent, and member 1 no longer has the first. Member 3 delivers none of the 70, though member 0 has them all.
5. **A false position is cheap to send and costly to answer.** Once each member has made 64 broadcasts of 1 MB, a position of four zeros gets 576 MB in one list. The caller can't ask for less.
6. **A library that passes `TooEarly` on to its caller can't be released for Python, Rust or Go.** An `export fn` that lists it after `fails` passes `stet check`, and `stet release --lib python` then fails as `not-exportable`. So does one that lists `GroupError`. It releases for C and JavaScript, and for Python once it catches both and fails with types of its own.
