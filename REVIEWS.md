# Reviews

## 2027-01-08, at 8e32061
I found one bug, which is about speed. I found no wrong delivery, false blame, lost data or panic while README.md's advice was followed.

### What I tried
All of it ran in a separate project that had installed the package.
- 10,000 random groups of 1 to 9 members, with liars, lost and repeated messages, catching up, and restarts. Each member raised its window at its own times, from any snapshot that README.md allows. No member contradicted itself or reported a misquote or an equivocation twice, and everything was delivered.
- 3 million random calls, on this version and on the one before windows could be raised. They agreed, as did their answers and snapshots.
- 15 payloads through a raise, JSON and bytes, such as empty text, NUL, look-alike letters, optionals, empty records and extreme numbers. A snapshot of 2.5 GB read back in both forms.
- The same work with windows from 64 to 100,000, to compare times.

### Bugs
**1. With a large window, even an empty answer is slow, so catching up takes minutes where seconds would do.**
- Input: four honest members with 1 fault and Int payloads take turns to make 400,000 broadcasts, and no message is lost. After every 100, each answers each other's position, as README.md tells them to keep doing. Nobody is behind, so all 48,000 answers are empty.
- Right: about 2 s with any window. That's what a window of 100,000 takes without the answers, and there's nothing to send.
- Seen: 0.9 s with a window of 64, and **156 s** with 100,000, where one empty answer takes 7 ms or more. With answers after every broadcast, 100,000 broadcasts take 0.7 s with a window of 64, 14 s with 1,024 and **263 s** with 10,000. So raising the window can slow a group down, and README.md doesn't warn of it.

### Known gaps, for the owner to decide
README.md or NOTES.md names each of these. I ran them as member 0, in a group of 4 with 1 fault.
1. **After a raise, a sound snapshot and a whole journal can be refused as `damaged`.** With a window of 1, take snapshot A, deliver member 1's broadcasts 0 and 1, and take snapshot B. Raise to 3 from A, and receive member 3's late, honest ready for broadcast 0. Now B and the journal fail, though B is the latest snapshot. Raising from B, taking snapshot C, and then restarting once from A, as a fallback would, spoils C in the same way. A still restores, but a user who has since deleted it, or the entries that it needs, can't bring the member back.
2. **Rule 17 has an exception, on damaged data.** Deliver member 1's broadcast 0 on two readies, and empty the snapshot's `broadcasts`. The earlier version restored that, echoed the late proposal, and made an entry. With the same window, this one ignores the proposal, and refuses that snapshot with that entry as `damaged`. Ignoring it is safer, but the ticket says that nothing changes without a raise.
3. **Plausible damage isn't noticed.** A journal that had lost its only entry restored, and the member proposed `jam` under the number that it had used for `tea`. A snapshot with a lowered `delivered` count restored, and the member delivered that broadcast again, though the snapshot's own votes showed that the count was wrong.
4. **A liar can send a payload that can't be stored,** if its type contains itself and has no limit on depth. A 1.5 KB JSON message with a record 128 levels deep is read and put on record, and then neither its entry nor a snapshot can be written as bytes. With JSON for both, or bytes for both, I found no such depth.
5. **Mistakes in what the user gives aren't noticed.** A member that was given 0 faults delivered a forged value on one ready. A restart with the old window succeeded after a raise. And `answer` sends a ready of whatever `past_delivery` returns, so a wrong value makes an honest member lie. README.md didn't name that last one before this review.
