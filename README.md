# bracha
This package lets the members of a group broadcast values to each other, even though some of them may lie. It uses Bracha's reliable broadcast. While fewer than a third of the members are faulty, the honest ones accept the same value for each broadcast, even if its sender tells them different things.

A sender *proposes* a value, and each member *echoes* what it was told. A member that has seen enough support for a value says that it's *ready*. Once enough are ready, it *delivers* the value to your program. The group's *window* is how many broadcasts each sender may have under way at once.

The package does no input or output, so you bring the channels between the members. Each call returns a journal entry to store, the messages to send, the values to deliver and the misbehavior that it saw.

## Broadcasting a value
Add the package to your project:

    stet add PATH/TO/THIS/FOLDER you/bracha

Then put this in src/main.stet, and run it with `stet run src/main.stet`.
```stet
import you/bracha { Group, Member, Message, Output, TooEarly }
import json

fn carry_out(output: Output<Text>) {
  // A real program first stores output.entry, and then sends each message to every other member.
  for message in output.messages { Console.print("send {json.encode(message)}") }
  for delivery in output.deliveries { Console.print("deliver {delivery.value}") }
  for report in output.misbehavior { Console.print("member {report.member} misbehaved") }
}

// Returns false if the message has to be offered again later, or caught up on.
fn on_message(edit member: Member<Text>, from: Int, message: Message<Text>) -> Bool {
  output = member.receive(from, message) catch TooEarly(_) { return false }
  carry_out(output)
  true
}

fn main() {
  var member = Member<Text>.new(Group.new(size: 4, faults: 1), me: 0)
  carry_out(member.broadcast("hello"))

  // Members 1 and 2 answer, which is enough without member 3.
  for round in ["echo", "ready"] {
    wire = `{"id":{"sender":0,"sequence":0},"value":"hello","round":"` + round + `"}`
    for from in [1, 2] { _ = on_message(edit member, from, json.decode<Message<Text>>(wire)) }
  }
}
```
That prints a proposal, an echo and a ready message, and then `deliver hello`. To see a whole group with a liar in it, run `stet run demo/main.stet` in this folder.

| Call | What it does |
|-|-|
| `Group.new(size, faults, window = 64)` | Describes the group, whose members are numbered from 0. It fails unless `size > 3 * faults`. |
| `Member<T>.new(group, me)` | Makes one member, with payloads of type T. |
| `member.broadcast(value)` | Starts its next broadcast, whose number is `member.next_sequence`. It fails with `TooEarly` while a whole window of its own are undelivered. |
| `member.receive(from, message)` | Handles a message. Messages may come in any order, and more than once. |
| `member.delivered[sender]` | How many of that sender's broadcasts have been delivered. The whole list is the member's *position*. |
| `member.snapshot()` | Gives its state, which covers its journal entries up to `last_entry`. |
| `Member.restore(group, me, snapshot, entries)` | Brings a member back, with the deliveries and reports of the entries that it applied. The group's window may be larger than the snapshot's. |
| `member.answer(position, past_delivery)` | Returns the messages that a peer at that position may have lost. |

A *payload* is the value that's broadcast. It can have any type that can be a Map's key, such as text, bytes, integers, and records or lists of them. If it has floats or Maps, send it as bytes. A message, a journal entry and a snapshot can be written as JSON or bytes if the payload can.

## What you have to provide
- **Give every member the same `size`, `faults` and `window`.** Members don't compare their groups, so nothing notices a mistake, and a member that's given too few faults can deliver a forged value.
- **Give every member the same type of payload,** in the same version. Nothing notices a mistake there either, so read "Changing the payload" before you change it.
- **Use channels that say truly who sent each message.**
- **Have members keep catching up,** as "Restarting and catching up" explains. If their positions and answers get through in the end, a channel may drop any message, even one that's `TooEarly`, and needn't queue anything. If they don't catch up, read "Doing without catching up".
- **Limit a payload's size,** or use a type that does, such as `type Note = Text where it.size <= 1024`. The limit on state counts values, and not their size. A member keeps up to two windows of each sender's broadcasts. Each holds three copies of its payload if nobody lies, and `2 * size + 1` values at worst. If a payload's type contains itself, limit its depth too, since an entry or a snapshot nests it deeper than a message does.

## What's reported
Each report in `output.misbehavior` names a member, the message that gave it away, and one of these offenses.

| Offense | What happened |
|-|-|
| `contradiction` | The member gave two values in one round of one broadcast. |
| `equivocation` | It proposed one value to the observer, and must have proposed another to someone else. The report lists the other values that members back, some of which liars may have made up. |
| `impersonation` | It proposed a value for another member's broadcast. |
| `no_such_broadcast` | It named a broadcast that can't exist. |
| `misquote` | Its echo or ready differs from the proposal that the observer holds, which either it or the observer made. The report's message is that vote, and the offense holds the value that was proposed. |

A misquote is reported as soon as the observer holds both the vote and the proposal, even after delivery, so long as the broadcast is remembered. It still counts as its author's vote. Only a first value in a round can be a misquote, and a second is just a contradiction. One call can make up to three reports, in this order: a misquoting echo, a misquoting ready, an equivocation.

Not every lie is reported. A false echo or ready isn't, unless it's a misquote, or its author gives a second value in that round. Nor is an equivocation by a sender that proposed nothing to the observer.

## Restarting and catching up
A member survives a crash by storing a snapshot of its state, and a journal of the changes since. It gets lost messages back by asking its peers. demo/restarting.stet does both, and is the example to copy.

### Saving
A call that starts a broadcast, or puts a new message on record, returns a journal entry in `output.entry`. No other call changes the member. Entries are numbered from 1, and each holds one payload.
- **Store the entry, so that it survives a crash, before you act on the rest of the output,** or send any later answer. If you can't, drop the member and restore it. One that comes back without an entry that it acted on counts as faulty, as does one that's made anew.
- Store a snapshot at the start, and then whenever you like. It keeps to the limit on state. Act on the deliveries and reports that it covers first, since restoring won't return those. Once it's stored, you can delete the entries up to `snapshot.last_entry`.
- **If you store entries or snapshots inside a type of your own, say `is_saved = true` on that type's line from the start.** Otherwise they lack their payload's version, and may be misread once the payload changes. Stet only writes versions if the outermost type asks for them, and with JSON it doesn't warn you. A plain list of entries needs nothing.

### Restoring
`Member.restore` skips the entries that the snapshot covers, and applies the rest. It returns their deliveries and reports in order, and you may already have acted on some. It returns no messages, since catching up sends those again. It fails with `NotAMember`, or with a `RestoreError`:

| Failure | Cause |
|-|-|
| `other_group` | The snapshot has another size or number of faults, or a larger window. |
| `other_member` | The snapshot or an entry is another member's. |
| `out_of_turn(due)` | There's a gap or a repeat where entry `due` should be. |
| `damaged` | The snapshot is beyond its own window's limit on state or plainly impossible, or an entry in turn wouldn't change the member, as when the given window has no room for it. |

A snapshot that would leave its member stuck counts as impossible. That's one that lacks any of the member's own undelivered broadcasts, holds any of its own without its own echo, or has the votes to have delivered some sender's next broadcast.

**Restoring doesn't notice damage that leaves plausible data, nor a journal that has lost its end.** Either can make the member a faulty one, so sync what you store, and keep a checksum with it.

### Catching up
Have each member give its position to every peer, again and again, and not only after a restart. An answer is for that one member, which receives its messages as usual. For each sender, it covers one window of broadcasts, from the position's count.
- For a broadcast that the member remembers, it has all that the member itself has sent.
- For one that it has delivered and forgotten, it has a ready of the value that `past_delivery(id)` returns. So keep your deliveries. If that returns none, the broadcast is listed in `answer.unavailable`, and a peer that can't get it from enough others delivers no more of that sender's. If it fails, so does `answer`.
- Both lists go by sender and then by number, with a proposal before an echo, and an echo before a ready.
- An answer's time grows with the group, the broadcasts under way and those that the peer lacks. It doesn't grow with the window, or with remembered deliveries that the peer already has.
- A position of the wrong length, or with a negative count, fails with a `PositionError`. Any other is answered, even if it's a lie, so limit how often you answer a peer.

## What's proved
proved.stet runs real members in a network where liars send anything, and honest messages are delayed, repeated or lost. **Four main rules** are proved for a group of any size that has no more liars than it states, and the same `size`, `faults` and `window` at each member:
- No two honest members deliver different values for one broadcast.
- What's delivered in an honest member's name is what that member broadcast.
- No honest member reports an honest member for misbehavior.
- Every honest member delivers an honest member's broadcast, and any that another honest member delivered, once the channels have done their part. That holds for any window, and whatever the liars do.

The channels have done their part once each honest member has taken all that the other honest ones would answer to its position, about that broadcast and its sender's earlier ones. Any other message may have been lost. An answer only repeats what its member has sent, so it breaks none of these rules.

**These hold however many members lie:**
- Each sender's broadcasts are delivered in order, once each, with no gaps. A call that delivers one also delivers all the later ones that were waiting for it.
- Each member counts once per round.
- A member holds at most two windows of each sender's broadcasts. In each, it holds at most one proposal, and one echo and one ready from each member. A call forgets just those that were delivered more than a window ago.
- Another member's message is refused as `TooEarly`, or is on record, or is reported, unless its broadcast was delivered and forgotten.
- A contradiction of anything on record is always reported, as are an impersonation and a broadcast that can't exist.
- Another member's equivocation is reported once, as soon as the observer holds its proposal, and votes for anything else from more than `faults` members.
- Each misquote on record is reported exactly once, and nothing else is reported as one. No member reports itself.
- A call's messages come in the order of their rounds, and its reports in the order that's given above.
- Each call of `broadcast` and `receive` ends. One that fails changes nothing, and names the stranger or the broadcast that had no room.
- A group is refused exactly when it's too small for its faults, or has a window of 0.

**These hold of restarting and catching up, also however many lie:**
- A call makes an entry exactly when it starts a broadcast or puts a new message on record, and otherwise changes nothing. Entries are numbered from 1, with no gaps.
- A restart with the same window succeeds, given a snapshot and all the entries after it. The member then answers every call just as the original would. So all of the above holds across restarts, if you skip the restored deliveries and reports that you've already acted on.
- Whatever was stored, restoring ends and doesn't panic. It refuses a snapshot whose window is below 1, or that's beyond that window's limit on state. A restored member keeps to the limit, has no delivery overdue, and holds each of its own undelivered proposals. Every later call keeps that so.
- An answer has just the messages and the unavailable broadcasts that are described above, in that order and with no repeats. A position is refused exactly when it has the wrong length or a negative count.

**These hold whatever a peer sends, and whatever was stored:**
- No index in the package is out of range, and nothing overflows, unless it's a count that goes up by one.
- `broadcast` and `receive` don't panic at all while the member's counts are at most 3 × 2^61. A restored member's are at least 2^60 below that.

**The proofs have limits:**
- They're checked with Int payloads, and the second list with Text too. That `broadcast` and `receive` don't panic at all is only checked with Text.
- They suppose that a channel names the true author of each message, and doesn't change it. They don't say when your channels will have done their part, or how long a delivery takes.
- Those about answers suppose that `past_delivery` doesn't fail. The four main rules also suppose that it returns each value that was delivered. Nothing checks that, so a wrong value makes the member a liar.
- Those about restarts and raises suppose that you get back just what you stored, and that the member's counts are at most 2^61.
- They cover calls that return. A call panics if memory runs out, and a count that overflows is caught at run time.
- They cover less once the window has been raised, as "Raising the window" says.

## What's only tested
- Channels that keep offering messages do run out of them, with everything delivered. That's tested on groups of up to seven, with liars, delays and windows of 1 to 3 and 64, and with a member that's more than two windows behind.
- Members that keep exchanging positions do run out of new answers, with everything delivered. That's tested on groups of up to seven, with liars, windows of 1 to 3, lost messages, and crashes before and after an entry is stored.
- A member returns the same as a plain model does, with up to 4 faults and a window of 1 or 2.
- Restoring refuses the wrong group, member or turn, and an entry that changes nothing, and names the right failure.
- `past_delivery` is only asked for the forgotten broadcasts that an answer covers.
- The default window is 64, the failures of `Group.new` and `Member.new` say what's wrong, and an equivocation lists exactly the right values.
- Messages, entries and snapshots read back from JSON and from bytes, and reading damaged ones doesn't panic.
- Calls stay quick. Answers are timed with windows of up to 2^40, and 400,000 remembered deliveries. Receiving and restoring are timed with a liar that tells each of 1,000 members another text of 64 KB, and take about as long wherever those differ.
- The package installs in a new project, and programs there release and print what an ordinary build does. That's tested with the examples, with each call, and with over a dozen types of payload.

## Releasing your program
`stet release` needs no permission, trust or proofs for the package.
- `stet add` notes that the package has unproved guards and a loop that may not end. Those are proved here, and not again in your project, where the guards stay as tests at run time. So the package can't meet a `must not panic` or a `must terminate` of yours.
- If you store entries or snapshots whose payload is a record or a variant of your own, Stet asks you to run `stet accept` first, as for any type that you save.
- **A library of yours that passes `TooEarly` or `GroupError` on to its callers can't be released for Python, Rust or Go.** It has to catch them, and can then fail with types of its own.

## Less common needs
### Doing without catching up
If members never restart, you can do without catching up. The channels then have to do more:
- **Get every honest member's message through in the end.**
- **Offer a message again if it was `TooEarly`.** A member only has room for each sender's next `window` broadcasts, and refuses a message about a later one, though an honest member may be that far ahead. Leave the message with the peer, as by not acknowledging it. If you queue it yourself, a liar can fill that queue. The package doesn't limit what a channel has yet to send, and that keeps growing for a peer that never acknowledges.
- **Let other senders' broadcasts pass it.** Pausing a peer's whole connection can deadlock the group, as it does in tests/pausing.tests. A stream for each peer and each `message.id.sender` is safe to pause, if it keeps messages in the order that the calls returned them.

The four main rules are proved for such channels too. They've done their part for a broadcast once each honest member has taken each honest message about it and its sender's earlier ones. That leaves out a message that's `TooEarly`, or that comes after such a one from the same peer and about the same sender. An honest message that's offered is always either taken or `TooEarly`. That pausing a whole connection can deadlock is only tested, by one run with windows of 1, 2 and 64.

### Raising the window
Stop the members, and restore each one from its latest snapshot and its journal, in a group with a larger window.
```stet
import you/bracha { Group, Member }

fn main() {
  var member = Member<Text>.new(Group.new(size: 4, faults: 1, window: 1), me: 0)
  snapshot = member.snapshot()
  entry = member.broadcast("tea").entry else panic("a broadcast always makes an entry")

  // Until "tea" is delivered, a window of 1 has no room for another broadcast.
  restored = Member.restore(Group.new(size: 4, faults: 1, window: 3), me: 0, snapshot, [entry])
  member = restored.member  // A real program also acts on restored.deliveries, as after any restart.
  for value in ["jam", "pie"] {
    Console.print("{value} is broadcast {member.next_sequence}")
    _ = member.broadcast(value)
  }
}
```
That prints `jam is broadcast 1` and `pie is broadcast 2`.

The new window sets how many of a member's own broadcasts may be under way, which messages are `TooEarly`, how far an answer reaches, and how long a delivery is remembered from then on. A broadcast that the snapshot had already forgotten stays forgotten, so an answer still gets it from `past_delivery`.
- **You needn't store a snapshot at once.** The old one and the whole journal since still restore, with the new window or a larger one. Later snapshots name the new window.
- **Give the new window at every later restart.** A smaller one fails as `other_group` once a snapshot names the new one. Until then, it fails as `damaged` if an entry has no room in it, and may otherwise go unnoticed.
- **Keep to the snapshot that you raised from, or one that the member has given since.** From an older one, it may come back remembering more than it did. And if you passed over a newer one, that may refuse the later entries as `damaged`.

It's proved that a raise succeeds, and returns the same deliveries as any restart, however many members lie. The member keeps its position, its next broadcast's number, its journal's numbering and all the votes that it held, and needs no new snapshot. The four main rules still hold if the honest members raise their window together, at any time and however often, so long as each is restored from a snapshot that it took just before it stopped. The proofs stop there:
- Once a member has been raised, they only cover restarts from the snapshot that it was last raised from, or from one that it has given since that raise. After a restart from any other, even a snapshot that names the new window may refuse the later entries as `damaged`.
- A member that's raised with entries after its snapshot may remember broadcasts that it had forgotten. For such a raise, it's only tested that the four main rules still hold, and it isn't proved that a misquote or an equivocation is still reported just once.
- It's only tested that a group stays honest and delivers everything if its members are raised at different times while they keep catching up. Those tests use groups of up to seven. A raise's reports, and what a raised member answers, are compared with the plain model.

### Changing the payload
Entries and snapshots include their payload's version, in JSON and in bytes. So a later release upgrades them as it reads them, and an earlier one refuses them.

**Never change the payload one member at a time, even to add a field that has a default.** A message doesn't say which version it holds, so each member reads it as its own. If only the sender has a new field, its peers drop that from its JSON, and echo the rest. It then reports them all, and delivers another value than it broadcast.

1. **Write one change for every member.** If a field's type or meaning changes, give the payload a new `version`, an `upgrade` and `is_saved = true`, as `stet doc HOW.migrate` shows. Then run `stet accept`.
2. **Stop every member before you start any with the new payload.** Broadcasts may still be under way.
3. **Discard every message in transit,** including answers, and any that are queued or were `TooEarly`. They'd be read with no upgrade. To be sure, have your channels name the payload's version as they connect, and refuse any other. If you send messages as bytes, Stet counts them as saved, and refuses a new version until you run the `stet accept` command that ends in `Message:lost`. That gives up no entry or snapshot.
4. **Upgrade your past deliveries in the same way.** The package doesn't store those, and a member is a liar if `past_delivery` returns one that wasn't upgraded. Stet does it for you if you've kept them in a type whose line says `is_saved = true`.
5. **Restore each member, and let them catch up.** That sends again whatever you discarded.

**Keep different values different.** A change that makes two of them equal, such as dropping a field or rounding a number, can get a sound snapshot or journal refused as `damaged`. It only takes one liar's vote that differed in that field. So keep the field, even if you no longer use it.

Once your payload has an `upgrade`, a release proves some of the package's claims again for that payload. That needs no help from you, and may take a minute the first time.

Changing the payload is only tested. Stored payloads are read with three versions, in both forms and in a series of releases. One run in each form shows that a group which changes its payload together finishes a broadcast that was under way.

### Carrying over bytes that have no versions
Bytes from before this package wrote versions count as the payload's first version. If yours was already past its first, they'd be upgraded twice, so Stet refuses the release with `old-bytes`. A build with no saved/ can't notice. JSON has always had versions, so carry the data over by way of that:
1. Keep the earlier package. Add `Json` to the lines of your payload and its older versions, if they lack it.
2. Stop each member, and have that build rewrite its snapshot and entries as JSON. Check that the JSON restores, and then delete the old bytes, including backups.
3. Add this package. Stet now prints a `stet accept` command that ends in `Entry:lost`, and one for `Snapshot:lost`. Run it once with both names. Don't vouch for the old bytes with `:same`.
4. Release, and restore from the JSON. You can store bytes again from then on.

These steps are only tested, in a series of releases.
