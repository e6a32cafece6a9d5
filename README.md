# bracha
Bracha's reliable broadcast, for a group in which some members may lie. While fewer than a third of the members are faulty, the honest ones deliver the same value for each broadcast, even if its sender tells them different things.

The package does no input or output. You bring channels that identify their senders, and each call returns the messages to send, the values to deliver and the misbehavior that it saw.

    stet add PATH/TO/THIS/FOLDER you/bracha

```stet
import you/bracha { Group, Member, Message, Output, TooEarly }
import json

fn carry_out(output: Output<Text>) {
  // A real program sends each message to every other member.
  for message in output.messages { Console.print("send {json.encode(message)}") }
  for delivery in output.deliveries { Console.print("deliver {delivery.value}") }
  for report in output.misbehavior { Console.print("member {report.member} misbehaved") }
}

// Returns false if the channel has to offer this message again later.
fn on_message(edit member: Member<Text>, from: Int, message: Message<Text>) -> Bool {
  output = member.receive(from, message) catch TooEarly(_) { return false }
  carry_out(output)
  true
}

fn main() {
  var member = Member<Text>.new(Group.new(size: 4, faults: 1), me: 0)
  carry_out(member.broadcast("hello"))

  // Members 1 and 2 answer, which is enough without member 3.
  for round in ["echo", "ready"] {
    wire = `{"id":{"sender":0,"sequence":0},"value":"hello","round":"` + round + `"}`
    for from in [1, 2] { _ = on_message(edit member, from, json.decode<Message<Text>>(wire)) }
  }
}
```
That prints a proposal, an echo and a ready message, and then `deliver hello`. demo/main.stet runs a whole group with a liar in it.

| Call | What it does |
|-|-|
| `Group.new(size, faults, window = 64)` | Describes the group, whose members are numbered from 0. It fails unless `size > 3 * faults`. |
| `Member<T>.new(group, me)` | Makes one member, with payloads of type T. |
| `member.broadcast(value)` | Starts its next broadcast, whose number is `member.next_sequence`. It fails with `TooEarly` while a whole window of its own are undelivered. |
| `member.receive(from, message)` | Handles a message. Messages may come in any order, and more than once. |
| `member.delivered[sender]` | How many of that sender's broadcasts have been delivered. |

**Give every member the same `size`, `faults` and `window`.** Members don't compare their groups, so nothing notices a mistake, and a member that's given too few faults can deliver a forged value.

A payload can be any type that can be a Map's key, such as text, bytes, integers, and records or lists of them. Send one that has floats or Maps as bytes. A message can be written as JSON or bytes if its payload can.

A member can't be saved, and one that's made anew after a restart counts as a faulty one. Its broadcasts that reuse a number are lost without a failure, it delivers no more from senders that it had heard from, and it may report honest members.

## What the channels have to do
- **Say truly who sent each message,** and get every honest member's message through in the end.
- **Offer a message again if it was `TooEarly`.** A member only has room for each sender's next `window` broadcasts, and refuses a message about a later one, though an honest member may be that far ahead. Leave the message with the peer, as by not acknowledging it. If you queue it yourself, a liar can fill that queue. The package doesn't limit what a channel has yet to send, and that keeps growing for a peer that never acknowledges.
- **Let other senders' broadcasts pass it.** Pausing a peer's whole connection can deadlock the group, as it does in tests/pausing.tests. A stream for each peer and each `message.id.sender` is safe to pause, if it keeps messages in the order that the calls returned them.
- **Limit a payload's size,** or use a type that does, such as `type Note = Text where it.size <= 1024`. The limit on state counts values, and not their size. A member keeps up to two windows of each sender's broadcasts. Each holds three copies of its payload if nobody lies, and `2 * size + 1` values at worst.

## What's reported
| Offense | The member |
|-|-|
| `contradiction` | gave two values in one round of one broadcast |
| `equivocation` | proposed one value to the observer, and must have proposed another to someone else. The report lists the other values that members back, some of which liars may have made up |
| `impersonation` | proposed a value for another member's broadcast |
| `no_such_broadcast` | named a broadcast that can't exist |
| `misquote` | echoed, or was ready with, another value than the proposal that the observer holds, where the broadcast's sender is either that member or the observer. The report's message is that vote, and the offense holds the value that was proposed |

A misquote is reported once, by the first call that leaves the observer with both the vote and the proposal, even after delivery, for as long as the broadcast is remembered. It still counts as its author's vote. Only a first value in a round can be a misquote, and a second is just a contradiction. One call can make up to three reports, in this order: a misquoting echo, a misquoting ready, an equivocation.

A member never reports itself, however many others lie.

Not every lie is reported. A false echo or ready isn't, unless it's a misquote, or its author gives a second value in that round. Nor is an equivocation by a sender that proposed nothing to the observer.

## What's proved
proved.stet runs real members in a network where liars send anything, and honest messages are delayed, repeated or lost. For a group of any size, with no more liars than it states:
- No two honest members deliver different values for one broadcast.
- What's delivered in an honest member's name is what that member broadcast.
- No honest member reports an honest member for misbehavior.
- Every honest member delivers an honest member's broadcast, and any that another honest member delivered, once the channels have done their part. That holds for any window, and whatever the liars do.

The channels have done their part for a broadcast when each honest member has taken each honest message about it, and about its sender's earlier ones. A message needn't have been taken if it's `TooEarly`, or if its author had already sent one about the same sender's broadcasts that's `TooEarly`. That's why an ordered stream for one peer and sender is safe to pause. An honest message that's offered is always either taken or `TooEarly`.

However many members lie:
- Each sender's broadcasts are delivered in order, once each, with no gaps.
- Each member counts once per round.
- A member holds at most two windows of each sender's broadcasts. In each, it holds one proposal, and one echo and one ready from each member, at most.
- No message from another member is dropped, unless its broadcast was delivered more than a window ago. It's refused as `TooEarly`, or is on record, or is reported.
- A call that delivers a broadcast also delivers all the later ones that were waiting for it.
- A message that contradicts one that's still on record is reported. So is a proposal in another member's name, and a message about a broadcast that can't exist.
- Another member's equivocation is reported once, as soon as the observer holds its proposal, and echoes or readies of anything else from more than `faults` members.
- Every misquote by another member that's on record has been reported exactly once, by the call that brought it on record. Nothing else is reported as a misquote.
- A call's reports come in the order that's given above.
- No member reports itself.
- Each call of `broadcast` and `receive` ends, and one that fails changes nothing. Its `TooEarly` names the broadcast that had no room, and its `NotAMember` names the stranger.
- A group is refused exactly when it's too small for its faults, or has a window of 0.

Where the proofs stop:
- They're checked with Int payloads, and those in the second list with Text too.
- They suppose that a channel names the true author of each message, and doesn't change it. They don't say when your channels will have done their part, or how long a delivery takes.
- They cover calls that return. A call panics if memory runs out, and a count that overflows is caught at run time.

## What's only tested
- That channels which keep offering messages do run out of them, with everything delivered. It's tested on groups of up to seven, with liars, delays and windows of 1 to 3 and 64, and with a member that's more than two windows behind.
- That pausing a whole connection can deadlock. One run shows it, with windows of 1, 2 and 64.
- That the default window is 64.
- The order of the messages that a call returns, what the failures of `Group.new` and `Member.new` hold, and exactly which values an equivocation lists. A member's answers are also compared with a plain model's, with up to 4 faults and a window of 1 or 2.
- That messages read back from JSON and from bytes.
