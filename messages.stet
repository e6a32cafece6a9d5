// What members say to each other, and what they tell their users.

import bytes { Bytes }
import json { Json }

// Each sender numbers its broadcasts from 0.
pub data BroadcastId { sender: Int, sequence: Int }

// The sender proposes a value, each member echoes what it was told, and a member that has seen
// enough support for a value says that it's ready to deliver it.
pub type Round = propose | echo | ready

// A message doesn't say who sent it, since a liar could forge that. The channel has to.
pub data Message<T: Owned> { id: BroadcastId, round: Round, value: T }

pub Message<T: Owned + Json> is Json
pub Message<T: Owned + Bytes<For>> is Bytes

pub data Delivery<T: Owned> { id: BroadcastId, value: T }

// How a member broke the rules.
pub type Offense<T: Owned> =
  // It had already given this other value in the same round.
  | contradiction(T)
  // It proposed at least one of these other values to someone else, since more members back them
  // than can be faulty. The rest may have been made up by liars.
  | equivocation(List<T>)
  // It proposed a value for another member's broadcast.
  | impersonation
  // It named a sender outside the group, a negative sequence, or a broadcast that the observer is
  // supposed to have made and hasn't.
  | no_such_broadcast
  // Its echo or ready differs from this value, which either it or the observer proposed.
  | misquote(T)

// A member, and the message that gave it away. Messages aren't signed, so this is no evidence to
// anyone but its observer.
pub data Misbehavior<T: Owned> { member: Int, message: Message<T>, offense: Offense<T> }

// One change to a member, for its journal: it put this message on record. If that's from the member
// itself, it started a broadcast. Each member numbers its entries from 1.
pub data Entry<T: Owned> { member: Int, number: Int, from: Int, message: Message<T> }

pub Entry<T: Owned + Json> is Json { is_saved = true }
pub Entry<T: Owned + Bytes<For>> is Bytes { is_saved = true }

// What a call leaves for its caller to do. The entry has to be stored before the rest is acted on.
// Each message goes to every other member.
pub data Output<T: Owned> {
  entry: Entry<T>? = none,
  messages: List<Message<T>> = [],
  deliveries: List<Delivery<T>> = [],
  misbehavior: List<Misbehavior<T>> = [],
}
