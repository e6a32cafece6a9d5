// A member's state, as its user stores it. Stored data may be damaged, so these types promise
// nothing, and it's restoring that checks them.

import bytes { Bytes }
import json { Json }
import ./messages { BroadcastId }

// One round's votes. `values` has each value once, in the order that they were first heard, which
// is how an equivocation lists them. `choices` has the position there of each voter's value.
pub data Votes<T: Owned> { values: List<T>, choices: Map<Int, Size> }

// The proposal needn't be stored, since it's what the member itself echoed.
pub data SavedBroadcast<T: Owned> { id: BroadcastId, echoes: Votes<T>, readies: Votes<T> }

// It covers the member's journal entries from 1 to `last_entry`.
pub data Snapshot<T: Owned> {
  size: Int,
  faults: Int,
  window: Int,
  member: Int,
  last_entry: Int,
  next_sequence: Int,
  delivered: List<Int>,
  broadcasts: List<SavedBroadcast<T>>,
}

pub Snapshot<T: Owned + Json> is Json { is_saved = true }
pub Snapshot<T: Owned + Bytes<For>> is Bytes { is_saved = true }
