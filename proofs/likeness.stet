// The three ways in which a member may be much the same as another. Each is defined by the one
// before it, and so implies it:
// - `subsumes`, which holds after a raise from an older snapshot and the journal since.
// - `is_raised_from`, which holds after a raise from a new snapshot.
// - `is_copy_of`, which holds after a restart with the same window.
//
// All three rest on `is_like`, which compares two groups, or two instances, apart from their
// windows. Where another type has one of these names, it means the same of that type.

part of bracha

// Whether it's the same member at the same point, but for a window that's at least as large, and
// any broadcasts that it remembers and the original has forgotten.
internal spec fn Member.subsumes(self, original: Member<T>) -> Bool {
  @group.is_like(original.group)
    and @group.window >= original.group.window
    and @me == original.me
    and @next_sequence == original.next_sequence
    and @delivered == original.delivered
    and @last_entry == original.last_entry
    and every id: BroadcastId { original.has_forgotten(id) or @is_like_at(original, id) }
}

// It has also forgotten the same broadcasts, so it holds just the same votes.
internal spec fn Member.is_raised_from(self, original: Member<T>) -> Bool {
  @subsumes(original) and every id: BroadcastId { @instances.has(id) == original.instances.has(id) }
}

// It also has the same window, and holds its broadcasts in the same order. So the two differ in
// nothing but their hash tables, and the order of `under_way`.
internal spec fn Member.is_copy_of(self, original: Member<T>) -> Bool {
  @is_raised_from(original)
    and @group == original.group
    and ids_of(@instances.entry_list()) == ids_of(original.instances.entry_list())
}

internal spec fn Restored.subsumes(self, original: Restored<T>) -> Bool {
  @member.subsumes(original.member) and @deliveries == original.deliveries
}

internal spec fn Restored.is_copy_of(self, original: Restored<T>) -> Bool {
  @member.is_copy_of(original.member)
    and @deliveries == original.deliveries
    and @misbehavior == original.misbehavior
}

// Whether its instance for a broadcast is like the other's, or neither has one.
spec fn Member.is_like_at(self, other: Member<T>, id: BroadcastId) -> Bool {
  if other.instances.get(id) is some(held) {
    @instances.get(id) is some(instance) and instance.is_like(held)
  } else {
    not @instances.has(id)
  }
}

type Held<T: Key + Copy + Owned> = MapEntry<BroadcastId, Instance<T>>

spec fn ids_of<T: Key + Copy + Owned>(held: [Held<T>]) -> [BroadcastId] {
  held.map(entry => entry.key)
}

// What other proofs need to know of a raised member, and so of a copy too.
internal proof fn Member.raising_keeps_records(self, original: Member<T>) {
  require @is_raised_from(original)
  claim every from: Int {
    every message: Message<T> {
      @statement(from, message.id, message.round)
        == original.statement(from, message.id, message.round)
    }
  }

  claim every from: Int {
    every message: Message<T> { @holds(from, message) == original.holds(from, message) }
  }

  claim every id: BroadcastId { @has_forgotten(id) == original.has_forgotten(id) }
  claim @can_carry_on() == original.can_carry_on()
}
