// The terms that the claims about restoring are written in. Only proofs use them.

part of bracha

// Whether a call's output has the member's next entry, with this message in it.
spec fn Member.has_journaled(
  self,
  from: Int,
  message: Message<T>,
  output: Output<T>,
  before: Member<T>,
) -> Bool {
  @last_entry == before.last_entry + 1
    and output.entry == Entry { member: @me, number: @last_entry, from, message }
}

internal spec fn Member.is_saved_as(self, snapshot: Snapshot<T>) -> Bool {
  snapshot.size == @group.size
    and snapshot.faults == @group.faults
    and snapshot.window == @group.window
    and snapshot.member == @me
    and snapshot.last_entry == @last_entry
    and snapshot.next_sequence == @next_sequence
    and snapshot.delivered == @delivered
    and snapshot.broadcasts.size == @instances.size
    and every at, held in @instances.entry_list() {
      held.key == snapshot.broadcasts[at].id and held.value.is_saved_as(snapshot.broadcasts[at])
    }
}

internal spec fn Member.has_counts_within(self, limit: Int) -> Bool {
  @last_entry <= limit and @next_sequence <= limit and every count in @delivered { count <= limit }
}

// Whether two members differ in nothing but their hash tables, and the order of `under_way`.
internal spec fn Member.is_copy_of(self, original: Member<T>) -> Bool {
  @group == original.group
    and @me == original.me
    and @next_sequence == original.next_sequence
    and @delivered == original.delivered
    and @last_entry == original.last_entry
    and are_alike(@instances.entry_list(), original.instances.entry_list())
}

spec fn are_alike<T: Key + Copy + Owned>(mine: [Held<T>], theirs: [Held<T>]) -> Bool {
  mine.size == theirs.size and every at, held in mine {
    held.key == theirs[at].key and held.value.is_like(theirs[at].value)
  }
}

type Held<T: Key + Copy + Owned> = MapEntry<BroadcastId, Instance<T>>

// Whether this is the original with a window that's at least as large. It has the same counts, and
// holds just the same broadcasts and votes.
internal spec fn Member.is_raised_from(self, original: Member<T>) -> Bool {
  @has_counts_of(original) and every id: BroadcastId { @holds_alike(original, id) }
}

spec fn Member.holds_alike(self, other: Member<T>, id: BroadcastId) -> Bool {
  if other.instances.get(id) is some(held) {
    @instances.get(id) is some(instance) and instance.is_like(held)
  } else {
    not @instances.has(id)
  }
}

// Whether it's the same member at the same point, with a window that's at least as large.
internal spec fn Member.has_counts_of(self, original: Member<T>) -> Bool {
  @group.is_like(original.group)
    and @group.window >= original.group.window
    and @me == original.me
    and @next_sequence == original.next_sequence
    and @delivered == original.delivered
    and @last_entry == original.last_entry
}

// What the proofs about a network need to know of a raised member.
internal proof fn Member.raising_keeps_records(self, original: Member<T>) {
  require @is_raised_from(original)
  claim every from: Int {
    every message: Message<T> { @holds(from, message) == original.holds(from, message) }
  }

  claim every id: BroadcastId { @has_forgotten(id) == original.has_forgotten(id) }
  claim @can_carry_on() == original.can_carry_on()
}

// Whether a snapshot keeps to the limit on state that its own window sets.
spec fn fits_own_window<T: Key + Copy + Owned>(snapshot: Snapshot<T>, me: Int) -> Bool {
  window = snapshot.window
  window >= 1
    and (snapshot.delivered.get(me) is some(own) and snapshot.next_sequence - own <= window)
    and every saved in snapshot.broadcasts {
      snapshot.delivered.get(saved.id.sender) is some(count)
        and count - window <= saved.id.sequence < count + window
    }
}

// The member that these entries lead to, and what it delivers and reports on the way.
internal spec fn Member.with_journal(self, entries: [Entry<T>]) -> Restored<T>? {
  entry = entries.last() else return Restored { member: self }
  before = try @with_journal(entries[..entries.size - 1])
  if entry.member != @me { return none }
  if 1 <= entry.number <= @last_entry { before } else { before.with_entry(entry) }
}

// A claim can't call `replay` itself, since that edits its member.
internal fn Restored.with_entry(self, entry: Entry<T>) -> Restored<T>? {
  var member = copy @member
  output = try member.replay(entry)
  Restored {
    member,
    deliveries: copy @deliveries + output.deliveries,
    misbehavior: copy @misbehavior + output.misbehavior,
  }
}
