// The terms that the claims about restoring are written in. Only proofs use them.

part of bracha

internal spec fn Member.is_saved_as(self, snapshot: Snapshot<T>) -> Bool {
  snapshot.size == @group.size
    and snapshot.faults == @group.faults
    and snapshot.window == @group.window
    and snapshot.member == @me
    and snapshot.last_entry == @last_entry
    and snapshot.next_sequence == @next_sequence
    and snapshot.delivered == @delivered
    and snapshot.broadcasts.size == @instances.size
    and every at, held in @instances.entry_list() {
      held.key == snapshot.broadcasts[at].id and held.value.is_saved_as(snapshot.broadcasts[at])
    }
}

internal spec fn Member.has_counts_within(self, limit: Int) -> Bool {
  @last_entry <= limit and @next_sequence <= limit and every count in @delivered { count <= limit }
}

// Whether a snapshot keeps to the limit on state that its own window sets.
spec fn fits_own_window<T: Key + Copy + Owned>(snapshot: Snapshot<T>, me: Int) -> Bool {
  window = snapshot.window
  window >= 1
    and (snapshot.delivered.get(me) is some(own) and snapshot.next_sequence - own <= window)
    and every saved in snapshot.broadcasts {
      snapshot.delivered.get(saved.id.sender) is some(count)
        and count - window <= saved.id.sequence < count + window
    }
}

// The member that these entries lead to, and what it delivers and reports on the way.
internal spec fn Member.with_journal(self, entries: [Entry<T>]) -> Restored<T>? {
  entry = entries.last() else return Restored { member: self }
  before = try @with_journal(entries[..entries.size - 1])
  if entry.member != @me { return none }
  if 1 <= entry.number <= @last_entry { before } else { before.with_entry(entry) }
}

// A claim can't call `replay` itself, since that edits its member.
internal fn Restored.with_entry(self, entry: Entry<T>) -> Restored<T>? {
  var member = copy @member
  output = try member.replay(entry)
  Restored {
    member,
    deliveries: copy @deliveries + output.deliveries,
    misbehavior: copy @misbehavior + output.misbehavior,
  }
}
