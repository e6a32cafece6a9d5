// Saving a member, and bringing it back after a restart.

part of bracha

// At a billion entries a second, it would take 146 years to count this far. So a stored count
// that's any higher is damaged, and it could overflow if it were accepted.
const max_count = 1 << 62

pub type RestoreError =
  // The snapshot has another size or number of faults, or a larger window.
  | other_group
  // The snapshot or an entry is another member's.
  | other_member
  // The entries have a gap or a repeat where this number should be.
  | out_of_turn(due: Int)
  // No member could have given the snapshot, or an entry in turn wouldn't change the member.
  | damaged

RestoreError is Shown {
  fn text(self) -> Text {
    match self {
      :other_group => "the snapshot has another size or number of faults, or a larger window"
      :other_member => "the stored data is another member's"
      :out_of_turn(due) => "entry {due} was due next in the journal"
      :damaged => "the stored data is damaged"
    }
  }
}

// A member, and the deliveries and reports of the entries that were applied to it. The calls that
// made those entries returned them too, but a crash may have kept their user from acting on them.
pub data Restored<T: Key + Copy + Owned> {
  member: Member<T>,
  deliveries: List<Delivery<T>> = [],
  misbehavior: List<Misbehavior<T>> = [],
}

// This member's whole state, which covers all of its journal entries so far.
pub fn Member.snapshot(self) -> Snapshot<T> {
  claim @is_saved_as(result)

  Snapshot {
    size: @group.size,
    faults: @group.faults,
    window: @group.window,
    member: @me,
    last_entry: @last_entry,
    next_sequence: @next_sequence,
    delivered: @delivered,
    broadcasts: @instances.map((id, instance) => instance.save(id)),
  }
}

// Brings a member back as it was after its last entry. Those that the snapshot covers are skipped,
// and the rest have to follow on from it.
//
// The group's window may be larger than the snapshot's. All the entries are applied with the new
// one, since any of them may have been made after an earlier restore had raised it.
pub fn Member.restore(
  group: Group,
  me: Int,
  snapshot: Snapshot<T>,
  entries: [Entry<T>],
) -> Restored<T> fails NotAMember | RestoreError {
  claim terminates
  claim never panics

  // It accepts a sound snapshot and entries that follow on from it.
  spec fits_group = snapshot.size == group.size
    and snapshot.faults == group.faults
    and snapshot.window <= group.window
  claim if group.has(me)
      and fits_group
      and snapshot.member == me
      and Member.from_snapshot(group, me, snapshot) is some(saved)
      and saved.with_journal(entries) is some(expected) {
    succeeds and identical(result, expected)
  }

  // The member has the given window, and a larger one doesn't hide that a snapshot is beyond its
  // own.
  claim if succeeds {
    result.member.group == group and fits_group and fits_own_window(snapshot, me)
  }

  // Whatever was stored, the member has no delivery overdue, and can send again each of its own
  // undelivered proposals.
  claim if succeeds { result.member.can_carry_on() }

  if not group.has(me) { fail NotAMember { member: me } }
  if snapshot.size != group.size
      or snapshot.faults != group.faults
      or snapshot.window > group.window {
    fail RestoreError.other_group
  }

  if snapshot.member != me { fail RestoreError.other_member }
  member = Member.from_snapshot(group, me, snapshot) else fail RestoreError.damaged

  spec start = member
  var restored = Restored { member }
  for at, entry in entries {
    invariant identical(start.with_journal(entries[..at]), some(restored))
    invariant restored.member.last_entry <= max_count and restored.member.group == group

    if entry.member != me { fail RestoreError.other_member }
    if 1 <= entry.number <= snapshot.last_entry { continue }
    due = restored.member.last_entry + 1
    if entry.number != due { fail RestoreError.out_of_turn(due) }

    output = restored.member.replay(entry) else fail RestoreError.damaged
    restored.deliveries += output.deliveries
    restored.misbehavior += output.misbehavior
  }

  restored
}

// Makes the call that made an entry. Returns none if that doesn't make the same entry again.
// It's inline so that proofs see which call it makes.
internal inline fn Member.replay(edit self, entry: Entry<T>) -> Output<T>? {
  claim if result is not none {
    @last_entry == entry.number
      and entry.number == old @last_entry + 1
      and entry.number <= max_count
  }

  if not (is_count(entry.number) and is_count(entry.message.id.sequence)) { return none }
  output = if entry.from == @me {
    @broadcast(entry.message.value) catch _ { return none }
  } else {
    @receive(entry.from, entry.message) catch _ { return none }
  }

  if output.entry == entry { output } else { none }
}

// Returns none if the member would be stuck, or would break its type's claims. Those include the
// limit on state, which goes by the snapshot's own window, so that a larger one can't hide damage.
internal fn Member.from_snapshot(group: Group, me: Int, snapshot: Snapshot<T>) -> Member<T>? {
  require group.has(me) and snapshot.window <= group.window
  claim if result is some(member) {
    member.group == group
      and member.me == me
      and member.last_entry == snapshot.last_entry
      and member.has_counts_within(max_count)
      and member.can_carry_on()
      and fits_own_window(snapshot, me)
  }

  claim every original: Member<T> {
    if original.group.is_like(group)
        and original.me == me
        and original.is_saved_as(snapshot)
        and original.has_counts_within(max_count)
        and original.can_carry_on() {
      result is some(member)
        and member.is_raised_from(original)
        and (member.is_copy_of(original) or group.window > snapshot.window)
    }
  }

  Snapshot { window, last_entry, next_sequence, delivered, .. } = snapshot
  if window < 1 { return none }
  if not (is_count(last_entry) and is_count(next_sequence) and delivered.all(is_count)) {
    return none
  }

  if delivered.size != group.size or not (0 <= next_sequence - delivered[me] <= window) {
    return none
  }

  var member = Member<T> { group, me, next_sequence, delivered, last_entry, instances: Map() }
  for at, saved in snapshot.broadcasts {
    invariant member.group == group and member.me == me and member.delivered == delivered
    invariant member.next_sequence == next_sequence and member.last_entry == last_entry
    invariant ids_of(member.instances.entry_list())
      == snapshot.broadcasts[..at].map(earlier => earlier.id)
    invariant every original: Member<T> {
      if original.group.is_like(group) and original.me == me and original.is_saved_as(snapshot) {
        (every id, instance in member.instances {
          original.instances.get(id) is some(held) and instance.is_like(held)
        })
      }
    }

    invariant every id: BroadcastId {
      member.instances.has(id) == any earlier in 0..at { snapshot.broadcasts[earlier].id == id }
    }

    invariant every id, _ in member.instances {
      -window <= id.sequence - delivered[id.sender] < window
    }

    id = saved.id
    if not member.may_exist(id) or member.instances.has(id) { return none }
    if not (-window <= id.sequence - delivered[id.sender] < window) { return none }
    member.instances[id] = try Instance.restore(group, me, saved)
    if id.sequence >= delivered[id.sender] { member.under_way.add(id) }
  }

  prove every original: Member<T> {
    if original.group.is_like(group) and original.me == me and original.is_saved_as(snapshot) {
      member.is_raised_from(original) and member.can_carry_on() == original.can_carry_on()
    }
  } by {
    member.raising_keeps_records(original)
  }

  if member.is_stuck() { none } else { member }
}

// Only a new vote for a sender's next broadcast leads to a delivery, and only this member can send
// its own proposals again. So its peers can't be relied on to make up for either.
fn Member.is_stuck(self) -> Bool {
  claim result == not @can_carry_on()

  for sender in 0..@group.size {
    invariant every earlier in 0..sender { not @can_deliver(earlier) }

    next = BroadcastId { sender, sequence: @delivered[sender] }
    if @instances.get(next)?.accepted() is not none { return true }
  }

  for sequence in @delivered[@me]..@next_sequence {
    invariant every id: BroadcastId {
      if id.sender == @me and @delivered[@me] <= id.sequence < sequence { @instances.has(id) }
    }

    if not @instances.has(BroadcastId { sender: @me, sequence }) { return true }
  }

  @instances.any((id, instance) => id.sender == @me and instance.statement(@me, :propose) is none)
}

fn is_count(number: Int) -> Bool { 0 <= number <= max_count }
