// A member and what it has stored. It isn't a .tests file, so that test/'s programs can import it.
import bracha { Entry, Group, Member, Message, Output, Restored, Snapshot }

// The entry of a call that has to have made one.
pub fn entry_of<T: Copy + Owned>(output: Output<T>) -> Entry<T> {
  output.entry else panic("the call made no entry")
}

// A crash loses `member`, and leaves the snapshot that it last stored, and its journal.
pub data Machine<T: Key + Copy + Owned> {
  member: Member<T>,
  snapshot: Snapshot<T>,
  entries: List<Entry<T>> = [],
}

pub fn Machine.new(take member: Member<T>) -> Machine<T> {
  Machine { snapshot: member.snapshot(), member }
}

// Stores a call's entry, if it made one.
pub fn Machine.store(edit self, output: Output<T>) { @entries.push(output.entry else return) }

// Starts a broadcast. It stores the entry, and returns it.
pub fn Machine.broadcast(edit self, value: T) -> Entry<T> {
  entry = entry_of(@member.broadcast(value))
  @entries.push(entry)
  entry
}

// Receives a message that has to go on record, and stores the entry.
pub fn Machine.record(edit self, from: Int, message: Message<T>) {
  @entries.push(entry_of(@member.receive(from, message)))
}

// Stores a snapshot, and keeps the entries that it covers.
pub fn Machine.save(edit self) { @snapshot = @member.snapshot() }

pub fn Machine.restore(self, window: Size) -> Restored<T> {
  group = Group.new(@member.group.size, @member.group.faults, window)
  Member.restore(group, @member.me, @snapshot, @entries)
}

pub fn Machine.restart(edit self, window: Size) { @member = @restore(window).member }
