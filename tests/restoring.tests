// Members are saved and restored, from data that's sound and from data that isn't.
import bracha {
  BroadcastId, Delivery, Entry, Group, Member, Misbehavior, NotAMember, Output, Restored,
  RestoreError, Round, Snapshot, Votes,
}
import bytes
import json
import ./helpers { after_tea, broadcast_tea, message, new_member }
import ./machine { Machine }

// Restores member 0 of the group that `new_member` makes.
fn restore(
  snapshot: Snapshot<Text>,
  entries: [Entry<Text>] = [],
  window: Size = 64,
) -> Restored<Text> {
  Member.restore(Group.new(4, 1, window), 0, snapshot, entries)
}

test "a restored member doesn't echo a second proposal" {
  var member = new_member()
  expect member.receive(3, message(:propose, 3, 0, "tea")).messages == [message(:echo, 3, 0, "tea")]

  member = restore(member.snapshot()).member
  second = message(:propose, 3, 0, "coffee")
  expect member.receive(3, second) == Output {
    misbehavior: [Misbehavior { member: 3, message: second, offense: :contradiction("tea") }],
  }
}

test "a restored member lists an equivocation's values in the order that it first heard them" {
  var member = new_member()
  _ = member.receive(2, message(:echo, 3, 0, "milk"))
  _ = member.receive(1, message(:echo, 3, 0, "coffee"))

  member = restore(member.snapshot()).member
  reports = member.receive(3, message(:propose, 3, 0, "tea")).misbehavior
  expect reports.map(report => report.offense) == [:equivocation(["milk", "coffee"])]
}

test "a snapshot holds a value once in each round, however many members back it" {
  var member = Member<Text>.new(Group.new(100, 33), 0)
  _ = member.broadcast("tea")
  for from in 1..100 {
    for round in [Round.echo, :ready] { _ = member.receive(from, message(round, 0, 0, "tea")) }
  }

  broadcasts = member.snapshot().broadcasts
  expect broadcasts.flat_map(saved => saved.echoes.values + saved.readies.values) == ["tea", "tea"]
}

test "a snapshot only restores its own member" {
  (group, snapshot) = (Group.new(4, 1), new_member().snapshot())
  expect Member.restore(group, 1, snapshot, []) fails RestoreError.other_member

  stranger = each(-1, 4)
  strange = Snapshot { ..snapshot, member: stranger }
  expect Member.restore(group, stranger, strange, []) fails NotAMember { member: stranger }
}

test "a snapshot only restores in its own group" {
  group = each(Group.new(5, 1), Group.new(4, 0), Group.new(4, 1, window: 32))
  expect Member.restore(group, 0, new_member().snapshot(), []) fails RestoreError.other_group
}

// With a window of 2, it has delivered five of member 3's broadcasts, and holds numbers 3 to 6.
fn full_snapshot() -> Snapshot<Text> {
  var member = new_member(window: 2)
  for sequence in 0..5 {
    for from in [1, 2] {
      _ = member.receive(from, message(:ready, 3, sequence, "tea"))
    }
  }

  for sequence in 5..7 { _ = member.receive(3, message(:propose, 3, sequence, "tea")) }
  var snapshot = member.snapshot()
  snapshot.broadcasts.sort_by(saved => saved.id.sequence)
  snapshot
}

test "a snapshot may reach the limit on state" {
  snapshot = full_snapshot()
  expect snapshot.broadcasts.map(saved => saved.id.sequence) == [3, 4, 5, 6]
  expect restore(snapshot, window: 2).member.snapshot() == snapshot
}

test "a delivered broadcast that a snapshot leaves out is forgotten, even within the window" {
  var snapshot = full_snapshot()
  expect snapshot.broadcasts.remove(0).id.sequence == 3

  var member = restore(snapshot, window: 2).member
  expect member.receive(3, message(:propose, 3, 3, "coffee")) == Output {}
  expect member.answer([0, 0, 0, 3], _ => "tea").messages
    == [message(:ready, 3, 3, "tea"), message(:ready, 3, 4, "tea")]
}

type Damage =
  | forgotten_broadcast
  | early_broadcast
  | repeated_broadcast
  | unknown_sender
  | unmade_broadcast
  | too_many_of_its_own
  | more_values_than_voters
  | repeated_value
  | unknown_voter
  | unknown_value
  | ready_without_cause
  | echoes_unanswered
  | readies_unanswered
  | missing_count
  | negative_count
  | more_delivered_than_made
  | endless_journal

fn damage(edit snapshot: Snapshot<Text>, kind: Damage) {
  match kind {
    :forgotten_broadcast => snapshot.broadcasts[0].id.sequence = 2
    :early_broadcast => snapshot.broadcasts[3].id.sequence = 7
    :repeated_broadcast => snapshot.broadcasts[3].id.sequence = 5
    :unknown_sender => snapshot.broadcasts[3].id.sender = 4
    :unmade_broadcast => snapshot.broadcasts[3].id = BroadcastId { sender: 0, sequence: 0 }
    :too_many_of_its_own => snapshot.next_sequence = 3
    :more_values_than_voters => snapshot.broadcasts[3].echoes.values.push("milk")
    :repeated_value => snapshot.broadcasts[0].readies.values.push("tea")
    :unknown_voter => snapshot.broadcasts[3].echoes.choices[4] = 0
    :unknown_value => snapshot.broadcasts[3].echoes.choices[1] = 1
    :ready_without_cause => _ = snapshot.broadcasts[0].readies.choices.swap_remove(1)
    :echoes_unanswered => for from in [1, 2] { snapshot.broadcasts[3].echoes.choices[from] = 0 }
    :readies_unanswered => _ = snapshot.broadcasts[0].readies.choices.swap_remove(0)
    :missing_count => snapshot.delivered.truncate(3)
    :negative_count => snapshot.delivered[1] = -1
    :more_delivered_than_made => snapshot.delivered[0] = 1
    :endless_journal => snapshot.last_entry = Int.max_value()
  }
}

test "a snapshot is refused if it's beyond the limit on state, or breaks the protocol's rules" {
  var snapshot = full_snapshot()
  damage(edit snapshot, each(Damage.all))
  expect restore(snapshot, window: Size(each(2, 3, 64))) fails RestoreError.damaged
}

const no_votes = Votes<Text> { values: [], choices: Map() }

test "a snapshot is refused if it has lost one of its member's own undelivered proposals" {
  var member = new_member()
  _ = member.broadcast("tea")
  var snapshot = member.snapshot()
  window = Size(each(64, 100))
  expect restore(snapshot, window: window).member.next_sequence == 1

  match each(0..3) {
    0 => snapshot.broadcasts.clear()
    1 => snapshot.broadcasts[0].echoes = no_votes
    else => snapshot.next_sequence = 2
  }

  expect restore(snapshot, window: window) fails RestoreError.damaged
}

test "a snapshot that lacks a huge number of its member's own broadcasts is refused at once" {
  snapshot = Snapshot { ..new_member(window: 1 << 56).snapshot(), next_sequence: 1 << 56 }
  expect restore(snapshot, window: 1 << 56) fails RestoreError.damaged
}

test "a member's own delivered broadcast may be missing, but mayn't lack its echo" {
  var snapshot = after_tea().member.snapshot()
  _ = snapshot.broadcasts[0].echoes.choices.swap_remove(0)
  expect restore(snapshot) fails RestoreError.damaged
  expect restore(Snapshot { ..snapshot, broadcasts: [] }).member.delivered == [1, 0, 0, 0]
}

test "a snapshot is refused if its own votes show that a delivery is overdue" {
  var member = new_member()
  for from in [1, 2] { _ = member.receive(from, message(:ready, 1, 0, "tea")) }
  snapshot = member.snapshot()
  expect restore(Snapshot { ..snapshot, delivered: [0, 0, 0, 0] }) fails RestoreError.damaged
  expect restore(Snapshot { ..snapshot, broadcasts: [] }).member.delivered == [0, 1, 0, 0]
}

test "a delivery that's waiting for an earlier one isn't overdue" {
  var member = new_member()
  for from in [1, 2] { _ = member.receive(from, message(:ready, 1, 1, "jam")) }
  member = restore(member.snapshot()).member
  expect member.delivered == [0, 0, 0, 0]

  deliveries =
    [1, 2].flat_map(from => member.receive(from, message(:ready, 1, 0, "tea")).deliveries)
  expect deliveries.map(delivery => delivery.value) == ["tea", "jam"]
}

test "a quorum of liars' readies makes no delivery overdue, if the member's own ready differs" {
  var member = new_member()
  _ = member.receive(1, message(:propose, 1, 0, "tea"))
  for from in [1, 2] { _ = member.receive(from, message(:echo, 1, 0, "tea")) }
  for from in [1, 2, 3] { _ = member.receive(from, message(:ready, 1, 0, "jam")) }
  expect restore(member.snapshot()).member.delivered == [0, 0, 0, 0]
}

const tea = Delivery<Text> { id: BroadcastId { sender: 0, sequence: 0 }, value: "tea" }

test "only the calls that change a member make entries" {
  var machine = Machine.new(new_member())
  outputs = broadcast_tea(edit machine)
  expect outputs.map(output => output.entry?.number) == [1, 2, none, 3, none, 4, 5, 6]
  expect outputs[3].misbehavior.map(report => report.offense) == [:misquote("tea")]
  expect outputs[4].misbehavior.map(report => report.offense) == [:contradiction("coffee")]
  expect outputs[7].deliveries == [tea]
}

test "a member is restored from either snapshot and its journal, as JSON or as bytes" {
  machine = after_tea()
  lie = message(:echo, 0, 0, "coffee")
  is_halfway = each(false, true)
  is_json = each(false, true)
  snapshot = if is_halfway { machine.snapshot } else { new_member().snapshot() }
  var restored = if is_json {
    restore(
      json.decode<Snapshot<Text>>(json.encode(snapshot)),
      machine.entries.map(entry => json.decode<Entry<Text>>(json.encode(entry))),
    )
  } else {
    restore(
      bytes.try_decode<Snapshot<Text>>(bytes.encode(snapshot)) else panic("unreadable"),
      machine.entries.filter_map(entry => bytes.try_decode<Entry<Text>>(bytes.encode(entry))),
    )
  }

  expect restored.deliveries == [tea]
  if is_halfway {
    expect restored.misbehavior == []
  } else {
    expect restored.misbehavior
      == [Misbehavior { member: 3, message: lie, offense: :misquote("tea") }]
  }

  expect restored.member.receive(3, lie) == Output {}
  expect restored.member.broadcast("jam").entry
    == Entry { member: 0, number: 7, from: 0, message: message(:propose, 0, 1, "jam") }
}

test "a journal doesn't restore another member, or in another group" {
  machine = after_tea()
  (snapshot, entries) = (new_member().snapshot(), machine.entries)
  expect Member.restore(Group.new(4, 1), 1, snapshot, entries) fails RestoreError.other_member
  expect Member.restore(Group.new(4, 1, 32), 0, snapshot, entries) fails RestoreError.other_group
}

test "another member's entry is refused, even if its number is covered" {
  machine = after_tea()
  var entries = machine.entries
  entries[each(0..6)].member = 1
  expect restore(machine.snapshot, entries) fails RestoreError.other_member
}

fn numbered(numbers: [Int]) -> List<Entry<Text>> {
  entries = after_tea().entries
  numbers.map(number => entries[number - 1])
}

test "a gap or a repeat is refused, with the number that was due" {
  machine = after_tea()
  expect restore(new_member().snapshot(), numbered([1, 2, 4])) fails RestoreError.out_of_turn(3)
  expect restore(new_member().snapshot(), numbered([1, 2, 2])) fails RestoreError.out_of_turn(3)
  expect restore(machine.snapshot, numbered([5, 6])) fails RestoreError.out_of_turn(4)

  unnumbered = Entry { ..machine.entries[0], number: each(0, Int.min_value()) }
  expect restore(machine.snapshot, [unnumbered]) fails RestoreError.out_of_turn(4)
}

test "entries that the snapshot covers are skipped, wherever they are" {
  machine = after_tea()
  expect restore(machine.snapshot, numbered([3, 3, 4, 1, 5, 6])).member.snapshot()
    == machine.member.snapshot()
  expect restore(machine.snapshot, numbered([1])).member.snapshot() == machine.snapshot
}

test "an entry in turn is damaged if it wouldn't change the member as it says" {
  (from, said) = each(
    (1, message(:echo, 0, 0, "tea")),   // It's already on record.
    (3, message(:echo, 0, 0, "milk")),  // It's a contradiction.
    (3, message(:propose, 1, 0, "tea")),
    (1, message(:echo, 0, 1, "tea")),
    (1, message(:echo, 1, 64, "tea")),
    (4, message(:echo, 1, 0, "tea")),
    (0, message(:echo, 0, 1, "tea")),
    (0, message(:propose, 0, 0, "tea")),
    (0, message(:propose, 0, 2, "tea")),
    (0, message(:propose, 1, 1, "tea")),
  )
  entry = Entry { member: 0, number: 4, from, message: said }
  expect restore(after_tea().snapshot, [entry]) fails RestoreError.damaged
}

test "restoring names the first of several faults" {
  group = Group.new(4, 1)
  var snapshot = Snapshot { ..new_member().snapshot(), size: 5, member: 1, last_entry: -1 }
  var entry = Entry { member: 2, number: 5, from: 9, message: message(:echo, 1, 0, "tea") }
  expect Member.restore(group, 4, snapshot, [entry]) fails NotAMember { member: 4 }
  expect restore(snapshot, [entry]) fails RestoreError.other_group

  snapshot.size = 4
  expect restore(snapshot, [entry]) fails RestoreError.other_member
  snapshot.member = 0
  expect restore(snapshot, [entry]) fails RestoreError.damaged
  snapshot.last_entry = 0
  expect restore(snapshot, [entry]) fails RestoreError.other_member

  entry.member = 0
  expect restore(snapshot, [entry]) fails RestoreError.out_of_turn(1)
  entry.number = 1
  expect restore(snapshot, [entry]) fails RestoreError.damaged
  entry.from = 2
  expect restore(snapshot, [entry]).member.last_entry == 1
}

test "counts that would overflow are damage" {
  last = Int.max_value()
  snapshot = Snapshot { ..new_member().snapshot(), delivered: [0, 0, 0, last] }
  ready = message(:ready, 3, last, "tea")
  entries = [1, 2].map(from => Entry { member: 0, number: from, from, message: ready })
  expect restore(snapshot, entries) fails RestoreError.damaged
}

test "no change to one stored byte makes reading or restoring panic" {
  machine = after_tea()
  stored = bytes.encode((machine.snapshot, machine.entries))
  var accepted = 0
  for at in 0..stored.size {
    for byte in 0..256 {
      var damaged = copy stored
      damaged[at] = u8(byte)
      (snapshot, entries) =
        bytes.try_decode<(Snapshot<Text>, List<Entry<Text>>)>(damaged) else continue
      _ = restore(snapshot, entries) catch _ { continue }
      accepted += 1
    }
  }

  // Some damage leaves plausible data, so the replay was reached.
  expect accepted > stored.size
}
