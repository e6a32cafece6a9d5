// Members are restored with a larger window than their snapshots have.
import bracha {
  Answer, BroadcastId, Delivery, Entry, Group, Member, Misbehavior, Output, Restored, RestoreError,
  Round, Snapshot, TooEarly,
}
import bytes
import json
import ./helpers { message, new_member }
import ./machine { Machine }

// The member delivers one of member 1's broadcasts.
fn deliver(edit machine: Machine<Text>, sequence: Int, value: Str) {
  for (from, round) in [(1, Round.propose), (1, :ready), (2, :ready)] {
    machine.record(from, message(round, 1, sequence, value))
  }
}

test "a raised window has room for more of the member's own broadcasts" {
  var machine = Machine.new(new_member(window: 1))
  _ = machine.broadcast("tea")
  expect machine.broadcast("jam") fails TooEarly { .. }

  restored = machine.restore(window: 3)
  expect restored.deliveries == [] and restored.misbehavior == []
  machine.member = restored.member
  expect machine.broadcast("jam")
    == Entry { member: 0, number: 2, from: 0, message: message(:propose, 0, 1, "jam") }
  expect machine.broadcast("pie")
    == Entry { member: 0, number: 3, from: 0, message: message(:propose, 0, 2, "pie") }
  expect machine.broadcast("fig") fails TooEarly { id: BroadcastId { sender: 0, sequence: 3 } }
}

// Its window was raised from 1 to 3 after its first broadcast, and it has stored no snapshot since.
fn after_three_broadcasts() -> Machine<Text> {
  var machine = Machine.new(new_member(window: 1))
  _ = machine.broadcast("tea")
  machine.restart(window: 3)
  for value in ["jam", "pie"] { _ = machine.broadcast(value) }
  machine
}

test "an answer reaches as far as the raised window" {
  expect after_three_broadcasts().member.answer([0, 0, 0, 0], _ => none) == Answer {
    messages: [
      message(:propose, 0, 0, "tea"),
      message(:echo, 0, 0, "tea"),
      message(:propose, 0, 1, "jam"),
      message(:echo, 0, 1, "jam"),
      message(:propose, 0, 2, "pie"),
      message(:echo, 0, 2, "pie"),
    ],
  }
}

test "the old snapshot and the whole journal restore with the raised window, or a larger one" {
  var machine = after_three_broadcasts()
  machine.restart(window: 3)
  expect machine.member.next_sequence == 3
  expect machine.broadcast("fig") fails TooEarly { id: BroadcastId { sender: 0, sequence: 3 } }

  machine.restart(window: 5)
  for value in ["fig", "ham"] { _ = machine.broadcast(value) }
  expect machine.broadcast("egg") fails TooEarly { id: BroadcastId { sender: 0, sequence: 5 } }
}

test "an entry that has no room in the given window is damaged" {
  expect after_three_broadcasts().restore(window: Size(each(1, 2))) fails RestoreError.damaged
}

test "a later snapshot names the raised window, and restores with it or a larger one" {
  snapshot = after_three_broadcasts().member.snapshot()
  expect snapshot.window == 3

  stored = each(
    json.decode<Snapshot<Text>>(json.encode(snapshot)),
    bytes.try_decode<Snapshot<Text>>(bytes.encode(snapshot)) else panic("unreadable"),
  )
  window = Size(each(3, 64))
  expect Member.restore(Group.new(4, 1, window), 0, stored, []).member.snapshot()
    == Snapshot { ..snapshot, window }
}

test "a smaller window is another group, as is another size or number of faults" {
  snapshot = after_three_broadcasts().member.snapshot()
  group = each(Group.new(4, 1, window: 2), Group.new(5, 1, window: 64), Group.new(4, 0, window: 64))
  expect Member.restore(group, 0, snapshot, []) fails RestoreError.other_group
  expect "{RestoreError.other_group}"
    == "the snapshot has another size or number of faults, or a larger window"
}

test "raising returns the journal's deliveries, and makes room for another member's broadcasts" {
  var machine = Machine.new(new_member(window: 1))
  deliver(edit machine, 0, "tea")

  var restored = machine.restore(window: 2)
  expect restored.deliveries
    == [Delivery<Text> { id: BroadcastId { sender: 1, sequence: 0 }, value: "tea" }]
  expect restored.member.delivered == [0, 1, 0, 0]

  output = restored.member.receive(1, message(:propose, 1, 2, "jam"))
  expect output.messages == [message(:echo, 1, 2, "jam")] and output.entry?.number == 4
  expect restored.member.receive(1, message(:propose, 1, 3, "pie")) fails TooEarly {
    id: BroadcastId { sender: 1, sequence: 3 },
  }
}

test "a snapshot that's damaged for its own window is damaged for a larger one" {
  var machine = Machine.new(new_member(window: 3))
  _ = machine.member.receive(1, message(:propose, 1, 2, "tea"))
  machine.snapshot = Snapshot { ..machine.member.snapshot(), window: 1 }
  expect machine.restore(window: Size(each(1, 3))) fails RestoreError.damaged
}

test "a snapshot whose window is below 1 is damaged" {
  var machine = Machine.new(new_member(window: 3))
  machine.snapshot.window = each(0, -1, Int.min_value())
  expect machine.restore(window: 3) fails RestoreError.damaged
}

const letters: List<Text> = ["a", "b", "c"]

// With a window of 1, it has delivered each letter, and so has forgotten all but the last.
fn after_letters() -> Machine<Text> {
  var machine = Machine.new(new_member(window: 1))
  for sequence, letter in letters { deliver(edit machine, sequence, letter) }
  machine
}

// It's raised from a snapshot that lacks those letters, and may then be saved and restored again.
fn raised_after_letters(windows: [Size]) -> Machine<Text> {
  var machine = after_letters()
  for window in windows {
    machine.save()
    machine.restart(window)
  }

  machine
}

test "a raised member doesn't vote again in a broadcast that it had forgotten" {
  var member = raised_after_letters(each<List<Size>>([3], [3, 3], [2, 1 << 56])).member
  sequence = each(0, 1)
  for (from, round) in [(1, Round.propose), (2, :ready), (3, :ready)] {
    expect member.receive(from, message(round, 1, sequence, "lie")) == Output {}
  }
}

test "a raised member still answers for the broadcasts that it had forgotten" {
  member = raised_after_letters(each<List<Size>>([3], [3, 3], [2, 1 << 56])).member
  expect member.answer([0, 0, 0, 0], id => if id.sequence == 1 { "b" } else { none }) == Answer {
    messages: [message(:ready, 1, 1, "b"), message(:echo, 1, 2, "c"), message(:ready, 1, 2, "c")],
    unavailable: [BroadcastId { sender: 1, sequence: 0 }],
  }
}

test "a raised member remembers a delivery for the whole of its new window" {
  var machine = raised_after_letters([3])
  lie = message(:propose, 1, 2, "lie")
  for sequence in 3..6 {
    expect machine.member.receive(1, lie).misbehavior
      == [Misbehavior { member: 1, message: lie, offense: :contradiction("c") }]
    deliver(edit machine, sequence, "tea")
  }

  expect machine.member.receive(1, lie) == Output {}
}

test "a member that's raised from its journal remembers what its new window has room for" {
  var machine = after_letters()
  newer = machine.member.snapshot()
  machine.restart(window: 3)

  lie = message(:propose, 1, 0, "lie")
  expect machine.member.receive(1, lie) == Output {
    misbehavior: [Misbehavior { member: 1, message: lie, offense: :contradiction("a") }],
  }

  machine.record(2, message(:echo, 1, 0, "a"))
  expect machine.restore(window: 3).member.snapshot() == machine.member.snapshot()

  // That entry is about a broadcast that this snapshot has forgotten.
  machine.snapshot = newer
  expect machine.restore(window: 3) fails RestoreError.damaged
}
