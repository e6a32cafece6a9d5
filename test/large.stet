// Saves, restores and answers at sizes where work that grows too fast would take far too long.
import bracha { BroadcastId, Entry, Group, Member, Message, Round, Snapshot }
import bytes
import json
import /tests/machine { Machine, entry_of }

fn new_machine(group: Group) -> Machine<Text> { Machine.new(Member<Text>.new(group, 0)) }

// Every broadcast is member 1's. Each entry goes through JSON and bytes on its way to the journal.
fn receive(edit machine: Machine<Text>, from: Int, round: Round, sequence: Int, value: Str) {
  message = Message<Text> { id: BroadcastId { sender: 1, sequence }, round, value }
  entry = entry_of(machine.member.receive(from, message))
  stored = bytes.encode(json.decode<Entry<Text>>(json.encode(entry)))
  machine.entries.push(bytes.try_decode<Entry<Text>>(stored) else panic("unreadable"))
}

fn check(machine: Machine<Text>, answer_size: Int) {
  (group, snapshot) = (machine.member.group, machine.member.snapshot())
  from_json = json.decode<Snapshot<Text>>(json.encode(snapshot))
  from_bytes = bytes.try_decode<Snapshot<Text>>(bytes.encode(snapshot)) else panic("unreadable")
  for start in [machine.snapshot, from_json, from_bytes] {
    member = Member.restore(group, 0, start, machine.entries).member
    if member.snapshot() != snapshot { panic("the restored member differs") }
    answer = member.answer(List.filled(group.size, 0), _ => "tea")
    if answer.messages.size != answer_size { panic("the answer has the wrong size") }
  }
}

// Raises the window as far as it goes, from the whole journal and from a new snapshot.
fn check_raising(machine: Machine<Text>, answer_size: Int) {
  original = machine.member
  widest = Group.new(original.group.size, original.group.faults, window: 1 << 56)
  for start in [machine.snapshot, original.snapshot()] {
    member = Member.restore(widest, 0, start, machine.entries).member
    if member.delivered != original.delivered or member.last_entry != original.last_entry {
      panic("the raised member has other counts")
    }

    answer = member.answer(List.filled(widest.size, 0), _ => "tea")
    if answer.messages.size != answer_size { panic("the raised answer has the wrong size") }
  }
}

fn many_members() {
  var machine = new_machine(Group.new(1_000_000, 333_333))
  receive(edit machine, 1, :propose, 0, "tea")
  for from in 1..1_000_000 { receive(edit machine, from, :echo, 0, "tea") }
  check(machine, answer_size: 2)
  check_raising(machine, answer_size: 2)
}

fn many_values() {
  var machine = new_machine(Group.new(10_000, 3333))
  for from in 1..10_000 { receive(edit machine, from, :echo, 0, "{from}") }
  receive(edit machine, 1, :propose, 0, "tea")
  check(machine, answer_size: 1)
}

fn many_broadcasts(window: Size) {
  count = 200_000
  var machine = new_machine(Group.new(4, 1, window))
  for sequence in 0..count {
    for from in [1, 2] { receive(edit machine, from, :ready, sequence, "tea") }
  }

  check(machine, answer_size: min(window, count))
  check_raising(machine, answer_size: count)
}

fn large_payload() {
  var machine = new_machine(Group.new(4, 1))
  value = "x".repeat(16_000_000)
  receive(edit machine, 1, :propose, 0, value)
  for from in 1..4 { receive(edit machine, from, :ready, 0, value) }
  check(machine, answer_size: 2)
}

fn main() {
  many_members()
  many_values()
  many_broadcasts(window: 1)
  many_broadcasts(window: 100_000)
  many_broadcasts(window: 1 << 56)
  large_payload()
}
