// Saves, restores and answers at sizes where work that grows too fast would take far too long.
import bracha { BroadcastId, Entry, Group, Member, Message, Round, Snapshot }
import bytes
import json

// A member, and all of its entries.
type Run { member: Member<Text>, entries: List<Entry<Text>> = [] }

fn Run.new(group: Group) -> Run { Run { member: Member.new(group, 0) } }

// Every broadcast is member 1's.
fn Run.receive(edit self, from: Int, round: Round, sequence: Int, value: Str) {
  message = Message<Text> { id: BroadcastId { sender: 1, sequence }, round, value }
  output = @member.receive(from, message)
  entry = output.entry else panic("each message is new")
  stored = bytes.encode(json.decode<Entry<Text>>(json.encode(entry)))
  @entries.push(bytes.try_decode<Entry<Text>>(stored) else panic("unreadable"))
}

fn Run.check(self, answer_size: Int) {
  (group, snapshot) = (@member.group, @member.snapshot())
  from_json = json.decode<Snapshot<Text>>(json.encode(snapshot))
  from_bytes = bytes.try_decode<Snapshot<Text>>(bytes.encode(snapshot)) else panic("unreadable")
  for start in [Run.new(group).member.snapshot(), from_json, from_bytes] {
    member = Member.restore(group, 0, start, @entries).member
    if member.snapshot() != snapshot { panic("the restored member differs") }
    answer = member.answer(List.filled(group.size, 0), _ => "tea")
    if answer.messages.size != answer_size { panic("the answer has the wrong size") }
  }
}

// Raises the window as far as it goes, from the whole journal and from a new snapshot.
fn Run.check_raising(self, answer_size: Int) {
  widest = Group.new(@member.group.size, @member.group.faults, window: 1 << 56)
  for start in [Run.new(@member.group).member.snapshot(), @member.snapshot()] {
    member = Member.restore(widest, 0, start, @entries).member
    if member.delivered != @member.delivered or member.last_entry != @member.last_entry {
      panic("the raised member has other counts")
    }

    answer = member.answer(List.filled(widest.size, 0), _ => "tea")
    if answer.messages.size != answer_size { panic("the raised answer has the wrong size") }
  }
}

fn many_members() {
  var run = Run.new(Group.new(1_000_000, 333_333))
  run.receive(1, :propose, 0, "tea")
  for from in 1..1_000_000 { run.receive(from, :echo, 0, "tea") }
  run.check(answer_size: 2)
  run.check_raising(answer_size: 2)
}

fn many_values() {
  var run = Run.new(Group.new(10_000, 3333))
  for from in 1..10_000 { run.receive(from, :echo, 0, "{from}") }
  run.receive(1, :propose, 0, "tea")
  run.check(answer_size: 1)
}

fn many_broadcasts(window: Size) {
  count = 200_000
  var run = Run.new(Group.new(4, 1, window))
  for sequence in 0..count {
    for from in [1, 2] { run.receive(from, :ready, sequence, "tea") }
  }

  run.check(answer_size: min(window, count))
  run.check_raising(answer_size: count)
}

fn large_payload() {
  var run = Run.new(Group.new(4, 1))
  value = "x".repeat(16_000_000)
  run.receive(1, :propose, 0, value)
  for from in 1..4 { run.receive(from, :ready, 0, value) }
  run.check(answer_size: 2)
}

fn main() {
  many_members()
  many_values()
  many_broadcasts(window: 1)
  many_broadcasts(window: 100_000)
  many_broadcasts(window: 1 << 56)
  large_payload()
}
