// Four members keep restarting, and lose every message but the answers to their positions. Each of
// them still delivers "tea" and then "jam", once each.
import bracha { BroadcastId, Delivery, Entry, Group, Member, Output, Snapshot }
import json

// A restart loses `member`. The other fields stand in for a disk.
type Machine {
  member: Member<Text>,
  snapshot: Text,
  journal: List<Text> = [],
  deliveries: Map<BroadcastId, Text> = Map(),
}

fn Machine.new(group: Group, me: Int) -> Machine {
  member = Member<Text>.new(group, me)
  Machine { member, snapshot: json.encode(member.snapshot()) }
}

// The entry is stored first. A real program would then send output.messages, which this one loses.
fn Machine.carry_out(edit self, output: Output<Text>) {
  if output.entry is some(entry) { @journal.push(json.encode(entry)) }
  @deliver(output.deliveries)
}

// Restoring may return a delivery that was already acted on.
fn Machine.deliver(edit self, deliveries: [Delivery<Text>]) {
  for delivery in deliveries {
    if @deliveries.has(delivery.id) { continue }
    @deliveries[delivery.id] = delivery.value
    Console.print("member {@member.me} delivers {delivery.value}")
  }
}

// The journal can only go once the snapshot is stored.
fn Machine.save(edit self) {
  @snapshot = json.encode(@member.snapshot())
  @journal.clear()
}

fn Machine.restart(edit self, group: Group, me: Int) {
  entries = @journal.map(line => json.decode<Entry<Text>>(line))
  restored = Member.restore(group, me, json.decode<Snapshot<Text>>(@snapshot), entries)
  @member = restored.member
  @deliver(restored.deliveries)
}

// A real program sends the position to the peer, which sends its answer's messages back.
fn Machine.catch_up_with(edit self, peer: Machine) {
  answer = peer.member.answer(@member.delivered, id => peer.deliveries.get(id))
  for id in answer.unavailable { Log.line("{id} is no longer kept") }
  for message in answer.messages {
    output = @member.receive(peer.member.me, message)
    @carry_out(output)
  }
}

fn main() {
  group = Group.new(size: 4, faults: 1)
  var machines = List.filled_by(4, me => Machine.new(group, me))
  for value in ["tea", "jam"] {
    machines[0].save()
    output = machines[0].member.broadcast(value)
    machines[0].carry_out(output)
  }

  // Every machine keeps restarting, and nothing gets through but answers.
  while machines.any(machine => machine.deliveries.size < 2) {
    for me in 0..4 {
      machines[me].restart(group, me)
      for peer in 0..4 {
        if peer != me {
          machines.edit_two(me, peer, (mine, theirs) => mine.catch_up_with(theirs))
        }
      }
    }
  }
}
