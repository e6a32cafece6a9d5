import bracha { BroadcastId, Entry, Group, Member, Message, Output, Round, Snapshot }
import ./machine { Machine }

// Member 0 of a group of four, one of which may be faulty.
pub fn new_member(window: Size = 64) -> Member<Text> { Member.new(Group.new(4, 1, window), 0) }

pub fn message(round: Round, sender: Int, sequence: Int, value: Str) -> Message<Text> {
  Message { id: BroadcastId { sender, sequence }, round, value }
}

// Member 0 broadcasts "tea" and delivers it, while member 1 repeats itself and member 3 lies. It
// stores a snapshot halfway, after entry 3. Returns the output of each call.
pub fn broadcast_tea(edit machine: Machine<Text>) -> List<Output<Text>> {
  var outputs: List<Output<Text>> = [machine.member.broadcast("tea")]
  for (from, value) in [(1, "tea"), (1, "tea"), (3, "coffee"), (3, "milk")] {
    outputs.push(machine.member.receive(from, message(:echo, 0, 0, value)))
  }

  machine.save()
  for (from, round) in [(2, Round.echo), (1, :ready), (2, :ready)] {
    outputs.push(machine.member.receive(from, message(round, 0, 0, "tea")))
  }

  for output in outputs { machine.store(output) }
  outputs
}

pub fn after_tea(window: Size = 64) -> Machine<Text> {
  var machine = Machine.new(new_member(window))
  _ = broadcast_tea(edit machine)
  machine
}
