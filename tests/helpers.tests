import bracha { BroadcastId, Entry, Group, Member, Message, Output, Round, Snapshot }

// Member 0 of a group of four, one of which may be faulty.
pub fn new_member(window: Size = 64) -> Member<Text> { Member.new(Group.new(4, 1, window), 0) }

pub fn message(round: Round, sender: Int, sequence: Int, value: Str) -> Message<Text> {
  Message { id: BroadcastId { sender, sequence }, round, value }
}

// A member, with two snapshots that it gave, and the output of each of its calls.
pub data Run {
  member: Member<Text>,
  at_start: Snapshot<Text>,
  halfway: Snapshot<Text>,
  outputs: List<Output<Text>>,
}

pub fn Run.entries(self) -> List<Entry<Text>> { @outputs.filter_map(output => output.entry) }

// Member 0 broadcasts "tea" and delivers it, while member 1 repeats itself and member 3 lies.
pub fn tea_broadcast(window: Size = 64) -> Run {
  var member = new_member(window)
  at_start = member.snapshot()
  var outputs: List<Output<Text>> = [member.broadcast("tea")]
  for (from, value) in [(1, "tea"), (1, "tea"), (3, "coffee"), (3, "milk")] {
    outputs.push(member.receive(from, message(:echo, 0, 0, value)))
  }

  halfway = member.snapshot()
  for (from, round) in [(2, Round.echo), (1, :ready), (2, :ready)] {
    outputs.push(member.receive(from, message(round, 0, 0, "tea")))
  }

  Run { member, at_start, halfway, outputs }
}
