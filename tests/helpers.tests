import bracha { BroadcastId, Group, Member, Message, Round }

// Member 0 of a group of four, one of which may be faulty.
pub fn new_member(window: Size = 64) -> Member<Text> { Member.new(Group.new(4, 1, window), 0) }

pub fn message(round: Round, sender: Int, sequence: Int, value: Str) -> Message<Text> {
  Message { id: BroadcastId { sender, sequence }, round, value }
}
