// Why a journal can be replayed with a larger window than it was made with. The window only decides
// which broadcasts a member has room for, and not what it does with a message about one of them.

part of bracha

// Whether another member's message is new, could be honest, and has room.
internal spec fn Member.would_record(self, from: Int, message: Message<T>) -> Bool {
  @group.has(from)
    and from != @me
    and @may_exist(message.id)
    and (message.round != :propose or from == message.id.sender)
    and @statement(from, message.id, message.round) is none
    and message.id.sequence < @delivered[message.id.sender] + @group.window
    and not @has_forgotten(message.id)
}

spec fn Member.instance_for(self, id: BroadcastId) -> Instance<T> {
  require @group.has(id.sender)

  @instances.get(id) else Instance.new(@group, @me, id.sender)
}

// Just what a call does to a member's records when it puts a message on record.
internal spec fn Member.has_recorded(
  self,
  from: Int,
  message: Message<T>,
  output: Output<T>,
  before: Member<T>,
) -> Bool {
  opaque

  id = message.id
  has_heard = before.group.has(id.sender)
    and before.instance_for(id).after_hearing(from, message.round, message.value) is some(heard)
    and identical(@instances.get(id), some(heard))

  keeps_the_rest = every other: BroadcastId {
    other == id
      or @has_outlived(other)
      or identical(@instances.get(other), before.instances.get(other))
  }

  delivers_all_it_can = if before.delivered.get(id.sender) == id.sequence {
    not @can_deliver(id.sender) and every delivery in output.deliveries { @has_accepted(delivery) }
  } else {
    output.deliveries.is_empty()
  }

  has_heard and keeps_the_rest and delivers_all_it_can
}

// A member, and what one of its calls returned and left it as.
internal spec data Step<T: Key + Copy + Owned> {
  before: Member<T>,
  output: Output<T>,
  after: Member<T>,
}

internal spec fn Step.records(self, from: Int, message: Message<T>) -> Bool {
  @after.me == @before.me
    and @after.has_recorded(from, message, @output, @before)
    and @after.has_delivered(@output.deliveries, message.id.sender, @before)
    and @after.has_forgotten_on_time(@before)
    and @after.last_entry == @before.last_entry + 1
}

internal proof fn Step.records_alike(self, other: Step<T>, from: Int, message: Message<T>) {
  require @before.subsumes(other.before) and not other.before.has_forgotten(message.id)
  require @records(from, message) and other.records(from, message)
  require @after.next_sequence == other.after.next_sequence
  claim @after.subsumes(other.after) and @output.deliveries == other.output.deliveries

  spec id = message.id
  @before.instance_for(id)
    .hears_alike(other.before.instance_for(id), from, message.round, message.value)
  prove @after.is_like_at(other.after, id)
  prove every held: BroadcastId {
    @after.has_forgotten(held)
      or other.after.has_forgotten(held)
      or @after.is_like_at(other.after, held)
  }

  // Neither stops at a broadcast that the other delivers.
  spec (mine, theirs) = (@output.deliveries, other.output.deliveries)
  if mine.get(theirs.size) is some(extra) {
    prove @after.has_accepted(extra) and @after.is_like_at(other.after, extra.id)
    prove other.after.can_deliver(id.sender)
  }

  if theirs.get(mine.size) is some(extra) {
    prove other.after.has_accepted(extra) and @after.is_like_at(other.after, extra.id)
    prove @after.can_deliver(id.sender)
  }

  prove mine.size == theirs.size
  prove every at in 0..mine.size { mine[at] == theirs[at] } by {
    prove @after.has_accepted(mine[at]) and other.after.has_accepted(theirs[at])
    prove @after.is_like_at(other.after, mine[at].id)
  }

  prove @after.delivered == other.after.delivered
}
