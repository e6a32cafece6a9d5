// Why a journal can be replayed with a larger window than it was made with. The window only decides
// which broadcasts a member has room for, and not what it does with a message about one of them.

part of bracha

internal proof fn Step.records_alike(self, other: Step<T>, from: Int, message: Message<T>) {
  require @before.subsumes(other.before) and not other.before.has_forgotten(message.id)
  require @records(from, message) and other.records(from, message)
  require @after.next_sequence == other.after.next_sequence
  claim @after.subsumes(other.after) and @output.deliveries == other.output.deliveries

  spec id = message.id
  @before.instance_for(id)
    .hears_alike(other.before.instance_for(id), from, message.round, message.value)
  prove @after.is_like_at(other.after, id)
  prove every held: BroadcastId {
    @after.has_forgotten(held)
      or other.after.has_forgotten(held)
      or @after.is_like_at(other.after, held)
  }

  // Neither stops at a broadcast that the other delivers.
  spec (mine, theirs) = (@output.deliveries, other.output.deliveries)
  if mine.get(theirs.size) is some(extra) {
    prove @after.has_accepted(extra) and @after.is_like_at(other.after, extra.id)
    prove other.after.can_deliver(id.sender)
  }

  if theirs.get(mine.size) is some(extra) {
    prove other.after.has_accepted(extra) and @after.is_like_at(other.after, extra.id)
    prove @after.can_deliver(id.sender)
  }

  prove mine.size == theirs.size
  prove every at in 0..mine.size { mine[at] == theirs[at] } by {
    prove @after.has_accepted(mine[at]) and other.after.has_accepted(theirs[at])
    prove @after.is_like_at(other.after, mine[at].id)
  }

  prove @after.delivered == other.after.delivered
}
