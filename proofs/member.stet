// The terms that Member's claims are written in. None of this is compiled.

part of bracha

// Whether a member has a message on record from another, or from itself.
internal spec fn Member.holds(self, from: Int, message: Message<T>) -> Bool {
  @statement(from, message.id, message.round) == message.value
}

// Whether a peer at this position has room for a broadcast, and has yet to deliver it.
internal spec fn Member.is_in_window(self, id: BroadcastId, position: [Int]) -> Bool {
  position.get(id.sender) is some(count) and count <= id.sequence < count + @group.window
}

internal spec fn Member.ready_value(self, id: BroadcastId) -> T? { @statement(@me, id, :ready) }

internal spec fn Member.holds_nothing(self) -> Bool { @instances.size == 0 }

// How many members it has a message on record from.
internal spec fn Member.support(self, message: Message<T>) -> Int {
  claim if @instances.get(message.id) is some(instance) {
    result == instance.support(message.round, message.value)
  }

  range_list(0, @group.size).count(from => @holds(from, message))
}

spec fn Member.has_accepted(self, delivery: Delivery<T>) -> Bool {
  @instances.get(delivery.id) is some(instance) and instance.accepted() == delivery.value
}

// The only change to its records is that some broadcasts are forgotten, which it has outlived.
spec fn Member.has_only_forgotten(self, before: Member<T>) -> Bool {
  @me == before.me and @next_sequence == before.next_sequence and every id: BroadcastId {
    if @has_outlived(id) {
      not @instances.has(id)
    } else {
      identical(@instances.get(id), before.instances.get(id))
    }
  }
}

// Whether it has delivered all that it can: no sender's next broadcast has the readies that it
// needs.
internal spec fn Member.has_nothing_overdue(self) -> Bool {
  every sender in 0..@group.size { not @can_deliver(sender) }
}

spec fn Member.can_deliver(self, sender: Int) -> Bool {
  @group.has(sender)
    and @instances.get(BroadcastId { sender, sequence: @delivered[sender] }) is some(instance)
    and instance.accepted() is not none
}

// Whether it has the proposal of each broadcast that it has made, unless that was delivered and
// forgotten.
internal spec fn Member.holds_own_proposals(self) -> Bool {
  every id: BroadcastId {
    if id.sender == @me and 0 <= id.sequence < @next_sequence {
      @statement(@me, id, :propose) is not none or @has_forgotten(id)
    }
  }
}

// A member that lacked either of these would be stuck, whatever its peers sent it.
internal spec fn Member.can_carry_on(self) -> Bool {
  @has_nothing_overdue() and @holds_own_proposals()
}

// Whether a message is itself the offense that a report says it is.
internal spec fn Member.has_seen_offense(
  self,
  from: Int,
  message: Message<T>,
  report: Misbehavior<T>,
) -> Bool {
  id = message.id
  report.member == from and report.message == message and match report.offense {
    :contradiction(earlier) =>
      earlier != message.value and @holds(from, Message { ..message, value: earlier })
    :equivocation(_) | :misquote(_) => false
    :impersonation => message.round == :propose and from != id.sender
    :no_such_broadcast => not @group.has(id.sender)
      or id.sequence < 0
      or (id.sender == @me and id.sequence >= @next_sequence)
  }
}

// Whether its records show that the accused voted against a proposal that it can't have been misled
// about, since either it or this member made that proposal.
internal spec fn Member.has_seen_misquote(self, report: Misbehavior<T>) -> Bool {
  vote = report.message
  report.offense is :misquote(proposed)
    and proposed != vote.value
    and @holds(report.member, vote)
    and @holds(vote.id.sender, Message { id: vote.id, round: :propose, value: proposed })
    and (vote.id.sender == report.member or vote.id.sender == @me)
    and report.member != @me
}

// Whether a message is the accused's vote in this misquote, or its proposal.
spec fn rests_on<T: Key + Copy + Owned>(
  report: Misbehavior<T>,
  from: Int,
  message: Message<T>,
) -> Bool {
  report.member == from
    and report.message.id == message.id
    and (message.round == :propose or message.round == report.message.round)
}

// Whether the accused proposed one value to this member, and too many back the report's other
// values for them all to be lying.
internal spec fn Member.has_seen_equivocation(self, report: Misbehavior<T>) -> Bool {
  told = report.message
  report.offense is :equivocation(rivals)
    and not rivals.has(told.value)
    and told.round == :propose
    and @holds(report.member, told)
    and range_list(0, @group.size).count(from => @holds_vote_for(from, told.id, rivals))
      > @group.faults
}

// Whether it has a member on record as backing one of these values.
internal spec fn Member.holds_vote_for(self, from: Int, id: BroadcastId, values: [T]) -> Bool {
  claim if result {
    any vote: Message<T> {
      vote.id == id and values.has(vote.value) and @holds(from, vote)
    }
  }

  prove if @statement(from, id, :echo) is some(value) {
    @holds(from, Message { id, round: :echo, value })
  }

  prove if @statement(from, id, :ready) is some(value) {
    @holds(from, Message { id, round: :ready, value })
  }

  (@statement(from, id, :echo) is some(echoed) and values.has(echoed))
    or (@statement(from, id, :ready) is some(ready) and values.has(ready))
}

// Whether its records show that another member equivocated. Had it proposed nothing else to any
// honest member, only liars could back anything else, with whatever values and in either round.
spec fn Member.can_expose(self, id: BroadcastId) -> Bool {
  claim result == (@instances.get(id) is some(instance) and instance.shows_equivocation())

  id.sender != @me
    and @statement(id.sender, id, :propose) is some(told)
    and range_list(0, @group.size).count(from => @holds_dissent(from, id, told)) > @group.faults
}

// Whether it has a member on record as backing some other value than `told`.
spec fn Member.holds_dissent(self, from: Int, id: BroadcastId, told: T) -> Bool {
  (@statement(from, id, :echo) is some(echoed) and echoed != told)
    or (@statement(from, id, :ready) is some(ready) and ready != told)
}

// Whether these reports accuse a broadcast's sender of equivocating in it.
spec fn exposes<T: Key + Copy + Owned>(reports: [Misbehavior<T>], id: BroadcastId) -> Bool {
  any report in reports {
    report.member == id.sender and report.message.id == id and report.offense is :equivocation(_)
  }
}

// A member only holds messages that could be honest, and has a reason for each of its own.
internal proof fn Member.has_reason(self, from: Int, message: Message<T>) {
  require @holds(from, message)
  claim @group.has(from) and @group.has(message.id.sender) and message.id.sequence >= 0
  claim message.id.sequence < @delivered[message.id.sender] + @group.window
  claim if message.id.sender == @me { message.id.sequence < @next_sequence }
  claim if message.round == :propose { from == message.id.sender }
  claim if from == @me and message.round == :echo {
    @holds(message.id.sender, Message { ..message, round: :propose })
  }

  claim if from == @me and message.round == :ready {
    @support(Message { ..message, round: :echo }) >= @group.echo_quorum()
      or @support(message) > @group.join_quorum()
  }
}

// A member has taken each step that what it holds allows.
internal proof fn Member.has_acted(self, message: Message<T>) {
  require @group.has(message.id.sender)

  spec (echo, ready) = (Message { ..message, round: :echo }, Message { ..message, round: :ready })

  claim if @holds(message.id.sender, Message { ..message, round: :propose }) { @holds(@me, echo) }
  claim if @support(echo) >= @group.size - @group.faults or @support(ready) > @group.faults {
    @ready_value(message.id) is some(value) and @holds(@me, Message { ..ready, value })
  }

  claim if @has_nothing_overdue()
      and @holds(@me, ready)
      and @support(ready) >= @group.size - @group.faults {
    message.id.sequence != @delivered[message.id.sender]
  }

  if @instances.get(message.id) is some(instance) { instance.is_ready_when_due(message.value) }
}
