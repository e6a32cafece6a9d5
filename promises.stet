// What `broadcast` and `receive` promise their users. `has_journaled` is about a call's entry,
// `has_handled` about its messages and deliveries, and `has_reported` about its reports. In each,
// the member is as the call left it, and `before` is as the call found it. None of this is
// compiled.

part of bracha

// Whether a call's output has the member's next entry, with this message in it.
spec fn Member.has_journaled(
  self,
  from: Int,
  message: Message<T>,
  output: Output<T>,
  before: Member<T>,
) -> Bool {
  @last_entry == before.last_entry + 1
    and output.entry == Entry { member: @me, number: @last_entry, from, message }
}

// Whether a call has done with a message what the protocol asks of an honest member.
internal spec fn Member.has_handled(
  self,
  from: Int,
  message: Message<T>,
  output: Output<T>,
  before: Member<T>,
) -> Bool {
  // It records nothing but the message, and what it sends itself.
  invents_nothing = every speaker: Int {
    every said: Message<T> {
      if @holds(speaker, said) and not before.holds(speaker, said) {
        if speaker == @me { output.messages.has(said) } else { speaker == from and said == message }
      }
    }
  }

  // It keeps all that it has heard or said, until it forgets the whole broadcast for good.
  loses_nothing = @has_forgotten_on_time(before) and every speaker: Int {
    every said: Message<T> {
      if before.holds(speaker, said) { @holds(speaker, said) or @has_forgotten(said.id) }
    }
  }

  // It only speaks in a round where it knows that it hasn't yet.
  speaks_once = every said in output.messages {
    said.id == message.id
      and said.value == message.value
      and (said.round != :propose or said == message)
      and before.statement(@me, said.id, said.round) is none
      and not before.has_forgotten(said.id)
      and @holds(@me, said)
  }

  speaks_in_order = is_ranked(output.messages, said => Int(said.round))

  // It only delivers what it's ready with, along with enough members for all the others to follow.
  delivers_on_quorum = every delivery in output.deliveries {
    ready = Message { id: delivery.id, round: :ready, value: delivery.value }
    @holds(@me, ready) and @support(ready) > 2 * @group.faults
  }

  // It delivers in order, and leaves none waiting that it could have delivered.
  delivers_in_turn = @has_delivered(output.deliveries, message.id.sender, before)
    and (@has_nothing_overdue() or not before.has_nothing_overdue())

  @group == before.group
    and @me == before.me
    and invents_nothing
    and loses_nothing
    and speaks_once
    and speaks_in_order
    and delivers_on_quorum
    and delivers_in_turn
}

// Whether these deliveries are a sender's next broadcasts, in order, with none left out or
// repeated, and are all that has been delivered since `before`.
internal spec fn Member.has_delivered(
  self,
  deliveries: [Delivery<T>],
  sender: Int,
  before: Member<T>,
) -> Bool {
  @group == before.group
    and (every at, delivery in deliveries {
      @group.has(sender)
        and delivery.id.sender == sender
        and delivery.id.sequence == before.delivered[sender] + at
    })
    and every member in 0..@group.size {
      @delivered[member]
        == before.delivered[member] + if member == sender { deliveries.size } else { 0 }
    }
}

// Whether a broadcast was delivered more than a window ago.
internal spec fn Member.has_outlived(self, id: BroadcastId) -> Bool {
  @group.has(id.sender) and id.sequence < @delivered[id.sender] - @group.window
}

// Since `before`, it has forgotten the broadcasts that it has outlived, and no others.
internal spec fn Member.has_forgotten_on_time(self, before: Member<T>) -> Bool {
  every id: BroadcastId {
    @has_forgotten(id) == (before.has_forgotten(id) or @has_outlived(id))
  }
}

// Whether a call's reports are true and in order, and have each misquote and equivocation that's
// new.
spec fn Member.has_reported(
  self,
  from: Int,
  message: Message<T>,
  output: Output<T>,
  before: Member<T>,
) -> Bool {
  (id, reports) = (message.id, output.misbehavior)

  // It has seen what it reports, and never reports itself, however many others lie.
  are_true = every report in reports {
    report.member != @me
      and (@has_seen_offense(from, message, report)
        or @has_seen_misquote(report)
        or @has_seen_equivocation(report))
  }

  // A misquote is reported by the first call that leaves it with both the vote and the proposal,
  // and by no other.
  have_new_misquotes = every report: Misbehavior<T> {
    if report.offense is :misquote(_) {
      reports.has(report) == (@has_seen_misquote(report) and not before.has_seen_misquote(report))
    }
  }

  // Another member's equivocation is reported by the first call that leaves this one with the
  // proposal and too many votes for anything else, and by no later one.
  have_new_equivocation = exposes(reports, id) == (@can_expose(id) and not before.can_expose(id))

  are_true and have_new_misquotes and have_new_equivocation and are_in_order_about(reports, id)
}
