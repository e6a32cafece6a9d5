// Why Network's claims hold.
//
// An honest member is only ready with a value that a quorum echoed: either it saw that quorum, or
// it joined an honest member that was ready earlier. Two quorums share an honest member, which
// echoes only once, so all honest members are ready with the same value.

part of proved

// Whether a message could arrive from a member.
spec fn History.allows(self, from: Int, message: Message<Int>) -> Bool {
  @liars.has(from) or @sent.has(Packet { from, message })
}

spec fn History.backers(self, message: Message<Int>) -> Int {
  range_list(0, @group.size).count(from => @allows(from, message))
}

spec fn History.has_few_liars(self) -> Bool {
  range_list(0, @group.size).count(member => @liars.has(member)) <= @group.faults
}

spec fn History.has_quorum(self, id: BroadcastId, value: Int) -> Bool {
  @backers(Message { id, round: :echo, value }) >= @group.echo_quorum()
}

// Why an honest member may have sent a message.
spec fn History.justifies(self, packet: Packet) -> Bool {
  message = packet.message
  @group.has(message.id.sender) and message.id.sequence >= 0 and match message.round {
    :propose => packet.from == message.id.sender
      and @requests.has(Delivery { id: message.id, value: message.value })
    :echo => @allows(message.id.sender, Message { ..message, round: :propose })
    :ready => @has_quorum(message.id, message.value)
  }
}

// No honest member has given two values in one round.
spec fn History.is_consistent(self) -> Bool {
  every a in @sent {
    every b in @sent {
      if a.from == b.from and a.message.id == b.message.id and a.message.round == b.message.round {
        a.message.value == b.message.value
      }
    }
  }
}

spec fn History.is_sound(self) -> Bool {
  @has_few_liars()
    and @is_consistent()
    and (every packet in @sent { @justifies(packet) })
    and every receipt in @receipts { @has_quorum(receipt.delivery.id, receipt.delivery.value) }
}

// An honest member holds only what could have arrived, and remembers what it sent.
spec fn History.explains(self, member: Member<Int>) -> Bool {
  holds_what_arrived = every from: Int {
    every message: Message<Int> {
      if member.holds(from, message) { @allows(from, message) }
    }
  }

  remembers = every packet in @sent {
    if packet.from == member.me {
      member.holds(member.me, packet.message) or member.has_forgotten(packet.message.id)
    }
  }

  member.group == @group and holds_what_arrived and remembers
}

// This is `before`, with one member's output added.
spec fn History.extends(self, before: History, me: Int, output: Output<Int>) -> Bool {
  sent_is_added = every packet: Packet {
    @sent.has(packet)
      == (before.sent.has(packet) or (packet.from == me and output.messages.has(packet.message)))
  }

  receipts_are_added = every receipt: Receipt {
    @receipts.has(receipt)
      == (before.receipts.has(receipt)
        or (receipt.member == me and output.deliveries.has(receipt.delivery)))
  }

  @group == before.group
    and identical(@liars, before.liars)
    and sent_is_added
    and receipts_are_added
}

// Among more members than can be faulty, one is honest.
proof fn some_member_is_honest(history: History, is_chosen: fn(Int) -> Bool) {
  require history.has_few_liars()
  require range_list(0, history.group.size).count(is_chosen) > history.group.faults
  claim any member in 0..history.group.size { is_chosen(member) and not history.liars.has(member) }
}

proof fn quorum_was_proposed(history: History, id: BroadcastId, value: Int) {
  require history.is_sound() and history.has_quorum(id, value)
  claim history.allows(id.sender, Message { id, round: :propose, value })

  // A quorum has an honest member, which only echoes what the sender proposed.
  some_member_is_honest(history, from => history.allows(from, Message { id, round: :echo, value }))
}

// An honest member only echoes, or is ready with, what the sender proposed.
proof fn votes_were_proposed(history: History) {
  require history.is_sound()
  claim every packet in history.sent {
    history.allows(packet.message.id.sender, Message { ..packet.message, round: :propose })
  } by {
    // A ready has a quorum of echoes behind it.
    if packet.message.round == :ready {
      quorum_was_proposed(history, packet.message.id, packet.message.value)
    }
  }
}

proof fn quorums_agree(history: History, id: BroadcastId, first: Int, second: Int) {
  require history.is_sound() and history.has_quorum(id, first) and history.has_quorum(id, second)
  claim first == second

  spec first_echo = Message<Int> { id, round: :echo, value: first }
  spec second_echo = Message<Int> { id, round: :echo, value: second }
  overlap_size(
    range_list(0, history.group.size),
    from => history.allows(from, first_echo),
    from => history.allows(from, second_echo),
  )
  some_member_is_honest(
    history,
    from => history.allows(from, first_echo) and history.allows(from, second_echo),
  )
}

proof fn overlap_size(members: [Int], f: fn(Int) -> Bool, g: fn(Int) -> Bool) {
  claim members.count(member => f(member) and g(member))
    >= members.count(f) + members.count(g) - members.size
}

proof fn deliveries_are_safe(history: History) {
  require history.is_sound()
  claim every first in history.receipts {
    every second in history.receipts {
      if first.delivery.id == second.delivery.id { first.delivery.value == second.delivery.value }
    }
  } by {
    quorums_agree(history, first.delivery.id, first.delivery.value, second.delivery.value)
  }

  claim every receipt in history.receipts {
    history.liars.has(receipt.delivery.id.sender) or history.requests.has(receipt.delivery)
  } by {
    quorum_was_proposed(history, receipt.delivery.id, receipt.delivery.value)
  }
}

// One call of an honest member, which was `was` and is now `member`, keeps the history sound.
proof fn step_is_sound(
  before: History,
  after: History,
  was: Member<Int>,
  member: Member<Int>,
  packet: Packet,
  output: Output<Int>,
) {
  require before.is_sound() and before.explains(was) and after.extends(before, member.me, output)
  require member.has_handled(packet.from, packet.message, output, was)
  require after.allows(packet.from, packet.message)
  require every request in before.requests { after.requests.has(request) }
  require every message in output.messages {
    if message.round == :propose {
      after.requests.has(Delivery { id: message.id, value: message.value })
    }
  }

  claim after.is_sound() and after.explains(member)

  prove after.explains(member)
  prove after.has_few_liars()
  prove after.is_consistent()
  prove every id: BroadcastId {
    every value: Int {
      if before.has_quorum(id, value) { after.has_quorum(id, value) }
    }
  }

  prove every message: Message<Int> {
    if member.holds(member.me, message) and message.round == :ready {
      after.has_quorum(message.id, message.value)
    }
  } by {
    ready_has_quorum(before, after, member, output, message)
  }

  prove every message in output.messages {
    after.justifies(Packet { from: member.me, message })
  } by {
    // It holds what it sent, and so has a reason for it.
    member.has_reason(member.me, message)
  }
}

proof fn ready_has_quorum(
  before: History,
  after: History,
  member: Member<Int>,
  output: Output<Int>,
  ready: Message<Int>,
) {
  require before.is_sound() and after.explains(member) and after.extends(before, member.me, output)
  require member.holds(member.me, ready) and ready.round == :ready
  claim after.has_quorum(ready.id, ready.value)

  spec echo = Message { ..ready, round: :echo }
  member.has_reason(member.me, ready)
  if member.support(ready) > member.group.join_quorum() {
    count_differs_at(
      range_list(0, before.group.size),
      member.me,
      from => member.holds(from, ready),
      from => from != member.me and member.holds(from, ready),
    )
    some_member_is_honest(before, from => from != member.me and member.holds(from, ready))
    prove before.has_quorum(ready.id, ready.value)
    prove before.backers(echo) <= after.backers(echo)
  } else {
    prove member.support(echo) <= after.backers(echo)
  }
}

proof fn equivocator_is_a_liar(history: History, observer: Member<Int>, report: Misbehavior<Int>) {
  require history.is_sound()
    and history.explains(observer)
    and observer.has_seen_equivocation(report)
  claim history.liars.has(report.member)

  observer.has_reason(report.member, report.message)
  if report.offense is :equivocation(rivals) {
    spec id = report.message.id
    some_member_is_honest(history, from => observer.holds_vote_for(from, id, rivals))

    // That member's value was proposed too, and an honest sender only proposes one.
    votes_were_proposed(history)
    prove every from: Int {
      if observer.holds_vote_for(from, id, rivals) and not history.liars.has(from) {
        history.liars.has(report.member)
      }
    }
  }
}

proof fn misquoter_is_a_liar(history: History, observer: Member<Int>, report: Misbehavior<Int>) {
  require history.is_sound() and history.explains(observer) and not history.liars.has(observer.me)
  require observer.has_seen_misquote(report)
  claim history.liars.has(report.member)

  // An honest member's vote was proposed, and an honest sender only proposes one value.
  votes_were_proposed(history)
}

proof fn offender_is_a_liar(
  history: History,
  observer: Member<Int>,
  packet: Packet,
  report: Misbehavior<Int>,
) {
  require history.is_sound() and history.explains(observer) and not history.liars.has(observer.me)
  require history.allows(packet.from, packet.message)
  require observer.has_seen_offense(packet.from, packet.message, report)
  claim history.liars.has(report.member)

  // An honest member only mentions a broadcast of the observer's that the observer has proposed.
  spec message = packet.message
  spec proposal = Message { ..message, round: :propose }
  if not history.liars.has(packet.from) and message.id.sender == observer.me {
    if message.round == :ready { quorum_was_proposed(history, message.id, message.value) }
    prove history.allows(observer.me, proposal)
  }
}
