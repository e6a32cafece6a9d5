// Why broadcasts get through. It goes by induction on a sender's broadcasts: once every honest
// member has delivered the earlier ones, all have room for the next, so nothing about it is
// refused.
//
// If one of them has delivered it, enough honest members were ready to make the rest join in. If
// none has, and its sender is honest, they all echo it, which makes them all ready. Either way the
// honest members' readies are a quorum by themselves.

part of proved

spec fn Network.all_have_reached(self, id: BroadcastId) -> Bool {
  @history.group.has(id.sender) and id.sequence >= 0 and every member in @members {
    @history.liars.has(member.me) or member.delivered[id.sender] >= id.sequence
  }
}

spec fn Network.all_have_delivered(self, id: BroadcastId) -> Bool {
  every member in @members { @history.liars.has(member.me) or is_delivered_by(member, id) }
}

spec fn Network.is_waiting_for(self, me: Int, id: BroadcastId) -> Bool {
  @history.is_honest(me)
    and @history.group.has(id.sender)
    and @members[me].delivered[id.sender] == id.sequence
}

spec fn Network.all_are_waiting_for(self, id: BroadcastId) -> Bool {
  every me in 0..@members.size { @history.liars.has(me) or @is_waiting_for(me, id) }
}

// A ready is ahead of anything that's too early in its stream, and while no member has delivered a
// broadcast, none has sent anything that's too early.
spec fn Network.cannot_be_held_up(self, message: Message<Int>) -> Bool {
  message.round == :ready or @all_are_waiting_for(message.id)
}

spec fn History.all_have_sent(self, message: Message<Int>) -> Bool {
  every from in 0..@group.size { @liars.has(from) or @sent.has(Packet { from, message }) }
}

// An honest member has broadcast or delivered it.
spec fn Network.is_owed(self, id: BroadcastId) -> Bool {
  @history.group.has(id.sender) and id.sequence >= 0 and any member in @members {
    not @history.liars.has(member.me)
      and (is_delivered_by(member, id)
        or (member.me == id.sender and id.sequence < member.next_sequence))
  }
}

proof fn Network.has_heard(self, me: Int, packet: Packet) {
  require @is_waiting_for(me, packet.message.id) and @has_done_its_part(packet.message.id)
  require @history.sent.has(packet) and @cannot_be_held_up(packet.message)
  claim @members[me].holds(packet.from, packet.message)

  if @history.sent.find(packet) is some(at) {
    if packet.message.round != :ready { prove @is_waiting_for(packet.from, packet.message.id) }

    // So it was taken, and its member is too far behind to have forgotten it.
    prove not @is_held_up(me, at)
  }
}

// Of the members that could have sent a message, only the liars may have kept it back.
proof fn Network.hears_backers(self, me: Int, message: Message<Int>) {
  require @is_waiting_for(me, message.id) and @has_done_its_part(message.id)
  require @cannot_be_held_up(message)
  claim @members[me].support(message) >= @history.backers(message) - @history.group.faults
  claim if @history.all_have_sent(message) {
    @members[me].support(message) >= @history.group.size - @history.group.faults
  }

  prove every from in 0..@history.group.size {
    if @history.sent.has(Packet { from, message }) { @members[me].holds(from, message) }
  } by {
    @has_heard(me, Packet { from, message })
  }

  spec member = @members[me]
  covered_size(
    range_list(0, @history.group.size),
    from => @history.allows(from, message),
    from => member.holds(from, message),
    from => @history.liars.has(from),
  )
  if @history.all_have_sent(message) { prove @history.backers(message) == @history.group.size }
}

proof fn covered_size(members: [Int], f: fn(Int) -> Bool, g: fn(Int) -> Bool, h: fn(Int) -> Bool) {
  claim if every member in members { not f(member) or g(member) or h(member) } {
    members.count(f) <= members.count(g) + members.count(h)
  }
}

// A member that has cause to be ready is ready with the one value that a quorum echoed.
proof fn Network.joins_in(self, me: Int, delivery: Delivery<Int>) {
  require @is_waiting_for(me, delivery.id) and @history.has_quorum(delivery.id, delivery.value)
  require @members[me].support(message_of(delivery, :ready)) > @history.group.faults
    or @members[me].support(message_of(delivery, :echo))
      >= @history.group.size - @history.group.faults
  claim @history.sent.has(Packet { from: me, message: message_of(delivery, :ready) })

  @members[me].has_acted(message_of(delivery, :ready))
  if @members[me].ready_value(delivery.id) is some(value) {
    prove @history.sent.has(Packet {
      from: me,
      message: Message { id: delivery.id, round: :ready, value },
    })

    quorums_agree(@history, delivery.id, delivery.value, value)
  }
}

// Once one honest member has delivered a value, all of them are ready with it.
proof fn Network.all_follow(self, receipt: Receipt) {
  require @history.receipts.has(receipt)
  require @all_have_reached(receipt.delivery.id) and @has_done_its_part(receipt.delivery.id)
  claim @history.all_have_sent(message_of(receipt.delivery, :ready))

  spec ready = message_of(receipt.delivery, :ready)
  prove every from in 0..@history.group.size {
    if not @history.liars.has(from) { @history.sent.has(Packet { from, message: ready }) }
  } by {
    if @is_waiting_for(from, ready.id) {
      @hears_backers(from, ready)
      @joins_in(from, receipt.delivery)
    } else {
      prove @history.has_receipt(from, ready.id)
    }
  }
}

// An honest proposal is echoed by all the honest members, which makes them all ready.
proof fn Network.all_answer(self, request: Delivery<Int>) {
  require @history.requests.has(request) and @has_done_its_part(request.id)
  require @all_are_waiting_for(request.id)
  claim @history.all_have_sent(message_of(request, :ready))

  spec (echo, ready) = (message_of(request, :echo), message_of(request, :ready))
  prove every from in 0..@history.group.size {
    if not @history.liars.has(from) { @history.sent.has(Packet { from, message: echo }) }
  } by {
    @has_heard(from, Packet { from: request.id.sender, message: message_of(request, :propose) })
    @members[from].has_acted(echo)
  }

  prove every from in 0..@history.group.size {
    if not @history.liars.has(from) { @history.sent.has(Packet { from, message: ready }) }
  } by {
    @hears_backers(from, echo)
    @joins_in(from, request)
  }
}

proof fn Network.all_deliver(self, ready: Message<Int>) {
  require ready.round == :ready and @history.all_have_sent(ready)
  require @all_have_reached(ready.id) and @has_done_its_part(ready.id)
  claim @all_have_delivered(ready.id)

  prove every me in 0..@members.size { not @is_waiting_for(me, ready.id) } by {
    if @is_waiting_for(me, ready.id) {
      @hears_backers(me, ready)
      @members[me].has_acted(ready)
    }
  }
}

proof fn Network.next_gets_through(self, id: BroadcastId) {
  require @is_owed(id) and @all_have_reached(id) and @has_done_its_part(id)
  claim @all_have_delivered(id)

  if @history.receipts.first_where(receipt => receipt.delivery.id == id) is some(receipt) {
    @all_follow(receipt)
    @all_deliver(message_of(receipt.delivery, :ready))
  } else if @history.requests.first_where(request => request.id == id) is some(request) {
    // Nobody has delivered it, so nobody has forgotten it or run ahead.
    prove @all_are_waiting_for(id)
    @all_answer(request)

    // From here it goes as it does above.
    @all_deliver(message_of(request, :ready))
  }
}

proof fn Network.all_get_through(self, id: BroadcastId) {
  require @is_owed(id) and @has_done_its_part(id)
  claim @all_have_delivered(id)
  decreases id.sequence

  if id.sequence > 0 {
    @all_get_through(BroadcastId { ..id, sequence: id.sequence - 1 })
  }

  @next_gets_through(id)
}

proof fn Network.is_owed_for(self, delivery: Delivery<Int>) {
  require @history.is_vouched_for(delivery)
  claim @is_owed(delivery.id)

  if @history.receipts.first_where(receipt => receipt.delivery == delivery) is some(receipt) {
    prove @history.is_honest(receipt.member) and @history.has_receipt(receipt.member, delivery.id)
  } else {
    prove @history.is_honest(delivery.id.sender) and @history.has_request(delivery.id)
  }
}

// A member that has delivered a broadcast has delivered the value that was vouched for.
proof fn Network.has_same_value(self, me: Int, delivery: Delivery<Int>) {
  require @history.is_vouched_for(delivery)
  require @history.is_honest(me) and is_delivered_by(@members[me], delivery.id)
  claim @history.receipts.has(Receipt { member: me, delivery })

  prove @history.has_receipt(me, delivery.id)

  if @history.receipts.first_where(
    receipt => receipt.member == me and receipt.delivery.id == delivery.id
  ) is some(receipt) {
    prove receipt.delivery.value == delivery.value
  }
}
