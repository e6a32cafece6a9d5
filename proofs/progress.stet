// What the proof that broadcasts get through carries from one call to the next.

part of proved

spec fn History.is_honest(self, member: Int) -> Bool {
  @group.has(member) and not @liars.has(member)
}

spec fn message_of(delivery: Delivery<Int>, round: Round) -> Message<Int> {
  Message { id: delivery.id, round, value: delivery.value }
}

// Each request was proposed, and each delivery had the readies of its member and of a quorum.
spec fn History.is_followed_up(self) -> Bool {
  was_proposed = every request in @requests {
    @sent.has(Packet { from: request.id.sender, message: message_of(request, :propose) })
  }

  was_confirmed = every receipt in @receipts {
    ready = message_of(receipt.delivery, :ready)
    @sent.has(Packet { from: receipt.member, message: ready })
      and @backers(ready) > 2 * @group.faults
  }

  was_proposed and was_confirmed and every packet in @sent { @is_honest(packet.from) }
}

// A member says that it's ready with a broadcast before it says anything about one that's a whole
// window later. So in one stream, a ready never waits behind a message that's waiting for it.
spec fn History.has_readies_in_time(self) -> Bool {
  every at, packet in @sent {
    every earlier, first in @sent {
      if earlier <= at and share_stream(first, packet) and packet.message.round == :ready {
        first.message.id.sequence < packet.message.id.sequence + @group.window
      }
    }
  }
}

// An honest member holds all that it has taken, has delivered all that it can, and has counts that
// agree with the history.
spec fn History.tracks(self, member: Member<Int>) -> Bool {
  member.can_carry_on()
    and @is_held_by(member)
    and @has_receipts_of(member)
    and @has_requests_of(member)
}

spec fn History.is_held_by(self, member: Member<Int>) -> Bool {
  every arrival in @taken {
    packet = arrival.packet
    if arrival.to == member.me and not @liars.has(packet.from) {
      member.holds(packet.from, packet.message) or member.has_forgotten(packet.message.id)
    }
  }
}

spec fn is_delivered_by(member: Member<Int>, id: BroadcastId) -> Bool {
  member.group.has(id.sender) and 0 <= id.sequence < member.delivered[id.sender]
}

spec fn History.has_receipt(self, member: Int, id: BroadcastId) -> Bool {
  any receipt in @receipts { receipt.member == member and receipt.delivery.id == id }
}

spec fn History.has_receipts_of(self, member: Member<Int>) -> Bool {
  every id: BroadcastId { @has_receipt(member.me, id) == is_delivered_by(member, id) }
}

spec fn History.has_request(self, id: BroadcastId) -> Bool {
  any request in @requests { request.id == id }
}

spec fn History.has_requests_of(self, member: Member<Int>) -> Bool {
  every id: BroadcastId {
    if id.sender == member.me {
      @has_request(id) == (0 <= id.sequence < member.next_sequence)
    }
  }
}

proof fn step_is_followed_up(
  before: History,
  after: History,
  was: Member<Int>,
  member: Member<Int>,
  packet: Packet,
  output: Output<Int>,
) {
  require before.is_followed_up() and after.extends(before, member.me, output)
  require after.explains(member) and after.is_honest(member.me)
  require member.has_handled(packet.from, packet.message, output, was)
  require every request in after.requests {
    before.requests.has(request)
      or (request.id.sender == member.me and output.messages.has(message_of(request, :propose)))
  }

  claim after.is_followed_up()

  prove every message: Message<Int> { before.backers(message) <= after.backers(message) }
  prove every message: Message<Int> { member.support(message) <= after.backers(message) }
}

proof fn step_keeps_receipts(
  before: History,
  after: History,
  was: Member<Int>,
  member: Member<Int>,
  sender: Int,
  output: Output<Int>,
) {
  require before.has_receipts_of(was) and after.extends(before, member.me, output)
  require member.me == was.me and member.has_delivered(output.deliveries, sender, was)
  claim after.has_receipts_of(member)

  prove every id: BroadcastId {
    if is_delivered_by(member, id) { after.has_receipt(member.me, id) }
  } by {
    if not is_delivered_by(was, id) {
      spec delivery = output.deliveries[id.sequence - was.delivered[sender]]
      prove after.receipts.has(Receipt { member: member.me, delivery })
    }
  }
}

proof fn step_is_in_time(
  before: History,
  after: History,
  was: Member<Int>,
  member: Member<Int>,
  packet: Packet,
  output: Output<Int>,
) {
  require before.has_readies_in_time() and before.is_followed_up()
  require before.explains(was) and before.has_receipts_of(was)
  require member.has_handled(packet.from, packet.message, output, was)
  require after.group == before.group
  require after.sent
    == before.sent + output.messages.map(message => Packet { from: member.me, message })
  claim after.has_readies_in_time()

  spec id = packet.message.id
  if output.messages.first_where(message => message.round == :ready) is some(ready) {
    // It hadn't delivered this broadcast, or it would have been ready already.
    member.has_reason(member.me, ready)
    prove not before.has_receipt(was.me, id)

    // So its window hasn't yet moved past this broadcast.
    prove id.sequence >= was.delivered[id.sender]
  }
}

// A call of one member leaves what's known of the others as it was.
proof fn others_are_tracked(
  before: History,
  after: History,
  me: Int,
  other: Member<Int>,
  output: Output<Int>,
) {
  require before.tracks(other) and other.me != me and after.extends(before, me, output)
  require every arrival in after.taken { arrival.to == me or before.taken.has(arrival) }
  require every request in after.requests {
    request.id.sender == me or before.requests.has(request)
  }

  require every request in before.requests { after.requests.has(request) }
  claim after.tracks(other)
}
