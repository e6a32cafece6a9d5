// This file is only here for its proofs, and the package's users can't import it.
//
// It runs real Members in a network that an adversary controls. Any run of a group is some series
// of calls of Network's methods, so Network's claims hold for every group, schedule and lie.

part proofs/network, proofs/progress, proofs/delivery, proofs/raising
part proofs/saver, proofs/journals, proofs/copy_laws

// This covers the whole package, by the import below. It can't go in bracha.stet, since each user's
// release would then have to prove the guards too, and rejects those that rest on Member's claims.
must only panic explicitly

import ./bracha {
  BroadcastId, Delivery, Entry, Group, Member, Message, Misbehavior, Output, Restored, Round,
  RestoreError, Snapshot, Step, answers_are_equal,
}

// The claims need a limit on a member's counts, and all four limits follow from this one. A
// snapshot restores if its counts are within it. It isn't taken from the code's `max_count`, so
// that lowering that would break a proof.
const snapshot_limit = 1 << 62

// A journal restores if its member's counts are within this. It's lower since restoring limits an
// entry's broadcast number too, and that may be up to a window beyond all of the member's counts.
const journal_limit = snapshot_limit / 2

// A restored member's counts are within this. It's higher since one entry may deliver a whole
// window.
const restored_limit = snapshot_limit + snapshot_limit / 4

// No call overflows while its member's counts are within this.
const safe_limit = snapshot_limit + snapshot_limit / 2

data Packet { from: Int, message: Message<Int> }

// A packet that a member has taken, and so needn't be offered again.
data Arrival { to: Int, packet: Packet }

// A member, and something that it delivered.
data Receipt { member: Int, delivery: Delivery<Int> }

// All that the honest members have done.
data History {
  group: Group,
  liars: Set<Int>,
  // What their users asked them to broadcast.
  requests: List<Delivery<Int>> = [],
  sent: List<Packet> = [],
  taken: List<Arrival> = [],
  receipts: List<Receipt> = [],
  reports: List<Misbehavior<Int>> = [],
}

// The liars' places in `members` are never used.
pub type Network { members: List<Member<Int>>, history: History }
  // No two honest members deliver different values for one broadcast.
  claim every first in @history.receipts {
    every second in @history.receipts {
      if first.delivery.id == second.delivery.id { first.delivery.value == second.delivery.value }
    }
  }
  // What's delivered in an honest member's name is what that member broadcast.
  claim every receipt in @history.receipts {
    @history.liars.has(receipt.delivery.id.sender) or @history.requests.has(receipt.delivery)
  }
  // No honest member is reported for misbehavior.
  claim every report in @history.reports { @history.liars.has(report.member) }
  // The rest is what the proof carries from one call to the next.
  claim @history.is_sound() and @members.size == @history.group.size
  claim every me, member in @members {
    member.me == me and (@history.liars.has(me) or @history.explains(member))
  }
  claim @history.is_followed_up() and @history.has_readies_in_time()
  claim every me, member in @members { @history.liars.has(me) or @history.tracks(member) }

// Every honest member gets an honest member's broadcast, and any that another honest member got,
// once the channels have done their part. The liars needn't help, and needn't stop.
pub proof fn Network.broadcast_gets_through(self, delivery: Delivery<Int>, me: Int) {
  require @history.is_vouched_for(delivery) and @has_done_its_part(delivery.id)
  require @history.is_honest(me)
  claim @history.receipts.has(Receipt { member: me, delivery })

  @is_owed_for(delivery)
  @all_get_through(delivery.id)
  @has_same_value(me, delivery)
}

spec fn History.is_vouched_for(self, delivery: Delivery<Int>) -> Bool {
  @requests.has(delivery) or any receipt in @receipts { receipt.delivery == delivery }
}

// The channels may do their part by losing nothing, or by carrying answers.
spec fn Network.has_done_its_part(self, id: BroadcastId) -> Bool {
  @has_passed_on(id) or @has_carried_answers(id)
}

// Exchanging positions would bring no honest member anything that it hasn't taken, about this
// broadcast or an earlier one of its sender's. Any other message may have been lost.
spec fn Network.has_carried_answers(self, id: BroadcastId) -> Bool {
  every packet in @history.sent {
    if packet.message.id.sender == id.sender and packet.message.id.sequence <= id.sequence {
      every to, peer in @members {
        if to != packet.from
            and not @history.liars.has(to)
            and @would_resend(packet, peer.delivered) {
          @history.taken.has(Arrival { to, packet })
        }
      }
    }
  }
}

// Whether a packet that was sent is in its author's answer to a position.
spec fn Network.would_resend(self, packet: Packet, position: [Int]) -> Bool {
  @members.get(packet.from) is some(author)
    and author.is_in_window(packet.message.id, position)
    and (packet.message.round == :ready or not author.has_forgotten(packet.message.id))
}

// Each honest message about this broadcast, or an earlier one of its sender's,
// has been taken by each honest member, unless it's held up by that member's window.
spec fn Network.has_passed_on(self, id: BroadcastId) -> Bool {
  every at, packet in @history.sent {
    if packet.message.id.sender == id.sender and packet.message.id.sequence <= id.sequence {
      every to in 0..@members.size {
        if to != packet.from and not @history.liars.has(to) {
          @history.taken.has(Arrival { to, packet }) or @is_held_up(to, at)
        }
      }
    }
  }
}

// Whether a packet is too early for a member, or was sent after one that is, in the same stream.
spec fn Network.is_held_up(self, to: Int, at: Int) -> Bool {
  @history.sent.get(at) is some(packet) and any earlier, first in @history.sent {
    earlier <= at and share_stream(first, packet) and @is_too_early(to, first.message.id)
  }
}

// A channel may keep a stream for each peer and each broadcast's sender.
spec fn share_stream(first: Packet, second: Packet) -> Bool {
  first.from == second.from and first.message.id.sender == second.message.id.sender
}

spec fn Network.is_too_early(self, to: Int, id: BroadcastId) -> Bool {
  @members.get(to) is some(member)
    and member.delivered.get(id.sender) is some(count)
    and id.sequence >= count + @history.group.window
}

pub fn Network.new(group: Group, liars: Set<Int>) -> Network {
  proved require range_list(0, group.size).count(member => liars.has(member)) <= group.faults

  var members = List<Member<Int>>()
  for me in 0..group.size {
    invariant members.size == me

    // An empty history explains members that hold nothing.
    invariant every at, member in members {
      member.me == at and member.group == group and member.holds_nothing()
    }

    members.push(Member.new(group, me) catch _ { never })
  }

  Network { members, history: History { group, liars } }
}

// Any honest member may broadcast any value at any time.
pub fn Network.broadcast(edit self, me: Int, value: Int) {
  require 0 <= me < @members.size and not @history.liars.has(me)

  id = BroadcastId { sender: me, sequence: @members[me].next_sequence }
  output = @members[me].broadcast(value) catch _ { return }
  @history.requests.push(Delivery { id, value })
  @history.add(me, output)

  spec packet = Packet { from: me, message: Message { id, round: :propose, value } }
  spec (was, member) = ((old @members)[me], @members[me])
  proof step_is_sound(old @history, @history, was, member, packet, output)
  proof deliveries_are_safe(@history)

  proof step_is_followed_up(old @history, @history, was, member, packet, output)
  proof step_keeps_receipts(old @history, @history, was, member, me, output)
  proof step_is_in_time(old @history, @history, was, member, packet, output)
  prove @history.is_held_by(member) and @history.has_requests_of(member)

  // The call leaves the other members as they were.
  prove every at, other in @members {
    if at != me and not @history.liars.has(at) { @history.tracks(other) }
  } by {
    others_are_tracked(old @history, @history, me, other, output)
  }
}

// A liar may send anything to anyone. An honest member's message may arrive at any time after it
// was sent, any number of times, or never.
pub fn Network.receive(edit self, me: Int, from: Int, message: Message<Int>) {
  require 0 <= me < @members.size and not @history.liars.has(me)
  require @history.liars.has(from) or @history.sent.has(Packet { from, message })

  // So a channel can always do its part, just by offering each message.
  claim if @history.is_honest(from) {
    @history.taken.has(Arrival { to: me, packet: Packet { from, message } })
      or @is_too_early(me, message.id)
  }

  output = @members[me].receive(from, message) catch _ { return }
  @history.taken.push(Arrival { to: me, packet: Packet { from, message } })
  @history.add(me, output)

  spec packet = Packet { from, message }
  spec (was, member) = ((old @members)[me], @members[me])
  proof step_is_sound(old @history, @history, was, member, packet, output)
  proof deliveries_are_safe(@history)
  prove every report in output.misbehavior { @history.liars.has(report.member) } by {
    if member.has_seen_equivocation(report) {
      equivocator_is_a_liar(@history, member, report)
    } else if member.has_seen_misquote(report) {
      misquoter_is_a_liar(@history, member, report)
    } else {
      offender_is_a_liar(@history, member, packet, report)
    }
  }

  proof step_is_followed_up(old @history, @history, was, member, packet, output)
  proof step_keeps_receipts(old @history, @history, was, member, message.id.sender, output)
  proof step_is_in_time(old @history, @history, was, member, packet, output)

  // The call leaves the other members as they were.
  prove every at, other in @members {
    if at != me and not @history.liars.has(at) { @history.tracks(other) }
  } by {
    // All that the history has gained is this member's.
    others_are_tracked(old @history, @history, me, other, output)
  }
}

// An honest member answers any position, and its user has kept its deliveries. It only repeats what
// it has sent, so `receive` already lets each of these messages arrive.
pub fn Network.answer(self, me: Int, position: [Int]) -> List<Message<Int>> {
  require 0 <= me < @members.size and not @history.liars.has(me)
  claim never panics
  claim succeeds == (position.size == @members.size and every count in position { count >= 0 })
  claim if succeeds {
    every message: Message<Int> {
      packet = Packet { from: me, message }
      result.has(message) == (@history.sent.has(packet) and @would_resend(packet, position))
    }
  }

  @members[me].answer(position, id => @history.past_delivery(me, id)).messages
}

// At any time, the honest members may all stop, and be restored from new snapshots with a larger
// window. Messages that were sent before that may still arrive after it.
pub fn Network.raise_window(edit self, group: Group) {
  proved require group.is_like(@history.group) and group.window >= @history.group.window
  proved require every member in @members { member.has_counts_within(snapshot_limit) }
  claim never panics
  claim @history.group == group

  history = History { ..@history, group }
  var members = copy @members
  for me in 0..members.size {
    invariant members.size == @members.size
    invariant every at, member in members {
      member.me == at
        and (at >= me
          or history.liars.has(at)
          or (history.explains(member) and history.tracks(member)))
    }

    if history.liars.has(me) { continue }
    members[me] = raised(@members[me], group)
    proof raised_member_is_tracked(@history, history, @members[me], members[me])
  }

  proof raised_history_is_sound(@history, history)
  self = Network { members, history }
}

fn raised(member: Member<Int>, group: Group) -> Member<Int> {
  proved require group.is_like(member.group) and group.window >= member.group.window
  proved require member.has_counts_within(snapshot_limit) and member.can_carry_on()
  claim result.group == group and result.is_raised_from(member)

  Member.restore(group, member.me, member.snapshot(), []).member catch _ { never }
}

fn History.past_delivery(self, me: Int, id: BroadcastId) -> Int? {
  @receipts.first_where(
    receipt => receipt.member == me and receipt.delivery.id == id
  )?.delivery.value
}

fn History.add(edit self, me: Int, output: Output<Int>) {
  claim @sent == old @sent + output.messages.map(message => Packet { from: me, message })
  claim @reports == old @reports + output.misbehavior
  claim @requests == old @requests and @taken == old @taken and @extends(old self, me, output)

  @sent += output.messages.map(message => Packet { from: me, message })
  @receipts += output.deliveries.map(delivery => Receipt { member: me, delivery })
  @reports += output.misbehavior
}

// One member, and all that it has ever reported. Anyone may tell it anything, so unlike Network's,
// these claims hold however many members lie.
pub type Observer { member: Member<Int>, reports: List<Misbehavior<Int>> = [] }
  // Every misquote that it has on record has been reported, exactly once.
  claim every report: Misbehavior<Int> {
    if @member.has_seen_misquote(report) { @reports.has(report) }
  }
  claim every at, report in @reports {
    if report.offense is :misquote(_) {
      every earlier in 0..at { @reports[earlier] != report }
    }
  }
  // It has never reported itself.
  claim every report in @reports { report.member != @member.me }
  // Raising its window needs a snapshot that restores.
  claim @member.can_carry_on()
  // A misquote can't come on record a second time, since it stays until it's forgotten for good.
  claim every report in @reports {
    if report.offense is :misquote(_) {
      @member.has_seen_misquote(report) or @member.has_forgotten(report.message.id)
    }
  }

pub fn Observer.new(group: Group, me: Int) -> Observer {
  Observer { member: Member.new(group, me) }
}

pub fn Observer.broadcast(edit self, value: Int) {
  output = @member.broadcast(value) catch _ { return }
  @reports += output.misbehavior
}

pub fn Observer.receive(edit self, from: Int, message: Message<Int>) {
  output = @member.receive(from, message) catch _ { return }
  @reports += output.misbehavior
}

pub fn Observer.raise_window(edit self, group: Group) {
  proved require group.is_like(@member.group) and group.window >= @member.group.window
  proved require @member.has_counts_within(snapshot_limit)

  member = raised(@member, group)
  proof member.raising_keeps_records(@member)
  @member = member
}

// The `must` line allows the guards on counts. They can't fail either, while a member's counts are
// safe. Restoring leaves them far below that limit, whatever was stored.
pub fn restore_anything(
  group: Group,
  me: Int,
  snapshot: Snapshot<Int>,
  entries: [Entry<Int>],
) -> Member<Int> {
  claim if succeeds { result.has_counts_within(restored_limit) }

  Member.restore(group, me, snapshot, entries).member
}

// A guard is only proved for the payloads that this file uses, and the rest of it uses Int.
pub fn broadcast_text(edit member: Member<Text>, value: Text) -> Output<Text> {
  proved require member.has_counts_within(safe_limit)
  claim never panics

  member.broadcast(value)
}

pub fn receive_text(edit member: Member<Text>, from: Int, message: Message<Text>) -> Output<Text> {
  proved require member.has_counts_within(safe_limit)
  claim never panics

  member.receive(from, message)
}
