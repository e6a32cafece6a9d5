// Bracha's reliable broadcast: honest members deliver the same value for each broadcast, even if
// its sender tells different members different things.
//
// A Member does no input or output. Give it what arrives, and store and send what it returns.

pub module

part promises, catching_up, restoring
part proofs/member, proofs/ordering, proofs/recording, proofs/restoring
part proofs/likeness, proofs/replaying, proofs/copies

import ./group
import ./instance { Instance }
import ./messages
import ./snapshot

pub type Group = group.Group
pub type GroupError = group.GroupError
pub type BroadcastId = messages.BroadcastId
pub type Round = messages.Round
pub type Message<T: Owned> = messages.Message<T>
pub type Delivery<T: Owned> = messages.Delivery<T>
pub type Offense<T: Owned> = messages.Offense<T>
pub type Misbehavior<T: Owned> = messages.Misbehavior<T>
pub type Entry<T: Owned> = messages.Entry<T>
pub type Output<T: Owned> = messages.Output<T>
pub type Snapshot<T: Owned> = snapshot.Snapshot<T>
pub type SavedBroadcast<T: Owned> = snapshot.SavedBroadcast<T>
pub type Votes<T: Owned> = snapshot.Votes<T>

// A member's number was outside the group.
pub data NotAMember { member: Int }

NotAMember is Shown {
  fn text(self) -> Text { "the group has no member {@member}" }
}

// A broadcast is a whole window ahead of its sender's next delivery, so there's no room for it yet.
// Nothing was changed. Make the call again after one of that sender's broadcasts is delivered.
pub data TooEarly { id: BroadcastId }

TooEarly is Shown {
  fn text(self) -> Text {
    "broadcast {@id.sequence} of member {@id.sender} is beyond the group's window"
  }
}

// One member of a group, whose payloads are of type T. That has to be a Key, so that values which
// are equal can't be told apart, as 0.0 and -0.0 can.
pub type Member<T: Key + Copy + Owned> {
  pub readonly group: Group,
  pub readonly me: Int,
  // The number that this member's next broadcast will have.
  pub readonly next_sequence: Int,
  // How many of each sender's broadcasts have been delivered.
  pub readonly delivered: List<Int>,
  // The number of its latest journal entry, or 0 if it has made none.
  pub readonly last_entry: Int = 0,
  instances: Map<BroadcastId, Instance<T>>,
  // The instances that it hasn't delivered, so that an answer needn't look through all the others.
  under_way: Set<BroadcastId> = Set(),
}
  claim @group.has(@me) and @delivered.size == @group.size
  claim @delivered[@me] <= @next_sequence and every count in @delivered { count >= 0 }
  claim @next_sequence - @delivered[@me] <= @group.window and @last_entry >= 0
  claim every id, instance in @instances {
    instance.group == @group
      and instance.me == @me
      and instance.sender == id.sender
      and @may_exist(id)
  }
  // It holds at most two windows of each sender's broadcasts.
  claim every id, _ in @instances {
    -@group.window <= id.sequence - @delivered[id.sender] < @group.window
  }
  claim every id: BroadcastId {
    @under_way.has(id) == (@instances.has(id) and id.sequence >= @delivered[id.sender])
  }

pub fn Member.new(group: Group, me: Int) -> Member<T> fails NotAMember {
  claim fails == (not group.has(me))
  claim if succeeds {
    result.next_sequence == 0
      and result.last_entry == 0
      and every count in result.delivered { count == 0 }
  }

  claim if succeeds { result.can_carry_on() }

  if not group.has(me) { fail NotAMember { member: me } }
  Member { group, me, next_sequence: 0, delivered: List.filled(group.size, 0), instances: Map() }
}

// Starts this member's next broadcast.
pub fn Member.broadcast(edit self, value: T) -> Output<T> fails TooEarly {
  spec proposal = Message<T> {
    id: BroadcastId { sender: old @me, sequence: old @next_sequence },
    round: :propose,
    value,
  }

  // It ends, and doesn't leave the member stuck.
  claim terminates
  claim if (old self).can_carry_on() { @can_carry_on() }

  // It's refused just when the window is full. The failure names the broadcast, and changes
  // nothing.
  claim fails == (old @next_sequence - old @delivered[@me] >= @group.window)
  claim if fails { identical(self, old self) }
  claim if fails TooEarly { id: refused } {
    refused == BroadcastId { sender: @me, sequence: @next_sequence }
  }

  // Otherwise it uses up a number, and sends the proposal. It has nobody to report.
  claim if succeeds { @next_sequence == old @next_sequence + 1 }
  claim if succeeds {
    result.messages.has(proposal) and result.misbehavior.is_empty()
  }

  // It keeps the promises in promises.stet.
  claim if succeeds {
    @has_journaled(@me, proposal, result, old self)
      and @has_handled(@me, proposal, result, old self)
      and @has_reported(@me, proposal, result, old self)
  }

  // This one only serves the proofs about restarts.
  claim if succeeds {
    Step { before: old self, output: result, after: self }.records(@me, proposal)
  }

  id = BroadcastId { sender: @me, sequence: @next_sequence }
  if @is_too_early(id) { fail TooEarly { id } }
  @next_sequence += 1
  @record(@me, Message { id, round: :propose, value })
}

// Handles a message. `from` has to be the member that the channel says it came from. Messages may
// arrive in any order, and more than once.
//
// A message that's TooEarly isn't a fault. It has to be offered again or caught up on, or its
// sender's broadcasts may stall. Messages about other senders' broadcasts mustn't wait behind it.
pub fn Member.receive(edit self, from: Int, message: Message<T>) -> Output<T>
    fails NotAMember | TooEarly {
  spec id = message.id
  spec is_made_up = not (0 <= id.sender < (old @group).size)
    or id.sequence < 0
    or (id.sender == old @me and id.sequence >= old @next_sequence)
  spec is_forged = message.round == :propose and from != id.sender

  // It ends, starts no broadcast, and doesn't leave the member stuck.
  claim terminates
  claim @next_sequence == old @next_sequence
  claim if (old self).can_carry_on() { @can_carry_on() }

  // It refuses a stranger, and only refuses a member's message for lack of room.
  claim (fails NotAMember) == (not @group.has(from))
  claim if fails and @group.has(from) {
    @group.has(id.sender) and id.sequence - @delivered[id.sender] >= @group.window
  }

  // A failure names the stranger or the broadcast, and changes nothing.
  claim if fails NotAMember { member } { member == from }
  claim if fails TooEarly { id: refused } { refused == message.id }
  claim if fails { identical(self, old self) }

  // It keeps the promises in promises.stet.
  claim if succeeds {
    @has_handled(from, message, result, old self) and @has_reported(from, message, result, old self)
  }

  // It makes an entry if it puts the message on record, and otherwise changes nothing.
  claim if succeeds {
    if @holds(from, message) and not (old self).holds(from, message) {
      @has_journaled(from, message, result, old self)
    } else {
      result.entry is none and identical(self, old self)
    }
  }

  // No message is dropped. It's on record, or its author is reported, or its broadcast was
  // delivered and forgotten.
  claim if succeeds and from != @me {
    @holds(from, message)
      or (any report in result.misbehavior { @has_seen_offense(from, message, report) })
      or (old self).has_forgotten(id)
  }

  // A contradiction of anything on record is always reported.
  claim if succeeds
      and from != @me
      and (old self).statement(from, id, message.round) is some(earlier)
      and earlier != message.value {
    result.misbehavior == [Misbehavior { member: from, message, offense: :contradiction(earlier) }]
  }

  // So is a message about a broadcast that can't exist, and a proposal in another member's name.
  claim if @group.has(from) and from != @me and (is_made_up or is_forged) {
    offense: Offense<T> = if is_made_up { :no_such_broadcast } else { :impersonation }
    succeeds and result.misbehavior == [Misbehavior { member: from, message, offense }]
  }

  // These two only serve the proofs about restarts.
  claim (succeeds and result.entry is not none) == (old self).would_record(from, message)
  claim if succeeds and result.entry is not none {
    Step { before: old self, output: result, after: self }.records(from, message)
  }

  if not @group.has(from) { fail NotAMember { member: from } }

  // A member counts its own messages as it makes them, so a channel needn't bring them back.
  if from == @me { return Output {} }

  earlier = @statement(from, message.id, message.round)
  if @offense_in(from, message, earlier) is some(offense) {
    return Output { misbehavior: [Misbehavior { member: from, message, offense }] }
  }

  if @is_too_early(message.id) { fail TooEarly { id: message.id } }
  if @has_forgotten(message.id) { return Output {} }
  if earlier is not none { return Output {} }
  @record(from, message)
}

// What's wrong with a message, if no honest member could have sent it. `earlier` is any value that
// its author already has on record in that round.
fn Member.offense_in(self, from: Int, message: Message<T>, earlier: read T?) -> Offense<T>? {
  if not @may_exist(message.id) { return :no_such_broadcast }
  if message.round == :propose and from != message.id.sender { return :impersonation }
  if earlier is some(value) and value != message.value { :contradiction(value) } else { none }
}

// A member knows which broadcasts it has made itself, but can't know that of the others.
fn Member.may_exist(self, id: BroadcastId) -> Bool {
  @group.has(id.sender) and id.sequence >= 0 and (id.sender != @me or id.sequence < @next_sequence)
}

fn Member.is_too_early(self, id: BroadcastId) -> Bool {
  require @group.has(id.sender) and id.sequence >= 0

  id.sequence - @delivered[id.sender] >= @group.window
}

// A broadcast is kept for a window after its delivery, to catch late contradictions. The others
// need nothing more from this member, since it said that it was ready before it delivered.
//
// This goes by what the member holds, since a window that has been raised reaches back over
// broadcasts that are already gone. If it took one of those for new, it could contradict itself.
internal fn Member.has_forgotten(self, id: BroadcastId) -> Bool {
  @group.has(id.sender) and id.sequence < @delivered[id.sender] and not @instances.has(id)
}

// The value that this member has on record from another, or from itself, in one round.
fn Member.statement(self, member: Int, id: BroadcastId, round: Round) -> read T? {
  (try @instances.get(id)).statement(member, round)
}

// Counts a member's first statement in a round, and acts on it.
fn Member.record(edit self, from: Int, message: Message<T>) -> Output<T> {
  proved require @group.has(from) and @may_exist(message.id)
  proved require not @is_too_early(message.id) and not @has_forgotten(message.id)
  proved require @statement(from, message.id, message.round) is none
  proved require if message.round == :propose { from == message.id.sender } else { from != @me }
  proved require if from == @me { not @instances.has(message.id) }
  claim Step { before: old self, output: result, after: self }.records(from, message)
  claim @next_sequence == old @next_sequence

  @last_entry += 1
  entry = Entry { member: @me, number: @last_entry, from, message }

  id = message.id
  edit instance = @instances.get_or_insert_by(id, () => {
    @under_way.add(id)
    Instance.new(@group, @me, id.sender)
  })

  was_exposed = instance.shows_equivocation()
  var rounds = instance.hear(from, message.round, message.value)

  // This member's own proposal has to be sent too.
  if from == @me { rounds.insert(0, :propose) }
  var output = Output { entry, messages: rounds.map(round => Message { ..message, round }) }
  equivocation = if was_exposed { none } else { equivocation_in(instance, id) }

  spec heard = @instances
  if id.sequence == @delivered[id.sender] { output.deliveries = @deliver(id.sender) }

  output.misbehavior = @misquotes_shown_by(from, message)
  spec misquotes = output.misbehavior
  if equivocation is some(report) { output.misbehavior.push(report) }

  // A user's release may prove this again for its own payload, which these steps keep quick.
  proof {
    spec (step, held) = (Step { before: old self, output, after: self }, heard.entry_list())
    prove identical(held, map_with_entry((old @instances).entry_list(), id, heard[id]))
    prove identical(@instances.get(id), some(heard[id]))
    prove @has_forgotten_in_turn(id.sender, held, (old @delivered)[id.sender])
    prove every report in output.misbehavior {
      if report.offense is :equivocation(_) { equivocation_in(heard[id], id) == report }
    }

    step.follows_protocol(from, message, rounds)
    step.reports_what_is_new(from, message, misquotes, equivocation)
  }

  output
}

// The misquotes that a message shows, now that it's on record. A vote can only show itself, and a
// proposal shows those of its sender's votes that came before it.
fn Member.misquotes_shown_by(self, from: Int, message: Message<T>) -> List<Misbehavior<T>> {
  proved require @instances.has(message.id)
  claim are_in_order_about(result, message.id)
  claim every report: Misbehavior<T> {
    result.has(report) == (@has_seen_misquote(report) and rests_on(report, from, message))
  }

  // A vote in a third member's broadcast may just repeat what that member told the voter.
  id = message.id
  if from == @me or (id.sender != from and id.sender != @me) { return [] }
  instance = @instances[id]
  proposed = instance.statement(id.sender, :propose) else return []

  var reports = List<Misbehavior<T>>()
  for round in [Round.echo, :ready] {
    if message.round != :propose and message.round != round { continue }
    if instance.statement(from, round) is some(value) and value != proposed {
      vote = Message<T> { id, round, value }
      reports.push(Misbehavior { member: from, message: vote, offense: :misquote(proposed) })
    }
  }

  reports
}

fn equivocation_in<T: Key + Copy + Owned>(
  instance: Instance<T>,
  id: BroadcastId,
) -> Misbehavior<T>? {
  if not instance.shows_equivocation() { return none }
  proposal = Message<T> { id, round: :propose, value: try instance.statement(id.sender, :propose) }
  Misbehavior { member: id.sender, message: proposal, offense: :equivocation(instance.rivals()) }
}

// Delivers a sender's next broadcasts, up to the first that hasn't been accepted.
// It's inline so that the proof that restoring can't panic sees how far the count may go.
inline fn Member.deliver(edit self, sender: Int) -> List<Delivery<T>> {
  proved require @group.has(sender)
  claim terminates
  claim @has_delivered(result, sender, old self) and @has_only_forgotten(old self)
  claim @has_forgotten_on_time(old self)
  claim @delivered[sender] <= old @delivered[sender] + @group.window
  claim every delivery in result { @has_accepted(delivery) }
  claim not @can_deliver(sender)
  claim @has_forgotten_in_turn(sender, (old @instances).entry_list(), old @delivered[sender])

  var deliveries = List<Delivery<T>>()
  loop {
    invariant @has_delivered(deliveries, sender, old self)
    invariant @has_only_forgotten(old self)
    invariant @has_forgotten_on_time(old self)
    invariant every delivery in deliveries { @has_accepted(delivery) }
    invariant @delivered[sender] <= old @delivered[sender] + @group.window
    invariant @has_forgotten_in_turn(sender, (old @instances).entry_list(), old @delivered[sender])
    decreases old @delivered[sender] + @group.window - @delivered[sender]

    id = BroadcastId { sender, sequence: @delivered[sender] }
    value = @instances.get(id)?.accepted() else return deliveries
    deliveries.push(Delivery { id, value })

    // Either of these keeps the count from overflowing.
    prove @delivered[sender] < old @delivered[sender] + @group.window
    prove sender != @me or @delivered[sender] < @next_sequence
    @delivered[sender] += 1
    @under_way.swap_remove(id)
    @instances.swap_remove(BroadcastId { sender, sequence: id.sequence - @group.window })
  }
}
