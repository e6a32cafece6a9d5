// One member's part in one broadcast. The rules of Bracha's protocol are `hear`, which says when a
// member echoes and when it's ready, and `accepted`, which says when it may deliver.

part proofs/instance

import ./group { Group }
import ./messages { BroadcastId, Round }
import ./snapshot { SavedBroadcast }
import ./tally { Tally }

// It holds what each member has said, including this one, which is `me`.
pub type Instance<T: Key + Copy + Owned> {
  pub readonly group: Group,
  pub readonly me: Int,
  pub readonly sender: Int,
  proposal: T?,
  echoes: Tally<T>,
  readies: Tally<T>,
  // How many of the other members back something other than the proposal.
  dissenters: Int = 0,
}
  claim @group.has(@me) and @group.has(@sender)
  claim @echoes.group_size == @group.size and @readies.group_size == @group.size
  // A member echoes just what the sender told it.
  claim @echoes.vote_of(@me) == @proposal
  // It's only ready with a value that a quorum echoed, or that enough others are ready with.
  claim if @readies.vote_of(@me) is some(value) {
    @echoes.support(value) >= @group.echo_quorum() or @readies.support(value) > @group.join_quorum()
  }
  // It's ready as soon as any value has that support.
  claim if @readies.vote_of(@me) is none {
    every value: T {
      @echoes.support(value) < @group.echo_quorum()
        and @readies.support(value) < @group.join_quorum()
    }
  }
  claim @dissenters
    == if @proposal is some(told) { dissent(@echoes, @readies, @me, told) } else { 0 }

pub fn Instance.new(group: Group, me: Int, sender: Int) -> Instance<T> {
  require group.has(me) and group.has(sender)
  claim result.group == group and result.me == me and result.sender == sender
  claim every member: Int {
    every round: Round { result.statement(member, round) is none }
  }

  Instance {
    group,
    me,
    sender,
    proposal: none,
    echoes: Tally.new(group.size),
    readies: Tally.new(group.size),
  }
}

// The value that a member gave in a round, if it has been heard from.
pub fn Instance.statement(self, member: Int, round: Round) -> read T? {
  match round {
    :propose => if member == @sender { try @proposal } else { none }
    :echo => @echoes.vote_of(member)
    :ready => @readies.vote_of(member)
  }
}

// How many members gave a value in a round.
pub spec fn Instance.support(self, round: Round, value: T) -> Int {
  range_list(0, @group.size).count(member => @statement(member, round) == value)
}

// Records a member's first statement in a round. It returns the rounds in which this member now
// gives the same value, and has already counted those votes.
pub fn Instance.hear(edit self, member: Int, round: Round, value: T) -> List<Round> {
  require @group.has(member) and @statement(member, round) is none
  require if round == :propose { member == @sender } else { member != @me }
  claim never panics
  claim @group == old @group and @me == old @me and @sender == old @sender

  // This statement and the replies are recorded, and nothing else changes.
  claim every other: Int {
    every other_round: Round {
      if (other == member and other_round == round) or (other == @me and result.has(other_round)) {
        (old self).statement(other, other_round) is none and @statement(other, other_round) == value
      } else {
        @statement(other, other_round) == (old self).statement(other, other_round)
      }
    }
  }

  claim result.size <= 1 or result == [:echo, :ready]
  claim not result.has(:propose) and result.has(:echo) == (round == :propose)

  // A member becomes ready once, as soon as a quorum has echoed or enough others are ready.
  claim result.has(:ready)
    == ((old self).statement(@me, :ready) is none
      and (@support(:echo, value) >= @group.echo_quorum()
        or @support(:ready, value) - Int(result.has(:ready)) >= @group.join_quorum()))

  // The dissenters are counted all at once when the proposal arrives, and one by one after that.
  if @proposal is some(told) {
    if value != told and not dissents(@echoes, @readies, member, told) { @dissenters += 1 }
  } else if round == :propose {
    @dissenters = count_dissenters(@echoes, @readies, @me, value)
  }

  // A proposal is echoed, and a vote is counted.
  var replies = List<Round>()
  match round {
    :propose => {
      @proposal = value
      @echoes.add(@me, value)
      replies.push(:echo)
    }
    :echo => @echoes.add(member, value)
    :ready => @readies.add(member, value)
  }

  becomes_ready = @readies.vote_of(@me) is none
    and (@echoes.support(value) >= @group.echo_quorum()
      or @readies.support(value) >= @group.join_quorum())
  if becomes_ready {
    @readies.add(@me, value)
    replies.push(:ready)
  }

  proof {
    if @proposal is some(told) {
      dissent_after_vote(old @echoes, old @readies, @echoes, @readies, @me, member, told)
    }

    prove @support(:echo, value) == @echoes.support(value)
    prove @support(:ready, value) == @readies.support(value)
  }

  replies
}

// The value to deliver, once enough members are ready with it. This member is always one of them,
// since it joins in before there are that many.
pub fn Instance.accepted(self) -> read T? {
  claim every value: T {
    (result == value)
      == (@statement(@me, :ready) == value and @support(:ready, value) >= @group.delivery_quorum())
  }

  value = try @readies.vote_of(@me)
  if @readies.support(value) >= @group.delivery_quorum() { value } else { none }
}

// Whether the sender must have told some honest member something other than it told this one. If
// this member is the sender, it knows that it didn't, and that the dissenters are lying.
pub fn Instance.shows_equivocation(self) -> Bool {
  // It would make no difference to count this member's own ready.
  claim result
    == (@sender != @me
      and @proposal is some(told)
      and range_list(0, @group.size).count(member => dissents(@echoes, @readies, member, told))
        > @group.faults)

  proof if @proposal is some(told) { @dissents_after_others(told) }
  @sender != @me and @dissenters > @group.faults
}

// The values that members back, apart from the proposal.
pub fn Instance.rivals(self) -> List<T> {
  claim @has_rivals(result)

  heard = @echoes.values() + @readies.values()
  rivals = Set.of(heard).keys().filter(value => @proposal != value)

  // A user's release may prove this again for its own payload, which these keep quick.
  prove every value: T {
    rivals.has(value) == (heard.has(value) and @proposal != value)
  }

  // `heard` has the proposal too, since this member echoed it.
  prove every member: Int {
    every round: Round {
      if @statement(member, round) is some(value) { heard.has(value) }
    }
  }

  rivals
}

// Whether these values leave out the proposal, and nothing else that a member has given.
pub spec fn Instance.has_rivals(self, values: [T]) -> Bool {
  every member: Int {
    every round: Round {
      if @statement(member, round) is some(value) { values.has(value) == (@proposal != value) }
    }
  }
}

// Whether a member has echoed, or is ready with, some other value than `told`.
fn dissents<T: Key + Copy + Owned>(
  echoes: Tally<T>,
  readies: Tally<T>,
  member: Int,
  told: T,
) -> Bool {
  echoes.opposes(member, told) or readies.opposes(member, told)
}

// How many members dissent, apart from `me`.
spec fn dissent<T: Key + Copy + Owned>(
  echoes: Tally<T>,
  readies: Tally<T>,
  me: Int,
  told: T,
) -> Int {
  range_list(0, echoes.group_size).count(
    member => member != me and (echoes.opposes(member, told) or readies.opposes(member, told))
  )
}

fn count_dissenters<T: Key + Copy + Owned>(
  echoes: Tally<T>,
  readies: Tally<T>,
  me: Int,
  told: T,
) -> Size {
  claim result == dissent(echoes, readies, me, told)

  var count: Size = 0
  for member in 0..echoes.group_size {
    if member != me and dissents(echoes, readies, member, told) { count += 1 }
  }

  count
}

pub fn Instance.save(self, id: BroadcastId) -> SavedBroadcast<T> {
  claim result.id == id and @is_saved_as(result)

  SavedBroadcast { id, echoes: @echoes.save(), readies: @readies.save() }
}

// Returns none if this member couldn't have saved these votes.
pub fn Instance.restore(group: Group, me: Int, saved: SavedBroadcast<T>) -> Instance<T>? {
  require group.has(me) and group.has(saved.id.sender)
  claim if result is some(instance) {
    instance.group == group and instance.is_for(group, me, saved.id.sender)
  }

  claim every original: Instance<T> {
    if original.is_for(group, me, saved.id.sender) and original.is_saved_as(saved) {
      result is some(instance) and instance.is_like(original)
    }
  }

  echoes = try Tally.restore(group.size, saved.echoes)
  readies = try Tally.restore(group.size, saved.readies)
  has_kept_rules = if readies.vote_of(me) is some(value) {
    echoes.support(value) >= group.echo_quorum() or readies.support(value) > group.join_quorum()
  } else {
    not echoes.reaches(group.echo_quorum()) and not readies.reaches(group.join_quorum())
  }

  if not has_kept_rules { return none }
  proposal: T? = echoes.vote_of(me)
  dissenters = if proposal is some(told) { count_dissenters(echoes, readies, me, told) } else { 0 }

  // Copies of the tallies have the same dissenters.
  prove every original: Instance<T> {
    if original.is_for(group, me, saved.id.sender) and original.is_saved_as(saved) {
      proposal == original.proposal and dissenters == original.dissenters
    }
  }

  Instance { group, me, sender: saved.id.sender, proposal, echoes, readies, dissenters }
}
