// The lemmas about an instance, and what the proofs about restarts need to know of one.

part of instance

// A vote only changes whether its own member is a dissenter, whatever `me` says in reply.
proof fn dissent_after_vote<T: Key + Copy + Owned>(
  echoes: Tally<T>,
  readies: Tally<T>,
  new_echoes: Tally<T>,
  new_readies: Tally<T>,
  me: Int,
  voter: Int,
  told: T,
) {
  require 0 <= voter < echoes.group_size and new_echoes.group_size == echoes.group_size
  require every other: Int {
    other == voter
      or other == me
      or (new_echoes.vote_of(other) == echoes.vote_of(other)
        and new_readies.vote_of(other) == readies.vote_of(other))
  }

  spec was_dissenter = voter != me and dissents(echoes, readies, voter, told)
  spec is_dissenter = voter != me and dissents(new_echoes, new_readies, voter, told)

  claim dissent(new_echoes, new_readies, me, told) - dissent(echoes, readies, me, told)
    == Int(is_dissenter) - Int(was_dissenter)

  count_differs_at(
    range_list(0, echoes.group_size),
    voter,
    member => member != me and dissents(echoes, readies, member, told),
    member => member != me and dissents(new_echoes, new_readies, member, told),
  )
}

// A member only turns against the proposal once more than `faults` others have.
proof fn Instance.dissents_after_others(self, told: T) {
  require @proposal == told

  spec members = range_list(0, @group.size)
  spec with_me = members.count(member => dissents(@echoes, @readies, member, told))

  claim (with_me > @group.faults) == (@dissenters > @group.faults)

  prove with_me == @dissenters + Int(@readies.opposes(@me, told)) by {
    count_differs_at(
      members,
      @me,
      member => dissents(@echoes, @readies, member, told),
      member => member != @me and dissents(@echoes, @readies, member, told),
    )
  }

  // Those who back its ready all dissent.
  if @readies.vote_of(@me) is some(value) and value != told {
    prove @echoes.support(value) <= @dissenters and @readies.support(value) <= with_me
  }
}

// A member is ready by the time that all but `faults` have echoed a value, or more than `faults`
// are ready with it.
pub proof fn Instance.is_ready_when_due(self, value: T) {
  claim if @statement(@me, :ready) is none {
    @support(:echo, value) < @group.size - @group.faults
      and @support(:ready, value) <= @group.faults
  }

  prove @support(:echo, value) == @echoes.support(value)
  prove @support(:ready, value) == @readies.support(value)
}

pub spec fn Instance.is_saved_as(self, saved: SavedBroadcast<T>) -> Bool {
  @echoes.is_saved_as(saved.echoes) and @readies.is_saved_as(saved.readies)
}

// Whether two instances differ in nothing but their group's window, and their tallies' hash tables.
pub spec fn Instance.is_like(self, other: Instance<T>) -> Bool {
  @group.is_like(other.group)
    and @me == other.me
    and @sender == other.sender
    and @proposal == other.proposal
    and @echoes.is_copy_of(other.echoes)
    and @readies.is_copy_of(other.readies)
    and @dissenters == other.dissenters
}

spec fn Instance.is_for(self, group: Group, me: Int, sender: Int) -> Bool {
  @group.is_like(group) and @me == me and @sender == sender
}

// A claim can't call `hear` itself, since that edits its instance.
pub fn Instance.after_hearing(self, member: Int, round: Round, value: T) -> Instance<T>? {
  if not @group.has(member) or @statement(member, round) is not none { return none }
  if (if round == :propose { member != @sender } else { member == @me }) { return none }
  var next = self
  _ = next.hear(member, round, value)
  next
}

// The window and the hash tables make no difference to what an instance does with a statement.
pub proof fn Instance.hears_alike(self, other: Instance<T>, member: Int, round: Round, value: T) {
  require @is_like(other)
  claim if @after_hearing(member, round, value) is some(mine)
      and other.after_hearing(member, round, value) is some(theirs) {
    mine.is_like(theirs)
  }

  @echoes.adds_alike(other.echoes, if round == :propose { @me } else { member }, value)
  @readies.adds_alike(other.readies, member, value)
  @readies.adds_alike(other.readies, @me, value)
  if @readies.with_vote(member, value) is some(mine)
      and other.readies.with_vote(member, value) is some(theirs) {
    mine.adds_alike(theirs, @me, value)
  }

  if @after_hearing(member, round, value) is some(mine)
      and other.after_hearing(member, round, value) is some(theirs) {
    prove mine.echoes.is_copy_of(theirs.echoes)
    prove mine.readies.is_copy_of(theirs.readies)
  }
}

pub proof fn Instance.has_same_rivals(self, other: Instance<T>) {
  require @is_like(other)
  claim @rivals() == other.rivals()
}
