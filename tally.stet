// The votes in one round of one broadcast.

part proofs/tally

import ./snapshot { Votes }

// `candidates` has each value once, with its number of supporters, in the order that they were
// first heard. `choices` has the position there of each voter's value.
pub type Tally<T: Key + Copy + Owned> {
  pub readonly group_size: Size,
  candidates: Map<T, Size> = Map(),
  choices: Map<Int, Size> = Map(),
}
  claim every member, choice in @choices { 0 <= member < @group_size and choice < @candidates.size }
  claim every at in 0..@candidates.size {
    @candidates.value_at(at)
      == range_list(0, @group_size).count(member => @choices.get(member) == at)
  }
  // A tally never holds more values than it has voters.
  claim @candidates.size <= @choices.size

pub fn Tally.new(group_size: Size) -> Tally<T> {
  claim result.group_size == group_size
  claim every member: Int { result.vote_of(member) is none }

  Tally { group_size }
}

pub fn Tally.vote_of(self, member: Int) -> read T? { @candidates.key_at(try @choices.get(member)) }

// Whether a member has voted for some other value than this one.
pub fn Tally.opposes(self, member: Int, value: T) -> Bool {
  @vote_of(member) is some(vote) and vote != value
}

// How many members have voted for a value.
pub fn Tally.support(self, value: T) -> Size {
  // Each member counts once.
  claim result == range_list(0, @group_size).count(member => @vote_of(member) == value)

  if @candidates.is_empty() { return 0 }
  if @is_unanimous_for(value) { @candidates.value_at(0) } else { @candidates.get(value) else 0 }
}

// Unless someone lies, a round has just one value, which is quicker to compare than to hash.
fn Tally.is_unanimous_for(self, value: T) -> Bool {
  @candidates.size == 1 and @candidates.key_at(0) == value
}

// Whether any value has this many supporters.
pub fn Tally.reaches(self, quorum: Size) -> Bool {
  require quorum > 0
  claim result == any value: T { @support(value) >= quorum }

  prove every value, supporters in @candidates { @support(value) == supporters }
  @candidates.any((_, supporters) => supporters >= quorum)
}

// The values that members have voted for.
pub fn Tally.values(self) -> List<T> {
  claim every member: Int {
    if @vote_of(member) is some(value) { result.has(value) }
  }

  @candidates.keys()
}

// Records a member's vote. Nobody gets a second one.
pub fn Tally.add(edit self, member: Int, value: T) {
  require 0 <= member < @group_size and @vote_of(member) is none
  claim never panics
  claim @group_size == old @group_size and @vote_of(member) == value
  claim every other: Int {
    other == member or @vote_of(other) == (old self).vote_of(other)
  }

  claim every other: T {
    @support(other) == (old self).support(other) + Int(other == value)
  }

  choice = if @is_unanimous_for(value) { 0 } else { @candidates.position_or_insert(value, 0) }
  prove @candidates.value_at(choice) < @group_size by {
    count_differs_at(
      range_list(0, @group_size),
      member,
      voter => voter == member or @choices.get(voter) == choice,
      voter => @choices.get(voter) == choice,
    )
  }

  @candidates.value_at(choice) += 1
  @choices[member] = choice

  prove every at in 0..@candidates.size {
    @candidates.value_at(at) == range_list(0, @group_size).count(voter => @choices.get(voter) == at)
  } by {
    count_differs_at(
      range_list(0, @group_size),
      member,
      voter => @choices.get(voter) == at,
      voter => (old @choices).get(voter) == at,
    )
  }
}

pub fn Tally.save(self) -> Votes<T> {
  claim @is_saved_as(result)

  Votes { values: @values(), choices: @choices }
}

// Returns none if no tally could have saved these votes.
pub fn Tally.restore(group_size: Size, votes: Votes<T>) -> Tally<T>? {
  claim if result is some(tally) { tally.group_size == group_size }
  claim every original: Tally<T> {
    if original.group_size == group_size and original.is_saved_as(votes) {
      result is some(tally) and tally.is_copy_of(original)
    }
  }

  Votes { values, choices } = votes
  if values.size > choices.size { return none }

  var candidates = Map<T, Size>()
  for done, value in values {
    invariant candidates.size == done
    invariant every at in 0..done {
      candidates.key_at(at) == values[at] and candidates.value_at(at) == 0
    }

    if candidates.put(value, 0) is not none { return none }
  }

  spec var counted: List<Int> = []
  for member, choice in choices {
    invariant every voter: Int {
      counted.has(voter) == (choices.has(voter) and not _rest.has(voter))
    }

    invariant candidates.size == values.size
    invariant every at in 0..candidates.size {
      candidates.key_at(at) == values[at]
        and candidates.value_at(at) == range_list(0, group_size)
          .count(voter => counted.has(voter) and choices.get(voter) == at)
    }

    if not (0 <= member < group_size) or choice >= candidates.size { return none }
    candidates.value_at(choice) += 1
    spec before = counted
    spec counted += [member]
    prove every at in 0..candidates.size {
      candidates.value_at(at)
        == range_list(0, group_size).count(voter => counted.has(voter) and choices.get(voter) == at)
    } by {
      count_differs_at(
        range_list(0, group_size),
        member,
        voter => counted.has(voter) and choices.get(voter) == at,
        voter => before.has(voter) and choices.get(voter) == at,
      )
    }
  }

  Tally { group_size, candidates, choices }
}
