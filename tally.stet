// The votes in one round of one broadcast.

import ./snapshot { Votes }

// A value is stored once, however many members support it.
type Candidate<T: Key + Copy + Owned> { value: T, supporters: Size }

// `choices` has the position of each voter's candidate.
pub type Tally<T: Key + Copy + Owned> {
  pub readonly group_size: Size,
  candidates: List<Candidate<T>> = [],
  choices: Map<Int, Size> = Map(),
}
  claim every member, choice in @choices { 0 <= member < @group_size and choice < @candidates.size }
  claim every j in 0..@candidates.size {
    every i in 0..j { @candidates[i].value != @candidates[j].value }
  }
  claim every at, candidate in @candidates {
    candidate.supporters == range_list(0, @group_size).count(member => @choices.get(member) == at)
  }
  // A tally never holds more values than it has voters.
  claim @candidates.size <= @choices.size

pub fn Tally.new(group_size: Size) -> Tally<T> {
  claim result.group_size == group_size
  claim every member: Int { result.vote_of(member) is none }

  Tally { group_size }
}

pub fn Tally.vote_of(self, member: Int) -> read T? { @candidates[try @choices.get(member)].value }

// Whether a member has voted for some other value than this one.
pub fn Tally.opposes(self, member: Int, value: T) -> Bool {
  @vote_of(member) is some(vote) and vote != value
}

// How many members have voted for a value.
pub fn Tally.support(self, value: T) -> Size {
  // Each member counts once.
  claim result == range_list(0, @group_size).count(member => @vote_of(member) == value)

  @candidates.first_where(candidate => candidate.value == value)?.supporters else 0
}

// Whether any value has this many supporters.
pub fn Tally.reaches(self, quorum: Size) -> Bool {
  require quorum > 0
  claim result == any value: T { @support(value) >= quorum }

  prove every candidate in @candidates { @support(candidate.value) == candidate.supporters }
  @candidates.any(candidate => candidate.supporters >= quorum)
}

// The values that members have voted for.
pub fn Tally.values(self) -> List<T> {
  claim every member: Int {
    if @vote_of(member) is some(value) { result.has(value) }
  }

  @candidates.map(candidate => candidate.value)
}

// Records a member's vote. Nobody gets a second one.
pub fn Tally.add(edit self, member: Int, value: T) {
  require 0 <= member < @group_size and @vote_of(member) is none
  claim never panics
  claim @group_size == old @group_size and @vote_of(member) == value
  claim every other: Int {
    other == member or @vote_of(other) == (old self).vote_of(other)
  }

  claim every other: T {
    @support(other) == (old self).support(other) + Int(other == value)
  }

  choice = @candidates.find_where(candidate => candidate.value == value) else @candidates.size
  if choice == @candidates.size { @candidates.push(Candidate { value, supporters: 0 }) }
  prove @candidates[choice].supporters < @group_size by {
    count_differs_at(
      range_list(0, @group_size),
      member,
      voter => voter == member or @choices.get(voter) == choice,
      voter => @choices.get(voter) == choice,
    )
  }

  @candidates[choice].supporters += 1
  @choices[member] = choice

  prove every at, candidate in @candidates {
    candidate.supporters == range_list(0, @group_size).count(voter => @choices.get(voter) == at)
  } by {
    count_differs_at(
      range_list(0, @group_size),
      member,
      voter => @choices.get(voter) == at,
      voter => (old @choices).get(voter) == at,
    )
  }
}

pub fn Tally.save(self) -> Votes<T> {
  claim @is_saved_as(result)

  Votes { values: @values(), choices: @choices }
}

pub spec fn Tally.is_saved_as(self, votes: Votes<T>) -> Bool {
  identical(votes.choices, @choices)
    and votes.values == @candidates.map(candidate => candidate.value)
}

// Returns none if no tally could have saved these votes.
pub fn Tally.restore(group_size: Size, votes: Votes<T>) -> Tally<T>? {
  claim if result is some(tally) { tally.group_size == group_size }
  claim every original: Tally<T> {
    if original.group_size == group_size and original.is_saved_as(votes) {
      identical(result, some(original))
    }
  }

  Votes { values, choices } = votes
  if values.size > choices.size or Set.of(values).size != values.size { return none }

  var candidates = values.map(value => Candidate { value, supporters: 0 })
  spec var counted: List<Int> = []
  for member, choice in choices {
    invariant every voter: Int {
      counted.has(voter) == (choices.has(voter) and not _rest.has(voter))
    }

    invariant candidates.size == values.size
    invariant every at, candidate in candidates {
      candidate.value == values[at]
        and candidate.supporters == range_list(0, group_size)
          .count(voter => counted.has(voter) and choices.get(voter) == at)
    }

    if not (0 <= member < group_size) or choice >= candidates.size { return none }
    candidates[choice].supporters += 1
    spec before = counted
    spec counted += [member]
    prove every at, candidate in candidates {
      candidate.supporters
        == range_list(0, group_size).count(voter => counted.has(voter) and choices.get(voter) == at)
    } by {
      count_differs_at(
        range_list(0, group_size),
        member,
        voter => counted.has(voter) and choices.get(voter) == at,
        voter => before.has(voter) and choices.get(voter) == at,
      )
    }
  }

  Tally { group_size, candidates, choices }
}
