// What the proofs about restarts need to know of a tally.

part of tally

pub spec fn Tally.is_saved_as(self, votes: Votes<T>) -> Bool {
  identical(votes.choices, @choices)
    and votes.values == @candidates.entry_list().map(candidate => candidate.key)
}

// Whether two tallies differ in nothing but their hash tables.
pub spec fn Tally.is_copy_of(self, other: Tally<T>) -> Bool {
  claim if result {
    every member: Int { @vote_of(member) == other.vote_of(member) }
  }

  claim if result {
    every value: T { @support(value) == other.support(value) }
  }

  @group_size == other.group_size
    and identical(@candidates.entry_list(), other.candidates.entry_list())
    and identical(@choices, other.choices)
}

// A claim can't call `add` itself, since that edits its tally.
pub fn Tally.with_vote(self, member: Int, value: T) -> Tally<T>? {
  if not (0 <= member < @group_size) or @vote_of(member) is not none { return none }
  var next = self
  next.add(member, value)
  next
}

pub proof fn Tally.adds_alike(self, other: Tally<T>, member: Int, value: T) {
  require @is_copy_of(other)
  claim if @with_vote(member, value) is some(mine)
      and other.with_vote(member, value) is some(theirs) {
    mine.is_copy_of(theirs)
  }
}
