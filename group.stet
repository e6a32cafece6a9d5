// A group's configuration, and how many supporters each step of the protocol needs.

// The members are numbered from 0 to size - 1, and up to `faults` of them may do anything at all.
// Each sender may have `window` broadcasts under way at once.
pub type Group { pub readonly size: Size, pub readonly faults: Size, pub readonly window: Size }
  where 3 * faults < size and window >= 1

Group is Equal

pub type GroupError = too_small | empty_window

GroupError is Shown {
  fn text(self) -> Text {
    match self {
      :too_small => "a group needs more than three times as many members as faults"
      :empty_window => "a group's window has to be at least 1"
    }
  }
}

// Every member has to be given the same three numbers.
pub fn Group.new(size: Size, faults: Size, window: Size = 64) -> Group fails GroupError {
  claim fails == (size <= 3 * faults or window == 0)
  claim if succeeds {
    result.size == size and result.faults == faults and result.window == window
  }

  if size <= 3 * faults { fail :too_small }
  if window == 0 { fail :empty_window }
  Group { size, faults, window }
}

// Whether two groups differ in nothing but their window.
pub spec fn Group.is_like(self, other: Group) -> Bool {
  @size == other.size and @faults == other.faults
}

pub fn Group.has(self, member: Int) -> Bool { 0 <= member < @size }

// How many echoes of a value make a member ready. The familiar 2 * faults + 1 is only enough in a
// group of exactly 3 * faults + 1.
pub fn Group.echo_quorum(self) -> Size {
  // Any two such quorums share an honest member, and the honest members can make one alone.
  claim 2 * result - @size > @faults
  claim result <= @size - @faults

  (@size + @faults) / 2 + 1
}

// How many members it takes for one of them to be honest. A member joins in once that many are
// ready.
pub fn Group.join_quorum(self) -> Size {
  claim result == @faults + 1

  @faults + 1
}

// How many members have to be ready before a value is delivered.
pub fn Group.delivery_quorum(self) -> Size {
  // Its honest members are enough to make all the others join in, and those can make one alone.
  claim result - @faults >= @join_quorum()
  claim result <= @size - @faults

  2 * @faults + 1
}
