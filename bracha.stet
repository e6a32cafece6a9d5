// Bracha's reliable broadcast: honest members deliver the same value for each broadcast, even if
// its sender tells different members different things.

pub module

must only panic explicitly

import ./group

pub type Group = group.Group
pub type GroupError = group.GroupError
