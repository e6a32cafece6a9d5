// Why raising the window breaks none of Network's claims.

part of proved

spec fn History.is_raised_from(self, before: History) -> Bool {
  @group.is_like(before.group)
    and @group.window >= before.group.window
    and identical(self, History { ..before, group: @group })
}

// No quorum depends on the window.
proof fn raised_history_is_sound(before: History, after: History) {
  require after.is_raised_from(before)
  require before.is_sound() and before.is_followed_up() and before.has_readies_in_time()
  claim after.is_sound() and after.is_followed_up() and after.has_readies_in_time()
}

proof fn raised_member_is_tracked(
  before: History,
  after: History,
  was: Member<Int>,
  member: Member<Int>,
) {
  require after.is_raised_from(before) and before.explains(was) and before.tracks(was)
  require member.is_raised_from(was) and member.group == after.group
  claim after.explains(member) and after.tracks(member)

  member.raising_keeps_records(was)
}
