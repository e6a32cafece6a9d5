// Why a restart changes nothing, so that Network and Observer needn't have a step for one.

part of proved

// A real member that anyone may tell anything, and whose user stores each entry. `live` is that
// member, with what the calls that made entries have delivered and reported since its snapshot.
// `start` is the member at its snapshot, but with the window that it has now.
pub type Saver {
  live: Restored<Int>,
  at_snapshot: Member<Int>,
  start: Member<Int>,
  snapshot: Snapshot<Int>,
  entries: List<Entry<Int>> = [],
}
  claim @at_snapshot.is_saved_as(@snapshot)
  claim @at_snapshot.can_carry_on() and @live.member.can_carry_on()
  claim @start.is_raised_from(@at_snapshot)
  claim @start.group == @live.member.group and @start.me == @live.member.me
  claim identical(@start, @at_snapshot)
    or identical(Member.from_snapshot(@start.group, @start.me, @snapshot), some(@start))
  claim are_covered(@entries, @live.member) and @at_snapshot.last_entry <= @live.member.last_entry
  claim if @live.member.has_counts_within(journal_limit) {
    @at_snapshot.has_counts_within(journal_limit)
      and identical(@start.with_journal(@entries), some(@live))
  }

// What's stored always restores a copy of the member, with the same deliveries and reports.
pub fn Saver.restart(self) -> Restored<Int> {
  proved require @live.member.has_counts_within(journal_limit)
  claim succeeds and result.is_copy_of(@live)

  group = @live.member.group
  start = Member.from_snapshot(group, @start.me, @snapshot) else fail RestoreError.damaged
  _ = replay_on_both(@start, start, @entries)
  Member.restore(group, @live.member.me, @snapshot, @entries)
}

// What's stored restores with any larger window too, and needs no new snapshot afterward. The
// member keeps its counts and all that it holds, and the deliveries are the same.
pub fn Saver.raise_window(edit self, group: Group) {
  proved require group.is_like(@live.member.group) and group.window >= @live.member.group.window
  proved require @live.member.has_counts_within(journal_limit)
  claim succeeds and @live.member.group == group
  claim @live.member.subsumes(old @live.member) and @live.deliveries == old @live.deliveries
  claim identical(@snapshot, old @snapshot) and @entries == old @entries

  start = Member.from_snapshot(group, @start.me, @snapshot) else fail RestoreError.damaged
  _ = replay_on_both(@start, start, @entries)
  live = Member.restore(group, @start.me, @snapshot, @entries)
  self = Saver { ..self, live, start }
}

pub fn Saver.new(group: Group, me: Int) -> Saver {
  member = Member<Int>.new(group, me)
  Saver {
    live: Restored { member },
    at_snapshot: member,
    start: member,
    snapshot: member.snapshot(),
  }
}

// The user may store a snapshot at any time, and then delete any number of the oldest entries.
pub fn Saver.save(edit self, first_kept: Int) {
  member = copy @live.member
  entries = @entries.filter(entry => entry.number >= first_kept)
  proof covered_entries_are_skipped(entries, member)
  self = Saver {
    live: Restored { member },
    at_snapshot: member,
    start: member,
    snapshot: member.snapshot(),
    entries,
  }
}

pub fn Saver.broadcast(edit self, value: Int) {
  var member = @live.member
  output = member.broadcast(value) catch _ { return }
  @store(member, output, replayed: @replay(output))
}

pub fn Saver.receive(edit self, from: Int, message: Message<Int>) {
  var member = @live.member
  output = member.receive(from, message) catch _ { return }
  @store(member, output, replayed: @replay(output))
}

fn Saver.replay(self, output: Output<Int>) -> Restored<Int>? { @live.with_entry(try output.entry) }

fn Saver.store(edit self, take member: Member<Int>, output: Output<Int>, replayed: Restored<Int>?) {
  proved require member.group == @live.member.group and member.me == @live.member.me
  proved require member.can_carry_on()
  proved require if output.entry is some(entry) {
    entry.member == member.me
      and entry.number == member.last_entry
      and member.last_entry > @live.member.last_entry
      and identical(@live.with_entry(entry), replayed)
  } else {
    identical(member, @live.member)
  }

  // Replaying an entry makes the same call again, and so has the same result.
  proved require if output.entry is not none and member.has_counts_within(journal_limit) {
    @live.member.has_counts_within(journal_limit)
      and replayed is some(again)
      and identical(again.member, member)
      and again.deliveries == @live.deliveries + output.deliveries
      and again.misbehavior == @live.misbehavior + output.misbehavior
  }

  entry = output.entry else return
  @entries.push(entry)
  @live.member = member
  @live.deliveries += output.deliveries
  @live.misbehavior += output.misbehavior
}

spec fn are_covered(entries: [Entry<Int>], member: Member<Int>) -> Bool {
  every entry in entries {
    entry.member == member.me and 1 <= entry.number <= member.last_entry
  }
}

proof fn covered_entries_are_skipped(entries: [Entry<Int>], member: Member<Int>) {
  require are_covered(entries, member)
  claim identical(member.with_journal(entries), some(Restored { member }))
}
