// Why a Saver's journal restores, whether the window is the same or larger.

part of proved

// Replays a journal on two members, side by side. For a plain restart, `wide` is a copy of
// `narrow`, and for a raise, it has a larger window.
fn replay_on_both(narrow: Member<Int>, wide: Member<Int>, entries: [Entry<Int>]) -> Restored<Int> {
  proved require wide.subsumes(narrow) and narrow.with_journal(entries) is not none
  claim succeeds
    and identical(wide.with_journal(entries), some(result))
    and result.member.group == wide.group
    and narrow.with_journal(entries) is some(expected)
    and result.subsumes(expected)
    and (result.is_copy_of(expected) or not wide.is_copy_of(narrow))

  var expected = Restored { member: narrow }, restored = Restored { member: wide }
  for at, entry in entries {
    invariant identical(narrow.with_journal(entries[..at]), some(expected))
    invariant identical(wide.with_journal(entries[..at]), some(restored))

    // The wider member keeps in step, and so has room for the next entry too.
    invariant restored.subsumes(expected) and restored.member.group == wide.group
    invariant if wide.is_copy_of(narrow) { restored.is_copy_of(expected) }

    proof prefix_replays(narrow, entries, at + 1)
    if 1 <= entry.number <= narrow.last_entry { continue }
    (expected, restored) = replay_entry_on_both(expected, restored, entry)
  }

  restored
}

fn replay_entry_on_both(
  narrow: Restored<Int>,
  wide: Restored<Int>,
  entry: Entry<Int>,
) -> (Restored<Int>, Restored<Int>) {
  proved require wide.subsumes(narrow) and narrow.with_entry(entry) is not none
  claim succeeds
    and identical(narrow.with_entry(entry), some(result.0))
    and identical(wide.with_entry(entry), some(result.1))
    and result.1.subsumes(result.0)
    and result.1.member.group == wide.member.group
  claim if succeeds and wide.is_copy_of(narrow) { result.1.is_copy_of(result.0) }

  var first = narrow.member, second = wide.member
  expected = first.replay(entry) else fail RestoreError.damaged
  output = second.replay(entry) else fail RestoreError.damaged
  spec wide_step = Step { before: wide.member, output, after: second }
  spec narrow_step = Step { before: narrow.member, output: expected, after: first }
  proof wide_step.records_alike(narrow_step, entry.from, entry.message)
  prove if wide.is_copy_of(narrow) { wide_step.ends_like(narrow_step) } by {
    wide_step.copies_end_alike(narrow_step, entry.from, entry.message)
  }

  next_expected = narrow.with_entry(entry) else fail RestoreError.damaged
  (next_expected, wide.with_entry(entry) else fail RestoreError.damaged)
}

proof fn prefix_replays(member: Member<Int>, entries: [Entry<Int>], size: Int) {
  require 0 <= size <= entries.size and member.with_journal(entries) is not none
  claim member.with_journal(entries[..size]) is not none
}
