// Why no call can tell a restored member from the original. The two aren't identical, since their
// hash tables and the order of `under_way` depend on how each came about.

part of bracha

// What a call's other claims leave open: the order of the member's instances and of its messages,
// and just which values an equivocation lists.
spec fn Member.has_recorded_in_order(
  self,
  id: BroadcastId,
  output: Output<T>,
  before: Member<T>,
) -> Bool {
  opaque

  heard = @instances.get(id) else return false
  count = before.delivered.get(id.sender) else return false
  held = map_with_entry(before.instances.entry_list(), id, heard)

  lists_rivals = every report in output.misbehavior {
    if report.offense is :equivocation(_) { equivocation_in(heard, id) == report }
  }

  @has_forgotten_in_turn(id.sender, held, count)
    and lists_rivals
    and is_ranked(output.messages, said => Int(said.round))
}

// Whether two calls returned the same, and left one member a copy of the other.
internal spec fn Step.ends_like(self, other: Step<T>) -> Bool {
  @output == other.output and @after.is_copy_of(other.after)
}

// All that's known of a call that puts a message on record.
internal spec fn Step.records_exactly(self, from: Int, message: Message<T>) -> Bool {
  opaque

  id = message.id
  @records(from, message)
    and @after.has_recorded_in_order(id, @output, @before)
    and @after.has_journaled(from, message, @output, @before)
    and (every said: Message<T> {
      @output.messages.has(said)
        == (@after.holds(@after.me, said) and not @before.holds(@after.me, said))
    })
    and @after.has_reported_misquotes(@output.misbehavior, @before)
    and (every report in @output.misbehavior {
      @after.has_seen_misquote(report) or @after.has_seen_equivocation(report)
    })
    and are_in_order_about(@output.misbehavior, id)
    and exposes(@output.misbehavior, id) == (@after.can_expose(id) and not @before.can_expose(id))
}

internal proof fn Step.copies_end_alike(self, other: Step<T>, from: Int, message: Message<T>) {
  require @before.is_copy_of(other.before) and not other.before.has_forgotten(message.id)
  require @records_exactly(from, message) and other.records_exactly(from, message)
  require @after.next_sequence == other.after.next_sequence
  claim @ends_like(other)

  @before.raising_keeps_records(other.before)
  @records_alike(other, from, message)

  spec id = message.id
  prove @after.instances.has(id) and other.after.instances.has(id) and @before.group.has(id.sender)
  spec mine = map_with_entry(@before.instances.entry_list(), id, @after.instances[id])
  spec theirs = map_with_entry(other.before.instances.entry_list(), id, other.after.instances[id])
  prove map_index(@before.instances.entry_list(), id)
    == map_index(other.before.instances.entry_list(), id)
  spec window = @before.group.window
  forgetting_goes_by_ids(
    mine,
    theirs,
    id.sender,
    @before.delivered[id.sender] - window,
    @after.delivered[id.sender] - window,
  )
  @after.raising_keeps_records(other.after)

  ranked_lists_are_equal(@output.messages, other.output.messages, said => Int(said.round))
  prove every report in @output.misbehavior { other.output.misbehavior.has(report) } by {
    @copies_report_alike(other, from, message, report)
  }

  prove every report in other.output.misbehavior { @output.misbehavior.has(report) } by {
    other.copies_report_alike(self, from, message, report)
  }

  ranked_lists_are_equal(
    @output.misbehavior,
    other.output.misbehavior,
    report => report_rank(report),
  )
}

proof fn Step.copies_report_alike(
  self,
  other: Step<T>,
  from: Int,
  message: Message<T>,
  report: Misbehavior<T>,
) {
  require @before.is_copy_of(other.before) and @after.is_copy_of(other.after)
  require @records_exactly(from, message) and other.records_exactly(from, message)
  require @output.misbehavior.has(report)
  claim other.output.misbehavior.has(report)

  @before.raising_keeps_records(other.before)
  @after.raising_keeps_records(other.after)
  if report.offense is :equivocation(_) {
    @after.instances[message.id].has_same_rivals(other.after.instances[message.id])
    prove exposes(@output.misbehavior, message.id)
    prove exposes(other.output.misbehavior, message.id)
    prove every theirs in other.output.misbehavior {
      if theirs.offense is :equivocation(_) { theirs == report }
    }
  }
}

proof fn forgetting_goes_by_ids<T: Key + Copy + Owned>(
  mine: [Held<T>],
  theirs: [Held<T>],
  sender: Int,
  first: Int,
  end: Int,
) {
  decreases end - first
  require ids_of(mine) == ids_of(theirs)
  claim ids_of(after_forgetting(mine, sender, first, end))
    == ids_of(after_forgetting(theirs, sender, first, end))

  if first < end {
    forgetting_goes_by_ids(mine, theirs, sender, first, end - 1)
    prove every id: BroadcastId {
      map_index(after_forgetting(mine, sender, first, end - 1), id)
        == map_index(after_forgetting(theirs, sender, first, end - 1), id)
    }
  }
}

// Whether its instances are what's left of `held`, which it had when it had delivered `count` of a
// sender's broadcasts.
spec fn Member.has_forgotten_in_turn(self, sender: Int, held: [Held<T>], count: Int) -> Bool {
  now = @delivered.get(sender) else return false
  left = after_forgetting(held, sender, count - @group.window, now - @group.window)
  identical(@instances.entry_list(), left)
}

// What's left of some instances, and in which order, once a sender's broadcasts from `first` up to
// `end` have been removed in turn.
spec fn after_forgetting<T: Key + Copy + Owned>(
  held: [Held<T>],
  sender: Int,
  first: Int,
  end: Int,
) -> [Held<T>] {
  decreases end - first

  if end <= first
      or not (Int.min_value() < end <= Int.max_value())
      or not (0 <= sender <= Int.max_value()) {
    return held
  }

  map_without_key(after_forgetting(held, sender, first, end - 1), BroadcastId {
    sender,
    sequence: end - 1,
  })
}
