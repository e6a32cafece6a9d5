// Why no call can tell a restored member from the original. The two aren't identical, since their
// hash tables and the order of `under_way` depend on how each came about.

part of bracha

// Whether two calls returned the same, and left one member a copy of the other.
internal spec fn Step.ends_like(self, other: Step<T>) -> Bool {
  @output == other.output and @after.is_copy_of(other.after)
}

internal proof fn Step.copies_end_alike(self, other: Step<T>, from: Int, message: Message<T>) {
  require @before.is_copy_of(other.before) and not other.before.has_forgotten(message.id)
  require @records(from, message) and other.records(from, message)
  require @after.next_sequence == other.after.next_sequence
  claim @ends_like(other)

  @before.raising_keeps_records(other.before)
  @records_alike(other, from, message)

  spec id = message.id
  prove @after.instances.has(id) and other.after.instances.has(id) and @before.group.has(id.sender)
  spec mine = map_with_entry(@before.instances.entry_list(), id, @after.instances[id])
  spec theirs = map_with_entry(other.before.instances.entry_list(), id, other.after.instances[id])
  prove map_index(@before.instances.entry_list(), id)
    == map_index(other.before.instances.entry_list(), id)
  spec window = @before.group.window
  forgetting_goes_by_ids(
    mine,
    theirs,
    id.sender,
    @before.delivered[id.sender] - window,
    @after.delivered[id.sender] - window,
  )
  @after.raising_keeps_records(other.after)

  ranked_lists_are_equal(@output.messages, other.output.messages, said => Int(said.round))
  prove every report in @output.misbehavior { other.output.misbehavior.has(report) } by {
    @copies_report_alike(other, from, message, report)
  }

  prove every report in other.output.misbehavior { @output.misbehavior.has(report) } by {
    other.copies_report_alike(self, from, message, report)
  }

  ranked_lists_are_equal(
    @output.misbehavior,
    other.output.misbehavior,
    report => report_rank(report),
  )
}

proof fn Step.copies_report_alike(
  self,
  other: Step<T>,
  from: Int,
  message: Message<T>,
  report: Misbehavior<T>,
) {
  require @before.is_copy_of(other.before) and @after.is_copy_of(other.after)
  require @records(from, message) and other.records(from, message)
  require @output.misbehavior.has(report)
  claim other.output.misbehavior.has(report)

  @before.raising_keeps_records(other.before)
  @after.raising_keeps_records(other.after)
  if report.offense is :equivocation(_) {
    @after.instances[message.id].has_same_rivals(other.after.instances[message.id])
    prove exposes(@output.misbehavior, message.id)
    prove exposes(other.output.misbehavior, message.id)
    prove every theirs in other.output.misbehavior {
      if theirs.offense is :equivocation(_) { theirs == report }
    }
  }
}

proof fn forgetting_goes_by_ids<T: Key + Copy + Owned>(
  mine: [Held<T>],
  theirs: [Held<T>],
  sender: Int,
  first: Int,
  end: Int,
) {
  decreases end - first
  require ids_of(mine) == ids_of(theirs)
  claim ids_of(after_forgetting(mine, sender, first, end))
    == ids_of(after_forgetting(theirs, sender, first, end))

  if first < end {
    forgetting_goes_by_ids(mine, theirs, sender, first, end - 1)
    prove every id: BroadcastId {
      map_index(after_forgetting(mine, sender, first, end - 1), id)
        == map_index(after_forgetting(theirs, sender, first, end - 1), id)
    }
  }
}
