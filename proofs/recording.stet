// Just what a call does when it puts a message on record. The proofs about restarts need more than
// promises.stet tells users, since they show that two members can only end alike.

part of bracha

// A member, and what one of its calls returned and left it as.
internal spec data Step<T: Key + Copy + Owned> {
  before: Member<T>,
  output: Output<T>,
  after: Member<T>,
}

// All that's known of such a call: its three promises, and the details that they leave open.
internal spec fn Step.records(self, from: Int, message: Message<T>) -> Bool {
  @after.holds(from, message)
    and @after.has_journaled(from, message, @output, @before)
    and @after.has_handled(from, message, @output, @before)
    and @after.has_reported(from, message, @output, @before)
    and @settles_details(from, message)
}

spec fn Step.settles_details(self, from: Int, message: Message<T>) -> Bool {
  opaque

  id = message.id
  if not @before.group.has(id.sender) { return false }
  heard =
    @before.instance_for(id).after_hearing(from, message.round, message.value) else return false

  changes_one_instance = identical(@after.instances.get(id), some(heard))
    and every other: BroadcastId {
      other == id
        or @after.has_outlived(other)
        or identical(@after.instances.get(other), @before.instances.get(other))
    }

  // A snapshot shows the order of the instances.
  held = map_with_entry(@before.instances.entry_list(), id, heard)
  orders_instances = @after.has_forgotten_in_turn(id.sender, held, @before.delivered[id.sender])

  delivers_all_it_can = if @before.delivered[id.sender] == id.sequence {
    not @after.can_deliver(id.sender)
      and every delivery in @output.deliveries { @after.has_accepted(delivery) }
  } else {
    @output.deliveries.is_empty()
  }

  lists_rivals = every report in @output.misbehavior {
    if report.offense is :equivocation(_) { equivocation_in(heard, id) == report }
  }

  changes_one_instance and orders_instances and delivers_all_it_can and lists_rivals
}

// Whether another member's message is new, could be honest, and has room.
internal spec fn Member.would_record(self, from: Int, message: Message<T>) -> Bool {
  @group.has(from)
    and from != @me
    and @may_exist(message.id)
    and (message.round != :propose or from == message.id.sender)
    and @statement(from, message.id, message.round) is none
    and message.id.sequence < @delivered[message.id.sender] + @group.window
    and not @has_forgotten(message.id)
}

spec fn Member.instance_for(self, id: BroadcastId) -> Instance<T> {
  require @group.has(id.sender)

  @instances.get(id) else Instance.new(@group, @me, id.sender)
}

// Whether its instances are what's left of `held`, which it had when it had delivered `count` of a
// sender's broadcasts.
spec fn Member.has_forgotten_in_turn(self, sender: Int, held: [Held<T>], count: Int) -> Bool {
  now = @delivered.get(sender) else return false
  left = after_forgetting(held, sender, count - @group.window, now - @group.window)
  identical(@instances.entry_list(), left)
}

// What's left of some instances, and in which order, once a sender's broadcasts from `first` up to
// `end` have been removed in turn.
spec fn after_forgetting<T: Key + Copy + Owned>(
  held: [Held<T>],
  sender: Int,
  first: Int,
  end: Int,
) -> [Held<T>] {
  decreases end - first

  if end <= first
      or not (Int.min_value() < end <= Int.max_value())
      or not (0 <= sender <= Int.max_value()) {
    return held
  }

  map_without_key(after_forgetting(held, sender, first, end - 1), BroadcastId {
    sender,
    sequence: end - 1,
  })
}

// The rest of this file is the proof of `Member.record`.

// A call has handled its message as it should if it sends what the member has newly said.
proof fn Step.follows_protocol(self, from: Int, message: Message<T>, rounds: [Round]) {
  spec (id, me) = (message.id, @before.me)

  require @settles_details(from, message) and @after.me == me
  require @after.has_delivered(@output.deliveries, id.sender, @before)
  require @after.has_forgotten_on_time(@before) and not @before.has_forgotten(id)
  require @output.messages == rounds.map(round => Message { ..message, round })
  require is_ranked(rounds, round => Int(round)) and every round: Round {
    rounds.has(round) == (@after.statement(me, id, round) != @before.statement(me, id, round))
  }

  claim @after.has_handled(from, message, @output, @before)

  // It has recorded nothing but the message and its own replies.
  prove every speaker: Int {
    every round: Round {
      if @after.statement(speaker, id, round) != @before.statement(speaker, id, round) {
        @before.statement(speaker, id, round) is none
          and @after.statement(speaker, id, round) == message.value
          and ((speaker == from and round == message.round)
            or (speaker == me and round != :propose))
      }
    }
  }

  prove every round in rounds { @output.messages.has(Message { ..message, round }) }
  prove every said in @output.messages {
    said.id == id and said.value == message.value and rounds.has(said.round)
  }
}

// A call has reported as it should if it lists the misquotes that rest on its message, and then any
// equivocation that it has just exposed.
proof fn Step.reports_what_is_new(
  self,
  from: Int,
  message: Message<T>,
  misquotes: [Misbehavior<T>],
  equivocation: Misbehavior<T>?,
) {
  spec (id, reports) = (message.id, @output.misbehavior)

  require @after.has_handled(from, message, @output, @before) and @after.holds(from, message)
  require @before.statement(from, id, message.round) is none
  require if from == @after.me { not @before.instances.has(id) }
  require are_in_order_about(misquotes, id) and every report: Misbehavior<T> {
    misquotes.has(report) == (@after.has_seen_misquote(report) and rests_on(report, from, message))
  }

  require (equivocation is not none) == (@after.can_expose(id) and not @before.can_expose(id))
  require if equivocation is some(found) {
    equivocation_in(@after.instances[id], id) == found and reports == misquotes + [found]
  } else {
    reports == misquotes
  }

  claim @after.has_reported(from, message, @output, @before)
  claim every report in reports {
    if report.offense is :equivocation(_) { equivocation == report }
  }

  @after.new_misquotes_rest_on(from, message, @output, @before)
  if equivocation is some(found) { @after.rivals_are_backed(found) }
  prove every report in misquotes { @after.has_seen_misquote(report) }
  prove are_in_order_about(reports, id)
}

// A new statement brings on record just the misquotes that rest on it.
proof fn Member.new_misquotes_rest_on(
  self,
  from: Int,
  message: Message<T>,
  output: Output<T>,
  before: Member<T>,
) {
  require @has_handled(from, message, output, before) and @holds(from, message)
  require before.statement(from, message.id, message.round) is none
  require if from == @me { not before.instances.has(message.id) }
  claim every report: Misbehavior<T> {
    if @has_seen_misquote(report) {
      rests_on(report, from, message) == (not before.has_seen_misquote(report))
    }
  }
}

// A report that lists every other value on record has all the dissenters behind it.
proof fn Member.rivals_are_backed(self, report: Misbehavior<T>) {
  spec told = report.message

  require told.round == :propose and @holds(report.member, told) and @can_expose(told.id)
  require report.offense is :equivocation(rivals)
    and @instances.get(told.id) is some(instance)
    and instance.has_rivals(rivals)

  claim @has_seen_equivocation(report)

  if report.offense is :equivocation(rivals) {
    prove every from: Int {
      if @holds_dissent(from, told.id, told.value) { @holds_vote_for(from, told.id, rivals) }
    }
  }
}
