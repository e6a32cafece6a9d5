// Compares a Member with a plain model, which keeps one list of all that has been said. The
// messages are arbitrary, so this also covers groups that have more liars than they state.
import bracha {
  Answer, BroadcastId, Delivery, Entry, Group, Member, Message, Misbehavior, Offense, Output,
  Restored, Round, Snapshot, TooEarly,
}
import random
import ./machine { Machine }

const value_count = 3

data Statement { from: Int, message: Message<Int> }

// It plays member 0.
type Model {
  size: Int,
  faults: Int,
  window: Int,
  said: List<Statement> = [],
  delivered: List<BroadcastId> = [],
  exposed: List<BroadcastId> = [],
  misquotes: List<Statement> = [],
  // What it had forgotten as of the snapshot that its window was last raised from.
  lost: List<BroadcastId> = [],
}

fn Model.value(self, from: Int, id: BroadcastId, round: Round) -> Int? {
  @said.first_where(
    said => said.from == from and said.message.id == id and said.message.round == round
  )?.message.value
}

fn Model.support(self, message: Message<Int>) -> Int {
  @said.count(said => said.message == message)
}

fn Model.next_delivery(self, sender: Int) -> BroadcastId {
  BroadcastId { sender, sequence: @delivered.count(id => id.sender == sender) }
}

fn Model.has_forgotten(self, id: BroadcastId) -> Bool {
  id.sequence < @next_delivery(id.sender).sequence - @window or @lost.has(id)
}

// Returns none for a broadcast that's too early.
fn Model.broadcast(edit self, value: Int) -> Output<Int>? {
  id = BroadcastId {
    sender: 0,
    sequence: @said.count(said => said.from == 0 and said.message.round == :propose),
  }

  if id.sequence >= @next_delivery(0).sequence + @window { return none }

  proposal = Message { id, round: :propose, value }
  @said.push(Statement { from: 0, message: proposal })
  output = @react(id)
  Output { ..output, entry: @entry_for(0, proposal), messages: [proposal] + output.messages }
}

fn Model.receive(edit self, from: Int, message: Message<Int>) -> Output<Int>? {
  id = message.id
  if not (0 <= id.sender < @size)
      or id.sequence < 0
      or (id.sender == 0 and @value(0, id, :propose) is none) {
    return blame(from, message, :no_such_broadcast)
  }

  if message.round == :propose and from != id.sender { return blame(from, message, :impersonation) }
  if id.sequence >= @next_delivery(id.sender).sequence + @window { return none }
  if @has_forgotten(id) { return Output {} }
  if @value(from, id, message.round) is some(earlier) {
    return if earlier == message.value {
      Output {}
    } else {
      blame(from, message, :contradiction(earlier))
    }
  }

  @said.push(Statement { from, message })
  output = @react(id)
  Output { ..output, entry: @entry_for(from, message) }
}

// There's an entry for each of its own broadcasts, and for each message of another's on record.
fn Model.entry_for(self, from: Int, message: Message<Int>) -> Entry<Int> {
  number = @said.count(said => said.from != 0 or said.message.round == :propose)
  Entry { member: 0, number, from, message }
}

fn blame(member: Int, message: Message<Int>, offense: Offense<Int>) -> Output<Int> {
  Output { misbehavior: [Misbehavior { member, message, offense }] }
}

// Tries each of the protocol's rules on each value.
fn Model.react(edit self, id: BroadcastId) -> Output<Int> {
  var output = Output<Int> {}
  proposed = @value(id.sender, id, :propose)
  if proposed is some(value) { @say_once(Message { id, round: :echo, value }, edit output) }

  for value in 0..value_count {
    echoes = @support(Message { id, round: :echo, value })
    ready = Message { id, round: :ready, value }
    if 2 * echoes > @size + @faults or @support(ready) > @faults { @say_once(ready, edit output) }
  }

  if proposed is some(told) {
    dissent = [Round.echo, :ready].flat_map(
      round => @said.filter(
        said => said.message.id == id and said.message.round == round and said.message.value != told
      )
    )
    for said in dissent {
      if (id.sender == said.from or id.sender == 0)
          and said.from != 0
          and not @misquotes.has(said) {
        @misquotes.push(said)
        output.misbehavior += blame(said.from, said.message, :misquote(told)).misbehavior
      }
    }

    dissenters = Set.of(dissent.map(said => said.from))
    if id.sender != 0 and dissenters.size > @faults and not @exposed.has(id) {
      @exposed.push(id)
      var rivals = List<Int>()
      for said in dissent { rivals.push_unique(said.message.value) }
      proposal = Message { id, round: :propose, value: told }
      output.misbehavior += blame(id.sender, proposal, :equivocation(rivals)).misbehavior
    }
  }

  loop {
    next = @next_delivery(id.sender)
    value = @value(0, next, :ready) else return output
    if @support(Message { id: next, round: :ready, value }) <= 2 * @faults { return output }
    @delivered.push(next)
    output.deliveries.push(Delivery { id: next, value })
  }
}

fn Model.say_once(edit self, message: Message<Int>, edit output: Output<Int>) {
  if @value(0, message.id, message.round) is not none { return }
  @said.push(Statement { from: 0, message })
  output.messages.push(message)
}

// Its user keeps two of every three deliveries.
fn Model.past_delivery(self, id: BroadcastId) -> Int? {
  expect @has_forgotten(id)
  if id.sequence % 3 == 1 { none } else { @value(0, id, :ready) }
}

fn Model.answer(self, position: [Int]) -> Answer<Int> {
  var answer = Answer<Int> {}
  for sender, count in position {
    for sequence in count..count + @window {
      id = BroadcastId { sender, sequence }
      is_forgotten = @has_forgotten(id)
      if is_forgotten and @past_delivery(id) is none {
        answer.unavailable.push(id)
        continue
      }

      for round in Round.all {
        value = @value(0, id, round) else continue
        if round == :ready or not is_forgotten {
          answer.messages.push(Message { id, round, value })
        }
      }
    }
  }

  answer
}

// What the calls that made entries have returned since a member's snapshot.
type Returned { deliveries: List<Delivery<Int>> = [], misbehavior: List<Misbehavior<Int>> = [] }

fn store(edit machine: Machine<Int>, edit returned: Returned, output: Output<Int>) {
  if output.entry is none { return }
  machine.store(output)
  returned.deliveries += output.deliveries
  returned.misbehavior += output.misbehavior
}

// Restoring has to return all of that again, and keep the member's counts. With the same window, it
// has to keep the rest of its state too.
fn check_restart(edit machine: Machine<Int>, returned: Returned, window: Size) {
  Restored { member, deliveries, misbehavior } = machine.restore(window)
  expect deliveries == returned.deliveries and misbehavior == returned.misbehavior

  original = machine.member
  expect member.delivered == original.delivered
  expect member.next_sequence == original.next_sequence and member.last_entry == original.last_entry
  if window == original.group.window { expect member.snapshot() == original.snapshot() }
  machine.member = member
}

type Faults = Size where it <= 4
type Spares = Size where it <= 2
type Window = Size where 1 <= it <= 2

fn compare_with_model(faults: Faults, spares: Spares, window: Window, has_raises: Bool, seed: Int) {
  size = max(3 * faults + 1 + spares, 2)
  var machine = Machine.new(Member<Int>.new(Group.new(size, faults, window), 0))
  var model = Model { size, faults, window }, rng = random.new(seed)
  var returned = Returned {}, forgotten_at_snapshot = List<BroadcastId>()
  for _ in 0..400 {
    // The model knows nothing of restarts, so they mustn't make any difference.
    if rng.below(40) == 0 {
      machine.save()
      returned = Returned {}
      forgotten_at_snapshot = model.delivered.filter(id => model.has_forgotten(id))
    }

    if rng.below(20) == 0 { check_restart(edit machine, returned, Size(model.window)) }
    if has_raises and rng.below(120) == 0 {
      model.window += 1 + rng.below(2)
      model.lost = forgotten_at_snapshot
      check_restart(edit machine, returned, Size(model.window))
    }

    if rng.below(20) == 0 {
      position = machine.member.delivered.map(count => rng.below(count + 3))
      expect machine.member.answer(position, id => model.past_delivery(id))
        == model.answer(position)
    }

    // Most messages back one value and name one of two senders, so that quorums do form.
    value = if rng.below(5) == 0 { 1 + rng.below(value_count - 1) } else { 0 }
    if rng.below(20) == 0 {
      answer = some(machine.member.broadcast(value)) catch TooEarly(_) { none }
      expect answer == model.broadcast(value)
      if answer is some(output) { store(edit machine, edit returned, output) }
      continue
    }

    sender = if rng.below(20) == 0 { rng.below(size + 2) - 1 } else { rng.below(2) }
    offset = if rng.below(2) == 0 { rng.below(7) - 3 } else { 0 }
    id = BroadcastId { sender, sequence: model.next_delivery(sender).sequence + offset }
    (from, message) =
      (1 + rng.below(size - 1), Message { id, round: Round.all[rng.below(3)], value })
    answer = some(machine.member.receive(from, message)) catch TooEarly(_) { none }
    expect answer == model.receive(from, message)
    if answer is some(output) { store(edit machine, edit returned, output) }
  }
}

test "a member answers as the model does" (
  faults: Faults,
  spares: Spares,
  window: Window,
  seed: Int,
) {
  compare_with_model(faults, spares, window, has_raises: false, seed)
}

// With few faults, more is delivered and forgotten between one raise and the next.
test "it does so while its window is raised too" (spares: Spares, window: Window, seed: Int) {
  compare_with_model(faults: Size(each(0, 1)), spares, window, has_raises: true, seed)
}
