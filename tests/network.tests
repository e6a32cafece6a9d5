// Runs whole groups over a hostile network, through the package's public interface.
import bracha {
  BroadcastId, Entry, Group, Member, Message, Misbehavior, Output, Round, Snapshot, TooEarly,
}
import random
import ./machine { Machine }

data Packet { from: Int, to: Int, message: Message<Int> }

// A storm delays and repeats messages. An outage cuts member 0 off.
type Weather = calm | storm | outage

// The honest members come first, and the rest of the group's numbers belong to liars.
type World {
  group: Group,
  honest: List<Machine<Int>>,
  // If it's set, each pair of members has one queue for each sender's broadcasts, and nothing
  // overtakes a message that's stuck there. Otherwise messages arrive in any order.
  has_queues: Bool,
  rng: random.Rng,
  broadcasts_each: Int = 6,
  has_crashes: Bool = false,
  has_raises: Bool = false,
  in_flight: List<Packet> = [],
  // The value that each honest member has sent in each round.
  said: Map<(Int, BroadcastId, Round), Int> = Map(),
  // The values that each honest member has delivered, by that member and their sender.
  delivered: Map<(Int, Int), List<Int>> = Map(),
  reports: List<Misbehavior<Int>> = [],
}

fn World.new(group: Group, liars: Int, has_queues: Bool, seed: Int) -> World {
  honest = List.filled_by(group.size - liars, me => Machine.new(Member<Int>.new(group, me)))
  World { group, honest, has_queues, rng: random.new(seed) }
}

fn honest_value(sender: Int, sequence: Int) -> Int { 1000 * (sender + 1) + sequence }

fn World.crashes_now(edit self) -> Bool { @has_crashes and @rng.below(20) == 0 }

// A member may crash before its entry is stored, or just after.
fn World.carry_out(edit self, me: Int, output: Output<Int>) {
  if @crashes_now() { return @restart(me) }
  @honest[me].store(output)
  if @crashes_now() { return @restart(me) }
  @act_on(me, output)
}

// Its user acts on the deliveries that the crash kept it from.
fn World.restart(edit self, me: Int) {
  restored = @honest[me].restore(@group.window)
  @honest[me].member = restored.member
  deliveries = restored.deliveries.filter(
    delivery => delivery.id.sequence >= @values(me, delivery.id.sender).size
  )
  @act_on(me, Output { deliveries, misbehavior: restored.misbehavior })
}

fn World.restart_all(edit self) {
  for me in 0..@honest.size { @restart(me) }
}

fn World.raises_now(edit self) -> Bool { @has_raises and @rng.below(10) == 0 }

// Each member gets the new window when it next restarts.
fn World.raise_window(edit self) {
  @group = Group.new(@group.size, @group.faults, @group.window + 1 + @rng.below(2))
}

fn World.save_one(edit self) {
  saver = @rng.below(@honest.size)
  @honest[saver].save()
  @honest[saver].entries.clear()
}

// An honest member mustn't contradict itself, even in a message that's then lost.
fn World.send(edit self, packet: Packet) {
  Message { id, round, value } = packet.message
  first = @said.get_or_insert((packet.from, id, round), value)
  expect value == first
  @in_flight.push(packet)
}

fn World.act_on(edit self, me: Int, output: Output<Int>) {
  for message in output.messages {
    // Only an answer repeats anything, so no broadcast's number is used twice.
    expect not @said.has((me, message.id, message.round))
    for to in 0..@honest.size {
      if to != me { @send(Packet { from: me, to, message }) }
    }
  }

  for delivery in output.deliveries {
    edit values = @delivered.get_or_insert((me, delivery.id.sender), [])
    expect delivery.id.sequence == values.size
    values.push(delivery.value)
  }

  @reports.extend(output.misbehavior)
}

fn World.start_broadcasts(edit self) {
  for me in 0..@honest.size {
    sequence = @honest[me].member.next_sequence
    if sequence == @broadcasts_each { continue }
    output = @honest[me].member.broadcast(honest_value(me, sequence)) catch TooEarly(_) { continue }
    @carry_out(me, output)
  }
}

// The liars split the honest members into two camps, and all back a different value to each. They
// also skip some messages, so that only some members reach a quorum.
fn World.lie(edit self) {
  sender = @rng.below(@group.size)
  id = BroadcastId { sender, sequence: @honest[@rng.below(@honest.size)].member.delivered[sender] }
  border = @rng.below(@honest.size + 1)
  for from in @honest.size..@group.size {
    for to in 0..@honest.size {
      for round in Round.all {
        message = Message { id, round, value: Int(to < border) }
        if @rng.below(5) > 0 { @in_flight.push(Packet { from, to, message }) }
      }
    }
  }
}

// The liars back a broadcast as honest members would, but tell member 0 nothing.
fn World.back_in_secret(edit self, sender: Int, sequence: Int) {
  (id, value) = (BroadcastId { sender, sequence }, honest_value(sender, sequence))
  for from in @honest.size..@group.size {
    for round in Round.all {
      if round == :propose and from != sender { continue }
      for to in 1..@honest.size {
        @in_flight.push(Packet { from, to, message: Message { id, round, value } })
      }
    }
  }
}

// Offers the packets in flight to their members, apart from those that are held up. Returns whether
// any was taken.
fn World.pass_packets(edit self, weather: Weather) -> Bool {
  var packets = replace(edit @in_flight, []), held = List<Packet>(), has_moved = false
  var stuck = Set<(Int, Int, Int)>()
  if not @has_queues { @rng.shuffle(edit packets) }

  for packet in take packets {
    queue = (packet.from, packet.to, packet.message.id.sender)
    is_delayed = match weather {
      :calm => false
      // Member 0 is much slower than the rest, so it falls more than a small window behind.
      :storm => @rng.below(10) < (if packet.to == 0 { 9 } else { 3 })
      :outage => packet.from == 0 or packet.to == 0
    }

    if is_delayed or (@has_queues and stuck.has(queue)) or not @offer(packet) {
      stuck.add(queue)
      held.push(packet)
    } else {
      has_moved = true
      if weather == :storm and @rng.below(10) == 0 { held.push(packet) }
    }
  }

  @in_flight = held + @in_flight
  has_moved
}

fn World.offer(edit self, packet: Packet) -> Bool {
  output = @honest[packet.to].member.receive(packet.from, packet.message) catch TooEarly(_) {
    return false
  }

  @carry_out(packet.to, output)
  true
}

// After a stormy spell, the liars fall silent and every message gets through.
fn World.run(edit self) {
  for _ in 0..30 {
    @start_broadcasts()
    @lie()
    _ = @pass_packets(:storm)
    if @has_raises { @save_one() }
    if @raises_now() {
      @raise_window()
      @restart_all()
    }
  }

  loop {
    @start_broadcasts()
    if not @pass_packets(:calm) { return }
  }
}

fn World.exchange_positions(edit self) {
  for from in 0..@honest.size {
    for to in 0..@honest.size {
      if to == from { continue }
      answer = @honest[from].member.answer(
        @honest[to].member.delivered,
        id => @values(from, id.sender)[id.sequence],
      )
      for message in answer.messages { @send(Packet { from, to, message }) }
    }
  }
}

// For a while, members crash, and most messages are lost, as is any that's too early. Then the
// liars fall silent, and nothing gets through but answers.
fn World.run_with_losses(edit self) {
  @has_crashes = true
  for _ in 0..30 {
    @start_broadcasts()
    @lie()
    @back_in_secret(@rng.below(@group.size), @rng.below(@broadcasts_each))
    if @rng.below(2) == 0 { @exchange_positions() }
    @rng.shuffle(edit @in_flight)
    for packet in replace(edit @in_flight, []) {
      if @rng.below(20) < (if packet.to == 0 { 1 } else { 14 }) { _ = @offer(packet) }
    }

    @save_one()
    if @raises_now() { @raise_window() }
    if @rng.below(5) == 0 { @restart_all() }
  }

  if @has_raises { @restart_all() }
  @has_crashes = false
  loop {
    before = @honest.sum(machine => machine.member.last_entry)
    @start_broadcasts()
    @in_flight.clear()
    @exchange_positions()
    for packet in replace(edit @in_flight, []) { expect @offer(packet) }
    if @honest.sum(machine => machine.member.last_entry) == before { return }
  }
}

// Member 0 is cut off while every other member, liars too, makes all of its broadcasts, a whole
// window at a time.
fn World.leave_member_0_behind(edit self) {
  for first in 0..@broadcasts_each by @group.window {
    for sequence in first..min(first + @group.window, @broadcasts_each) {
      @start_broadcasts()
      for sender in 1..@group.size { @back_in_secret(sender, sequence) }
    }

    while @pass_packets(:outage) {}
  }
}

fn World.values(self, member: Int, sender: Int) -> List<Int> {
  @delivered.get((member, sender)) else []
}

fn World.all_agree(self) -> Bool {
  every member in 1..@honest.size {
    every sender in 0..@group.size { @values(member, sender) == @values(0, sender) }
  }
}

fn World.expect_all_delivered(self) {
  expect @all_agree()
  for sender in 0..@honest.size {
    expect @values(0, sender) == List.filled_by(@broadcasts_each, n => honest_value(sender, n))
  }

  expect @reports.all(report => report.member >= @honest.size)
  expect @in_flight.all(packet => packet.from >= @honest.size)
}

table Shape | size: Size | faults: Size {
  pair      | 2          | 0
  four      | 4          | 1
  five      | 5          | 1
  six       | 6          | 1
  seven     | 7          | 2
}

type Window = Size where 1 <= it <= 3

test "honest members end with the same deliveries, and blame only liars" (
  shape: Shape,
  window: Window,
  has_queues: Bool,
  seed: Int,
) {
  var world = World.new(Group.new(shape.size, shape.faults, window), shape.faults, has_queues, seed)
  world.run()
  world.expect_all_delivered()
}

test "they do so with the default window too" {
  shape = each(Shape.all)
  group = Group.new(shape.size, shape.faults)
  var world = World.new(group, shape.faults, has_queues: each(false, true), seed: 1)
  world.broadcasts_each = 70
  world.run()
  world.expect_all_delivered()
}

// The others deliver more than two windows, so they've forgotten the first before member 0 hears of
// it.
test "a member that's far behind catches up, with the default window" {
  shape = each(Shape.four, Shape.five, Shape.seven)
  group = Group.new(shape.size, shape.faults)
  var world = World.new(group, shape.faults, has_queues: each(false, true), seed: 1)
  world.broadcasts_each = 140

  world.leave_member_0_behind()
  expect world.honest[0].member.delivered == List.filled(group.size, 0)
  expect world.honest[1].member.delivered == [0] + List.filled(group.size - 1, 140)

  while world.pass_packets(:calm) { world.start_broadcasts() }
  expect world.honest[0].member.delivered == List.filled(group.size, 140)
  world.expect_all_delivered()
}

test "members that crash and lose messages stay honest, and catch up with everything" (
  shape: Shape,
  window: Window,
  seed: Int,
) {
  group = Group.new(shape.size, shape.faults, window)
  var world = World.new(group, shape.faults, has_queues: false, seed)
  world.run_with_losses()
  world.expect_all_delivered()
}

test "members that raise their window together need no catching up, if nothing is lost" (
  shape: Shape,
  window: Window,
  has_queues: Bool,
  seed: Int,
) {
  var world = World.new(Group.new(shape.size, shape.faults, window), shape.faults, has_queues, seed)
  world.has_raises = true
  world.run()
  world.expect_all_delivered()
}

test "members that raise their window at different times stay honest, and catch up" (
  shape: Shape,
  window: Window,
  seed: Int,
) {
  group = Group.new(shape.size, shape.faults, window)
  var world = World.new(group, shape.faults, has_queues: false, seed)
  world.has_raises = true
  world.run_with_losses()
  world.expect_all_delivered()
}

test "a member reports a sender that told more than `faults` others anything else" (
  shape: Shape,
  seed: Int,
) {
  if shape.faults == 0 { return }
  var world = World.new(Group.new(shape.size, shape.faults), shape.faults, has_queues: false, seed)
  id = BroadcastId { sender: shape.size - 1, sequence: 0 }
  proposals = List.filled_by(world.honest.size, _ => {
    Message { id, round: :propose, value: world.rng.below(4) }
  })

  for to, message in proposals {
    world.in_flight.push(Packet { from: id.sender, to, message })
  }

  while world.pass_packets(:calm) {}

  for proposal in proposals {
    told_this = proposals.count(other => other == proposal)
    is_exposed = proposals.size - told_this > shape.faults
    expect world.reports.count(report => report.message == proposal)
      == if is_exposed { told_this } else { 0 }
  }
}

// Ten runs of a group of four, which states one fault.
fn runs_with(liars: Int) -> List<World> {
  List.filled_by(10, seed => {
    var world = World.new(Group.new(4, 1, window: 2), liars, has_queues: true, seed)
    world.run()
    world
  })
}

// These two show that the liars are strong enough for the tests above to mean something.
test "a liar gets some broadcasts delivered, and gets caught" {
  worlds = runs_with(liars: 1)
  expect worlds.all(world => not world.values(0, sender: 3).is_empty())

  offenses = worlds.flat_map(world => world.reports.map(report => report.offense))
  expect offenses.any(offense => offense is :contradiction(_))
  expect offenses.any(offense => offense is :equivocation(_))
  expect offenses.any(offense => offense is :misquote(_))
}

test "one liar more than the group states can split it" {
  expect runs_with(liars: 2).any(world => not world.all_agree())
}
