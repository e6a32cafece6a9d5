// Shows why a channel mustn't pause a peer's whole connection when a message is TooEarly. The same
// run deadlocks with one queue for each peer, and finishes with one for each peer and sender.
import bracha { BroadcastId, Group, Member, Message, Output, Round, TooEarly }

const liar = 3

data Packet { from: Int, to: Int, message: Message<Text> }

// What has to wait behind a message that's TooEarly.
type Pause = whole_connection | same_sender

// The three honest members of a group of four. Their channels keep order and lose nothing.
type Network { members: List<Member<Text>>, pause: Pause, in_flight: List<Packet> = [] }

fn Network.send(edit self, from: Int, output: Output<Text>) {
  for message in output.messages {
    for to in 0..@members.size {
      if to != from { @in_flight.push(Packet { from, to, message }) }
    }
  }
}

fn Network.broadcast(edit self, me: Int) {
  output = @members[me].broadcast("tea")
  @send(me, output)
}

// The liar gives one member a true vote for a sender's first broadcast.
fn Network.tell_only(edit self, to: Int, round: Round, sender: Int) {
  message = Message<Text> { id: BroadcastId { sender, sequence: 0 }, round, value: "tea" }
  @in_flight.push(Packet { from: liar, to, message })
}

fn Network.waits_behind(self, packet: Packet, refused: Packet) -> Bool {
  packet.from == refused.from
    and packet.to == refused.to
    and (@pause == :whole_connection or packet.message.id.sender == refused.message.id.sender)
}

// Offers each message that isn't late or paused, again and again, until none is taken.
fn Network.run(edit self, is_late: fn(Packet) -> Bool) {
  var has_moved = true
  while has_moved {
    has_moved = false
    var refused = List<Packet>(), held = List<Packet>()
    for packet in replace(edit @in_flight, []) {
      if is_late(packet) or refused.any(first => @waits_behind(packet, first)) {
        held.push(packet)
        continue
      }

      output = @members[packet.to].receive(packet.from, packet.message) catch TooEarly(_) {
        refused.push(packet)
        held.push(packet)
        continue
      }

      @send(packet.to, output)
      has_moved = true
    }

    @in_flight = held + @in_flight
  }
}

fn run_with(pause: Pause, window: Size) -> Network {
  group = Group.new(4, 1, window)
  var network = Network { members: List.filled_by(3, me => Member<Text>.new(group, me)), pause }

  // The link between members 1 and 2 is slow. With the liar's help, each delivers its own first
  // broadcast before the other has heard of it. Member 0 is left one ready short on both.
  for sender in [1, 2] {
    network.broadcast(sender)
    network.tell_only(0, :echo, sender)
    for round in [Round.echo, :ready] { network.tell_only(sender, round, sender) }
  }

  network.run(packet => (packet.from, packet.to) is (1, 2) | (2, 1))
  expect network.members.map(member => member.delivered)
    == [[0, 0, 0, 0], [0, 1, 0, 0], [0, 0, 1, 0]]

  // Each then fills its window, so its last proposal is too early for member 0.
  for sender in [1, 2] {
    for _ in 0..window { network.broadcast(sender) }
  }

  // The liar falls silent, and the slow link recovers. Members 1 and 2 send the readies that member
  // 0 needs, but each sends its own after the proposal that's waiting for the other's.
  network.run(_ => false)
  network
}

test "pausing a peer's whole connection deadlocks the group" {
  window = Size(each(1, 2, 64))
  network = run_with(:whole_connection, window)
  expect network.members.map(member => member.delivered)
    == [[0, 0, 0, 0], [0, 1, 1, 0], [0, 1, 1, 0]]

  // Both connections to member 0 are paused, and each holds the ready that would free the other.
  for (from, other) in [(1, 2), (2, 1)] {
    queue = network.in_flight.filter(packet => packet.from == from).map(packet => packet.message)
    expect queue[0].id == BroadcastId { sender: from, sequence: window }
    expect queue.has(Message {
      id: BroadcastId { sender: other, sequence: 0 },
      round: :ready,
      value: "tea",
    })
  }

  expect network.in_flight.all(packet => packet.to == 0)
}

test "the same run finishes if other senders' broadcasts can pass" {
  window = Size(each(1, 2, 64))
  network = run_with(:same_sender, window)
  expect network.members.all(member => member.delivered == [0, window + 1, window + 1, 0])
  expect network.in_flight.is_empty()
}
