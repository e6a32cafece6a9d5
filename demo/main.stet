// Four friends plan a dinner by messages. Dan tells Ann and Bob one thing and Cat another, and yet
// the three of them end up with the same plan.
import bracha { BroadcastId, Group, Member, Message, Misbehavior, Output, Round, TooEarly }

const names: List<Text> = ["Ann", "Bob", "Cat", "Dan"]
const dan = 3

data Packet { from: Int, to: Int, message: Message<Text> }

// This stands in for real channels. Dan has no Member, since he makes up his own messages.
type Network { members: List<Member<Text>>, in_flight: List<Packet> = [] }

fn Network.carry_out(edit self, me: Int, output: Output<Text>) {
  for message in output.messages {
    for to in 0..@members.size {
      if to != me { @in_flight.push(Packet { from: me, to, message }) }
    }
  }

  for report in output.misbehavior {
    Console.print("{names[me]} notes that {names[report.member]} {describe(report)}")
  }

  for delivery in output.deliveries {
    id = delivery.id
    Console.print("{names[me]} delivers {names[id.sender]}'s #{id.sequence}: {delivery.value}")
  }
}

// Passes messages on until there are no more that a member can take.
fn Network.run(edit self) {
  var has_moved = true
  while has_moved {
    has_moved = false
    for packet in replace(edit @in_flight, []) {
      output = @members[packet.to].receive(packet.from, packet.message) catch TooEarly(_) {
        // It stays in the channel, to be offered again, and holds up nothing else.
        @in_flight.push(packet)
        continue
      }

      @carry_out(packet.to, output)
      has_moved = true
    }
  }
}

fn Network.send_as_dan(edit self, to: Int, round: Round, value: Str) {
  message = Message<Text> { id: BroadcastId { sender: dan, sequence: 0 }, round, value }
  @in_flight.push(Packet { from: dan, to, message })
}

fn describe(report: Misbehavior<Text>) -> Text {
  value = report.message.value
  match report.offense {
    :contradiction(earlier) => "said '{earlier}' and then '{value}'"
    :equivocation(rivals) => "proposed '{value}' here and '{rivals.join("' or '")}' elsewhere"
    :impersonation => "spoke in someone else's name"
    :no_such_broadcast => "made up a broadcast"
    :misquote(proposed) => "misquoted '{proposed}' as '{value}'"
  }
}

fn main() {
  group = Group.new(size: names.size, faults: 1)
  var network = Network { members: List.filled_by(3, me => Member<Text>.new(group, me)) }

  Console.print("Ann broadcasts twice, and Dan keeps quiet.")
  for value in ["Friday", "at seven"] {
    output = network.members[0].broadcast(value)
    network.carry_out(0, output)
  }

  network.run()

  Console.print("\nDan proposes pizza to Ann and Bob, and sushi to Cat.")
  for to, dish in ["pizza", "pizza", "sushi"] {
    for round in Round.all { network.send_as_dan(to, round, dish) }
  }

  network.run()

  Console.print("\nDan tries to change what he told Ann.")
  network.send_as_dan(0, :propose, "sushi")
  network.run()
}
