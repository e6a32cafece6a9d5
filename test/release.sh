#!/bin/sh
# Releases small programs in a user's project, and checks their answers.
. test/user_project

# A member that's alone delivers what it broadcasts. It takes the payload's definition and a value.
broadcast_alone() {
  release <<END
import you/bracha { Group, Member }

$1

fn main() {
  value: Payload = $2
  var member = Member<Payload>.new(Group.new(size: 1, faults: 0), me: 0)
  Console.print("{member.broadcast(value).deliveries.map(delivery => delivery.value == value)}")
}
END
  expect_printed '[true]'
}

broadcast_alone 'type Payload = Int' '7'
broadcast_alone 'type Payload = List<u8>' '[0, 7, 255]'
broadcast_alone 'data Payload { table: Int, dishes: List<Text> }' \
  'Payload { table: 7, dishes: ["tea", "jam"] }'
broadcast_alone 'type Payload = Text where it.size <= 1024' '"x".repeat(1024)'

# A peer sends the most extreme numbers that there are.
release <<'END'
import you/bracha { BroadcastId, Group, Member, Message }

fn main() {
  var member = Member<Text>.new(Group.new(size: 4, faults: 1, window: 1), me: 0)
  for (sender, sequence) in [(1, Int.max_value()), (1, Int.min_value()), (4, 0)] {
    echo = Message<Text> { id: BroadcastId { sender, sequence }, round: :echo, value: "tea" }
    output = member.receive(1, echo) catch e {
      Console.print("{e}")
      continue
    }

    for report in output.misbehavior {
      if report.offense is not :no_such_broadcast { panic("the wrong offense") }
      Console.print("member {report.member} named no such broadcast")
    }
  }

  for size in [4, 3] {
    answer = member.answer(List.filled(size, Int.max_value()), _ => none) catch e {
      Console.print("{e}")
      continue
    }

    Console.print("{answer.messages.size} messages, {answer.unavailable.size} unavailable")
  }
}
END
expect_printed "broadcast 9223372036854775807 of member 1 is beyond the group's window
member 1 named no such broadcast
member 1 named no such broadcast
0 messages, 0 unavailable
a position needs one count for each member"

# An earlier version stored these, for a new member that then broadcast "tea".
release <<'END'
import you/bracha { Entry, Group, Member, Snapshot }
import bytes
import codec
import json

const snapshot_json = `{"size":4,"faults":1,"window":64,"member":0,"last_entry":0,`
  + `"next_sequence":0,"delivered":[0,0,0,0],"broadcasts":[]}`
const entry_json = `{"member":0,"number":1,"from":0,`
  + `"message":{"id":{"sender":0,"sequence":0},"round":"propose","value":"tea"}}`
const snapshot_base64 = "iK8WFDuocSbL1+BT5Pz6jv4YQABgAABEAAAAAAQB"
const entry_base64 = "hLgVFix2aybLAIPYXZSRMK2COnQr0wAAQ3RlYcAlAQEA"

fn carry_on(snapshot: Snapshot<Text>, entry: Entry<Text>) {
  var restored = Member.restore(Group.new(size: 4, faults: 1), 0, snapshot, [entry])
  Console.print("{restored.deliveries.size} deliveries, {restored.misbehavior.size} reports")
  next = restored.member.broadcast("jam").entry else panic("a broadcast makes an entry")
  Console.print("broadcast {next.message.id.sequence}, entry {next.number}")
}

fn stored(base64: Str) -> List<u8> { codec.from_base64(base64) else panic("it's base64") }

fn main() {
  carry_on(json.decode<Snapshot<Text>>(snapshot_json), json.decode<Entry<Text>>(entry_json))
  carry_on(
    bytes.try_decode<Snapshot<Text>>(stored(snapshot_base64)) else panic("unreadable"),
    bytes.try_decode<Entry<Text>>(stored(entry_base64)) else panic("unreadable"),
  )
}
END
expect_printed '0 deliveries, 0 reports
broadcast 1, entry 2
0 deliveries, 0 reports
broadcast 1, entry 2'

# A member carries on from the highest counts that restoring accepts, with the widest window.
release <<'END'
import you/bracha { BroadcastId, Group, Member, Message, Snapshot }

fn main() {
  (group, count) = (Group.new(size: 2, faults: 0, window: 1 << 56), 1 << 62)
  snapshot = Snapshot<Text> {
    ..Member<Text>.new(group, 0).snapshot(),
    last_entry: count,
    next_sequence: count,
    delivered: [count, count],
  }

  var member = Member.restore(group, 0, snapshot, []).member
  _ = member.broadcast("tea")
  for sequence in [0, count, count + group.window, Int.max_value()] {
    ready = Message<Text> { id: BroadcastId { sender: 1, sequence }, round: :ready, value: "jam" }
    _ = member.receive(1, ready) catch _ { Console.print("too early") }
  }

  Console.print("{member.last_entry - count} entries, {member.delivered[1] - count} delivered")
  Console.print("{member.answer([count, count], _ => none).messages.size} messages")
}
END
expect_printed 'too early
3 entries, 1 delivered
3 messages'
