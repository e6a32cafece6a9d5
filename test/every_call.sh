#!/bin/sh
# What a release has to prove depends on the code that a program reaches, and on its types. So this
# releases each call by itself, and then all of them with each kind of payload.
. test/user_project

# It takes a statement to start with, an expression, and what that should print.
release_call() {
  release <<END
import you/bracha { BroadcastId, Group, Member, Message, Snapshot }

const echo = Message<Text> { id: BroadcastId { sender: 1, sequence: 0 }, round: :echo, value: "a" }
const stored = Snapshot<Text> {
  size: 2,
  faults: 0,
  window: 1,
  member: 0,
  last_entry: 9,
  next_sequence: 0,
  delivered: [0, 2],
  broadcasts: [],
}

data Lost {}

fn lose(_id: BroadcastId) -> Text? { fail Lost {} }

fn main() {
  group = Group.new(size: 2, faults: 0, window: 1)
  $1
  Console.print("{$2}")
}
END
  expect_printed "$3"
}

new='var member = Member<Text>.new(group, 0)'
restored='member = Member.restore(group, 0, stored, []).member'
release_call '' 'group.echo_quorum()' 2
release_call "$new" 'member.delivered' '[0, 0]'
release_call "$new" 'member.broadcast("a").messages.size' 2
release_call "$new" 'member.receive(1, echo).entry is not none' true
release_call "$new" 'member.snapshot().window' 1
release_call "$new" 'member.answer([0, 0], _ => none).messages.size' 0
release_call "$restored" 'member.last_entry' 9
release_call "$restored" 'member.answer([0, 0], lose).messages.size catch _ { -1 }' -1

release accept <<'END'
import you/bracha { Entry, Group, Member }
import bytes { Bytes }
import json { Json }

type Note = Text where it.size <= 1024
type Tree is Json, Bytes = leaf(Int) | branch(List<Tree>)
data Order is Json, Bytes { table: Int, dishes: List<Text> }
type Private is Json, Bytes { code: Int }

// Passes a value through JSON, and then through bytes.
fn read_back<T: Owned + Json + Bytes<bytes.Anywhere>>(value: T) -> T {
  var stored = List<u8>()
  bytes.encode_deep_to(json.decode<T>(json.encode_deep(value)), edit stored)
  bytes.try_decode<T>(stored) else panic("unreadable")
}

// Member 0 broadcasts, member 1 catches up on it, and member 0 restarts from what it stored.
fn exercise<T: Key + Copy + Owned + Json + Bytes<bytes.Anywhere>>(value: T) {
  group = Group.new(size: 2, faults: 0)
  var first = Member<T>.new(group, 0), second = Member<T>.new(group, 1)
  _ = first.broadcast(value)
  snapshot = read_back(first.snapshot())
  var entries = List<Entry<T>>()
  for message in first.answer(second.delivered, _ => none).messages {
    for reply in second.receive(0, read_back(message)).messages {
      if first.receive(1, reply).entry is some(entry) { entries.push(read_back(entry)) }
    }
  }

  restored = Member.restore(group, 0, snapshot, entries)
  if restored.member.snapshot() != first.snapshot() { panic("the restored member differs") }
  for delivery in restored.deliveries { Console.print(json.encode_deep(delivery.value)) }
}

fn main() {
  exercise<Int>(Int.min_value())
  exercise<u8>(255)
  exercise<Bool>(true)
  exercise<Text>("tea")
  exercise<Note>("jam")
  exercise<List<u8>>([0, 255])
  exercise<[Int; 2]>([1, 2])
  exercise<(Int, Text)>((1, "tea"))
  exercise<Text?>(none)
  exercise<Tree>(:branch([:leaf(1), :branch([])]))
  exercise<List<Order>>([Order { table: 7, dishes: ["tea"] }])
  exercise<Private>(Private { code: 7 })
}
END
expect_printed '-9223372036854775808
255
true
"tea"
"jam"
"AP8="
[1,2]
[1,"tea"]
null
{"branch":[{"leaf":1},{"branch":[]}]}
[{"table":7,"dishes":["tea"]}]
{"code":7}'
