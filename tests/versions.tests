// What one release of a user's program stores is read by another, with another version of the
// payload.
import bracha { BroadcastId, Entry, Group, Member, Message, Output, RestoreError, Snapshot }
import bytes { Bytes }
import codec
import json { Json }
import ./machine { entry_of }

data Dollars is Json, Bytes { amount: u16 }

data Cents { amount: u32 }

Cents is Json, Bytes {
  version = 2
  fn upgrade(take old: Dollars) -> Cents { Cents { amount: u32(old.amount) * 100 } }
}

data Mills { amount: Int }

Mills is Json, Bytes {
  version = 3
  fn upgrade(take old: Cents) -> Mills { Mills { amount: Int(old.amount) * 10 } }
}

type Form = bytes | json

fn read_as<New: Owned + Json + Bytes<bytes.Anywhere>, Old: Json + Bytes<bytes.Anywhere>>(
  form: Form,
  stored: Old,
) -> New? {
  match form {
    :bytes => bytes.try_decode<New>(bytes.encode(stored))
    :json => json.try_decode<New>(json.encode(stored))
  }
}

// What a member that's alone has stored, once it has broadcast these values.
fn stored<T: Key + Copy + Owned>(values: [T]) -> (Snapshot<T>, List<Entry<T>>) {
  var member = Member<T>.new(Group.new(1, 0), 0)
  entries = values.map(value => entry_of(member.broadcast(value)))
  (member.snapshot(), entries)
}

fn expect_upgrade<Old: Key + Copy + Owned + Json + Bytes<bytes.Anywhere>, New: Key + Copy + Owned + Json + Bytes<bytes.Anywhere>>(
  form: Form,
  before: [Old],
  after: [New],
) {
  (old_snapshot, old_entries) = stored(before)
  (snapshot, entries) = stored(after)

  // The new release upgrades old data and leaves its own alone. The old one refuses new data.
  expect read_as<Snapshot<New>, Snapshot<Old>>(form, old_snapshot) == snapshot
  expect read_as<Snapshot<New>, Snapshot<New>>(form, snapshot) == snapshot
  expect read_as<Snapshot<Old>, Snapshot<New>>(form, snapshot) is none or after.is_empty()
  for at, entry in entries {
    expect read_as<Entry<New>, Entry<Old>>(form, old_entries[at]) == entry
    expect read_as<Entry<New>, Entry<New>>(form, entry) == entry
    expect read_as<Entry<Old>, Entry<New>>(form, entry) is none
  }

  expect read_as<List<Entry<New>>, List<Entry<Old>>>(form, old_entries) == entries
}

test "a stored payload is only ever read as the version that it was stored with" (
  form: Form,
  amounts: List<u16>,
) {
  dollars = amounts.map(amount => Dollars { amount })
  cents = amounts.map(amount => Cents { amount: u32(amount) * 100 })
  mills = amounts.map(amount => Mills { amount: Int(amount) * 1000 })
  expect_upgrade(form, dollars, cents)
  expect_upgrade(form, dollars, mills)
  expect_upgrade(form, cents, mills)

  // The record that has versions may be anywhere inside the payload.
  expect_upgrade(form, dollars.map(price => (1, some(price))), cents.map(price => (1, some(price))))
}

// The package wrote these before its bytes had versions, for a broadcast of 3 dollars.
const unversioned_snapshot =
  "iK8WFDuocSbL1+BT5Pz6jv4YQAGhAzEW2F0mzIKpH3x4YgAAoQHMOQOCOnQr0wAAgqkffHhiAAChAcw5AwABQQEBAA=="

const unversioned_entry = "hLgVFix2aybLAIPYXZSRMK2COnQr0wAAgcw5A8AlAQEA"

test "bytes from before they had versions count as the first version" {
  snapshot = codec.from_base64(unversioned_snapshot) else panic("it's base64")
  entry = codec.from_base64(unversioned_entry) else panic("it's base64")
  (expected, entries) = stored([Cents { amount: 300 }])
  expect bytes.try_decode<Snapshot<Cents>>(snapshot) == expected
  expect bytes.try_decode<Entry<Cents>>(entry) == entries[0]
}

test "a message doesn't have its payload's version" {
  id = BroadcastId { sender: 0, sequence: 0 }
  first = Message { id, round: :echo, value: Dollars { amount: 3 } }
  second = Message { id, round: :echo, value: Cents { amount: 3 } }
  expect bytes.encode(second) == bytes.encode(first) and json.encode(second) == json.encode(first)
}

test "a group that's stopped and upgraded together finishes a broadcast that was under way" {
  (form, group) = (each(Form.all), Group.new(4, 1))
  var stopped = List.filled_by(4, me => Member<Dollars>.new(group, me))
  snapshots = stopped.map(member => member.snapshot())
  proposal = entry_of(stopped[0].broadcast(Dollars { amount: 3 }))
  entries = [proposal, entry_of(stopped[1].receive(0, proposal.message))].map(
    entry => read_as<Entry<Cents>, Entry<Dollars>>(form, entry) else panic("unreadable")
  )

  var members = List.filled_by(4, me => {
    snapshot =
      read_as<Snapshot<Cents>, Snapshot<Dollars>>(form, snapshots[me]) else panic("unreadable")
    restored = Member.restore(group, me, snapshot, entries.filter(entry => entry.member == me))
    expect restored.deliveries == [] and restored.misbehavior == []
    restored.member
  })

  var receipts = List<(Int, u32)>()
  for _ in 0..3 {
    for me in 0..4 {
      for peer in 0..4 {
        answer = members[peer].answer(members[me].delivered, _ => none)
        for message in answer.messages {
          output = members[me].receive(peer, message)
          expect output.misbehavior == []
          receipts += output.deliveries.map(delivery => (me, delivery.value.amount))
        }
      }
    }
  }

  expect receipts.sorted() == [(0, 300), (1, 300), (2, 300), (3, 300)]
}

// README.md warns of both of these changes.
data Order is Json { dish: Text, count: Int = 1 }
data Dish { dish: Text }

Dish is Json { removed = ["count"] }

test "a member that alone has a new field reports its honest peers" {
  group = Group.new(4, 1)
  var sender = Member<Order>.new(group, 0), peer = Member<Dish>.new(group, 1)
  proposal = sender.broadcast(Order { dish: "tea", count: 5 }).messages[0]
  echo = peer.receive(0, json.decode<Message<Dish>>(json.encode(proposal))).messages[0]
  reports = sender.receive(1, json.decode<Message<Order>>(json.encode(echo))).misbehavior
  expect reports.map(report => report.member) == [1]
}

test "dropping a field gets a snapshot refused if it makes two of its values equal" {
  group = Group.new(4, 1)
  var member = Member<Order>.new(group, 0)
  echo = member.broadcast(Order { dish: "tea" }).messages[1]
  dish = each("tea", "jam")
  _ = member.receive(3, Message { ..echo, value: Order { dish, count: 2 } })

  snapshot = json.decode<Snapshot<Dish>>(json.encode(member.snapshot()))
  if dish == "tea" {
    expect Member.restore(group, 0, snapshot, []) fails RestoreError.damaged
  } else {
    expect Member.restore(group, 0, snapshot, []).member.snapshot() == snapshot
  }
}
