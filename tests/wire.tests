// Messages have to cross a real channel, with a payload of the user's own.
import bracha { BroadcastId, Entry, Group, Member, Message, Snapshot }
import bytes { Bytes }
import codec
import json { Json }
import ./machine { entry_of }

data Payment is Json, Bytes { payee: Text, cents: Int }

test "any message reads back from bytes and from JSON" (message: Message<Payment>) {
  expect bytes.try_decode<Message<Payment>>(bytes.encode(message)) == message
  expect json.try_decode<Message<Payment>>(json.encode(message)) == message
}

test "any journal entry reads back from bytes and from JSON" (entry: Entry<Payment>) {
  expect bytes.try_decode<Entry<Payment>>(bytes.encode(entry)) == entry
  expect json.try_decode<Entry<Payment>>(json.encode(entry)) == entry
}

test "a proposal's JSON" {
  var member = Member<Payment>.new(Group.new(4, 1), 2)
  expect json.encode(member.broadcast(Payment { payee: "Ann", cents: 500 }).messages[0])
    == `{"id":{"sender":2,"sequence":0},"round":"propose","value":{"payee":"Ann","cents":500}}`
}

// Users keep these on disk, so later versions have to go on reading them.
test "the stored forms of an entry and a snapshot" {
  var member = Member<Text>.new(Group.new(4, 1), 2)
  entry = entry_of(member.broadcast("tea"))
  expect json.encode(entry)
    == `{"member":2,"number":1,"from":2,`
      + `"message":{"id":{"sender":2,"sequence":0},"round":"propose","value":"tea"}}`
  expect json.encode(member.snapshot())
    == `{"size":4,"faults":1,"window":64,"member":2,"last_entry":1,"next_sequence":1,`
      + `"delivered":[0,0,0,0],"broadcasts":[{"id":{"sender":2,"sequence":0},`
      + `"echoes":{"values":["tea"],"choices":[[2,0]]},"readies":{"values":[],"choices":[]}}]}`
  expect codec.base64(bytes.encode(entry)) == "hLgVFix2aybLAoPYXZSRMK2COnQr0wIAQ3RlYcAlAQEC"
  expect codec.base64(bytes.encode(member.snapshot()))
    == "iK8WFDuocSbL1+BT5Pz6jv4YQAGhAzEW2F0mzIKpH3x4YgIAYUN0ZWGCOnQr0wIAgqkffHhgYAIBRAAAAAAEAQ=="
}

test "a snapshot reads back if its payloads are optional" (value: Payment?) {
  var member = Member<Payment?>.new(Group.new(4, 1), 2)
  _ = member.broadcast(value)
  snapshot = member.snapshot()
  expect bytes.try_decode<Snapshot<Payment?>>(bytes.encode(snapshot)) == snapshot
  expect json.try_decode<Snapshot<Payment?>>(json.encode(snapshot)) == snapshot
}

// A payload's type is how a user limits the bytes that a liar can make a member hold.
type Note = Text where it.size <= 4

test "a payload that breaks its type's limit isn't read" {
  id = BroadcastId { sender: 3, sequence: 0 }
  short = bytes.encode(Message<Text> { id, round: :echo, value: "tea" })
  long = bytes.encode(Message<Text> { id, round: :echo, value: "coffee" })

  expect bytes.try_decode<Message<Note>>(short) is not none
  expect bytes.try_decode<Message<Note>>(long) is none
}
