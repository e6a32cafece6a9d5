// Messages have to cross a real channel, with a payload of the user's own.
import bracha { BroadcastId, Entry, Group, Member, Message }
import bytes { Bytes }
import json { Json }

data Payment is Json, Bytes { payee: Text, cents: Int }

test "any message reads back from bytes and from JSON" (message: Message<Payment>) {
  expect bytes.try_decode<Message<Payment>>(bytes.encode(message)) == message
  expect json.try_decode<Message<Payment>>(json.encode(message)) == message
}

test "any journal entry reads back from bytes and from JSON" (entry: Entry<Payment>) {
  expect bytes.try_decode<Entry<Payment>>(bytes.encode(entry)) == entry
  expect json.try_decode<Entry<Payment>>(json.encode(entry)) == entry
}

test "a proposal's JSON" {
  var member = Member<Payment>.new(Group.new(4, 1), 2)
  expect json.encode(member.broadcast(Payment { payee: "Ann", cents: 500 }).messages[0])
    == `{"id":{"sender":2,"sequence":0},"round":"propose","value":{"payee":"Ann","cents":500}}`
}

// A payload's type is how a user limits the bytes that a liar can make a member hold.
type Note = Text where it.size <= 4

test "a payload that breaks its type's limit isn't read" {
  id = BroadcastId { sender: 3, sequence: 0 }
  short = bytes.encode(Message<Text> { id, round: :echo, value: "tea" })
  long = bytes.encode(Message<Text> { id, round: :echo, value: "coffee" })

  expect bytes.try_decode<Message<Note>>(short) is not none
  expect bytes.try_decode<Message<Note>>(long) is none
}
