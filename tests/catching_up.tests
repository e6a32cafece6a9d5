// What a member answers when a peer gives its position.
import bracha { Answer, BroadcastId, Group, Member, Message, Output, PositionError, Round }
import ./helpers { after_tea, message, new_member }

fn never_asked(id: BroadcastId) -> Text? { panic("asked for {id}") }

test "an answer has what the member has sent, from the peer's count on" {
  var member = after_tea(window: Size(each(64, 1 << 56))).member
  _ = member.receive(2, message(:propose, 2, 1, "jam"))
  tea = Round.all.map(round => message(round, 0, 0, "tea"))
  jam = message(:echo, 2, 1, "jam")

  expect member.answer([0, 0, 0, 0], never_asked) == Answer { messages: tea + [jam] }
  expect member.answer([1, 0, 1, 0], never_asked) == Answer { messages: [jam] }
  expect member.answer([Int.max_value(); 4], never_asked) == Answer {}
  expect member.answer([0, 0, 0], never_asked) fails PositionError.wrong_length
  expect member.answer([0, 0, 0, 0, 0], never_asked) fails PositionError.wrong_length
  expect member.answer([0, -1, 0, 0], never_asked) fails PositionError.negative_count
}

test "an answer is in order, however its messages came about and however far apart they are" {
  var member = new_member(window: 1 << 56)
  last = (1 << 56) - 1
  for from in [1, 2] { _ = member.receive(from, message(:ready, 3, 1, "coffee")) }
  for (sender, sequence) in [(3, last), (3, 1), (1, 5), (3, 0)] {
    _ = member.receive(sender, message(:propose, sender, sequence, "tea"))
  }

  expect member.answer([0, 0, 0, 0], never_asked).messages == [
    message(:echo, 1, 5, "tea"),
    message(:echo, 3, 0, "tea"),
    message(:echo, 3, 1, "tea"),
    message(:ready, 3, 1, "coffee"),
    message(:echo, 3, last, "tea"),
  ]
}

test "broadcasts at both ends of a huge window are answered, before and after a restart" {
  var member = new_member(window: 1 << 40)
  (tea, jam) = (message(:echo, 1, 0, "tea"), message(:echo, 1, (1 << 40) - 1, "jam"))
  for echo in [jam, tea] { _ = member.receive(1, Message { ..echo, round: :propose }) }
  if each(false, true) {
    member = Member.restore(member.group, 0, member.snapshot(), []).member
  }

  expect member.answer([0, 0, 0, 0], never_asked) == Answer { messages: [tea, jam] }
  expect member.answer([0, 1, 0, 0], never_asked) == Answer { messages: [jam] }
}

const letters: List<Text> = ["a", "b", "c", "d", "e"]

// A group with a window of 2, after member 0 has broadcast each letter. Member 3 heard nothing.
fn after_letters() -> List<Member<Text>> {
  var members = List.filled_by(4, me => Member<Text>.new(Group.new(4, 1, window: 2), me))
  for letter in letters {
    var pending: List<(Int, Output<Text>)> = [(0, members[0].broadcast(letter))]
    while pending.pop() is some((from, output)) {
      for sent in output.messages {
        for to in 0..3 { pending.push((to, members[to].receive(from, sent))) }
      }
    }
  }

  members
}

test "the user is only asked for forgotten broadcasts in the peer's window" {
  var asked = List<BroadcastId>()
  answer = after_letters()[1].answer([2, 0, 0, 0], id => {
    asked.push(id)
    letters[id.sequence]
  })

  expect asked == [BroadcastId { sender: 0, sequence: 2 }]
  expect answer == Answer {
    messages: [message(:ready, 0, 2, "c"), message(:echo, 0, 3, "d"), message(:ready, 0, 3, "d")],
  }
}

test "a delivery that the user no longer has is unavailable, and the rest is still answered" {
  answer = after_letters()[1].answer([0, 0, 0, 0], id => if id.sequence == 1 { "b" } else { none })
  expect answer == Answer {
    messages: [message(:ready, 0, 1, "b")],
    unavailable: [BroadcastId { sender: 0, sequence: 0 }],
  }
}

data DiskError {}

fn read_broken_disk(_id: BroadcastId) -> Text? { fail DiskError {} }

test "a failure to read a past delivery is passed on, and isn't taken for one that's gone" {
  expect after_letters()[1].answer([0, 0, 0, 0], read_broken_disk) fails DiskError {}
}

test "a member that lost everything catches up, a window at a time" {
  var members = after_letters()
  for expected in letters.chunks(2) {
    position = copy members[3].delivered
    var delivered = List<Text>()
    for from in [1, 2] {
      for sent in members[from].answer(position, id => letters[id.sequence]).messages {
        output = members[3].receive(from, sent)
        expect output.misbehavior == []
        delivered += output.deliveries.map(delivery => delivery.value)
      }
    }

    expect delivered == expected
  }
}
