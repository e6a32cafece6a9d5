import ./tests/helpers { message, new_member }

// Receives a message that has to go on record, in the member's next entry. Returns the rest of the
// output.
fn Member.receive_new(edit self, from: Int, message: Message<T>) -> Output<T> {
  number = @last_entry + 1
  output = @receive(from, message)
  expect output.entry == Entry { member: @me, number, from, message }
  Output { ..output, entry: none }
}

// Has members 1 and 2 say that they're ready, which is enough for member 0 to accept the value.
// Returns the values that it then delivers.
fn settle(edit member: Member<Text>, sender: Int, sequence: Int, value: Str) -> List<Text> {
  ready = message(:ready, sender, sequence, value)
  expect member.receive_new(1, ready) == Output {}
  member.receive(2, ready).deliveries.map(delivery => delivery.value)
}

test "a broadcast is proposed, echoed, confirmed and delivered" {
  var member = new_member()
  proposal = message(:propose, 0, 0, "tea")
  echo = message(:echo, 0, 0, "tea")
  ready = message(:ready, 0, 0, "tea")

  expect member.broadcast("tea") == Output {
    entry: Entry { member: 0, number: 1, from: 0, message: proposal },
    messages: [proposal, echo],
  }

  expect member.receive_new(1, echo) == Output {}
  expect member.receive_new(2, echo) == Output { messages: [ready] }
  expect member.receive_new(1, ready) == Output {}
  expect member.receive_new(2, ready)
    == Output { deliveries: [Delivery { id: ready.id, value: "tea" }] }
  expect member.receive_new(3, ready) == Output {}
}

test "a member that's alone delivers its broadcasts at once" {
  var member = Member<Int>.new(Group.new(1, 0), 0)
  for sequence in 0..3 {
    id = BroadcastId { sender: 0, sequence }
    expect member.broadcast(7).deliveries == [Delivery { id, value: 7 }]
  }
}

test "in a pair with no faults, one ready is enough, even ahead of its echo" {
  group = Group.new(2, 0)
  var sender = Member<Text>.new(group, 0), peer = Member<Text>.new(group, 1)
  proposal = message(:propose, 0, 0, "tea")
  (echo, ready) = (message(:echo, 0, 0, "tea"), message(:ready, 0, 0, "tea"))
  delivered = Output<Text> {
    messages: [ready],
    deliveries: [Delivery { id: ready.id, value: "tea" }],
  }

  expect sender.broadcast("tea").messages == [proposal, echo]
  expect peer.receive_new(0, proposal) == Output { messages: [echo] }
  expect peer.receive_new(0, echo) == delivered
  expect sender.receive_new(1, ready) == delivered and sender.last_entry == 2
  expect sender.receive_new(1, echo) == Output {} and sender.last_entry == 3
}

test "a broadcast waits for its sender's earlier ones, and for nobody else's" {
  var member = new_member()
  expect settle(edit member, 3, 2, "third") == []
  expect settle(edit member, 3, 1, "second") == []
  expect settle(edit member, 1, 0, "other") == ["other"]
  expect settle(edit member, 3, 0, "first") == ["first", "second", "third"]
  expect member.delivered == [0, 1, 0, 3]
}

test "all the broadcasts that waited for an earlier one are delivered with it" {
  var member = new_member()
  count = each(12, 64)
  for sequence in reverse 1..count { expect settle(edit member, 3, sequence, "{sequence}") == [] }
  expect settle(edit member, 3, 0, "0") == List.filled_by(count, sequence => "{sequence}")
}

test "a member that repeats itself counts once" {
  var member = new_member()
  round = each(Round.echo, Round.ready)
  expect member.receive_new(3, message(round, 1, 0, "tea")) == Output {}
  for _ in 0..4 {
    expect member.receive(3, message(round, 1, 0, "tea")) == Output {}
  }
}

test "a member's own messages may come back to it" {
  var member = new_member()
  for sent in member.broadcast("tea").messages { expect member.receive(0, sent) == Output {} }
  expect member.receive_new(1, message(:echo, 0, 0, "tea")) == Output {}
}

test "a message from the member itself is ignored, whatever it says" {
  var member = new_member()
  (bogus, ready) = (message(:propose, 9, -1, "tea"), message(:ready, 1, 0, "tea"))
  for own in [bogus, message(:echo, 1, 64, "tea"), ready] {
    expect member.receive(0, own) == Output {}
  }

  expect member.receive(4, bogus) fails NotAMember { member: 4 }

  // Had its own ready counted, this second one would have made it join in.
  expect member.receive_new(1, ready) == Output {} and member.last_entry == 1
}

test "a number outside the group is refused" {
  stranger = each(-1, 4)
  expect Member<Text>.new(Group.new(4, 1), stranger) fails NotAMember { member: stranger }

  var member = new_member()
  expect member.receive(stranger, message(:echo, 1, 0, "tea")) fails NotAMember { member: stranger }
}

fn text_of_failure<R, E: Shown>(call: fn() -> R fails E) -> Text? {
  _ = call() catch failure { return "{failure}" }
  none
}

test "a failure's text names the first thing that's wrong" {
  expect text_of_failure(() => Group.new(3, 1, window: 0))
    == "a group needs more than three times as many members as faults"
  expect text_of_failure(() => Group.new(4, 1, window: 0))
    == "a group's window has to be at least 1"

  member = new_member()
  expect text_of_failure(() => Member<Text>.new(member.group, 4)) == "the group has no member 4"
  expect text_of_failure(() => member.answer([-1, 0, 0], _ => none))
    == "a position needs one count for each member"
  expect text_of_failure(() => member.answer([-1, 0, 0, 0], _ => none))
    == "a position can't have a negative count"
}

test "a message beyond the window is refused until there's room for it" {
  var member = new_member(window: 2)
  early = message(:propose, 3, 2, "third")
  expect member.receive(3, early) fails TooEarly { id: early.id }
  expect member.instances.is_empty()

  expect settle(edit member, 3, 0, "first") == ["first"]
  expect member.receive(3, early).messages == [message(:echo, 3, 2, "third")]
  expect member.receive(3, message(:echo, 3, Int.max_value(), "last")) fails TooEarly { .. }
}

test "a refusal names the broadcast's sender, and not the member that the message came from" {
  var member = new_member()
  expect member.receive(1, message(:echo, 2, 64, "tea")) fails TooEarly {
    id: BroadcastId { sender: 2, sequence: 64 },
  }
}

test "the default window has room for 64 of each sender's broadcasts, and no more" {
  var member = Member<Text>.new(Group.new(4, 1), 0)
  for sequence in 0..64 {
    expect member.receive_new(1, message(:propose, 1, sequence, "tea"))
      == Output { messages: [message(:echo, 1, sequence, "tea")] }
    expect member.broadcast("tea").messages[0] == message(:propose, 0, sequence, "tea")
  }

  expect member.receive(1, message(:propose, 1, 64, "tea")) fails TooEarly { .. }
  expect member.broadcast("tea") fails TooEarly { .. }
}

test "a member can't get more than a window ahead with its own broadcasts" {
  var member = new_member(window: 2)
  for value in ["first", "second"] { _ = member.broadcast(value) }
  expect member.broadcast("third") fails TooEarly { id: BroadcastId { sender: 0, sequence: 2 } }

  expect settle(edit member, 0, 0, "first") == ["first"]
  expect member.broadcast("third").messages[0] == message(:propose, 0, 2, "third")
}

test "old broadcasts are forgotten, and can't be started again" {
  var member = new_member(window: 2)
  for sequence in 0..1000 { expect settle(edit member, 3, sequence, "tea") == ["tea"] }
  expect member.instances.size == 2

  expect member.receive(3, message(:propose, 3, 997, "coffee")) == Output {}
  for from in [1, 2] {
    expect member.receive(from, message(:ready, 3, 997, "coffee")) == Output {}
  }

  expect member.instances.size == 2
}

test "a flood from one member fills only its own votes, and crowds nobody out" {
  var member = new_member(window: 2)
  for sender in 1..4 {
    for sequence in 0..50 {
      for attempt in 0..20 {
        _ = member.receive(
          3,
          message(:echo, sender, sequence, "junk {attempt}"),
        ) catch TooEarly(_) {
          continue
        }
      }
    }
  }

  expect member.instances.size == 6
  expect member.instances.all((id, _) => member.statement(3, id, :echo) == "junk 0")
  expect settle(edit member, 1, 0, "tea") == ["tea"]
}

fn report(member: Int, message: Message<Text>, offense: Offense<Text>) -> Output<Text> {
  Output { misbehavior: [Misbehavior { member, message, offense }] }
}

test "a second value in one round is reported, and the first one stands" {
  var member = new_member()
  round = each(Round.all)
  (first, second) = (message(round, 3, 0, "tea"), message(round, 3, 0, "coffee"))
  _ = member.receive(3, first)

  expect member.receive(3, second) == report(3, second, :contradiction("tea"))
  expect member.receive(3, first) == Output {}
}

test "a contradiction is reported each time that it arrives, and makes no entry" {
  var member = new_member()
  expect member.receive_new(3, message(:echo, 3, 0, "jam")) == Output {}

  pie = message(:echo, 3, 0, "pie")
  for _ in 0..2 {
    expect member.receive(3, pie) == report(3, pie, :contradiction("jam"))
  }

  expect member.last_entry == 1
}

test "a contradiction is still noticed after the broadcast is delivered" {
  var member = new_member()
  expect settle(edit member, 3, 0, "tea") == ["tea"]

  late = message(:ready, 3, 0, "coffee")
  expect member.receive(1, late) == report(1, late, :contradiction("tea"))
}

test "echoing one value and being ready with another is no contradiction" {
  var member = new_member()
  expect member.receive_new(1, message(:echo, 3, 0, "tea")) == Output {}
  expect member.receive_new(1, message(:ready, 3, 0, "coffee")) == Output {}
}

test "a proposal in another member's name is reported, and doesn't take the real one's place" {
  var member = new_member()
  forged = message(:propose, 1, 0, "coffee")
  expect member.receive(3, forged) == report(3, forged, :impersonation)
  expect member.receive(1, message(:propose, 1, 0, "tea")).messages == [message(:echo, 1, 0, "tea")]
}

test "an impersonation is reported even if its broadcast is too early, or is forgotten" {
  var member = new_member(window: 1)
  early = message(:propose, 1, 5, "pie")
  expect member.receive(1, early) fails TooEarly { id: early.id }
  expect member.receive(3, early) == report(3, early, :impersonation)

  expect settle(edit member, 1, 0, "tea") == ["tea"]
  expect settle(edit member, 1, 1, "jam") == ["jam"]
  late = message(:propose, 1, 0, "pie")
  expect member.receive(1, late) == Output {}
  expect member.receive(3, late) == report(3, late, :impersonation)
}

test "a message about a broadcast that can't exist is reported, and isn't kept" {
  var member = new_member()
  (sender, sequence) = each((-1, 0), (4, 0), (1, -1), (1, Int.min_value()), (0, 0))
  bogus = message(each(Round.all), sender, sequence, "tea")

  expect member.receive(3, bogus) == report(3, bogus, :no_such_broadcast)
  expect member.instances.is_empty()
}

test "a sender that told the others something else is reported once, when that's certain" {
  faults = Size(each(2, 3, 33))
  liar = 3 * faults
  var member = Member<Text>.new(Group.new(liar + 1, faults), 0)
  proposal = message(:propose, liar, 0, "coffee")
  echo = message(:echo, liar, 0, "tea")
  _ = member.receive(liar, proposal)

  // This many echoes could all be lies.
  for from in 1..=faults { expect member.receive_new(from, echo) == Output {} }
  expect member.receive_new(faults + 1, echo) == report(liar, proposal, :equivocation(["tea"]))
  expect member.receive_new(faults + 2, echo) == Output {}
}

test "a sender is also caught if its proposal arrives after the echoes" {
  var member = new_member()
  for from in [1, 2] {
    expect member.receive_new(from, message(:echo, 3, 0, "tea")) == Output {}
  }

  proposal = message(:propose, 3, 0, "coffee")
  expect member.receive(3, proposal).misbehavior
    == report(3, proposal, :equivocation(["tea"])).misbehavior
}

test "a sender that tells each member something different is caught" {
  var member = new_member()
  proposal = message(:propose, 3, 0, "coffee")
  _ = member.receive(3, proposal)
  expect member.receive_new(1, message(:echo, 3, 0, "tea")) == Output {}

  // One of these two echoes could be a lie, but not both.
  expect member.receive_new(2, message(:echo, 3, 0, "milk"))
    == report(3, proposal, :equivocation(["tea", "milk"]))
}

test "an equivocation lists the echoed values first, each as it was first heard, restart or not" {
  var member = Member<Text>.new(Group.new(7, 2), 0)
  votes = [(1, Round.ready, "pie"), (3, :echo, "jam"), (2, :echo, "fig"), (4, :ready, "jam")]
  for (from, round, value) in votes {
    expect member.receive_new(from, message(round, 6, 0, value)) == Output {}
  }

  if each(false, true) {
    member = Member.restore(member.group, 0, member.snapshot(), []).member
  }

  proposal = message(:propose, 6, 0, "tea")
  expect member.receive_new(6, proposal) == Output {
    ..report(6, proposal, :equivocation(["jam", "fig", "pie"])),
    messages: [message(:echo, 6, 0, "tea")],
  }
}

test "a sender is caught by the time that another value than its proposal is delivered" {
  var member = new_member()
  proposal = message(:propose, 3, 0, "coffee")
  _ = member.receive(3, proposal)
  ready = message(:ready, 3, 0, "tea")
  expect member.receive_new(1, ready) == Output {}

  // The echoes may not arrive until the broadcast is forgotten.
  output = member.receive(2, ready)
  expect output.deliveries == [Delivery { id: ready.id, value: "tea" }]
  expect output.misbehavior == report(3, proposal, :equivocation(["tea"])).misbehavior
}

test "a liar can't frame a sender by backing other values in both rounds" {
  var member = new_member()
  var arrivals: List<(Int, Message<Text>)> = [
    (3, message(:echo, 1, 0, "coffee")),
    (3, message(:ready, 1, 0, "milk")),
  ]
  arrivals.insert(each(0..3), (1, message(:propose, 1, 0, "tea")))
  for (from, arrival) in arrivals { expect member.receive(from, arrival).misbehavior == [] }
}

fn misquote(member: Int, vote: Message<Text>, proposed: Str) -> Misbehavior<Text> {
  Misbehavior { member, message: vote, offense: :misquote(proposed) }
}

test "a sender that misquotes its own proposal is reported, once in each round" {
  var member = new_member()
  expect member.receive(3, message(:propose, 3, 0, "tea")).misbehavior == []

  echo = message(:echo, 3, 0, "coffee")
  expect member.receive_new(3, echo) == report(3, echo, :misquote("tea"))
  expect member.receive(3, echo) == Output {}

  second_echo = message(:echo, 3, 0, "milk")
  expect member.receive(3, second_echo) == report(3, second_echo, :contradiction("coffee"))

  ready = message(:ready, 3, 0, "milk")
  expect member.receive_new(3, ready) == report(3, ready, :misquote("tea"))
}

test "a late proposal shows up its sender's echo, its ready and its equivocation, in that order" {
  var member = new_member()
  (echo, ready) = (message(:echo, 3, 0, "coffee"), message(:ready, 3, 0, "milk"))
  expect member.receive_new(3, ready) == Output {}
  expect member.receive_new(3, echo) == Output {}
  expect member.receive_new(1, echo) == Output {}

  proposal = message(:propose, 3, 0, "tea")
  expect member.receive_new(3, proposal) == Output {
    messages: [message(:echo, 3, 0, "tea")],
    misbehavior: [
      misquote(3, echo, "tea"),
      misquote(3, ready, "tea"),
      Misbehavior { member: 3, message: proposal, offense: :equivocation(["coffee", "milk"]) },
    ],
  }
}

test "a misquote still counts as a vote, and those who echo the same aren't blamed" {
  var member = new_member()
  (proposal, echo) = (message(:propose, 3, 0, "tea"), message(:echo, 3, 0, "coffee"))
  expect member.receive(3, proposal).misbehavior == []
  expect member.receive_new(3, echo) == report(3, echo, :misquote("tea"))
  expect member.receive_new(1, echo) == report(3, proposal, :equivocation(["coffee"]))
  expect member.receive_new(2, echo) == Output { messages: [message(:ready, 3, 0, "coffee")] }
}

test "a false vote that follows a true one is a contradiction, and no misquote" {
  var member = new_member()
  round = each(Round.echo, Round.ready)
  _ = member.receive(3, message(:propose, 3, 0, "tea"))
  expect member.receive_new(3, message(round, 3, 0, "tea")) == Output {}

  second = message(round, 3, 0, "coffee")
  expect member.receive(3, second) == report(3, second, :contradiction("tea"))
}

test "a proposal that arrives after the delivery still shows up a misquote" {
  var member = new_member()
  echo = message(:echo, 3, 0, "coffee")
  expect member.receive_new(3, echo) == Output {}
  expect settle(edit member, 3, 0, "tea") == ["tea"]
  expect member.receive(3, message(:propose, 3, 0, "tea")).misbehavior == [misquote(3, echo, "tea")]
}

// Has members 1 and 2 echo one of member 0's broadcasts and be ready with it, which delivers it.
fn back_own_broadcast(edit member: Member<Text>, sequence: Int, value: Str) {
  var delivered = List<Text>()
  for round in [Round.echo, :ready] {
    for from in [1, 2] {
      output = member.receive(from, message(round, 0, sequence, value))
      expect output.misbehavior == []
      delivered += output.deliveries.map(delivery => delivery.value)
    }
  }

  expect delivered == [value]
}

test "a member that misquotes the observer is reported, before delivery and after it" {
  var member = new_member()
  (echo, ready) = (message(:echo, 0, 0, "coffee"), message(:ready, 0, 0, "coffee"))
  expect member.broadcast("tea").misbehavior == []
  expect member.receive_new(3, echo) == report(3, echo, :misquote("tea"))

  back_own_broadcast(edit member, 0, "tea")
  expect member.receive_new(3, ready) == report(3, ready, :misquote("tea"))
  for vote in [echo, ready] { expect member.receive(3, vote) == Output {} }
}

test "in a group with no faults, a member that's misquoted blames the liar and not itself" {
  var member = Member<Text>.new(Group.new(3, 0), 0)
  echo = message(:echo, 0, 0, "coffee")
  expect member.broadcast("tea").misbehavior == []
  expect member.receive_new(2, echo) == report(2, echo, :misquote("tea"))
}

test "a misquote is reported until its broadcast is forgotten" {
  var member = new_member(window: 1)
  for sequence, value in ["tea", "milk"] {
    expect member.broadcast(value).misbehavior == []
    back_own_broadcast(edit member, sequence, value)
  }

  expect member.receive(3, message(:echo, 0, 0, "coffee")) == Output {}
  echo = message(:echo, 0, 1, "coffee")
  expect member.receive_new(3, echo) == report(3, echo, :misquote("milk"))
}

test "a member that too many liars turn against its own proposal doesn't report itself" {
  var member = new_member()
  ready = message(:ready, 0, 0, "coffee")
  _ = member.broadcast("tea")
  expect member.receive_new(1, ready) == report(1, ready, :misquote("tea"))
  expect member.receive_new(2, ready) == Output {
    messages: [ready],
    deliveries: [Delivery { id: ready.id, value: "coffee" }],
    misbehavior: [misquote(2, ready, "tea")],
  }

  expect member.receive(0, ready) == Output {}
}
