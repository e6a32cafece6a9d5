// Members are saved and restored, from data that's sound and from data that isn't.
import bracha {
  BroadcastId, Group, Member, Misbehavior, NotAMember, Output, RestoreError, Round, Snapshot,
}
import ./helpers { message, new_member }

fn restore(snapshot: Snapshot<Text>, window: Size = 64) -> Member<Text> {
  Member.restore(Group.new(4, 1, window), 0, snapshot)
}

test "a restored member doesn't echo a second proposal" {
  var member = new_member()
  expect member.receive(3, message(:propose, 3, 0, "tea")).messages == [message(:echo, 3, 0, "tea")]

  member = restore(member.snapshot())
  second = message(:propose, 3, 0, "coffee")
  expect member.receive(3, second) == Output {
    misbehavior: [Misbehavior { member: 3, message: second, offense: :contradiction("tea") }],
  }
}

test "a restored member lists an equivocation's values in the order that it first heard them" {
  var member = new_member()
  _ = member.receive(2, message(:echo, 3, 0, "milk"))
  _ = member.receive(1, message(:echo, 3, 0, "coffee"))

  member = restore(member.snapshot())
  reports = member.receive(3, message(:propose, 3, 0, "tea")).misbehavior
  expect reports.map(report => report.offense) == [:equivocation(["milk", "coffee"])]
}

test "a snapshot holds a value once in each round, however many members back it" {
  var member = Member<Text>.new(Group.new(100, 33), 0)
  _ = member.broadcast("tea")
  for from in 1..100 {
    for round in [Round.echo, :ready] { _ = member.receive(from, message(round, 0, 0, "tea")) }
  }

  broadcasts = member.snapshot().broadcasts
  expect broadcasts.flat_map(saved => saved.echoes.values + saved.readies.values) == ["tea", "tea"]
}

test "a snapshot only restores its own member" {
  (group, snapshot) = (Group.new(4, 1), new_member().snapshot())
  expect Member.restore(group, 1, snapshot) fails RestoreError.other_member

  stranger = each(-1, 4)
  expect Member.restore(group, stranger, Snapshot {
    ..snapshot,
    member: stranger,
  }) fails NotAMember { member: stranger }
}

test "a snapshot only restores in its own group" {
  group = each(Group.new(5, 1), Group.new(4, 0), Group.new(4, 1, window: 32))
  expect Member.restore(group, 0, new_member().snapshot()) fails RestoreError.other_group
}

// With a window of 2, it has delivered five of member 3's broadcasts, and holds numbers 3 to 6.
fn full_snapshot() -> Snapshot<Text> {
  var member = new_member(window: 2)
  for sequence in 0..5 {
    for from in [1, 2] {
      _ = member.receive(from, message(:ready, 3, sequence, "tea"))
    }
  }

  for sequence in 5..7 { _ = member.receive(3, message(:propose, 3, sequence, "tea")) }
  var snapshot = member.snapshot()
  snapshot.broadcasts.sort_by(saved => saved.id.sequence)
  snapshot
}

test "a snapshot may reach the limit on state" {
  snapshot = full_snapshot()
  expect snapshot.broadcasts.map(saved => saved.id.sequence) == [3, 4, 5, 6]
  expect restore(snapshot, window: 2).snapshot() == snapshot
}

type Damage =
  | forgotten_broadcast
  | early_broadcast
  | repeated_broadcast
  | unknown_sender
  | unmade_broadcast
  | too_many_of_its_own
  | more_values_than_voters
  | repeated_value
  | unknown_voter
  | unknown_value
  | ready_without_cause
  | echoes_unanswered
  | readies_unanswered
  | missing_count
  | negative_count
  | more_delivered_than_made
  | endless_journal

fn damage(edit snapshot: Snapshot<Text>, kind: Damage) {
  match kind {
    :forgotten_broadcast => snapshot.broadcasts[0].id.sequence = 2
    :early_broadcast => snapshot.broadcasts[3].id.sequence = 7
    :repeated_broadcast => snapshot.broadcasts[3].id.sequence = 5
    :unknown_sender => snapshot.broadcasts[3].id.sender = 4
    :unmade_broadcast => snapshot.broadcasts[3].id = BroadcastId { sender: 0, sequence: 0 }
    :too_many_of_its_own => snapshot.next_sequence = 3
    :more_values_than_voters => snapshot.broadcasts[3].echoes.values.push("milk")
    :repeated_value => snapshot.broadcasts[0].readies.values.push("tea")
    :unknown_voter => snapshot.broadcasts[3].echoes.choices[4] = 0
    :unknown_value => snapshot.broadcasts[3].echoes.choices[1] = 1
    :ready_without_cause => _ = snapshot.broadcasts[0].readies.choices.swap_remove(1)
    :echoes_unanswered => for from in [1, 2] { snapshot.broadcasts[3].echoes.choices[from] = 0 }
    :readies_unanswered => _ = snapshot.broadcasts[0].readies.choices.swap_remove(0)
    :missing_count => snapshot.delivered.truncate(3)
    :negative_count => snapshot.delivered[1] = -1
    :more_delivered_than_made => snapshot.delivered[0] = 1
    :endless_journal => snapshot.last_entry = Int.max_value()
  }
}

test "a snapshot is refused if it's beyond the limit on state, or breaks the protocol's rules" {
  var snapshot = full_snapshot()
  damage(edit snapshot, each(Damage.all))
  expect restore(snapshot, window: 2) fails RestoreError.damaged
}
