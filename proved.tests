// The claims would be worth nothing if a Network couldn't deliver anything.
test "the network that's proved about delivers a broadcast to each honest member" {
  var network = Network.new(Group.new(4, 1), Set.of([3]))
  network.broadcast(0, 42)

  var passed = 0
  while network.history.sent.get(passed) is some(packet) {
    for me in 0..3 { network.receive(me, packet.from, packet.message) }
    passed += 1
  }

  receipts = network.history.receipts
  expect receipts.map(receipt => (receipt.member, receipt.delivery.value)).sorted()
    == [(0, 42), (1, 42), (2, 42)]
}

test "the observer that's proved about keeps its report of a misquote" {
  var observer = Observer.new(Group.new(4, 1), 0)
  echo = Message<Int> { id: BroadcastId { sender: 0, sequence: 0 }, round: :echo, value: 7 }
  observer.broadcast(42)
  for _ in 0..2 { observer.receive(3, echo) }
  observer.raise_window(Group.new(4, 1, window: 100))
  observer.receive(3, echo)
  expect observer.reports == [Misbehavior { member: 3, message: echo, offense: :misquote(42) }]
}

test "the saver that's proved about is restored with a delivery from its journal" {
  var saver = Saver.new(Group.new(4, 1), 0)
  ready = Message<Int> { id: BroadcastId { sender: 0, sequence: 0 }, round: :ready, value: 42 }
  saver.broadcast(42)
  saver.save(first_kept: each(1, 2))
  for from in [1, 2] { saver.receive(from, ready) }

  restored = saver.restart()
  expect restored.member.last_entry == 3
  expect restored.deliveries == [Delivery { id: ready.id, value: 42 }]
}

test "a restored member that's proved about carries on as the original does" {
  var saver = Saver.new(Group.new(4, 1), 0)
  ready = Message<Int> { id: BroadcastId { sender: 0, sequence: 0 }, round: :ready, value: 42 }
  for _ in 0..3 { saver.broadcast(42) }
  for from in [1, 2] { saver.receive(from, ready) }
  saver.save(first_kept: 1)

  var original = copy saver.live.member, restored = saver.restart().member
  expect broadcast_on_copies(edit original, edit restored, 7)
  expect receive_on_copies(edit original, edit restored, 3, ready)
  expect answer_on_copies(original, restored, [0, 0, 0, 0], Map())
  expect restored.last_entry == 7
}

test "the saver that's proved about is raised twice from one snapshot" {
  var saver = Saver.new(Group.new(4, 1, window: 1), 0)
  for window in [2, 3] {
    for value in 0..5 { saver.broadcast(value) }
    saver.raise_window(Group.new(4, 1, Size(window)))
  }

  for value in 0..5 { saver.broadcast(value) }
  expect saver.snapshot.window == 1 and saver.restart().member.next_sequence == 3
}

test "a member of the network that's proved about catches up on forgotten broadcasts" {
  var network = Network.new(Group.new(4, 1, window: 1), Set())
  var passed = 0
  for value in 0..3 {
    network.broadcast(0, value)
    while network.history.sent.get(passed) is some(packet) {
      for me in 0..3 { network.receive(me, packet.from, packet.message) }
      passed += 1
    }
  }

  for count in 0..3 {
    for from in [1, 2] {
      for message in network.answer(from, [count, 0, 0, 0]) { network.receive(3, from, message) }
    }
  }

  expect network.members[3].delivered == [3, 0, 0, 0]
}

test "the network that's proved about has room for more once its window is raised" {
  var network = Network.new(Group.new(4, 1, window: 1), Set.of([3]))
  for value in 0..2 { network.broadcast(0, value) }
  expect network.members[0].next_sequence == 1

  network.raise_window(Group.new(4, 1, window: 2))
  network.broadcast(0, 1)
  expect network.members[0].next_sequence == 2
}
