// The claims would be worth nothing if a Network couldn't deliver anything.
test "the network that's proved about delivers a broadcast to each honest member" {
  var network = Network.new(Group.new(4, 1), Set.of([3]))
  network.broadcast(0, 42)

  var passed = 0
  while network.history.sent.get(passed) is some(packet) {
    for me in 0..3 { network.receive(me, packet.from, packet.message) }
    passed += 1
  }

  receipts = network.history.receipts
  expect receipts.map(receipt => (receipt.member, receipt.delivery.value)).sorted()
    == [(0, 42), (1, 42), (2, 42)]
}
