// Member 1's part in a broadcast by member 0.
fn new_instance(size: Size, faults: Size) -> Instance<Text> {
  Instance.new(Group.new(size, faults), me: 1, sender: 0)
}

test "a proposal is echoed, and is accepted after a round of echoes and a round of readies" {
  var instance = new_instance(4, 1)
  expect instance.hear(0, :propose, "tea") == [:echo]
  expect instance.hear(0, :echo, "tea") == []
  expect instance.hear(2, :echo, "tea") == [:ready]
  expect instance.hear(0, :ready, "tea") == []
  expect instance.accepted() is none
  expect instance.hear(2, :ready, "tea") == []
  expect instance.accepted() == "tea"
}

test "a member that was told something else joins in once an honest member must be ready" {
  var instance = new_instance(7, 2)
  expect instance.hear(0, :propose, "coffee") == [:echo]
  expect instance.hear(2, :ready, "tea") == []
  expect instance.hear(3, :ready, "tea") == []
  expect instance.hear(4, :ready, "tea") == [:ready]
  expect instance.accepted() is none
  expect instance.hear(5, :ready, "tea") == []
  expect instance.accepted() == "tea"
}

test "echoes of different values don't add up" {
  var instance = new_instance(4, 1)
  expect instance.hear(0, :echo, "tea") == []
  expect instance.hear(2, :echo, "tea") == []
  expect instance.hear(3, :echo, "coffee") == []

  // Its own echo completes the quorum.
  expect instance.hear(0, :propose, "tea") == [:echo, :ready]
}

test "three echoes aren't enough among five members, since two such sets may share only the liar" {
  var instance = new_instance(5, 1)
  for member in [0, 2, 3] { expect instance.hear(member, :echo, "tea") == [] }
  expect instance.hear(4, :echo, "tea") == [:ready]
}

test "a member is ready with only one value, whatever it hears later" {
  var instance = new_instance(4, 1)
  _ = instance.hear(0, :ready, "tea")
  expect instance.hear(2, :ready, "tea") == [:ready]
  for member in [0, 2, 3] { expect instance.hear(member, :echo, "coffee") == [] }
  expect instance.accepted() == "tea"
}
