test "supporters are counted for each value, which is stored once" {
  var tally = Tally<Text>.new(4)
  tally.add(0, "tea")
  tally.add(3, "coffee")
  tally.add(1, "tea")

  expect tally.support("tea") == 2 and tally.support("coffee") == 1 and tally.support("milk") == 0
  expect tally.vote_of(3) == "coffee" and tally.vote_of(2) is none
  expect tally.candidates.size == 2
}
