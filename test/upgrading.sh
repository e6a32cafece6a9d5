#!/bin/sh
# Releases a user's program again and again as its payload changes, on what the earlier ones stored.
. test/user_project
. "$package/test/prices"

release_prices "$dollars" '
  var member = Member<Price>.new(Group.new(size: 1, faults: 0), me: 0)
  store(form, "first", member.snapshot())
  store(form, "1", broadcast(edit member, 3))
  store(form, "second", member.snapshot())
  Console.print("{amounts(restore(form, "first", ["1"]))}")'
expect_of_each_form '[3]'

release_prices "$cents" '
  var restored = restore(form, "second", [])
  said = restored.member.answer([0], _ => none).messages.map(sent => (sent.round, sent.value.amount))
  Console.print("{amounts(restore(form, "first", ["1"]))} {amounts(restored)} {said}")
  store(form, "2", broadcast(edit restored.member, 250))
  Console.print("{amounts(restore(form, "first", ["1", "2"]))}")'
expect_of_each_form '[300] [] [(propose, 300), (echo, 300), (ready, 300)]
[300, 250]'

release_prices "$mills" 'Console.print("{amounts(restore(form, "first", ["1", "2"]))}")'
expect_of_each_form '[3000, 2500]'
