#!/bin/sh
# Follows README.md's steps for bytes that were stored without versions, though their payload was
# already past its first.
. test/user_project
. "$package/test/prices"

# This is the package as it was when it wrote such bytes.
mkdir -p "$scratch/earlier/proofs"
for file in $(cd "$package" && echo *.stet proofs/*.stet); do
  sed 's/is Bytes { is_saved = true }/is Bytes/' "$package/$file" > "$scratch/earlier/$file"
done
cleanly stet add "$scratch/earlier" you/bracha

release_prices "$cents" '
  var member = Member<Price>.new(Group.new(size: 1, faults: 0), me: 0)
  _ = broadcast(edit member, 250)
  store(:bytes, "first", member.snapshot())
  store(:bytes, "2", broadcast(edit member, 75))
  store(form, "first", load<Snapshot<Price>>(:bytes, "first"))
  store(form, "2", load<Entry<Price>>(:bytes, "2"))
  Console.print("{amounts(restore(form, "first", ["2"]))}")'
expect_of_each_form '[75]'
rm stored/*.bytes

cleanly stet add "$package" you/bracha
stet release 2>&1 | grep -q 'error: old-bytes' || fail "the old bytes would have been misread"
cleanly stet accept src/main.stet \
  from_deps/you_bracha/messages.Entry:lost from_deps/you_bracha/snapshot.Snapshot:lost

release_prices "$cents" '
  store(form, "first", load<Snapshot<Price>>(:json, "first"))
  store(form, "2", load<Entry<Price>>(:json, "2"))
  restored = restore(form, "first", ["2"])
  said = restored.member.answer([0], _ => none).messages.map(sent => sent.value.amount)
  Console.print("{amounts(restored)} {said}")'
expect_of_each_form '[75] [250, 250, 250, 75, 75, 75]'
