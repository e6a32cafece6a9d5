# For scripts to source after user_project. It has a program that stores prices, in three versions.

dollars='data Price { amount: u16 }
Price is Json, Bytes'

cents='data PriceV1 is Json, Bytes { amount: u16 }
data Price { amount: u32 }
Price is Json, Bytes {
  is_saved = true
  version = 2
  fn upgrade(take old: PriceV1) -> Price { Price { amount: u32(old.amount) * 100 } }
}'

mills="$(echo "$cents" | sed 's/Price /PriceV2 /g')"'
data Price { amount: Int }
Price is Json, Bytes {
  is_saved = true
  version = 3
  fn upgrade(take old: PriceV2) -> Price { Price { amount: Int(old.amount) * 10 } }
}'

mkdir stored
sed 's|^  may run nothing$|&\
  may edit stored/|' package.stet > "$scratch/limits"
mv "$scratch/limits" package.stet

# It takes a version of Price, and statements to run for each `form`.
release_prices() {
  release accept <<END
import you/bracha { Entry, Group, Member, Restored, Snapshot }
import bytes { Bytes }
import io
import json { Json }

$1

type Form = bytes | json

fn store<T: Json + Bytes<bytes.Anywhere>>(form: Form, name: Str, value: T) {
  stored = if form == :json { json.encode(value).into_bytes() } else { bytes.encode(value) }
  io.save("stored/{name}.{form.name}", stored)
}

fn load<T: Owned + Json + Bytes<bytes.Anywhere>>(form: Form, name: Str) -> T {
  stored = io.read("stored/{name}.{form.name}")
  if form == :json { return json.decode<T>(stored) }
  bytes.try_decode<T>(stored) else panic("unreadable")
}

fn broadcast(edit member: Member<Price>, amount: u16) -> Entry<Price> {
  member.broadcast(Price { amount }).entry else panic("a broadcast makes an entry")
}

fn restore(form: Form, snapshot: Str, journal: [Str]) -> Restored<Price> {
  entries = journal.map(name => load<Entry<Price>>(form, name))
  Member.restore(Group.new(size: 1, faults: 0), 0, load<Snapshot<Price>>(form, snapshot), entries)
}

fn amounts(restored: Restored<Price>) -> List<Int> {
  restored.deliveries.map(delivery => Int(delivery.value.amount))
}

fn run(form: Form) {
  $2
}

fn main() {
  for form in Form.all { run(form) }
}
END
}

expect_of_each_form() {
  expect_printed "$1
$1"
}
