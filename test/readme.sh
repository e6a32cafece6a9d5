#!/bin/sh
# Releases README.md's examples and the demo of restarts as a user would, and checks their output.
. test/user_project

release_example() {
  awk -v wanted="$1" '/^```/ { inside = /stet/ && ++seen == wanted; next } inside' \
    "$package/README.md" > "$scratch/example"
  release < "$scratch/example"
}

release_example 1
expect_printed 'send {"id":{"sender":0,"sequence":0},"round":"propose","value":"hello"}
send {"id":{"sender":0,"sequence":0},"round":"echo","value":"hello"}
send {"id":{"sender":0,"sequence":0},"round":"ready","value":"hello"}
deliver hello'

sed 's|^import bracha|import you/bracha|' "$package/demo/restarting.stet" > "$scratch/example"
release < "$scratch/example"
for me in 0 1 2 3; do
  test "$(echo "$printed" | sed -n "s/^member $me delivers //p" | tr '\n' ' ')" = "tea jam "
done

release_example 2
expect_printed 'jam is broadcast 1
pie is broadcast 2'
