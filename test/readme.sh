#!/bin/sh
# Releases the examples in README.md as a user would, and checks that they print what it says.
. test/user_project

release_example() {
  awk -v wanted="$1" '/^```/ { inside = /stet/ && ++seen == wanted; next } inside' \
    "$package/README.md" > "$scratch/example"
  release < "$scratch/example"
}

release_example 1
expect_printed 'send {"id":{"sender":0,"sequence":0},"round":"propose","value":"hello"}
send {"id":{"sender":0,"sequence":0},"round":"echo","value":"hello"}
send {"id":{"sender":0,"sequence":0},"round":"ready","value":"hello"}
deliver hello'

release_example 2
for me in 0 1 2 3; do
  test "$(echo "$printed" | sed -n "s/^member $me delivers //p" | tr '\n' ' ')" = "tea jam "
done

release_example 3
expect_printed 'jam is broadcast 1
pie is broadcast 2'
