#!/bin/sh
# Runs the examples in README.md, and checks that they print what it says.
set -eu

run_example() {
  mkdir -p tmp
  file="tmp/readme_$1.stet"
  awk -v wanted="$1" '/^```/ { inside = /stet/ && ++seen == wanted; next } inside' README.md |
    sed 's|you/bracha|bracha|' > "$file"
  stet run "$file"
}

printed=$(run_example 1)
test "$(echo "$printed" | tail -n 1)" = "deliver hello"

printed=$(run_example 2)
for me in 0 1 2 3; do
  test "$(echo "$printed" | sed -n "s/^member $me delivers //p" | tr '\n' ' ')" = "tea jam "
done
