# For scripts to source. It installs the package in a new project of a user's, and goes there.
set -eu

package=$PWD
scratch=$(mktemp -d)
trap 'rm -rf "$scratch"' EXIT

fail() {
  echo "$1" >&2
  exit 1
}

# Runs a command, and only shows what it printed if it fails or reports an error.
cleanly() {
  "$@" > "$scratch/log" 2>&1 && ! grep -q 'error:' "$scratch/log" ||
    fail "$(cat "$scratch/log"; echo "failed: $*")"
}

# Releases the program on standard input. It sets `printed` to what the release prints, which has to
# be what an ordinary build does. Pass `accept` if it saves types of its own, since Stet has any
# such program record them first.
release() {
  cat > src/main.stet
  if [ "${1-}" = accept ]; then cleanly stet accept; fi
  cleanly stet release
  cleanly stet build
  printed=$(out/main)
  expect_printed "$(tmp/main)"
}

expect_printed() {
  test "$printed" = "$1" || fail "$(printf 'expected:\n%s\nbut got:\n%s' "$1" "$printed")"
}

cleanly stet new "$scratch/app" tool empty
cd "$scratch/app"
cleanly stet add "$package" you/bracha
