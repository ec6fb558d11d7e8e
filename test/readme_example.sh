#!/bin/sh
# Runs README.md's examples in a new project that adds this package, as a user would.
set -eu

package=$PWD
work=$(mktemp -d)
trap 'rm -rf "$work"' EXIT

cd "$work"
mkdir src
cp "$package/package.stet" .

# Runs the nth block of Stet, and checks that it prints what README.md says.
run_example() {
  awk -v n="$1" '/^```/ { inside = $0 == "```stet" && ++seen == n; next } inside' \
    "$package/README.md" > src/main.stet
  [ -d deps ] || stet add "$package" local/penalties

  printed=$(stet run src/main.stet)
  if [ "$printed" != "$2" ] || ! grep -qF "It prints \`$2\`" "$package/README.md"; then
    echo "README.md's example $1 printed: $printed" >&2
    exit 1
  fi
}

run_example 1 "7 crates cost 3500"
run_example 2 "slots [2, 0, 1, 0, 1] cost 600"
run_example 3 "constraint 2 takes the score from 250 to 280"
