#!/bin/sh
# Runs README.md's example in a new project that adds this package, as a user would.
set -eu

package=$PWD
work=$(mktemp -d)
trap 'rm -rf "$work"' EXIT

cd "$work"
mkdir src
cp "$package/package.stet" .
sed -n '/^```stet$/,/^```$/p' "$package/README.md" | sed '/^```/d' > src/main.stet
stet add "$package" local/penalties

printed=$(stet run src/main.stet)
if [ "$printed" != "7 crates cost 3500" ]; then
  echo "README.md's example printed: $printed" >&2
  exit 1
fi
