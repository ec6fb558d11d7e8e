# Tries programs as a user would: each in a new project that adds this package, on a machine that
# had nothing cached. A script sources this from the package's top, and ends with `finish`.
set -eu

package=$PWD
work=$(mktemp -d)
trap 'rm -rf "$work"' EXIT
failures=0

# Adding the package is slow, so it's done once, and each program starts from a copy of the result.
project=$work/now/project
export STET_CACHE="$work/now/cache"
mkdir -p "$project/src"
cp package.stet "$project"
(cd "$project" && stet add "$package" local/penalties)
cp -R "$work/now" "$work/added"

# Starts a new project for the program on standard input. Takes its name, for when a check fails.
new_project() {
  rm -rf "$work/now"
  cp -R "$work/added" "$work/now"
  cat > "$project/src/main.stet"
  echo "$1" > "$work/name"
}

# Drops even what adding the package cached, as on a machine that has just checked the project out.
empty_cache() { rm -rf "$STET_CACHE"; }

fail() {
  echo "FAILED: $1" >&2
  failures=$((failures + 1))
}

# Takes a command of stet's that has to pass on the project.
must_pass() {
  if ! (cd "$project" && stet "$@") > "$work/log" 2>&1 < /dev/null; then
    fail "stet $* of $(cat "$work/name")"
    cat "$work/log" >&2
  fi
}

# The ordinary proof comes first, since a release searches longer.
must_prove_and_release() {
  must_pass prove
  must_pass release
}

# Takes what the project's release has to print.
must_print() {
  printed=$("$project/out/main") || printed="no answer"
  [ "$printed" = "$1" ] || fail "$(cat "$work/name") printed: $printed"
}

finish() { [ "$failures" -eq 0 ]; }
