# Adds the package to a new project, as README.md says to, and moves into that project. The shell
# scripts in test/ begin by sourcing this, so each has a project of its own.
set -eu

package=$PWD
project=$(mktemp -d)
trap 'rm -rf "$project"' EXIT
cd "$project"
mkdir src
head -n 1 "$package/package.stet" > package.stet
stet add "$package" wildlife/bearings
cp package.stet unlimited

# Shows the last command's output, and fails the script.
fail() {
  cat output
  echo "${0##*/}: $1"
  exit 1
}

# Expects src/main.stet to run, and print exactly $1.
expect_printed() {
  stet run src/main.stet > printed 2> output || fail "the program didn't run"
  [ "$(cat printed)" = "$1" ] || fail "it printed '$(cat printed)', and not '$1'"
}

# Expects the compiler to refuse the project with the error code $1, in words that include $2.
expect_refused() {
  if stet check > output 2>&1; then fail "the program should have been refused"; fi
  grep "error: $1:" output | grep -qF "$2" || fail "it should have been refused with $1, for $2"
}

# Makes $1 the project's only limit. It has to be a line that README.md gives.
limit_to() {
  grep -qF "\`$1\`" "$package/README.md" || fail "README.md doesn't give the line '$1'"
  { cat unlimited; printf '\nlimits src/main.stet\n  %s\n' "$1"; } > package.stet
}
