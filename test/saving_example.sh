#!/bin/sh
# Builds README.md's saving example, and checks that it starts a series only when it's told to.
set -eu
package=$PWD
program=$(mktemp -d)
trap 'rm -rf "$program"' EXIT
cd "$program"

stet new . tool empty
sed 's|  may run nothing|  may edit ./|' package.stet > limits && mv limits package.stet
stet add "$package" stats/fdr
awk '/^## Surviving a restart/ { found = 1 } found && /^```$/ { exit } code; found && /^```stet/ { code = 1 }' \
  "$package/README.md" > src/main.stet
stet build src/main.stet --dev -o example
example=$program/example

fail() {
  echo "$*" >&2
  exit 1
}

# The example has to fail, give no test, and leave the folder as it was.
expect_refusal() {
  before=$(cksum ./* 2> /dev/null || true)
  if output=$("$example" "$@" 2> "$program/error"); then fail "'example $*' succeeded: $output"; fi
  [ -z "$output" ] || fail "'example $*' printed: $output"
  [ "$(cksum ./* 2> /dev/null || true)" = "$before" ] || fail "'example $*' changed the folder"
}

expect_missing() {
  expect_refusal
  grep -q begin "$program/error" || fail "the error doesn't say how to begin"
}

expect_test() {
  output=$("$example")
  [ "$output" = "test $1 has a threshold of $2" ] || fail "expected test $1 at $2, but got: $output"
}

mkdir home elsewhere
cd home
expect_missing
"$example" begin
expect_test 1 0.003571428571432
expect_test 2 0.001958525345626
expect_test 3 0.001133023694622
expect_refusal begin
(cd ../elsewhere && expect_missing)
rm series.json
expect_missing
