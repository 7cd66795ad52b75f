#!/bin/sh
# Builds README.md's saving example, and checks that it starts a series only when it's told to.
. test/helpers.sh

enter_new_program
allow_saving
stet add "$package" stats/fdr
readme_block stet "## Surviving a restart" > src/main.stet
stet build src/main.stet --dev -o example
example=$program/example

# The example has to fail, give no test, and leave the folder as it was.
expect_refusal() {
  before=$(cksum ./* 2> /dev/null || true)
  if output=$("$example" "$@" 2> "$program/error"); then fail "'example $*' succeeded: $output"; fi
  [ -z "$output" ] || fail "'example $*' printed: $output"
  [ "$(cksum ./* 2> /dev/null || true)" = "$before" ] || fail "'example $*' changed the folder"
}

expect_missing() {
  expect_refusal
  grep -q begin "$program/error" || fail "the error doesn't say how to begin"
}

expect_test() {
  output=$("$example")
  [ "$output" = "test $1 has a threshold of $2" ] || fail "expected test $1 at $2, but got: $output"
}

mkdir home elsewhere
cd home
expect_missing
"$example" begin
expect_test 1 0.003571428571432
expect_test 2 0.001958525345626
expect_test 3 0.001133023694622
expect_refusal begin
cp series.json ../good.json
(cd ../elsewhere && expect_missing)
rm series.json
expect_missing

# Whatever is there and whatever it's told, only two runs may succeed or write: `begin` with no
# save, and no command with a good one.
for save in missing good empty cut_short damaged dead_link; do
  for command in "" begin bgein "begin now"; do
    rm -f series.json
    case $save in
      good) cp ../good.json series.json ;;
      empty) : > series.json ;;
      cut_short) head -c 100 ../good.json > series.json ;;
      damaged) sed 's/"test_count":3/"test_count":4/' ../good.json > series.json ;;
      dead_link) ln -s gone.json series.json ;;
    esac

    echo "$save save, told '$command'"
    case $save,$command in
      missing,begin) "$example" begin; expect_test 1 0.003571428571432 ;;
      good,) expect_test 4 0.000703534185936 ;;
      *) expect_refusal $command ;;
    esac
  done
done

# Runs that all try to begin at once share one series, and each gets a test of its own.
rm series.json
for run in 1 2 3 4 5 6 7 8; do
  (if "$example" begin 2> /dev/null; then touch "../began.$run"; fi; "$example" > "../ticket.$run") &
done
wait
[ "$(ls ../began.* | wc -l)" -eq 1 ] || fail "a series was begun more than once"
[ "$(cut -d ' ' -f 2 ../ticket.* | sort -n)" = "$(seq 8)" ] || fail "a test was repeated"
