#!/bin/sh
# Upgrades a program by README.md's steps, and has it carry on from its old data.
#
# A build of b0ef477 recorded and wrote old_program/, so never write that again. It read all.bin as
# a list and as an array, and had the two types below, each with Series in place of Save.
. test/helpers.sh

enter_new_program
allow_saving
cp -r "$package/test/old_program/." .

# Step 1
stet add "$package" stats/fdr

# Step 2. The program starts with README.md's example of a list.
readme_block stet "### Lists of series" > src/main.stet
cat >> src/main.stet <<'END'

data Monitors is bytes.Bytes { all: List<Save> }
data Named is bytes.Bytes { by_name: Map<Text, Series> }

fn carry_on(edit series: Series) {
  verdict = series.verdict(1) else panic("test 1 has no verdict")
  pending = series.threshold(2) else panic("test 2 isn't pending")
  allowance = series.allowance()
  ticket = series.ask()
  Console.print("{verdict} {pending} {allowance} {ticket.test} {ticket.threshold}")
}

fn main() {
  array = bytes.try_decode<[Save; 2]>(io.read("all.bin")) else fail DamagedSave {}
  monitors = bytes.try_decode<Monitors>(io.read("monitors.bin")) else fail DamagedSave {}
  named = bytes.try_decode<Named>(io.read("named.bin")) else fail DamagedSave {}
  var others = (array.list() + monitors.all).map(save => save.to_series()) + named.by_name.values()
  for edit series in others { carry_on(edit series) }

  var all = load_all()
  for edit series in all { carry_on(edit series) }
  save_all(all)
  if load_all().map(series => series.test_count) != [3, 3] { panic("the new save is wrong") }
}
END

# Step 3
words=""
until stet accept $words > asked 2>&1; do
  cat asked
  given=$words
  new=$(grep -oE '[^ `]+(:same|=[^ `]+)' asked | sed 's|=NEW|=from_deps/stats_fdr/fdr.Save|')
  words=$(printf '%s\n' $given $new | sort -u)
  [ "$words" != "$given" ]
done

for _ in array monitors named list; do
  echo "discovery 0.011059907834109 0.031797235023027 3 0.006183098080489"
  echo "discovery 0.00714285714286 0.03571428571428 3 0.003917050691248"
done > expected
stet run src/main.stet > got
diff expected got
