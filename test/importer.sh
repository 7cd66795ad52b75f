#!/bin/sh
# Releases the demo as a program that imports this package. Such a release proves some of the
# package's claims again, and can fail even though `stet prove` passes here.
. test/helpers.sh

enter_new_program
stet add "$package" stats/fdr
sed 's|^import fdr |import stats/fdr |' "$package/demo/main.stet" > src/main.stet
stet accept
stet release
out/main | grep "110 true alarms, 0 false"
