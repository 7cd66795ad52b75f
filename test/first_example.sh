#!/bin/sh
# Follows README.md's "Try it", and expects the output that it shows.
. test/helpers.sh

enter_empty_folder
steps=$(readme_block sh "## Try it")
eval "$(echo "$steps" | sed 's|PATH/TO/THIS/FOLDER|"$package"|')"
readme_block stet "## Try it" > src/main.stet

# The first line is a prompt and a command, and the rest is what that prints.
readme_block console "## Try it" > ../shown
eval "$(sed -n '1s/^\$ //p' ../shown)" > ../got
tail -n +2 ../shown | diff - ../got
