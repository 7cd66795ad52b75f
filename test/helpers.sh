# What the scripts share. They read it with `.`, and it has no #! line so that it isn't run as one.
set -eu
package=$PWD

fail() {
  echo "$*" >&2
  exit 1
}

# Moves to an empty folder, $program, which is removed when the script ends.
enter_empty_folder() {
  program=$(mktemp -d)
  trap 'rm -rf "$program"' EXIT
  cd "$program"
}

# Moves to a new program, which doesn't have this package yet.
enter_new_program() {
  enter_empty_folder
  stet new . tool empty
}

# Gives the program the limit that README.md says a saving program needs.
allow_saving() {
  sed 's|  may run nothing|  may edit ./|' package.stet > limits
  mv limits package.stet
}

# Prints the first block of code in language $1 that comes after README.md's heading $2, without
# its fences. It fails if there's none.
readme_block() {
  awk -v fence="\`\`\`$1" -v heading="$2" '
    in_block && $0 == "```" { exit }
    in_block { print }
    after_heading && $0 == fence { in_block = 1 }
    $0 == heading { after_heading = 1 }
    END { exit !in_block }
  ' "$package/README.md" || fail "README.md has no $1 block after '$2'"
}
