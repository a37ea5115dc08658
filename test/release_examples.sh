#!/bin/sh
set -e

# Releases one of README.md's examples, unchanged, and checks what it prints.
check_example() {
  program=$(awk -v n="$1" '/^```/ { inside = /stet$/ && ++seen == n; next } inside' README.md)
  printed=$(printf '%s\n' "$program" | sh test/support/release_program.sh)
  [ "$printed" = "$2" ] || { echo "example $1 printed: $printed"; exit 1; }
}

check_example 1 'worth 6.09
implies 0.251'
check_example 2 '0.248: from 103.46
0.748: from 94.56'
check_example 3 'by Monday: -0.40'
[ "$(grep -c '^```stet$' README.md)" = 3 ] || { echo "README.md has an unchecked example"; exit 1; }
