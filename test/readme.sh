#!/bin/sh
# Runs README.md's examples as they're shown.
set -eu

# Prints one of README.md's blocks, given its language and its position among that language's.
block() {
  awk -v fence="\`\`\`$1" -v wanted="$2" '
    /^```/ { is_inside = $0 == fence && ++seen == wanted; next }
    is_inside' README.md
}

block text 1 | diff examples/town.plan -
block text 2 | diff examples/sorted.txt -

# The last command sorts the pieces, and those before it build the program.
sh -ec "$(block sh 1 | sed '$d')"
sh -ec "$(block sh 1 | tail -n 1)" > dist/sorted.txt
diff examples/sorted.txt dist/sorted.txt

block c 1 > dist/example.c
cc -O2 -Wall -Wextra -Werror -iquote dist/c dist/example.c dist/c/libsortplan.a -pthread \
  -o dist/example
test "$(dist/example)" = "$(printf 'bin 1\nreread house[1]')"
