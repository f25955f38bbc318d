#!/bin/sh
# Runs README.md's examples.
set -eu

stet build --lib c sortplan.stet -o dist/c
cc -O2 -iquote dist/c hosts/c/sorter.c dist/c/libsortplan.a -pthread -o dist/sorter
dist/sorter examples/town.plan < examples/pieces.txt > dist/sorted.txt
diff examples/sorted.txt dist/sorted.txt

sed -n '/^```c$/,/^```$/p' README.md | grep -v '^```' > dist/example.c
cc -O2 -Wall -Wextra -Werror -iquote dist/c dist/example.c dist/c/libsortplan.a -pthread \
  -o dist/example
test "$(dist/example)" = "$(printf 'bin 1\nreread house[1]')"
