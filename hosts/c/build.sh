#!/bin/sh
# Builds the library into DIR, and a C program that calls it as DIR/program. The scripts in test/
# run side by side, so each has its own DIR.
#
#     hosts/c/build.sh SOURCE DIR
set -eu

stet build --lib c sortplan.stet -o "$2/c"
cc -O2 -Wall -Wextra -Werror -iquote "$2/c" "$1" "$2/c/sortplan_rt.c" "$2/c/libsortplan.a" \
  -pthread -o "$2/program"
