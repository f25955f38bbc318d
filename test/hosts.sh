#!/bin/sh
# Builds the library and the C programs that call it, and runs them.
set -eu

stet build --lib c sortplan.stet -o dist/c

build() {
  cc -O2 -Wall -Wextra -Werror -iquote dist/c "hosts/c/$1.c" dist/c/sortplan_rt.c \
    dist/c/libsortplan.a -pthread -o "dist/$1"
}

build interface_test
dist/interface_test
