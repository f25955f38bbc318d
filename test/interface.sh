#!/bin/sh
# Checks the library as a C program sees it.
set -eu

hosts/c/build.sh hosts/c/interface_test.c tmp/interface
tmp/interface/program
