#!/bin/sh
# Runs the checks of speed, which are all in hosts/c/speed_test.c.
set -eu

hosts/c/build.sh hosts/c/speed_test.c tmp/speed

# This takes some seconds, but would take hours if a search visited every pair of routes.
timeout 120 tmp/speed/program
