#!/bin/sh
# Builds the library for C, and runs the programs in hosts/c against it.
set -eu

stet build --lib c plow.stet -o dist/c

compile() {
  cc -O2 -Wall -Wextra -Werror -iquote dist/c "hosts/c/$1.c" dist/c/plow_rt.c dist/c/libplow.a -pthread -o "dist/$1"
}

compile tests
dist/tests
