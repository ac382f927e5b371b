#!/bin/sh
set -e
# Builds the library for C, and runs its callers.

stet build --lib c surge.stet -o dist/c

compile() {
  cc -O2 -Wall -Wextra -Werror -iquote dist/c "hosts/c/$1.c" dist/c/surge_rt.c dist/c/libsurge.a \
    -pthread -o "dist/$1"
}

compile demo
dist/demo > dist/demo.txt
diff hosts/c/demo.expected dist/demo.txt

compile tests
dist/tests
