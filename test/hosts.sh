#!/bin/sh
set -e
# Builds the library for C, and runs its callers.

stet build --lib c surge.stet -o dist/c

compile() {
  cc -O2 -Wall -Wextra -Werror -iquote dist/c "hosts/c/$1.c" dist/c/surge_rt.c dist/c/libsurge.a \
    -pthread -o "dist/$1"
}

# Prints README.md's block of code in this language.
shown() { sed -n "/^\`\`\`$1\$/,/^\`\`\`\$/p" README.md | sed '1d;$d'; }

compile example
dist/example > dist/example.txt
shown c | diff - hosts/c/example.c
shown text | diff - dist/example.txt

compile demo
dist/demo > dist/demo.txt
diff hosts/c/demo.expected dist/demo.txt

compile tests
dist/tests
