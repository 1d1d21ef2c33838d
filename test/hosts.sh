#!/bin/sh
# Builds the library for C, and runs the C tests, the planner and README.md's examples. It runs in
# the package's folder.
set -eu

stet build --lib c combines.stet -o dist/c

# Compiles the C file $1 as dist/$2.
compile() {
  cc -O2 -Wall -Wextra -iquote dist/c "$1" dist/c/combines_rt.c dist/c/combines_try.c \
    dist/c/libcombines.a -pthread -lm -o "dist/$2"
}

compile hosts/c/tests.c tests
dist/tests

compile hosts/c/planner.c planner
dist/planner > dist/planner.txt
grep -q '^An extra truck' dist/planner.txt
grep -A 20 '^After 2 hours the cart breaks down' dist/planner.txt | grep -q '^An extra cart  *+[1-9]'

# Prints README.md's block number $2, of those in the language $1.
block() {
  awk -v fence='```'"$1" -v wanted="$2" '
    $0 == "```" { inside = 0 }
    inside { print }
    $0 == fence { inside = (++seen == wanted) }' README.md
}

block c 1 > dist/example.c
block text 1 > dist/example.txt
compile dist/example.c example
dist/example > dist/printed.txt
diff dist/example.txt dist/printed.txt

# The lines on replanning go before the example's last `return`, and add to what it prints.
{ block c 1 | sed '/^  return status;$/,$d'; block c 2; block c 1 | tail -n 2; } > dist/example.c
block text 2 >> dist/example.txt
compile dist/example.c example
dist/example > dist/printed.txt
diff dist/example.txt dist/printed.txt
