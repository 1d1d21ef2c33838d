#!/bin/sh
# Builds the library for C, and runs the C tests and the planner. It runs in the package's folder.
set -eu

stet build --lib c combines.stet -o dist/c
for program in tests planner; do
  cc -O2 -Wall -Wextra -iquote dist/c "hosts/c/$program.c" dist/c/combines_rt.c \
    dist/c/combines_try.c dist/c/libcombines.a -pthread -lm -o "dist/$program"
done

dist/tests
dist/planner > dist/planner.txt
grep -q '^An extra truck' dist/planner.txt
grep -A 20 '^After 2 hours the cart breaks down' dist/planner.txt | grep -q '^An extra cart  *+[1-9]'
