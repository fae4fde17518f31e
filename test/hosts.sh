#!/bin/sh
# Builds the library for C, and runs the demo and the C tests. It runs in the package's folder.
set -e

stet build --lib c tubes.stet -o dist/c
for program in demo demo_tests tests; do
  cc -O2 -Wall -Wextra -Werror -iquote dist/c "hosts/c/$program.c" hosts/c/plant.c dist/c/libtubes.a \
    -pthread -o "dist/$program"
done

dist/tests
dist/demo_tests dist/demo_tests.txt
dist/demo > dist/demo.txt
diff hosts/c/demo.expected dist/demo.txt
