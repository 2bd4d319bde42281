#!/bin/sh
# Builds the library for C, and runs the C programs against it. It runs in the package's folder.
set -eu

stet build --lib c cracks.stet -o dist/c

compile() {
  cc -O2 -Wall -Wextra -Werror -iquote dist/c "hosts/c/$1.c" dist/c/libcracks.a -pthread -lm -o "dist/$1"
}

for demo in demo survey_demo; do
  compile $demo
  dist/$demo > dist/$demo.txt
  diff hosts/c/$demo.expected dist/$demo.txt
done

compile test
dist/test 1000
