#!/bin/sh
# Builds the library for C, and runs the C programs against it. It runs in the package's folder.
set -eu

stet build --lib c cracks.stet -o dist/c

compile() {
  cc -O2 -Wall -Wextra -Werror -iquote dist/c "$1" dist/c/libcracks.a -pthread -lm -o "$2"
}

for demo in demo survey_demo; do
  compile hosts/c/$demo.c dist/$demo
  dist/$demo > dist/$demo.txt
  diff hosts/c/$demo.expected dist/$demo.txt
done

# Prints README.md's fenced block in this language.
readme_block() {
  sed -n '/^```'"$1"'$/,/^```$/p' README.md | grep -v '^```'
}

readme_block c > dist/example.c
compile dist/example.c dist/example
dist/example > dist/example.txt
readme_block text | diff - dist/example.txt

compile hosts/c/test.c dist/test
dist/test 1000
