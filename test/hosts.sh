#!/bin/sh
set -e
# Builds the library, and runs the C++ programs that call it.

stet build --lib c howl.stet -o dist/c
for program in tests demo; do
  c++ -std=c++20 -O2 -Wall -Wextra -Werror -Idist/c "hosts/cpp/$program.cpp" dist/c/libhowl.a \
    -pthread -o "dist/$program"
  "dist/$program"
done
