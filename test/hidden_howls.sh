#!/bin/sh
set -e
# Builds the library, and runs the C++ tests of howls among other sound. They have a script of their
# own, so that they run beside the others.

stet build --lib c howl.stet -o tmp/hidden_howls
c++ -std=c++20 -O2 -Wall -Wextra -Werror -Itmp/hidden_howls hosts/cpp/hidden_howls.cpp \
  tmp/hidden_howls/libhowl.a -pthread -o tmp/hidden_howls/tests
tmp/hidden_howls/tests
