#!/bin/sh
set -e
# A release's header is where the C++ programmer reads what's proved. It has to call every claim
# proved. It doesn't for a `claim every method` on an exported type, even one that is.

stet release --no-tests --lib c howl.stet -o tmp/release
grep -q "Claims proved about the Stet source" tmp/release/howl.h
if grep -A3 "not proved" tmp/release/howl.h; then exit 1; fi
