#!/bin/sh
set -e
# Builds README.md's first example, and checks that it prints what README.md says.

# Prints the first block of code in this language.
first_block() {
  awk -v fence="\`\`\`$1" 'inside && /^```/ { exit } inside { print } $0 == fence { inside = 1 }' README.md
}

stet build --lib c howl.stet -o tmp/readme
first_block cpp > tmp/readme/example.cpp
first_block text > tmp/readme/expected.txt
c++ -std=c++20 -O2 -Wall -Wextra -Werror -Itmp/readme -Ihosts/cpp tmp/readme/example.cpp \
  tmp/readme/libhowl.a -pthread -o tmp/readme/example
tmp/readme/example > tmp/readme/printed.txt
diff tmp/readme/expected.txt tmp/readme/printed.txt
