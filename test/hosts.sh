#!/bin/sh
# Builds the library for C, and runs each caller in hosts/c. It runs in the package's folder.
set -eu

stet build --lib c concourse.stet -o dist/c

compile() {
  cc -O2 -Wall -Wextra -Werror -iquote dist/c "hosts/c/$1.c" \
    dist/c/concourse_rt.c dist/c/concourse_try.c dist/c/libconcourse.a -pthread -o "dist/$1"
}

compile year_end
dist/year_end > dist/year_end.txt
diff hosts/c/year_end.txt dist/year_end.txt

compile tests
dist/tests

compile large
dist/large

compile speed
dist/speed
