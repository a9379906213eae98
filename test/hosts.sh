#!/bin/sh
# Builds the library for C, and runs the C programs. It runs in the package's folder.
set -eu

stet build --lib c lunch.stet -o dist/c
cc -O2 -c dist/c/lunch_rt.c -o dist/lunch_rt.o

build() {
  cc -O2 -Wall -Wextra -iquote dist/c "hosts/c/$1.c" hosts/c/menu.c \
    dist/lunch_rt.o dist/c/liblunch.a -pthread -o "dist/$1"
}

build demo
dist/demo > dist/demo.out
diff - dist/demo.out <<'END'
Ann    10.80
Bo     10.80
Cy      8.30
Dee     8.80
Eli     3.30
Total  42.00
Ann or Bo, Cy, Dee, Eli would save $1.20 by ordering separately.
Ann, Bo, Cy, Eli would save $0.70 by ordering separately.
END

for tests in tests swing_tests label_tests memory_tests; do
  build $tests
  dist/$tests
done
