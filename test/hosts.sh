#!/bin/sh
# Builds the library for C, and runs the C programs. It runs in the package's folder.
set -eu

stet build --lib c lunch.stet -o dist/c
cc -O2 -c dist/c/lunch_rt.c -o dist/lunch_rt.o

build() {
  cc -O2 -Wall -Wextra -iquote dist/c "$@" hosts/c/menu.c \
    dist/lunch_rt.o dist/c/liblunch.a -pthread -o "dist/$(basename "$1" .c)"
}

# Runs the program under a heading of README.md, just as it's shown. It has to print what this
# function is given as input, and leave no memory behind.
run_example() {
  awk -v heading="$1" '
    /^##+ / { in_section = $0 == heading }
    in_code && /^```/ { exit }
    in_code { print }
    in_section && /^```c$/ { in_code = 1 }
  ' README.md > dist/example.c
  [ -s dist/example.c ] || { echo "README.md has no program under \"$1\""; exit 1; }
  build dist/example.c hosts/c/blocks.c
  dist/example > dist/example.out
  diff - dist/example.out
}

run_example "## Splitting a bill" <<'END'
Diner 0 pays 2800.
Diner 1 pays 1600.
Diner 2 pays 1600.
Diners 1 2 would save 200 by themselves.
END

run_example "### Running out of memory" <<'END'
1680
1680
600
Couldn't split the bill: memory ran out.
1680
1680
600
END

build hosts/c/demo.c
dist/demo > dist/demo.out
diff - dist/demo.out <<'END'
Ann    10.80
Bo     10.80
Cy      8.30
Dee     8.80
Eli     3.30
Total  42.00
Ann or Bo, Cy, Dee, Eli would save $1.20 by ordering separately.
Ann, Bo, Cy, Eli would save $0.70 by ordering separately.
END

for tests in tests swing_tests label_tests; do
  build hosts/c/$tests.c
  dist/$tests
done

build hosts/c/memory_tests.c hosts/c/blocks.c
dist/memory_tests
