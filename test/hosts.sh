#!/bin/sh
# Builds the library for C, and runs the C programs. It runs in the package's folder.
set -eu

stet build --lib c odds.stet -o dist/c

# The sanitizers also fail a program that leaks what the library gave it.
compile() {
  cc -O1 -Wall -Wextra -Werror -fsanitize=address,undefined -fno-sanitize-recover=all \
    -iquote dist/c "hosts/c/$1.c" dist/c/odds_rt.c dist/c/libodds.a -pthread -o "dist/$1"
}

compile tests
dist/tests

compile predict
sh hosts/c/test_predict.sh dist/predict
