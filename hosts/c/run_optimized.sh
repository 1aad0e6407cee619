#!/bin/sh
# Builds one of these C programs without sanitizers, so that it can be measured, and runs it. The
# arguments are its name, and then its own. It runs in the package's folder.
set -eu

name=$1
shift
out=dist/$name
stet build --lib c odds.stet -o "$out"
cc -O2 -Wall -Wextra -Werror -iquote "$out" "hosts/c/$name.c" "$out/odds_rt.c" "$out/libodds.a" \
  -pthread -o "$out/run"
"$out/run" "$@"
