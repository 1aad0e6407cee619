#!/bin/sh
# Measures the largest cross's memory against README.md's figure. That depends on the machine's
# allocator, so the gate doesn't run this. Run it in the package's folder.
set -eu

gigabytes=2.2
promise="peaked at about $gigabytes GB"
if ! tr '\n' ' ' < README.md | grep -qF "$promise"; then
  echo "README.md no longer says '$promise', so bring this script into line with it" >&2
  exit 1
fi

exec sh hosts/c/run_optimized.sh peak_memory $gigabytes
