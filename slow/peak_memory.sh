#!/bin/sh
# Measures the largest cross against the first figure in GB that README.md gives. That depends on the
# machine's allocator, so the gate doesn't run this. Run it in the package's folder.
exec sh hosts/c/run_optimized.sh peak_memory "$(grep -o '[0-9.]* GB' README.md | sed 's/ GB//;q')"
