#!/bin/sh
# Times a trait with 59,048 rules, which is slow to compile. Run it in the package's folder.
exec sh hosts/c/run_optimized.sh many_rules 10
