#!/bin/sh
# Times a trait with 6,560 rules. slow/ten_genes.sh has the one with 59,048.
exec sh hosts/c/run_optimized.sh many_rules 8
