#!/bin/sh
# Tests what the small caller prints. Its argument is the built caller.
set -eu

predict=$1
peas=hosts/c/sweet_pea.crop
hybrid='Color=C/c Pigment=P/p Pollen=L/l'
tester='Color=c/c Pigment=p/p Pollen=l/l'
scratch=$(mktemp -d)
trap 'rm -r "$scratch"' EXIT

cat > "$scratch/expected" <<'END'
Offspring
  Color=C/c Pigment=P/p Pollen=L/l  11/50 (22%)
  Color=C/c Pigment=P/p Pollen=l/l  3/100 (3%)
  Color=C/c Pigment=p/p Pollen=L/l  3/100 (3%)
  Color=C/c Pigment=p/p Pollen=l/l  11/50 (22%)
  Color=c/c Pigment=P/p Pollen=L/l  11/50 (22%)
  Color=c/c Pigment=P/p Pollen=l/l  3/100 (3%)
  Color=c/c Pigment=p/p Pollen=L/l  3/100 (3%)
  Color=c/c Pigment=p/p Pollen=l/l  11/50 (22%)
Traits
  flower=white pollen=long  1/4 (25%)
  flower=white pollen=round  1/4 (25%)
  flower=purple pollen=long  11/50 (22%)
  flower=red pollen=round  11/50 (22%)
  flower=purple pollen=round  3/100 (3%)
  flower=red pollen=long  3/100 (3%)
Wanted
  flower=red pollen=long  3/100 (3%)
Seeds needed: 99
END
"$predict" $peas "$hybrid" "$tester" 'flower=red pollen=long' 95% > "$scratch/out"
diff "$scratch/expected" "$scratch/out"
"$predict" $peas "$tester" "$hybrid" 'flower=red pollen=long' 95% > "$scratch/out"
diff "$scratch/expected" "$scratch/out"

"$predict" $peas "$tester" "$tester" flower=red 95% > "$scratch/out"
diff - "$scratch/out" <<'END'
Offspring
  Color=c/c Pigment=p/p Pollen=l/l  1/1 (100%)
Traits
  flower=white pollen=round  1/1 (100%)
Wanted
  flower=red  impossible
END

# Expects the caller to exit with 1, and to print only the message. It exits without freeing.
refuses() {
  message=$1
  shift
  status=0
  ASAN_OPTIONS=detect_leaks=0 "$predict" "$@" > "$scratch/out" 2>&1 || status=$?
  echo "$message" | diff - "$scratch/out"
  test $status = 1
}

printf 'gene A A a\nlink A B 1%%\n' > "$scratch/bad"
refuses "$scratch/bad: line 2: there's no gene named 'B'" "$scratch/bad" A=A/a A=A/a t=x 95%
refuses "second parent: Pigment isn't given" $peas "$hybrid" Color=C/c flower=red 95%
refuses "trial: flower has no value named 'blue'" $peas "$hybrid" "$hybrid" flower=blue 95%
refuses "trial: the confidence has to be above 0 and below 1" $peas "$hybrid" "$hybrid" flower=red 95
refuses "trial: write the confidence as 95%, 0.95 or 19/20" $peas "$hybrid" "$hybrid" flower=red high
