#!/bin/sh
# Tests what the small caller prints. Its argument is the built caller.
set -eu

predict=$1
peas=hosts/c/sweet_pea.crop
hybrid='Color=C/c Pigment=P/p Pollen=L/l'
tester='Color=c/c Pigment=p/p Pollen=l/l'
scratch=$(mktemp -d)
trap 'rm -r "$scratch"' EXIT

cat > "$scratch/expected" <<'END'
Offspring
  Color=C/c Pigment=P/p Pollen=L/l  11/50 (22%)
  Color=C/c Pigment=P/p Pollen=l/l  3/100 (3%)
  Color=C/c Pigment=p/p Pollen=L/l  3/100 (3%)
  Color=C/c Pigment=p/p Pollen=l/l  11/50 (22%)
  Color=c/c Pigment=P/p Pollen=L/l  11/50 (22%)
  Color=c/c Pigment=P/p Pollen=l/l  3/100 (3%)
  Color=c/c Pigment=p/p Pollen=L/l  3/100 (3%)
  Color=c/c Pigment=p/p Pollen=l/l  11/50 (22%)
Traits
  flower=white pollen=long  1/4 (25%)
  flower=white pollen=round  1/4 (25%)
  flower=purple pollen=long  11/50 (22%)
  flower=red pollen=round  11/50 (22%)
  flower=purple pollen=round  3/100 (3%)
  flower=red pollen=long  3/100 (3%)
Wanted
  flower=red pollen=long  3/100 (3%)
Seeds needed: 99
END
"$predict" $peas "$hybrid" "$tester" 'flower=red pollen=long' 95% > "$scratch/out"
diff "$scratch/expected" "$scratch/out"
"$predict" $peas "$tester" "$hybrid" 'flower=red pollen=long' 95% > "$scratch/out"
diff "$scratch/expected" "$scratch/out"

"$predict" $peas "$tester" "$tester" flower=red 95% > "$scratch/out"
diff - "$scratch/out" <<'END'
Offspring
  Color=c/c Pigment=p/p Pollen=l/l  1/1 (100%)
Traits
  flower=white pollen=round  1/1 (100%)
Wanted
  flower=red  impossible
END

# Expects the caller to exit with 1, and to print only the message, on standard error. It exits without
# freeing.
refuses() {
  message=$1
  shift
  status=0
  ASAN_OPTIONS=detect_leaks=0 "$predict" "$@" > "$scratch/out" 2> "$scratch/errors" || status=$?
  echo "$message" | diff - "$scratch/errors"
  test ! -s "$scratch/out"
  test $status = 1
}

printf 'gene A A a\nlink A B 1%%\n' > "$scratch/bad"
refuses "$scratch/bad: line 2: there's no gene named 'B'" "$scratch/bad" A=A/a A=A/a t=x 95%
refuses "second parent: Pigment isn't given" $peas "$hybrid" Color=C/c flower=red 95%
refuses "trial: flower has no value named 'blue'" $peas "$hybrid" "$hybrid" flower=blue 95%
refuses "trial: the confidence has to be above 0 and below 1" $peas "$hybrid" "$hybrid" flower=red 95
refuses "trial: write the confidence as 95%, 0.95 or 19/20" $peas "$hybrid" "$hybrid" flower=red high

refuses "$scratch/missing: No such file or directory" "$scratch/missing" A=A/a A=A/a t=x 95%
: > "$scratch/empty"
refuses "$scratch/empty: the map has no genes" "$scratch/empty" A=A/a A=A/a t=x 95%

printf 'gene A A a\ngene B B b\ngene C C c\nlink A C 26%%\n' > "$scratch/markers"
set -- "$scratch/markers" 'A=A/a B=B/b C=C/c' 'A=a/a B=b/b C=c/c' 'A=a/a B=B/b C=c/c' 95%
refuses "$scratch/markers: line 4: one of A and C needs its own link to B, below 50%" "$@"
echo 'link A B 10%' >> "$scratch/markers"
"$predict" "$@" > "$scratch/out"
test "$(tail -n 1 "$scratch/out")" = 'Seeds needed: 299'

# The options go in any order, and change only the end of what's printed.
sed '$d' "$scratch/expected" > "$scratch/sized"
printf 'Seeds needed: 379\nConfidence with 200 seeds: 52.5511%%\n' >> "$scratch/sized"
for options in '--plants 5 --germination 80% --sown 200' '--sown 200 --germination 4/5 --plants 5'; do
  "$predict" $peas "$hybrid" "$tester" 'flower=red pollen=long' 95% $options > "$scratch/out"
  diff "$scratch/sized" "$scratch/out"
done

ends_with() {
  echo "$1" > "$scratch/line"
  shift
  "$predict" $peas "$tester" "$tester" "$@" > "$scratch/out"
  tail -n 1 "$scratch/out" | diff "$scratch/line" -
}

most=9223372036854775807
ends_with 'Seeds needed: 13' flower=white 95% --plants 10 --germination 90%
ends_with 'Confidence with 10 seeds: 100.0000%' flower=white 95% --plants 10 --sown 10
ends_with 'Confidence with 9 seeds: 0.0000%' flower=white 95% --plants 10 --sown 9
ends_with 'Confidence with 1 seeds: 1.0020%' flower=white 95% --germination 0.01002 --sown 1
ends_with "Confidence with $most seeds: 99.9999%" flower=white 95% --plants 10 --germination 90% --sown $most
ends_with 'Confidence with 0 seeds: impossible' Color=C/_ 95% --sown 0

# A target that's too rare to plan for still has its chance, and a plot's confidence.
printf 'gene A A a\ngene B B b\nlink A B 0.000000001\n' > "$scratch/tight"
"$predict" "$scratch/tight" 'A=A/a B=B/b' 'A=A/a B=B/b' 'A=A/A B=b/b' 95% --sown $most > "$scratch/out"
tail -n 3 "$scratch/out" > "$scratch/end"
diff - "$scratch/end" <<END
  A=A/A B=b/b  1/4000000000000000000 (2.5e-17%)
Seeds needed: more than $most
Confidence with $most seeds: 90.0325%
END

for wanted in flower=purple 'flower=purple Color=c/c'; do
  set -- $peas "$hybrid" "$hybrid" "$wanted" 95%
  for count in 5x '' ' 5' +5 -1 1.0 9223372036854775808; do
    refuses "trial: write the plants as a whole number below 2^63, with no sign" "$@" --plants "$count"
    refuses "trial: write the seeds sown as a whole number below 2^63, with no sign" "$@" --sown "$count"
  done
  refuses "trial: the plants have to be from 1 to 1000" "$@" --plants 0
  refuses "trial: the plants have to be from 1 to 1000" "$@" --plants 1001
  refuses "trial: the germination rate has to be above 0 and at most 1" "$@" --germination 0
  refuses "trial: the germination rate has to be above 0 and at most 1" "$@" --germination 101/100
  refuses "trial: write the germination rate as 95%, 0.95 or 19/20" "$@" --germination most
done

usage='usage: predict CROP_FILE PARENT PARENT WANTED CONFIDENCE [--plants N] [--germination RATE] [--sown N]'
for options in '--plants 2 --plants 3' '--seeds 5' 5 --sown '--plants --sown' '--plants 5x --sown'; do
  status=0
  "$predict" $peas "$hybrid" "$hybrid" flower=purple 95% $options > "$scratch/out" 2>&1 || status=$?
  echo "$usage" | diff - "$scratch/out"
  test $status = 2
done
