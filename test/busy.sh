#!/bin/sh
# Four clerks fill one register at the same time, and then race to select the same candidate.
set -eu

eligibles() { "$PROGRAM" data "$@"; }

eligibles init > /dev/null
eligibles create clerk --title Clerk > /dev/null

# Scores repeat, and every third candidate is a veteran.
add_candidates() {
  for n in $(seq "$1" 4 2000); do
    preference=
    if [ $((n % 3)) = 0 ]; then preference=--preference=tp; fi
    eligibles add clerk "c$n" --name "Candidate $n" --score $((70 + n * 7 % 31)) \
      --applied "2026-11-$((10 + n % 19))" $preference > /dev/null
  done
}

clerks=
for clerk in 1 2 3 4; do
  add_candidates "$clerk" &
  clerks="$clerks $!"
done
for pid in $clerks; do wait "$pid"; done

eligibles list clerk | tail -n +2 > ranked
[ "$(wc -l < ranked)" = 2000 ]
LC_ALL=C sort -b -k3,3nr -k4,4r -k5,5 -k2,2 ranked | diff ranked -

for clerk in 1 2 3 4; do eligibles issue clerk "all$clerk" --to Gray --names 2000 > /dev/null; done
top=$(awk 'NR == 1 { print $2 }' ranked)
for clerk in 1 2 3 4; do
  (code=0; eligibles select "all$clerk" "$top" > /dev/null 2>&1 || code=$?; echo "$code" >> codes) &
done
wait
[ "$(sort codes | tr -d '\n')" = 0111 ]

# The largest selection takes everyone who is left.
eligibles issue clerk rest --to Gray --names 2000 > /dev/null
eligibles select rest $(awk 'NR > 1 { print $2 }' ranked) > /dev/null
[ "$(eligibles list clerk | wc -l)" = 1 ]
[ "$(eligibles certificates --open | wc -l)" = 4 ]
