#!/bin/sh
# Changes get their turn while real reports overlap without a break.
set -eu

eligibles() { "$PROGRAM" data "$@"; }

eligibles init > /dev/null
eligibles create clerk --title Clerk > /dev/null

# Long names make the journal large, so that each report holds it for a while.
name=$(printf '%0100000d' 0)
for n in $(seq 60); do
  eligibles add clerk "c$n" --name "$name" --score 90 --applied 2026-11-02 > /dev/null
done

# The first change has to make the queue, as it does for a journal from an earlier version.
rm data/journal.queue

deadline=$(($(date +%s) + 40))
print_reports() {
  while [ ! -e finished ]; do
    [ "$(date +%s)" -lt "$deadline" ] || { echo "the changes were kept waiting"; exit 1; }
    eligibles registers > /dev/null 2>> warnings
  done
}

readers=
for _ in $(seq 8); do
  print_reports &
  readers="$readers $!"
done

sleep 1
code=0
for n in $(seq 10); do eligibles retitle clerk --title "Clerk $n" > /dev/null || code=1; done
touch finished
for pid in $readers; do wait "$pid" || code=1; done
[ "$code" = 0 ]

# A report that saw a change while it was being saved would have warned that it was interrupted.
if grep warning warnings; then exit 1; fi
