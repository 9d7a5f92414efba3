#!/bin/sh
# Runs the built program, $PROGRAM, on a real disk. It starts in an empty folder.
set -eu
umask 022

eligibles() { "$PROGRAM" data "$@"; }

expect_exit() {
  expected_code=$1
  shift
  code=0
  eligibles "$@" > out 2> err || code=$?
  if [ "$code" != "$expected_code" ]; then
    echo "$*: expected exit code $expected_code, but got $code: $(cat err)"
    exit 1
  fi
}

expect_text() {
  grep -qF -- "$2" "$1" || { echo "expected '$2' in $1, but got: $(cat "$1")"; exit 1; }
}

expect_exit 3 registers
expect_exit 0 init
expect_exit 0 create clerk --title Clerk

# No other account may read the journal.
ls -ld data data/* | cut -c 5-10 | sort -u > modes
[ "$(cat modes)" = ------ ] || { ls -ld data data/*; exit 1; }

expect_exit 0 add clerk cal --name 'Cal Cho' --score 90 --applied 2026-11-02
expect_exit 0 add clerk bob --name 'Bob Bay' --score 90 --applied 2026-11-03 --preference cp
expect_exit 0 list clerk
expect_text out '1  bob  90.00  CP'

expect_exit 0 issue clerk 2027-001 --to 'M. Gray'
expect_exit 1 select 2027-001 cal
expect_text err 'no approved objection: bob'
expect_exit 0 object 2027-001 bob --reason 'No license'
expect_exit 0 approve 2027-001 bob --by 'R. Hale' --reason Confirmed
expect_exit 0 select 2027-001 cal
expect_exit 0 history 2027-001
expect_text out 'Objection to bob approved by R. Hale: Confirmed'
expect_text out 'Closed: selected cal'

# A certificate that couldn't be printed is still issued, and the command says so.
code=0
eligibles issue clerk 2027-002 --to 'M. Gray' >&- 2> err || code=$?
[ "$code" = 5 ] || { echo "expected exit code 5 for lost output, but got $code"; exit 1; }
expect_text err 'any change was saved, but the output was lost'
expect_exit 0 certificates --open
expect_text out 2027-002
