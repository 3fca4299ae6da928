#!/bin/sh
# However near the process is to its limit on memory, work that's stopped has to leave its gates.
set -eu

mkdir -p tmp
program=tmp/full_process
log=tmp/full_process.log
trap 'rm -f "$program" "$log"' EXIT
stet build tests/full_process.stet -o "$program" > "$log" 2>&1 || { cat "$log"; exit 1; }
failures=0

# The first argument is the kind of work, and the rest are the sizes to try, in MiB.
try() {
  work=$1
  shift
  for size in "$@"; do
    if ! STET_MEMORY=500000000 "$program" "$work" "$size" > "$log" 2>&1 \
      || grep -q 'cleanup failed' "$log"; then
      echo "$work, beside $size MiB: $(grep -m 1 'cleanup failed' "$log" || tail -n 5 "$log")"
      failures=$((failures + 1))
    fi
  done
}

try writes 380 395 400 410 425 435 445
for work in overlapping_reads upgrades joint_writes reads_and_writes; do try "$work" 380 395 410 425; done
for work in on_stripes handed_over waiters own_gates many_stripes; do try "$work" 420 440 470; done

[ "$failures" -eq 0 ]
