#!/bin/sh
# README.md's allowances are tighter for an optimized build than for the one that a script gets.
set -eu

mkdir -p tmp
program=tmp/allowances_are_enough
trap 'rm -f "$program"' EXIT
stet build test/allowances_are_enough.stet -o "$program"
"$program"
