#!/bin/sh
# Checks that a program in C still builds against the package, and gets the right answers.
set -eu

command -v cc >/dev/null || { echo "there's no C compiler" >"$SKIP_FILE"; exit 0; }

out=$(mktemp -d)
trap 'rm -r "$out"' EXIT
stet build twosides.stet --lib c -o "$out"
cc -iquote "$out" test/host.c "$out/twosides_rt.c" "$out/libtwosides.a" -pthread -o "$out/host"
"$out/host"
