#!/bin/sh
# Makes the release build, with all of its checks and proofs. A release demands more than `stet prove`
# does, so nothing else in the gate would notice that there's no server to ship. The gate runs the
# tests itself, and slow/online.py follows all of README.md's steps.
out="$PWD/out"
cd "$(dirname "$0")/.." || exit
exec stet release --no-tests -o "$out/"
