#!/bin/sh
# Disguises a small copy of the timing load. The digest comes from the program before it was tuned.
set -eu
export DISGUISE_KEY='test key'
bench="$(dirname "$0")/../bench"
expected='d0562832b286f14b13eb0b4d96a708869505b19a62a7fb796ac6dc31130c8d30  -'

disguise() { "$PROGRAM" policy "$@" | sha256sum; }

cp "$bench/union.policy" policy
python3 "$bench/make_dump.py" 5000 > dump
[ "$(disguise dump)" = "$expected" ]
[ "$(disguise < dump)" = "$expected" ]
[ "$(cat dump | disguise)" = "$expected" ]

mkfifo named_pipe
timeout 60 sh -c 'cat dump > named_pipe' &
[ "$(disguise named_pipe)" = "$expected" ]
wait
