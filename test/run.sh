#!/bin/sh
# Runs the built program, $PROGRAM, on a real pipe and a full device.
set -eu
export DISGUISE_KEY='test key'

echo 't.a blank' > policy
echo "TABLE t (a TEXT); ROWS t ('secret'); END;" > dump
echo "TABLE t (a TEXT); ROWS t (''); END;" > expected
cat dump | "$PROGRAM" policy > out
diff expected out

if [ -w /dev/full ]; then
  code=0
  "$PROGRAM" policy dump > /dev/full || code=$?
  [ "$code" = 3 ]
fi
