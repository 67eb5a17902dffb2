#!/bin/sh
# A command whose output can't be written says so, and exits with 2.
set -eu

"$PROGRAM" format printed
"$PROGRAM" create printed face steps:counter
for command in 'show printed' 'layout printed' 'get printed face steps'; do
  code=0
  "$PROGRAM" $command > /dev/full 2> err || code=$?
  [ "$code" = 2 ] || { echo "$command: expected exit code 2, but got $code"; exit 1; }
  grep -q '^flashrec: .*the disk is full' err
done
