#!/bin/sh
# Sends real signals to scripts that are saving, and checks the line that each names.
set -eu

yes 'add face steps 1000' | head -n 20000 > script

# Starts the script on a new image, under `env` with the given option, and waits until it's saving.
start() {
  rm -f image
  "$PROGRAM" format image
  "$PROGRAM" create image face steps:counter
  cp image before
  env "$1" "$PROGRAM" run image < script 2> err &
  running=$!
  timeout 60 sh -c 'while cmp -s image before; do :; done'
}

for stop in INT:130 TERM:143 HUP:129; do
  start --default-signal
  kill -s "${stop%:*}" "$running" || true
  code=0
  wait "$running" || code=$?

  # On a very quick disk, the script may have been saved before the signal came.
  if [ "$code" = 0 ]; then
    line=20001
  else
    [ "$code" = "${stop#*:}" ] || { echo "$stop: the exit code was $code"; exit 1; }
    line=$(sed -n "s/^flashrec: stopped at line \([0-9]*\), which isn't saved$/\1/p" err)
  fi

  steps=$("$PROGRAM" get image face steps)
  [ "$steps" = $((1000 * (line - 1))) ] || { echo "$stop: $steps steps at line $line"; exit 1; }
done

# A signal that was ignored at startup stops nothing.
start --ignore-signal=INT,HUP
kill -s INT "$running" && kill -s HUP "$running" || true
wait "$running"
[ "$("$PROGRAM" get image face steps)" = 20000000 ]
