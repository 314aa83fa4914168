#!/bin/sh
# Tests the output and exit codes of the built program, $PROGRAM. It runs in an empty folder.
set -eu

# Runs a command, and checks its exit code and all that it prints.
expect() {
  expected_code=$1
  expected_output=$2
  shift 2
  code=0
  output=$("$PROGRAM" "$@") || code=$?
  if [ "$code" != "$expected_code" ] || [ "$output" != "$expected_output" ]; then
    echo "$*: expected $expected_code and '$expected_output', but got $code and '$output'"
    exit 1
  fi
}

printf 'lobby 1 1 A3 +10\nlobby 1 4 A3 -1\nlobby 1 1 A3 +10\nlobby 2 1 A3 -2\n' > reports
expect 0 'lobby 1 1 applied
lobby 1 4 applied
lobby 1 1 duplicate
lobby 2 1 applied' feed stock reports
echo 'lobby 1 2 A3 -1' | expect 0 'lobby 1 2 applied' feed stock
echo 'lobby' | expect 1 'line 1 rejected: expected MACHINE GENERATION SEQUENCE SLOT CHANGE' feed stock
expect 2 '' feed stock missing
expect 0 'lobby A3 6' counts stock
expect 0 'lobby 1 watermark 4 missing 3
lobby 2 watermark 1 missing none' gaps stock lobby
echo 'lobby 1 5 A3 =9' | expect 0 'lobby 1 5 applied' feed stock
expect 0 'lobby A3 7 counted 1 5 off 1 missing 0' audit stock
expect 2 '' counts missing
