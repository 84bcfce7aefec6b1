#!/bin/sh
# Tests the output and exit codes of the built program, $PROGRAM. It runs in an empty folder.
set -eu

# Runs a command, saves what it prints in the files out and err, and checks its exit code.
expect_exit() {
  expected_code=$1
  shift
  code=0
  "$@" > out 2> err || code=$?
  if [ "$code" != "$expected_code" ]; then
    echo "$*: expected exit code $expected_code, but got $code: $(cat err)"
    exit 1
  fi
}

expect_text() {
  grep -qF -- "$2" "$1" || { echo "expected '$2' in $1, but got: $(cat "$1")"; exit 1; }
}

expect_exit 1 "$PROGRAM" log
expect_text err "there's no diary"

expect_exit 0 "$PROGRAM" species shama --incubation 11-15 --band 5-7 --rest 30 --adult 300
expect_exit 0 "$PROGRAM" bird M shama --sex male
expect_exit 0 "$PROGRAM" bird F shama --sex female
expect_exit 1 "$PROGRAM" bird m shama
expect_text err 'band M already belongs to a bird'

mkdir elsewhere
cp songbird-diary.json elsewhere/diary.json
expect_exit 0 "$PROGRAM" --diary elsewhere/diary.json limit 5
expect_exit 0 env SONGBIRD_DIARY=elsewhere/diary.json "$PROGRAM" undo 4
expect_text out 'limit set to 5%'

expect_exit 2 "$PROGRAM" limit 101
expect_exit 0 "$PROGRAM" --help
expect_text out usage
