#!/bin/sh
# Tests the output and exit codes of the built program, $PROGRAM. It runs in an empty folder.
set -eu

# Runs a command, saves what it prints in the files out and err, and checks its exit code.
expect_exit() {
  expected_code=$1
  shift
  code=0
  "$@" > out 2> err || code=$?
  if [ "$code" != "$expected_code" ]; then
    echo "$*: expected exit code $expected_code, but got $code: $(cat err)"
    exit 1
  fi
}

expect_text() {
  grep -qF -- "$2" "$1" || { echo "expected '$2' in $1, but got: $(cat "$1")"; exit 1; }
}

mkdir maps
printf 'version "One"\nscreen "Home"\nswitch "Sounds" sets sounds\n' > maps/1.map
printf 'task quiet "Be quiet"\nleave sounds off\n' > maps/desk.tasks

expect_exit 0 "$PROGRAM" show maps quiet
expect_text out '1. Turn off **Sounds**.'

expect_exit 2 "$PROGRAM" show missing quiet
expect_text err 'no such file or folder'

expect_exit 0 "$PROGRAM" --help
expect_text out usage

expect_exit 0 "$PROGRAM" write maps help/articles
expect_text help/articles/quiet.md '1. Turn off **Sounds**.'

expect_exit 0 "$PROGRAM" write maps help/articles
expect_text out '0 of 1 article written'
