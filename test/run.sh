#!/bin/sh
# Tests the output and exit codes of the built program, $PROGRAM. It runs in an empty folder.
set -eu

# Runs a command, saves what it prints in the files out and err, and checks its exit code.
expect_exit() {
  expected_code=$1
  shift
  code=0
  "$@" > out 2> err || code=$?
  if [ "$code" != "$expected_code" ]; then
    echo "$*: expected exit code $expected_code, but got $code: $(cat err)"
    exit 1
  fi
}

expect_text() {
  grep -qF -- "$2" "$1" || { echo "expected '$2' in $1, but got: $(cat "$1")"; exit 1; }
}

mkdir maps
printf 'version "One"\nscreen "Home"\nswitch "Sounds" sets sounds\n' > maps/1.map
printf 'task quiet "Be quiet"\nleave sounds off\n' > maps/desk.tasks

expect_exit 0 "$PROGRAM" show maps quiet
expect_text out '1. Turn off **Sounds**.'

expect_exit 2 "$PROGRAM" show missing quiet
expect_text err 'no such file or folder'

expect_exit 0 "$PROGRAM" --help
expect_text out usage

expect_exit 0 "$PROGRAM" write maps help/articles
expect_text help/articles/quiet.md '1. Turn off **Sounds**.'

expect_exit 0 "$PROGRAM" write maps help/articles
expect_text out '0 of 1 article written'

# A run that can't print its list has failed, and leaves the article for the next run to list.
printf 'version "One"\nscreen "Home"\nswitch "Alerts" sets sounds\n' > maps/1.map
expect_exit 3 sh -c '"$PROGRAM" write maps help/articles > /dev/full'
expect_exit 0 "$PROGRAM" write maps help/articles
expect_text out 'changed quiet.md'

# Each of these switches shows only while the one before it is on and all earlier ones are off, so
# the shortest route has millions of steps. The program has to stop, and not claim that there's no route.
mkdir rings
printf 'version "Rings"\nscreen "Home"\nswitch "R0" sets r0\n' > rings/1.map
earlier=''
for ring in $(seq 1 29); do
  echo "switch \"R$ring\" sets r$ring when r$((ring - 1)) is on$earlier" >> rings/1.map
  earlier="$earlier and r$((ring - 1)) is off"
done
for ring in $(seq 0 29); do echo "assume r$ring is off" >> rings/1.map; done
printf 'task last "Last"\nleave r29 on\n' > rings/desk.tasks

expect_exit 1 "$PROGRAM" show rings last
expect_text err 'the search gave up'

# Behind an administrator's screen, the same switches are known to be out of reach for staff.
sed 's/^screen "Home"$/&\nbutton "Console" opens "Console"\nscreen "Console" for admins/' \
  rings/1.map > locked.map
mv locked.map rings/1.map

expect_exit 1 "$PROGRAM" show rings last
expect_text err 'no control that sets `r29` to `on` can be reached'
