#!/bin/sh
# Tries the built program, $PROGRAM, on real files and pipes. It runs in an empty folder.
set -eu

# Takes an exit code, the expected output and the program's arguments.
expect() {
  expected="$1 $2"
  shift 2
  code=0
  output=$("$PROGRAM" "$@" 2>&1) || code=$?
  if [ "$code $output" != "$expected" ]; then
    echo "reach $*: expected '$expected', but got '$code $output'"
    exit 1
  fi
}

printf 'payroll: database\ndatabase: disk\n' > office
expect 0 '3 systems in 3 groups, labeled with 3 ranges' build office index
false | expect 1 'reach: the input has no systems' build - index
expect 0 yes check index disk payroll
echo 'payroll disk' | expect 0 no check index
expect 1 'reach: no system is named "tape"' check index tape payroll

echo database > working
expect 0 '0 payroll' causes --working working index payroll
echo database | expect 0 'unexplained: disk' triage --working - index disk
echo payroll | expect 0 '0 payroll: payroll' triage --working working index
mkdir folder
expect 2 "reach: \"folder\": it's a folder" triage --working folder index payroll

expect 1 'reach: line 2: "disk" has no line of its own' build --strict office index
echo 'disk:' >> office
expect 0 '3 systems in 3 groups, labeled with 3 ranges' build --strict office before
expect 0 '3 systems in 3 groups, labeled with 3 ranges' build - after --strict < office
cmp index before
cmp index after

ln -s office link
expect 2 "reach: that would overwrite a file that isn't an index" build office link
expect 2 "reach: that would overwrite a file that isn't an index" build - office < office

head -c 50 index > short
expect 3 'reach: the index is damaged. Build it again' check short disk payroll
