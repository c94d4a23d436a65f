#!/bin/sh
# Tests the output and exit codes of the built program, $PROGRAM. It runs in an empty folder.
set -eu

# Runs a command, saves what it prints in the files out and err, and checks its exit code.
expect_exit() {
  expected_code=$1
  shift
  code=0
  "$@" > out 2> err || code=$?
  if [ "$code" != "$expected_code" ]; then
    echo "$*: expected exit code $expected_code, but got $code: $(cat err)"
    exit 1
  fi
}

expect_text() {
  grep -qF -- "$2" "$1" || { echo "expected '$2' in $1, but got: $(cat "$1")"; exit 1; }
}

cat > reports.csv <<END
id,workaround,model,panel,board,firmware,outcome
r1,psr,a,p,b,1,helped
END
expect_exit 0 "$PROGRAM" add reports.csv
expect_text out 'Added 1 report '
expect_text err 'quirks: Started a new logbook, quirks.json. It has no earlier reports.'
expect_exit 0 "$PROGRAM" add reports.csv
expect_text out 'Added 0 reports'

mkdir tables
expect_exit 0 "$PROGRAM" propose --out tables/next.csv
expect_text tables/next.csv 'psr,a,p,b,1,1'
expect_exit 0 "$PROGRAM" propose --out /dev/stdout
expect_text out 'psr,a,p,b,1,1'
"$PROGRAM" propose --out /dev/stdout | cat > out
expect_text out 'psr,a,p,b,1,1'

# A link doesn't hide a logbook from --out.
cp quirks.json backup.json
ln -s backup.json link.csv
expect_exit 1 "$PROGRAM" propose --out link.csv
cmp quirks.json backup.json

# Runs that add to one logbook at the same time lose nothing, and only one of them starts it.
for n in 1 2 3 4 5 6 7 8; do
  printf 'id,workaround,model,panel,board,firmware,outcome\nh%s,psr,a,p,b,%s,harmed\n' $n $n > $n.csv
  "$PROGRAM" --book tables/shared.json add $n.csv > /dev/null 2>> notices &
done
wait
echo 'quirks: Started a new logbook, tables/shared.json. It has no earlier reports.' | diff - notices
expect_exit 0 "$PROGRAM" harms --book tables/shared.json
expect_text out 'Reports of harm: 8'

expect_exit 1 "$PROGRAM" add missing.csv
expect_text err 'no such file or folder'

if [ -w /dev/full ]; then
  expect_exit 3 sh -c '"$PROGRAM" propose > /dev/full'
  expect_text err 'the output is incomplete'
  expect_exit 3 sh -c '"$PROGRAM" --book fresh.json add reports.csv > /dev/full'
  expect_text err 'Started a new logbook, fresh.json.'
fi

expect_exit 0 "$PROGRAM" --help
expect_text out usage
