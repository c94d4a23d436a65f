#!/bin/sh
# Tests the output and exit codes of the built program, $PROGRAM. It runs in an empty folder.
set -eu

# Runs a command, saves what it prints in the files out and err, and checks its exit code.
expect_exit() {
  expected_code=$1
  shift
  code=0
  "$@" > out 2> err || code=$?
  if [ "$code" != "$expected_code" ]; then
    echo "$*: expected exit code $expected_code, but got $code: $(cat err)"
    exit 1
  fi
}

expect_text() {
  grep -qF -- "$2" "$1" || { echo "expected '$2' in $1, but got: $(cat "$1")"; exit 1; }
}

cat > reports.csv <<END
id,workaround,model,panel,board,firmware,outcome
r1,psr,a,p,b,1,helped
END
expect_exit 0 "$PROGRAM" add reports.csv
expect_text out 'Added 1 report '
expect_exit 0 "$PROGRAM" add reports.csv
expect_text out 'Added 0 reports'

expect_exit 1 "$PROGRAM" add missing.csv
expect_text err 'no such file or folder'

expect_exit 0 "$PROGRAM" --help
expect_text out usage
