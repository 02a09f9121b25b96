#!/bin/sh
# Tests the built program, $PROGRAM, on real files. It runs in an empty folder.
set -eu

# Runs the program, saves what it prints in the files out and err, and checks its exit code.
expect_exit() {
  expected_code=$1
  shift
  code=0
  "$PROGRAM" "$@" > out 2> err || code=$?
  if [ "$code" != "$expected_code" ]; then
    echo "$*: expected exit code $expected_code, but got $code: $(cat out err)"
    exit 1
  fi
}

expect_text() {
  grep -qF -- "$2" "$1" || { echo "expected '$2' in $1, but got: $(cat "$1")"; exit 1; }
}

mkdir -p tower/masters lobby
cat > tower/tower.json <<'END'
{
  "teams": ["消防班"],
  "locations": ["1F"],
  "documents": [{"file": "避難図.pdf", "teams": ["消防班"]}],
  "drives": [{"name": "lobby", "location": "1F", "capacity": "1 GB", "reached_by": [{"team": "消防班"}]}],
  "scenarios": []
}
END

expect_exit 0 --help
expect_text out usage

expect_exit 0 label tower lobby lobby
expect_text lobby/placer-label.json '"lobby"'
