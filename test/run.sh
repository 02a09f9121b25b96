#!/bin/sh
# Tests the built program, $PROGRAM, on real files. It runs in an empty folder.
set -eu

# Runs the program, saves what it prints in the files out and err, and checks its exit code.
expect_exit() {
  expected_code=$1
  shift
  code=0
  "$PROGRAM" "$@" > out 2> err || code=$?
  if [ "$code" != "$expected_code" ]; then
    echo "$*: expected exit code $expected_code, but got $code: $(cat out err)"
    exit 1
  fi
}

expect_text() {
  grep -qF -- "$2" "$1" || { echo "expected '$2' in $1, but got: $(cat "$1")"; exit 1; }
}

mkdir -p tower/masters lobby
cat > tower/tower.json <<'END'
{
  "teams": ["消防班"],
  "locations": ["1F"],
  "documents": [{"file": "避難図.pdf", "teams": ["消防班"]}],
  "drives": [{"name": "lobby", "location": "1F", "capacity": "1 GB", "reached_by": [{"team": "消防班"}]}],
  "scenarios": []
}
END

expect_exit 0 --help
expect_text out usage

expect_exit 0 label tower lobby lobby
expect_text lobby/placer-label.json '"lobby"'

# A large document is copied exactly.
copy=lobby/emergency-documents/避難図.pdf
head -c 200000000 /dev/urandom > tower/masters/避難図.pdf
expect_exit 1 scan tower lobby
expect_text out '避難図.pdf  消防班  no loss'
expect_exit 0 update tower lobby
cmp tower/masters/避難図.pdf "$copy"
expect_exit 0 cards tower --team 消防班
expect_text out 'no loss   lobby  1F        direct  current  避難図.pdf'

# Damage is found even if it keeps the size and the date.
touch -r "$copy" date
printf 'damaged!' | dd of="$copy" bs=1 seek=123456789 conv=notrunc 2> /dev/null
touch -r date "$copy"
expect_exit 1 scan tower lobby
expect_text out 'only a stale copy'

# A link on a drive is no copy, and nothing is written through one.
echo 'version 2' > tower/masters/避難図.pdf
echo 'version 2' > elsewhere
ln -sf ../../elsewhere "$copy"
expect_exit 3 scan tower lobby
expect_text out 'only a stale copy'
echo 'version 3' > tower/masters/避難図.pdf
expect_exit 3 update tower lobby
expect_text elsewhere 'version 2'
expect_exit 0 scan tower lobby

mkdir outside
rm -r lobby/emergency-documents
ln -s ../outside lobby/emergency-documents
expect_exit 3 update tower lobby
expect_text out '1 gap:'
rmdir outside

# A drive's trouble is still told if the report can't be printed.
for command in scan preview update cards; do
  code=0
  "$PROGRAM" "$command" tower lobby > /dev/full 2> err || code=$?
  [ "$code" = 3 ]
  expect_text err 'standard output'
  expect_text err 'nothing on "lobby" counts'
done

# Cards that couldn't be printed aren't issued.
code=0
"$PROGRAM" cards tower --issue > /dev/full 2> err || code=$?
[ "$code" = 3 ]
if grep -q '"cards"' tower/record.json; then echo 'a card was issued'; exit 1; fi

# Steps that couldn't be shown aren't taken.
rm lobby/emergency-documents
code=0
"$PROGRAM" update tower lobby > /dev/full 2> err || code=$?
[ "$code" = 3 ]
[ ! -e lobby/emergency-documents ]
