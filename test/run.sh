#!/bin/sh
# Tests the output and exit codes of the built program, $PROGRAM. It runs in an empty folder.
set -eu

# Runs a command, saves what it prints in the files out and err, and checks its exit code.
expect_exit() {
  expected_code=$1
  shift
  code=0
  "$@" > out 2> err || code=$?
  if [ "$code" != "$expected_code" ]; then
    echo "$*: expected exit code $expected_code, but got $code: $(cat err)"
    exit 1
  fi
}

expect_text() {
  grep -qF -- "$2" "$1" || { echo "expected '$2' in $1, but got: $(cat "$1")"; exit 1; }
}

printf 'string 648 0.3\nstring 686 1.5\nnut-width 20\nheel-width 24\nequal 12\nfrets 12\n' > design
expect_exit 0 "$PROGRAM" design --out templates
expect_text templates/board.svg '</svg>'
expect_text out '12  324.00  343.00'

# A design that's redirected to standard input is read, and isn't replaced either.
cp design nut.svg
expect_exit 0 "$PROGRAM" - --out templates < nut.svg
expect_text out '12  324.00  343.00'
expect_exit 2 "$PROGRAM" - --out . < nut.svg
expect_text err 'nut.svg would replace a design'
cmp design nut.svg

# However a design gets to the program, its file is kept and nothing is written beside it.
for name in board.svg nut.svg bridge.svg; do
  for route in \
    '"$PROGRAM" "$1"' \
    'ln -sf "$1" link; "$PROGRAM" link' \
    '"$PROGRAM" - < "$1"' \
    '"$PROGRAM" - <> "$1"' \
    'exec < "$1"; read -r title; "$PROGRAM" -' \
    'cat "$1" | "$PROGRAM" -' \
    'cat "$1" | "$PROGRAM" /dev/stdin' \
    'sed s/686/700/ "$1" | "$PROGRAM" -'
  do
    rm -rf kept
    mkdir kept
    { echo 'title Kept'; cat design; } | tee original > "kept/$name"
    expect_exit 2 sh -c "$route --out kept" sh "kept/$name"
    expect_text err "$name would replace a design"
    cmp original "kept/$name"
    [ "$(ls -A kept)" = "$name" ]
  done
done

if [ -w /dev/full ]; then
  expect_exit 3 sh -c '"$PROGRAM" design > /dev/full'
  expect_text err 'the report is incomplete'
fi

expect_exit 2 "$PROGRAM" missing
expect_text err 'no such file or folder'

expect_exit 0 "$PROGRAM" --help
expect_text out usage
expect_text out --inches
