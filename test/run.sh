#!/bin/sh
# Tests the output and exit codes of the built program, $PROGRAM. It runs in an empty folder.
set -eu

# Runs a command, saves what it prints in the files out and err, and checks its exit code.
expect_exit() {
  expected_code=$1
  shift
  code=0
  "$@" > out 2> err || code=$?
  if [ "$code" != "$expected_code" ]; then
    echo "$*: expected exit code $expected_code, but got $code: $(cat err)"
    exit 1
  fi
}

expect_text() {
  grep -qF -- "$2" "$1" || { echo "expected '$2' in $1, but got: $(cat "$1")"; exit 1; }
}

expect_exit 0 "$PROGRAM" --questions 30 --seed 18446744073709551615
expect_text out Q30

# The largest quiz has a key of several pages, and each page is well-formed XML.
expect_exit 0 "$PROGRAM" --questions 30 --seed 1 --out pages
expect_text pages/quiz-30-1.svg Q30
expect_text pages/quiz-30-1-key-2.svg 'page 2 of'
python3 -c 'import sys, xml.dom.minidom; [xml.dom.minidom.parse(name) for name in sys.argv[1:]]' pages/*

# The largest quiz has every level. This build isn't optimized, so slow/every_level.py times them.
for level in easy medium hard; do
  expect_exit 0 "$PROGRAM" --questions 30 --seed 18446744073709551615 --level $level --out pages
  expect_text pages/quiz-30-18446744073709551615-$level-key-2.svg "level $level"
done

# Of what's named as a leftover page, an empty folder stays, and a link goes without what it leads to.
mkdir -p club/quiz-5-1-key-2.svg
echo kept > elsewhere.svg
ln -s ../elsewhere.svg club/quiz-5-1-key-3.svg
ln -s missing club/quiz-5-1-key-4.svg
not_utf8=club/$(printf 'quiz-5-1-key-5\377.svg')
echo kept > "$not_utf8"
expect_exit 0 "$PROGRAM" --questions 5 --seed 1 --out club
printf 'Saved quiz-5-1%s.svg\n' '' -key > expected
printf 'Removed quiz-5-1-key-%s.svg\n' 3 4 >> expected
diff expected out
test -d club/quiz-5-1-key-2.svg
test ! -L club/quiz-5-1-key-3.svg
expect_text elsewhere.svg kept
expect_text "$not_utf8" kept

expect_exit 2 "$PROGRAM" --questions 31

expect_exit 0 "$PROGRAM" --help
expect_text out usage
