#!/bin/sh
# Tests the output and exit codes of the built program, $PROGRAM. It runs in an empty folder.
set -eu

# Runs a command, saves what it prints in the files out and err, and checks its exit code.
expect_exit() {
  expected_code=$1
  shift
  code=0
  "$@" > out 2> err || code=$?
  if [ "$code" != "$expected_code" ]; then
    echo "$*: expected exit code $expected_code, but got $code: $(cat err)"
    exit 1
  fi
}

expect_text() {
  grep -qF -- "$2" "$1" || { echo "expected '$2' in $1, but got: $(cat "$1")"; exit 1; }
}

echo 'abcabcab?abc' > in
expect_exit 0 "$PROGRAM" in --text
expect_text out abcabcabcabc

expect_exit 2 "$PROGRAM" missing
expect_text err 'no such file or folder'

expect_exit 0 "$PROGRAM" --help
expect_text out usage

# However the chart is reached, and whatever -o calls it, it's never saved over. Another file is,
# but one that reads the same only if the chart is named as a file.
cp in chart
ln -s chart soft
ln chart hard
ln -s . here
mkfifo fifo
names='chart ./chart soft hard here/chart'
by_name() { "$PROGRAM" "$1" -o "$2"; }
by_input() { "$PROGRAM" -o "$2" < "$1"; }
by_device() { "$PROGRAM" /dev/stdin -o "$2" < "$1"; }
by_pipe() { cat "$1" | "$PROGRAM" -o "$2"; }
by_piped_device() { cat "$1" | "$PROGRAM" /dev/stdin -o "$2"; }
by_fifo() { timeout 60 cp "$1" fifo & "$PROGRAM" fifo -o "$2"; }
expect_spared() {
  expect_exit 2 "$1" "$2" "$3"
  expect_text err 'would overwrite the chart'
  cmp in "$3"
}

expect_saved() {
  expect_exit 0 "$1" "$2" "$3"
  expect_text "$3" '<svg'
}

for way in by_name by_input by_device by_pipe by_piped_device by_fifo; do
  for from in $names; do
    for to in $names; do expect_spared "$way" "$from" "$to"; done

    cp in twin
    if [ "$way" = by_name ]; then
      expect_saved "$way" "$from" twin
    else
      expect_spared "$way" "$from" twin
    fi
  done

  tr c d < in > other
  expect_saved "$way" chart other

  # A device or a pipe is written to, and isn't read first.
  expect_exit 0 "$way" chart /dev/null
  "$way" chart /dev/stdout 2> err | cmp - other
  rm -f sink
  mkfifo sink
  timeout 60 cat sink > drained &
  expect_exit 0 "$way" chart sink
  wait
  cmp drained other
done

# Each example makes well-formed XML, and is recognized for what it is.
examples=$(dirname "$0")/../examples
expect_example() {
  expect_exit 0 "$PROGRAM" "$examples/$1.txt" -o "$1.svg"
  python3 -c 'import sys, xml.dom.minidom as dom; dom.parse(sys.argv[1])' "$1.svg"
  shift
  for line in "$@"; do expect_text err "$line"; done
}

expect_example stars 'All-over pattern, p4m' 'Filled 316 of 316 holes' 'Disagreeing squares: 2 ('
expect_example meander 'Border, p1 ' 'Filled 128 of 128 holes' 'Disagreeing squares: 0 ('
expect_example whirl 'Medallion, C4' 'Filled 173 of 177 holes' 'Disagreeing squares: 0 ('
expect_example room 'Part corners' 'Border, p11m' 'All-over pattern, p4m' 'Medallion, D4' \
  'Row 9, column 37 is r' 'In all: filled 316 of 316 holes, disagreeing squares: 1'

# README.md begins with a chart, its command and its result, which have to be as shown.
shown() { awk -v RS= -v block="$1" '/^    / && ++seen == block' "$examples/../README.md" | cut -c5-; }
shown 1 | cmp - "$examples/small.txt"
shown 2 | grep -qxF 'tmp/main examples/small.txt --text --extend 0'
expect_exit 0 "$PROGRAM" "$examples/small.txt" --text --extend 0
shown 3 | cmp - out
shown 4 | cmp - err
