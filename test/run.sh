#!/bin/sh
# Tests the output and exit codes of the built program, $PROGRAM. It runs in an empty folder.
set -eu
examples=$(dirname "$0")/../examples

# Runs the program, saves what it prints in the files out and err, and checks its exit code.
expect_exit() {
  expected_code=$1
  shift
  code=0
  "$PROGRAM" "$@" > out 2> err || code=$?
  if [ "$code" != "$expected_code" ]; then
    echo "$*: expected exit code $expected_code, but got $code: $(cat err)"
    exit 1
  fi
}

expect_text() {
  grep -qF -- "$2" "$1" || { echo "expected '$2' in $1, but got: $(cat "$1")"; exit 1; }
}

expect_exit 0 "$examples/standard.machine" "$examples/round.score"
expect_text out 'Playable as written: 67 notes'

expect_exit 1 "$examples/standard.machine" "$examples/hurdles.score"
expect_text out 'D3 is out of range, and is moved up 1 octave to D4'
expect_text out 'the finger takes 83 ms but has 35 (needs finger 2321)'

# README.md shows that very report.
sed 's/^./    &/' out > indented
grep -F -A "$(wc -l < out)" '$ tmp/violin examples/standard.machine examples/hurdles.score' \
  "$examples/../README.md" | tail -n +2 | cmp indented -

# The speed that the report asks for leaves only the chord that one string would have to play.
sed 's/finger 1000/finger 2321/' "$examples/standard.machine" > quick.machine
expect_exit 1 quick.machine "$examples/hurdles.score"
expect_text out '1 in another octave, 1 left out'

# The round needs much less than the speeds that its report asks for.
sed 's/finger 1000/finger 100/' "$examples/standard.machine" > slow.machine
expect_exit 0 slow.machine "$examples/round.score" --fit finger
expect_text out 'round.score: finger 222, set by G3 at 0:20.357, bar 10, line 12'

# A score is named as it was typed, even if that isn't UTF-8.
odd_name=$(printf 'caf\351 1.score')
echo G3 > "$odd_name"
expect_exit 0 slow.machine "$odd_name" --fit finger
printf '%s: finger 1\n' "$odd_name" | cmp - out

# A pipe gets the same audio as a file, and a link stays a link.
ln -s real.wav link.wav
expect_exit 0 "$examples/standard.machine" "$examples/round.score" --audio link.wav
test -L link.wav
mkfifo pipe
timeout 60 cat pipe > piped.wav &
expect_exit 0 "$examples/standard.machine" "$examples/round.score" --audio pipe
wait
cmp real.wav piped.wav

# So does standard error, though it looks like a plain file here.
expect_exit 0 "$examples/standard.machine" "$examples/round.score" --audio /dev/stderr
cmp real.wav err

# Standard output gets just what a file would, whatever it's called and wherever it leads. The report
# and the exit code are the same, but the report is on standard error.
ln -s /dev/stdout link.out
for tune in round:0 hurdles:1; do
  set -- "$examples/standard.machine" "$examples/${tune%:*}.score"
  expect_exit "${tune#*:}" "$@" --audio saved.audio --chart saved.chart
  mv out report
  for kind in audio chart; do
    for name in /dev/stdout /dev/fd/1 /dev/./stdout link.out out; do
      expect_exit "${tune#*:}" "$@" "--$kind" "$name"
      cmp "saved.$kind" out
      cmp report err
      if [ "$name" = out ]; then continue; fi
      "$PROGRAM" "$@" "--$kind" "$name" 2> err | cmp "saved.$kind" -
      cmp report err

      # The runtime won't write through a link of the user's that ends at /dev/null.
      if [ "$name" = link.out ]; then continue; fi
      "$PROGRAM" "$@" "--$kind" "$name" 2>&1 > /dev/null | cmp report -
    done
  done
done

# That's so if the other output is a file, and a report that's lost is still a failure.
set -- "$examples/standard.machine" "$examples/hurdles.score"
expect_exit 1 "$@" --audio other --chart /dev/stdout
cmp saved.chart out
cmp saved.audio other
code=0
"$PROGRAM" "$@" --chart /dev/stdout > out 2> /dev/full || code=$?
test "$code" = 3

# /dev/null isn't a name for standard output, even if that's thrown away too.
expect_exit 0 "$examples/standard.machine" "$examples/round.score" --audio /dev/null
"$PROGRAM" "$examples/standard.machine" "$examples/round.score" --audio /dev/null > /dev/null 2> err
test ! -s err

# A pipe's audio is shared out by the number of cores, and each guess in a long note is wrong.
echo 'tempo 10 G3/1+1+1+1 voice r/2 E5~A5/1 r/4 B6/32 C7 B6 C7/1' > long.score
expect_exit 0 "$examples/standard.machine" long.score --audio long.wav
for cores in 1 2 3 13; do
  timeout 60 cat pipe > piped.wav &
  (export STET_CORES=$cores; expect_exit 0 "$examples/standard.machine" long.score --audio pipe)
  wait
  cmp long.wav piped.wav
done

expect_exit 2 "$examples/standard.machine" missing
expect_text err 'no such file or folder'

expect_exit 0 --help
expect_text out usage
