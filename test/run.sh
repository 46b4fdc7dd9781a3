#!/bin/sh
# Runs the built program, $PROGRAM, through real pipes and on large inputs.
set -eu

# Runs a command, saves what it prints in the file out, and checks its exit code.
expect_exit() {
  expected=$1
  shift
  code=0
  "$@" > out 2> err || code=$?
  [ "$code" = "$expected" ] || { echo "expected exit $expected, got $code: $(cat err)"; exit 1; }
}

expect_line() {
  grep -qE -- "$1" out || { echo "no line matches '$1'; it ends: $(tail -n 3 out)"; exit 1; }
}

# Runs the program, and kills it once it has computed for ten seconds, however busy the machine is.
in_seconds() { (ulimit -t 10 && exec "$PROGRAM" "$@"); }

expect_hash() {
  sha256sum out | grep -q "^$1" || { echo "the output has changed: $(sha256sum out)"; exit 1; }
}

sevens() { printf "%0$1d" 0 | tr 0 7; }

"$PROGRAM" build 2/7 --wiring | expect_exit 1 "$PROGRAM" check - --rate 53
expect_line '^Highest safe input rate: 52.5, limited by entrance -> s1.$'

# A report that couldn't be written isn't a success.
if [ -w /dev/full ]; then
  expect_exit 3 sh -c '"$PROGRAM" build 2/7 > /dev/full'
  expect_exit 3 sh -c '"$PROGRAM" build 2/7 --wiring > /dev/full'
fi

# A reader that stops early ends it quietly. This report is far more than a pipe holds.
{ "$PROGRAM" build "$(seq -s : 1 2000)" 2> err || echo $? > code; } | head -n 1 > out
[ "$(cat code)" = 141 ] && [ ! -s err ] || { echo "a closed pipe: $(cat code err)"; exit 1; }

# A share with 300 digits.
digits=$(printf '%0299d7' 1 | tr 0 3)
expect_exit 0 "$PROGRAM" build "1/$digits"
expect_line "^  out1 +1/$digits "

# 2,000 outputs, in the ratio 1:2:3 and so on.
expect_exit 0 "$PROGRAM" build "$(seq -s : 1 2000)"
expect_line '^  out2000 +2/2001 '

# Both again, for a full belt and the smallest mergers. Their wiring passes check.
for ratio in "1/$digits" "$(seq -s : 1 2000)"; do
  "$PROGRAM" build "$ratio" --full --merger 2 --wiring > chained
  expect_exit 0 "$PROGRAM" check chained --merger 2 --rate 60
  expect_line '^Highest safe input rate: 60, limited by in -> s1.$'
done

# 10,000 outputs, each with a name of its own. Their wiring passes check too.
"$PROGRAM" build "$(seq -s : 1 10000)" --names "$(seq -f n%g -s , 1 10000)" -f -m 2 --wiring > named
expect_exit 0 "$PROGRAM" check named --merger 2 --rate 60
expect_line '^  n10000 +2/10001 '

# 9,999 small parts and a huge one.
expect_exit 0 in_seconds build "$(printf '1:%.0s' $(seq 9999))$(sevens 1000)" --wiring
expect_hash 85d7f0fa592262c3
expect_exit 0 in_seconds build "$(seq -s : 1 9999):$(sevens 300)" --wiring
expect_hash 33d4d952c08ce404

# It takes seconds whatever the small parts are, wherever the huge one is, and with any options.
seed=0
for small in 0 0.5 'i % 1000' 'int(rand() * 1000)'; do
  for place in 1 5000 10000; do
    seed=$((seed + 1))
    ratio=$(awk -v place="$place" -v seed="$seed" 'BEGIN {
      srand(seed)
      huge = 1
      while (length(huge) < 1000) huge = huge int(rand() * 10)
      for (i = 1; i <= 10000; i++) print (i == place ? huge : i == 2 ? 1 : '"$small"')
    }' | paste -s -d : -)

    case $((seed % 4)) in
      0) options= ;;
      1) options='--full' ;;
      2) options='--merger 2 --names gears' ;;
      3) options='--full --merger 3' ;;
    esac

    echo "small parts of $small, a huge one at $place, and options '$options'"
    expect_exit 0 in_seconds build "$ratio" --wiring $options
    expect_line '^output out10000$'
  done
done

# A ring of 100,000 mergers, with no way out.
awk 'BEGIN {
  print "input in -> m0"
  for (i = 0; i < 100000; i++) print "merge m" i " -> m" (i + 1) % 100000
}' > ring
expect_exit 1 "$PROGRAM" check ring
expect_line 'm99999 takes in all of the input and can never release it.$'

# 300 splitters that feed one another in a tangle, with one way out.
awk 'BEGIN {
  print "input in -> m0\nmerge m300 -> out\noutput out"
  for (i = 0; i < 300; i++) {
    print "merge m" i " -> s" i
    print "split s" i " -> m" i + 1 ", m" (i * 37 + 11) % 300 ", m" (i * 101 + 7) % 300
  }
}' > tangle
expect_exit 0 "$PROGRAM" check tangle
expect_line '^  out +1 '
