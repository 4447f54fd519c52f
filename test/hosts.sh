#!/bin/sh
# Builds the library for C, and runs the programs that call it. It runs in the package's folder.
set -eu

stet build --lib c survey.stet -o dist/c

build() {
  cc -O2 -Wall -Wextra -Werror -c -Idist/c "hosts/c/$1.c" -o "dist/$1.o"
  cc -O2 "dist/$1.o" dist/c/survey_rt.c dist/c/survey_try.c dist/c/libsurvey.a -pthread -lm -o "dist/$1"
}

build tests
dist/tests

build stakeout
dist/stakeout < hosts/c/sample.nmea > dist/sample.out
diff hosts/c/sample.expected dist/sample.out

# This receiver reports twice a second, begins with GST and ends with GSA, and has a leap second.
# Its point needs all three options.
dist/stakeout -t 1500 -i 500 -o GST < hosts/c/leap.nmea > dist/leap.out
diff hosts/c/leap.expected dist/leap.out

# A bad GSA after the sample's last instant puts it in doubt.
echo '$GNGSA,A,2,65,66,67,,,,,,,,,,9.90,9.80,1.00,2*01' |
  cat hosts/c/sample.nmea - | dist/stakeout > dist/doubt.out
echo "restart: a bad satellite report may be this instant's" |
  cat hosts/c/sample.expected - | diff - dist/doubt.out

# A setting that's out of range is refused, and doesn't abort the program.
expect_refusal() {
  message=$1 status=0
  shift
  dist/stakeout "$@" < /dev/null 2> dist/refusal.out || status=$?
  test "$status" = 2
  grep -q "$message" dist/refusal.out
}

expect_refusal Interval -i 0
expect_refusal PayloadSize -b 8193
expect_refusal PayloadSize -b -1
dist/stakeout -b 0 < /dev/null
dist/stakeout -b 8192 < /dev/null

# This receiver sends GGA five times a second, but GSA and GST only once.
dist/stakeout -i 200 -g 1000 < hosts/c/sparse.nmea > dist/sparse.out
diff hosts/c/sparse.expected dist/sparse.out
dist/stakeout -i 200 < hosts/c/sparse.nmea > dist/unset.out
sed -e '/^POINT/d' -e '/^incomplete/a restart: the instant was incomplete' hosts/c/sparse.expected |
  diff - dist/unset.out

expect_refusal Interval -g 0
expect_refusal Interval -g 60001
for value in "" 1s 1.5; do expect_refusal usage -g "$value"; done
dist/stakeout -g 1 < /dev/null
dist/stakeout -g 60000 < /dev/null

# This antenna is still at 39.7, -105 and 1602 m.
spot=39.700000090,-105.000000175
dist/stakeout -s $spot,1599.975 -p 2000 < hosts/c/still.nmea > dist/still.out
diff hosts/c/still.expected dist/still.out

expect_stake() {
  ending=$1
  shift
  dist/stakeout "$@" < hosts/c/still.nmea > dist/stake.out
  test "$(sed -n 's/^STAKE 1: tip .* m, //p' dist/stake.out)" = "$ending"
}

near="north 10 east -15 distance 19"
expect_stake "$near cut 25 mm, on_target" -s $spot,1599.975 -p 2000 -w 19,25
expect_stake "$near cut 25 mm, off_grade" -s $spot,1599.975 -p 2000 -w 19,24
expect_stake "$near cut 25 mm, off_position" -w 18,24 -p 2000 -s $spot,1599.975
expect_stake "$near fill 30 mm, on_target" -s $spot,1600.03 -p 2000
expect_stake "$near fill 31 mm, off_grade" -s $spot,1600.031 -p 2000
expect_stake "$near cut 0 mm, on_target" -s $spot,+1602 -p 0
expect_stake "$near cut 1600500 mm, off_grade" -s $spot,-.5 -p 2000
expect_stake "$near mm, on_target" -s $spot,1 -s $spot -p 2000 -w 20,1
expect_stake "north 20 east 0 distance 20 mm, on_target" -s 39.70000018,-105 -p 2000
expect_stake "north 20 east 0 distance 21 mm, off_position" -s 39.700000181,-105 -p 2000
expect_stake "too far, off_position" -s -39.7,75,1599.975 -p 2000

# An altitude in tenths of a meter gives no stake. Losing two zeros leaves the checksum right.
sed 's/,1602.000,/,1602.0,/' hosts/c/still.nmea |
  dist/stakeout -s $spot,1599.975 -p 2000 > dist/coarse.out
sed -e '/^POINT/d' -e '/^STAKE/d' -e 's/usable$/not usable/' \
  -e '/^guide/a restart: the position has too few decimals' hosts/c/still.expected |
  diff - dist/coarse.out

# The sample's first fix is RTK float.
dist/stakeout -s 0,0 -p 0 < hosts/c/sample.nmea > dist/far.out
test "$(sed -n 2p dist/far.out)" = "guide 1: too far, not usable"

expect_refusal "needs the pole" -s $spot,1599.975
expect_refusal "need a target" -p 2000
expect_refusal "need a target" -w 20,30
for value in "" 1 1, ,1 1,2, 1,,3 1,2,3,4 1.0000000001,2 1,2.0000000000 1,2,3.0001 1.2.3,4 .,1 -,1 \
  1e1,2 nan,2 0x1,2 "1, 2" 1,2,3m 18446744073.709551617,2; do
  expect_refusal usage -s "$value" -p 2000
done
for value in "" 20 20, ,30 20,30,40 20.5,30 18446744073709551636,30; do
  expect_refusal usage -s $spot -p 2000 -w "$value"
done
for value in "" 2.0 2m; do expect_refusal usage -s $spot -p "$value"; done
expect_refusal latitude -s 90.000000001,0 -p 2000
expect_refusal longitude -s 0,-180.000000001 -p 2000
expect_refusal elevation -s 0,0,100000.001 -p 2000
expect_refusal "pole height" -s $spot -p 10001
expect_refusal horizontal -s $spot -p 2000 -w 0,30
expect_refusal vertical -s $spot -p 2000 -w 20,10001

# With -b, the point behind a damaged header comes while the port is still open. The sample is
# shorter than the header's size, and the port is only closed once grep has ended.
rm -f dist/close
mkfifo dist/close
{ printf '\265\142\001\007\000\040'; cat hosts/c/sample.nmea dist/close; } |
  dist/stakeout -b 100 |
  { timeout 20 grep -m 1 POINT > dist/prompt.out || true; timeout 20 tee dist/close < /dev/null; }
rm dist/close
grep POINT hosts/c/sample.expected | diff - dist/prompt.out

# A full disk stops it with a message, though the receiver never stops.
status=0
while cat hosts/c/sample.nmea; do :; done |
  timeout 20 dist/stakeout > /dev/full 2> dist/full.out || status=$?
test "$status" = 1
grep -q "can't write" dist/full.out

cc -O2 -Wall -Wextra -Werror hosts/c/port_tests.c -o dist/port_tests
dist/port_tests
