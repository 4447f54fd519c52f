#!/bin/sh
# Builds the library for C, and runs the programs that call it. It runs in the package's folder.
set -eu

stet build --lib c survey.stet -o dist/c

build() {
  cc -O2 -Wall -Wextra -Werror -c -Idist/c "hosts/c/$1.c" -o "dist/$1.o"
  cc -O2 "dist/$1.o" dist/c/survey_rt.c dist/c/survey_try.c dist/c/libsurvey.a -pthread -lm -o "dist/$1"
}

build tests
dist/tests

build stakeout
dist/stakeout < hosts/c/sample.nmea > dist/sample.out
diff hosts/c/sample.expected dist/sample.out

# This receiver reports twice a second, begins with GST and ends with GSA, and has a leap second.
# Its point needs all three options.
dist/stakeout -t 1500 -i 500 -o GST < hosts/c/leap.nmea > dist/leap.out
diff hosts/c/leap.expected dist/leap.out

# A bad GSA after the sample's last instant puts it in doubt.
echo '$GNGSA,A,2,65,66,67,,,,,,,,,,9.90,9.80,1.00,2*01' |
  cat hosts/c/sample.nmea - | dist/stakeout > dist/doubt.out
echo "restart: a bad satellite report may be this instant's" |
  cat hosts/c/sample.expected - | diff - dist/doubt.out

# A setting that's out of range is refused, and doesn't abort the program.
expect_refusal() {
  status=0
  dist/stakeout "$1" "$2" < /dev/null 2> dist/refusal.out || status=$?
  test "$status" = 2
  grep -q "$3" dist/refusal.out
}

expect_refusal -i 0 Interval
expect_refusal -b 8193 PayloadSize
expect_refusal -b -1 PayloadSize
dist/stakeout -b 0 < /dev/null
dist/stakeout -b 8192 < /dev/null

# With -b, the point behind a damaged header comes while the port is still open. The sample is
# shorter than the header's size, and the port is only closed once grep has ended.
rm -f dist/close
mkfifo dist/close
{ printf '\265\142\001\007\000\040'; cat hosts/c/sample.nmea dist/close; } |
  dist/stakeout -b 100 |
  { timeout 20 grep -m 1 POINT > dist/prompt.out || true; timeout 20 tee dist/close < /dev/null; }
rm dist/close
grep POINT hosts/c/sample.expected | diff - dist/prompt.out

# A full disk stops it with a message, though the receiver never stops.
status=0
while cat hosts/c/sample.nmea; do :; done |
  timeout 20 dist/stakeout > /dev/full 2> dist/full.out || status=$?
test "$status" = 1
grep -q "can't write" dist/full.out

cc -O2 -Wall -Wextra -Werror hosts/c/port_tests.c -o dist/port_tests
dist/port_tests
