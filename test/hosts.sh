#!/bin/sh
# Builds the library for C, and runs the programs that call it. It runs in the package's folder.
set -eu

# The antenna in still.nmea is at 39.7, -105 and 1602 m. This spot is 19 mm from it.
spot=39.700000090,-105.000000175

# ---- Helpers ----

build() {
  cc -O2 -Wall -Wextra -Werror -c -Idist/c "hosts/c/$1.c" -o "dist/$1.o"
  cc -O2 "dist/$1.o" dist/c/survey_rt.c dist/c/survey_try.c dist/c/libsurvey.a -pthread -lm -o "dist/$1"
}

# Expects NAME.nmea to give NAME.expected, under the options that follow NAME.
expect_output() {
  name=$1
  shift
  dist/stakeout "$@" < "hosts/c/$name.nmea" > "dist/$name.out"
  diff "hosts/c/$name.expected" "dist/$name.out"
}

# Expects the options to be accepted, and an empty stream to print nothing.
expect_silence() {
  dist/stakeout "$@" < /dev/null > dist/silence.out 2>&1
  test ! -s dist/silence.out
}

# Expects this message and exit code 2, under the options that follow it.
expect_refusal() {
  message=$1 status=0
  shift
  dist/stakeout "$@" < /dev/null 2> dist/refusal.out || status=$?
  test "$status" = 2
  grep -q "$message" dist/refusal.out
}

# Expects still.nmea's stake to have this ending, under the options that follow it.
expect_stake() {
  ending=$1
  shift
  dist/stakeout "$@" < hosts/c/still.nmea > dist/stake.out
  test "$(sed -n 's/^STAKE 1: tip .* m, //p' dist/stake.out)" = "$ending"
}

# Makes a sentence of each line.
add_checksums() {
  while read -r body; do
    sum=0
    for byte in $(printf %s "$body" | od -An -v -tu1); do sum=$((sum ^ byte)); done
    printf '$%s*%02X\r\n' "$body" "$sum"
  done
}

# Sends still.nmea's first instant as seconds 0 to 9, with a sed script applied to second 2. Expects
# this many fixes, the lines that follow that count, and a point from 3 to 8.
expect_late_point() {
  edit=$1 fixes=$2
  shift 2
  for second in 0 1 2 3 4 5 6 7 8 9; do
    sed -e '4,$d' -e 's/^\$//' -e 's/\*.*//' -e "s/,120000/,12000$second/" hosts/c/still.nmea |
      if [ $second = 2 ]; then sed "$edit"; else cat; fi
  done | add_checksums | dist/stakeout > dist/late.out

  test "$(grep -c '^fix' dist/late.out)" = "$fixes"
  printf '%s\n' "$@" "6 fixes from 12:00:03.000 to 12:00:08.000" > dist/late.expected
  sed -e '/^fix/d' -e 's/^POINT .* m, \(.*\), spread.*/\1/' dist/late.out | diff dist/late.expected -
}

# ---- What stakeout prints ----

test_the_sample() {
  expect_output sample
}

# This receiver reports twice a second, begins with GST and ends with GSA, and has a leap second.
# Its point needs all three options.
test_a_leap_second() {
  expect_output leap -t 1500 -i 500 -o GST
}

# This receiver sends GGA five times a second, but GSA and GST only once.
test_a_gst_once_a_second() {
  expect_output sparse -i 200 -g 1000
  dist/stakeout -i 200 < hosts/c/sparse.nmea > dist/unset.out
  sed -e '/^POINT/d' -e '/^incomplete/a restart: the instant was incomplete' hosts/c/sparse.expected |
    diff - dist/unset.out
}

test_each_loss_of_precision_is_named() {
  vague='s/,1602.000,/,1602.0,/; s/,0.012$/,0.031/'
  poor="$vague; s/,1.15,/,4.01,/"
  few="$poor; s/,W,4,12,/,W,4,04,/"
  expect_late_point "$few" 10 "restart: there are too few satellites"
  expect_late_point "$poor" 10 "restart: the PDOP is too high"
  expect_late_point "$vague" 10 "restart: the estimated error is too large"
}

test_each_lost_report_is_named() {
  expect_late_point d 9 "restart: the time jumped"
  expect_late_point /GGA/d 9 "incomplete: no position" "restart: the instant was incomplete"
  expect_late_point '/GGA/!d; s/.*/GNRMC,,V/' 9 "incomplete: no time" "restart: the instant was incomplete"
}

test_a_bad_last_gsa_puts_its_instant_in_doubt() {
  echo '$GNGSA,A,2,65,66,67,,,,,,,,,,9.90,9.80,1.00,2*01' |
    cat hosts/c/sample.nmea - | dist/stakeout > dist/doubt.out
  echo "restart: a bad satellite report may be this instant's" |
    cat hosts/c/sample.expected - | diff - dist/doubt.out
}

test_guides_and_stakes() {
  expect_output still -s $spot,1599.975 -p 2000

  near="north 10 east -15 distance 19"
  expect_stake "$near cut 25 mm, on_target" -s $spot,1599.975 -p 2000 -w 19,25
  expect_stake "$near cut 25 mm, off_grade" -s $spot,1599.975 -p 2000 -w 19,24
  expect_stake "$near cut 25 mm, off_position" -w 18,24 -p 2000 -s $spot,1599.975
  expect_stake "$near fill 30 mm, on_target" -s $spot,1600.03 -p 2000
  expect_stake "$near fill 31 mm, off_grade" -s $spot,1600.031 -p 2000
  expect_stake "$near cut 0 mm, on_target" -s $spot,+1602 -p 0
  expect_stake "$near cut 1600500 mm, off_grade" -s $spot,-.5 -p 2000
  expect_stake "$near mm, on_target" -s $spot,1 -s $spot -p 2000 -w 20,1
  expect_stake "north 20 east 0 distance 20 mm, on_target" -s 39.70000018,-105 -p 2000
  expect_stake "north 20 east 0 distance 21 mm, off_position" -s 39.700000181,-105 -p 2000
  expect_stake "too far, off_position" -s -39.7,75,1599.975 -p 2000
}

# Losing two zeros leaves the checksum right.
test_an_altitude_in_tenths_gives_no_stake() {
  sed 's/,1602.000,/,1602.0,/' hosts/c/still.nmea |
    dist/stakeout -s $spot,1599.975 -p 2000 > dist/coarse.out
  sed -e '/^POINT/d' -e '/^STAKE/d' -e 's/usable$/not usable/' \
    -e '/^guide/a restart: the position has too few decimals' hosts/c/still.expected |
    diff - dist/coarse.out
}

# The sample's first fix is RTK float.
test_a_guide_that_is_too_far_and_not_usable() {
  dist/stakeout -s 0,0 -p 0 < hosts/c/sample.nmea > dist/far.out
  test "$(sed -n 2p dist/far.out)" = "guide 1: too far, not usable"
}

# ---- stakeout's options ----

# A setting that's out of range is refused, and doesn't abort the program.
test_the_range_of_each_setting() {
  for value in 0 43200001; do expect_refusal "a setting was refused" -t $value; done
  for value in 1 43200000; do expect_silence -t $value; done
  expect_refusal Interval -i 0
  for value in 0 60001; do expect_refusal Interval -g $value; done
  for value in 1 60000; do expect_silence -g $value; done
  for value in -1 8193; do expect_refusal PayloadSize -b $value; done
  for value in 0 8192; do expect_silence -b $value; done
}

test_the_range_of_a_target() {
  expect_refusal latitude -s 90.000000001,0 -p 2000
  expect_refusal longitude -s 0,-180.000000001 -p 2000
  expect_refusal elevation -s 0,0,100000.001 -p 2000
  expect_refusal "pole height" -s $spot -p 10001
  expect_refusal horizontal -s $spot -p 2000 -w 0,30
  expect_refusal vertical -s $spot -p 2000 -w 20,10001
}

test_options_that_need_each_other() {
  expect_refusal "needs the pole" -s $spot,1599.975
  expect_refusal "need a target" -p 2000
  expect_refusal "need a target" -w 20,30
}

test_malformed_options() {
  expect_refusal usage extra
  for value in gga GSA; do expect_refusal usage -o $value; done
  for value in "" 1s 1.5; do expect_refusal usage -g "$value"; done
  for value in "" 1 1, ,1 1,2, 1,,3 1,2,3,4 1.0000000001,2 1,2.0000000000 1,2,3.0001 1.2.3,4 .,1 -,1 \
    1e1,2 nan,2 0x1,2 "1, 2" 1,2,3m 18446744073.709551617,2; do
    expect_refusal usage -s "$value" -p 2000
  done
  for value in "" 20 20, ,30 20,30,40 20.5,30 18446744073709551636,30; do
    expect_refusal usage -s $spot -p 2000 -w "$value"
  done
  for value in "" 2.0 2m; do expect_refusal usage -s $spot -p "$value"; done
}

# ---- stakeout's input and output ----

# With -b, the point behind a damaged header comes while the port is still open. The sample is
# shorter than the header's size, and the port is only closed once grep has ended.
test_a_damaged_header_delays_nothing() {
  rm -f dist/close
  mkfifo dist/close
  { printf '\265\142\001\007\000\040'; cat hosts/c/sample.nmea dist/close; } |
    dist/stakeout -b 100 |
    { timeout 20 grep -m 1 POINT > dist/prompt.out || true; timeout 20 tee dist/close < /dev/null; }
  rm dist/close
  grep POINT hosts/c/sample.expected | diff - dist/prompt.out
}

# It stops with a message, though the receiver never stops.
test_a_full_disk() {
  status=0
  while cat hosts/c/sample.nmea; do :; done |
    timeout 20 dist/stakeout > /dev/full 2> dist/full.out || status=$?
  test "$status" = 1
  grep -q "can't write" dist/full.out
}

test_a_serial_port() {
  cc -O2 -Wall -Wextra -Werror hosts/c/port_tests.c -o dist/port_tests
  dist/port_tests
}

# ---- The library, as a C program sees it ----

test_the_c_interface() {
  build tests
  dist/tests
}

# ---- Run every test above. If one fails, its name is the last that was printed. ----

stet build --lib c survey.stet -o dist/c
build stakeout
for test_name in $(sed -n 's/^\(test_.*\)() {$/\1/p' test/hosts.sh); do
  echo "$test_name"
  "$test_name"
done
