# survey

A library for a C field program. Push in the bytes from a satellite receiver's serial port, and it gives back complete position fixes. Once the pole has been held steadily for long enough, it also gives an averaged point with its spread. Give it a design point, and it says where to move and how much to cut or fill.

## Build it and try it

    stet release survey.stet --lib c -o out
    cc -O2 -Iout hosts/c/stakeout.c out/survey_rt.c out/survey_try.c out/libsurvey.a -pthread -lm -o out/stakeout
    out/stakeout < hosts/c/sample.nmea

That prints each fix and restart in the sample, and this point:

    POINT 39.739202669 -104.990312169 1609.341 m, 6 fixes from 23:59:58.000 to 00:00:03.000, spread N 2.1 E 2.0 U 3.9 mm

stakeout takes the hold time as `-t MS`, the receiver's interval as `-i MS`, its GST interval as `-g MS`, its opener (see below) as in `-o GGA`, and its largest block payload as `-b BYTES`. It refuses a serial port that isn't raw, so run `stty raw -echo < PORT` first, and do the same for your own program. It doesn't notice `iuclc`, which that command also clears.

## Call it

```c
#include <stdio.h>
#include <unistd.h>
#include "survey.h"

static void handle(survey_EventList events) {
  for (size_t i = 0; i < events.size; i++) {
    if (events.data[i].kind != survey_Event_point) continue;
    survey_Point point = events.data[i].point;
    printf("%.9f %.9f from %lld fixes\n", point.place.latitude_ndeg / 1e9,
           point.place.longitude_ndeg / 1e9, (long long)point.fix_count);
  }
  survey_drop_EventList(&events);
}

int main(void) {
  survey_Settings settings = survey_default_settings();
  settings.limits.hold_ms = 4000;

  survey_Assembler assembler;
  if (survey_try_Assembler_new(NULL, &settings, &assembler) != survey_RETURNED) {
    fprintf(stderr, "%s\n", survey_stopped());  // A setting is out of range.
    return 1;
  }

  uint8_t bytes[512];
  for (ssize_t size; (size = read(STDIN_FILENO, bytes, sizeof bytes)) > 0;) {
    handle(survey_Assembler_push(&assembler, (survey_Bytes){bytes, (size_t)size}));
  }
  handle(survey_Assembler_finish(&assembler));
  survey_drop_Assembler(&assembler);
}
```

Each instant gives a `fix` event, or an `incomplete` one that says what it lacked. That may be followed by a `restart` with its reason, or by a `point`. They come when the next instant begins. `survey_Assembler_held_ms` tells how far the run has got. Use an assembler from one thread at a time. out/survey.h documents every field.

Angles are in nanodegrees, lengths in millimeters, and times in milliseconds since midnight UTC. A place is the antenna's. Only guides and stakes, below, allow for the pole's height.

| Setting | Default | |
|-|-|-|
| `receiver.interval_ms` | 1000 | The time between the receiver's instants. If it's set too long, lost ones can go unnoticed |
| `receiver.gst_interval_ms` | none | The time between its instants that have a GST, from 1 to 60,000, if the others have none. See below |
| `receiver.opener` | none | The sentence that it begins the next instant with, after one that ends with a GSA. See below for how to choose it |
| `receiver.max_payload_bytes` | 8192 | The largest payload of its binary blocks, from 0 to 8,192. See below for how to choose it |
| `limits.hold_ms` | 5000 | From a run's first fix to its last, up to 12 hours |
| `limits.min_quality` | RTK fixed | |
| `limits.min_satellites` | 5 | They also have to give a 3D fix |
| `limits.max_pdop` | 400 | In hundredths. It also limits a GGA's own HDOP. See [the format](#the-format) |
| `limits.max_horizontal_error_mm`, `max_vertical_error_mm` | 20, 30 | The receiver's own estimates. They also set how many decimals a GGA needs, as below |
| `limits.max_horizontal_move_mm`, `max_vertical_move_mm` | 20, 30 | From the run's first fix |

## How many decimals a GGA needs

**With the defaults, have the receiver print at least two decimals of meters in its altitude, and five of minutes in its latitude and longitude.** Many print fewer unless they're told to, and `1602.0` could hide a cut of 45 mm.

A GGA is *coarse* if one unit in the last printed place of its altitude is over `max_vertical_error_mm`, or that of its latitude or longitude is over `max_horizontal_error_mm`. A minute counts as 1,852 m for both angles, and trailing zeros count as places.

| Decimals | 0 | 1 | 2 | 3 | 4 | 5 | 6 | 7 |
|-|-|-|-|-|-|-|-|-|
| The least vertical limit that takes such an altitude, in mm | 1,000 | 100 | 10 | 1 | 1 | 1 | 1 | 1 |
| The least horizontal limit that takes such an angle, in mm | 1,852,000 | 185,200 | 18,520 | 1,852 | 186 | 19 | 2 | 1 |

An instant with a coarse GGA is outside the limits of precision, whether it's a fix or position-only (see below). It gives its usual `fix` or `incomplete`, and its guide isn't usable. The restart's reason is `coarse_position`, which goes after `large_error` and the reasons before that, and before `doubtful_satellites`.

## A receiver that sends GST less often than GGA

A common set-up sends GGA five times a second, but GST and GSA only once a second. It needs the *GST interval* as well as the interval, which is still the time between all of its instants:

    out/stakeout -i 200 -g 1000 < hosts/c/sparse.nmea

```c
settings.receiver.interval_ms = 200;
settings.receiver.gst_interval_ms.is_some = true;
settings.receiver.gst_interval_ms.value = 1000;
```

That gives six fixes, with four `incomplete` events between each and the next, and this point:

    POINT 39.700000000 -105.000000000 1602.000 m, 6 fixes from 12:00:00.000 to 12:00:05.000, spread N 0.0 E 0.0 U 0.0 mm

With the GST interval set, an instant is *position-only* if it has a readable time and position, but no GST at all. Any other incomplete instant restarts the run as usual, including one whose GST can't be read.

- **It isn't a fix.** It gives its `incomplete`, for lack of accuracy. It has no guide, never begins a run or gives a point, and isn't averaged or counted. It adds nothing to the time held until the next fix comes.
- **The run carries on through it, unless it shows something wrong.** It restarts a run if its GGA or GSA is outside the limits of precision, its GSA can't be read, it's in doubt (see below), it's the first under a new target, or it's too far from the run's first fix. The reason is the usual one for that. If there's no run, it gives no restart.
- **Gaps are judged between fixes.** One that comes more than one and a half GST intervals after the run's last restarts it for `gap`. So a position-only instant that's lost whole costs nothing, unless its opener was needed to place the GSA before it.

**If GSA comes last, set `opener` to GGA, even if another sentence begins the instants that have a GST.** Say that a receiver sends RMC, GGA, GST, GSA once a second, and a GGA alone in between. It needs `-i 200 -g 1000 -o GGA`. A last GSA is only placed if the next timed sentence is the opener, one interval later, and here that's always a lone GGA. With `-o RMC`, no GSA is placed, so there are no fixes and no points. GGA is safe to name as long as it comes before its own instant's GSAs.

## Stake out a design point

    out/stakeout -s 39.700000090,-105.000000175,1599.975 -p 2000 < hosts/c/still.nmea

That follows each fix with a guide, and the point with a stake:

    guide 1: north 10 east -15 distance 19 cut 25 mm, usable
    STAKE 1: tip 39.700000000 -105.000000000 1600.000 m, north 10 east -15 distance 19 cut 25 mm, on_target

`-s LAT,LON[,ELEVATION]` is in degrees and meters, with up to nine and three decimals. It needs the pole's height, as `-p MM`. `-w MM,MM` gives the horizontal and vertical tolerances, which are otherwise 20 and 30. A value that's malformed or out of range gives a message and exit code 2, and so does `-s` without `-p`, or `-p` or `-w` without `-s`.

Your own program can set, replace or clear the target between any two pushes:

```c
survey_Target target = {
  .number = 7,  // 0 to 999,999,999
  .latitude_ndeg = 39700000090,
  .longitude_ndeg = -105000000175,
  .elevation_mm = {.is_some = true, .value = 1599975},
  .pole_mm = 2000,                // 0 to 10,000
  .horizontal_tolerance_mm = 20,  // 1 to 10,000
  .vertical_tolerance_mm = 30,    // 1 to 10,000
};
survey_NothingOrRefusal set = survey_Assembler_set_target(&assembler, &target);
if (set.kind == survey_NothingOrRefusal_failed) {
  // set.failed names the value that's out of range. The old target and the run still stand.
}

// Push bytes, and handle survey_Event_guide and survey_Event_stake.

survey_Assembler_clear_target(&assembler);
```

The *tip* is the antenna's place, less the pole's height. Under a target, each fix is followed by a `guide`, before any restart or point. It's *usable* if the fix is within the limits of precision and not in doubt. Each point is followed by a `stake`, which gives the point's tip. Both give the target's number and these figures:

- **North** and **east** say how far to move, to the nearest millimeter. They're the parts, along the tip's north and east, of the straight line from the tip to the target's latitude and longitude at the tip's own elevation. Elevations are taken as heights above WGS 84 for this.
- **Distance** is those two combined before rounding, and then rounded up.
- **Cut** is the tip's elevation less the design elevation, so a fill is negative. It's absent if there's no design elevation.

If that line is over 10 km, the target is *too far*, and there are no figures. A stake is `off_position` if it's too far or the distance is over the horizontal tolerance. Otherwise it's `off_grade` if the cut or fill is over the vertical tolerance, and otherwise `on_target`.

An instant begins with the `$` of its first sound timed sentence, and belongs to the target that was set when that byte was pushed. So events for the old target can still come after you change it. The latest target outlasts `finish`.

Every accepted set or clear ends the run, so set the same target again to shoot again without moving. If there's a run, the first instant to begin afterward restarts it, and a usable fix is the first of the new run. The reason is `new_target`, which goes before a gap or a move, and after every other reason. `held_ms` goes by the events so far, so it only drops once you've been given that restart.

## The format

- **Sentences** are NMEA 0183, from any talker: `$`, up to 250 printable characters, `*` and a checksum. A fix needs a **GGA** (position and quality rating), a **GST** (accuracy) and a **GSA** (satellites), so have the receiver send all three for every instant, or set the GST interval. RMC, GLL and GNS are read only for their time, and the rest are ignored.
- **A GGA's latitude has exactly four digits before its point, and its longitude five.** Otherwise the instant has no position.
- **A GSA needs exactly twelve places for satellites,** of which any may be blank. If it has a field after its VDOP, that has to be blank, or one or two hexadecimal digits. Otherwise it can't be read.
- **Binary blocks** are u-blox UBX, with a payload of up to `max_payload_bytes`. They're skipped whole.
- **Anything else is noise,** including a block's header that states a larger payload.

PDOP is never less than HDOP. So an instant whose GGA has an HDOP that, rounded up, is over `max_pdop` is outside the limits of precision, for `poor_geometry`. A fix's satellite figures still come from its GSAs. A blank or zero HDOP says nothing, and any other that can't be read leaves the instant with no position. An instant with two GGAs joins no run if either is coarse or over this limit.

Set `max_payload_bytes` to the largest payload that your receiver sends, or to 0 if it sends no blocks. A payload is 8 bytes less than its whole block.
- **A large value risks a delay.** A damaged header that's within it holds back all events until the size that it states has gone by. With the default, that's up to 8,200 bytes, or 42 seconds at 195 bytes a second. The point is still right, but the crew may have moved on. With 100, it's about half a second's bytes.
- **A small value lets blocks be read.** Sentences inside a block that's over it count like any others, and could restart the run or get into a fix.

The receiver has to send all of one instant's sentences before any of the next one's. A GSA has no timestamp, so it's only used when the sentences around it show whose it is:

| The receiver's order | What to set |
|-|-|
| GSA is between two timed sentences, as in GGA, GSA, GST | Nothing |
| GSA comes last, as in GGA, GST, GSA | `opener`. It has to name the very first sentence of the instant that follows the GSA. That sentence must never come after a GSA of its own instant, or a fix could get another instant's GSA. `interval_ms` has to be right too, or instants will lack their GSA |
| GSA comes last, with a GGA alone in between, as in RMC, GGA, GST, GSA and then GGA | `opener` as GGA, and the GST interval. [See why](#a-receiver-that-sends-gst-less-often-than-gga) |
| GSA comes first | This gives no fixes. Turn on a timed sentence that comes before it, such as RMC. Don't set `opener` instead, or each fix gets the next instant's GSA |

A GSA that can't be placed gets into no fix, and is ignored if it's good. It's *bad* if it lists satellites, but isn't 3D, has a PDOP over the limit or can't be read. Then the instant heard just before it and the one heard just after it are *in doubt*. Each gives its usual `fix` or `incomplete` and then a `restart`, and neither gives a point nor begins a run. The reason is `doubtful_satellites`, even after a gap or a move, unless the instant is itself incomplete or outside the limits of precision. A position-only instant doesn't count as incomplete for that, and only gives the restart if there's a run.

## Limits

- **A lost report restarts the run,** so a bad cable can keep a long run from finishing. So can a receiver that always sends a GSA that can't be read, or an RMC, GLL or GNS with no time.
- **Some receivers never give a point,** though each loss is reported. A fix's GSA has to be in the same instant as its GST, every instant needs a GGA with all of its fields, and two talkers' GGAs have to agree.
- **One lost report can record a spot twice.** If it ends a run that has given its point, a still pole gives another.
- **The last instant waits for the next,** or for `finish`. So stopping stakeout with Ctrl-C can lose a point, and a receiver whose clock sticks gives no events.
- **Some bad news isn't read.** Old corrections, a change of base station, an RMC that says void and a GSA that lists no satellite restart nothing.
- **A bad GSA that's lost can't be seen.** If its instant also has a good one, the run goes on.
- **A GSA without exactly twelve places can't always be caught.** One with 13 and a VDOP of `4`, or with 11 and a constellation's number, looks like a standard one, and its figures are read from the wrong fields.
- **Moves count from the run's first fix.** Two fixes on opposite sides of it can be up to twice the limit apart.
- **A gap of exactly whole days can't be seen,** since sentences carry no date. Call `finish` when you lose the port.
- **An interval that's set too long hides lost instants.** At 5 Hz with the default, six in a row can go missing without a restart. With `opener` set and GSA last, that receiver's instants lack their GSA, and a loss of about one whole `interval_ms` can give a fix a later instant's.
- **A GST interval that's set too long hides lost GSTs.** Their instants pass for position-only ones. If it's 2000 and the receiver sends one a second, two in a row can go missing without a restart.
- **Silence between fixes counts as holding still,** for up to one and a half GST intervals. The pole could have been lifted and put back.
- **If GSTs stop, there's no restart for that until they resume.** With the GST interval set, there are only `incomplete` events meanwhile. After exactly a whole day of them, the old run goes on.
- **A leap second can misplace a GSA.** If GSA comes last, and all the timed sentences of a leap second are lost but its GSA isn't, the fix before gets that GSA. A receiver that sends GSA between two timed sentences needs no opener, and is safe.
- **So can a wrong or repeated opener.** If GSA comes first, every fix gets the next instant's. If the opener is repeated after a GSA and its first copy is lost, the fix before gets that GSA. A misplaced GSA never affects the position, quality rating or accuracy.
- **The checksums decide.** If a loss joins the start of one GGA to the end of a later one, and the checksum happens to match, the fix has the later quality rating. Losing two equal characters never changes a checksum, so an error of `11.012` m can be read as 12 mm. A sentence inside a damaged block is read, since it can't be told from one behind a false header, and so is one inside a block that's over `max_payload_bytes`.
- **Decimals are judged by the limits on error, and not by a target's tolerances.** An altitude with two decimals passes the defaults, but can hide more than a vertical tolerance of 3 mm. For such work, have the receiver print more.
- **A receiver that pads with zeros can't be caught.** If it works to 0.1 m but prints `1602.000`, that's taken as good to the millimeter.
- **The pole is taken as plumb.** If it leans, the tip isn't where the figures say.
- **The plans must use the receiver's datum,** for elevations as well as for latitude and longitude. Nothing is converted.
- **Bytes still waiting in the port count as later** than a change of target, though the receiver sent them sooner. So push all that has arrived before you change it.

## What's proved

These rules hold for any settings and any stream. The proofs leave out three jobs, which are only tested. A mistake in one could still give a wrong fix, point or stake:

- **Reading the sentences.** One proof finds each sentence's text, and one checks the width of its angles. The others begin once its time, position, quality rating and other fields have been read and passed on.
- **Matching instants to targets.** It isn't proved that a set or a clear reaches the right instant, or that it's noticed there as a change. So where a rule speaks of an instant's target, or of a change of target, it goes by what the library has recorded for that instant.
- **Turning angles into lengths.** The proofs take on trust how far the pole has moved horizontally, and how far it is from the target.

The rules:

- **Your settings.** Every stage works by the settings that you gave, and they never change.
- **Only sound sentences count.** The library finds exactly the sentences that have the form above and a right checksum, and aren't inside a sound block that's within `max_payload_bytes`. It finds them in order, however the bytes are split. None is read as another kind, and no report is passed over because it can't be read. Damage that leaves a checksum right can't be seen.
- **Whole angles.** A GGA is only read as having a position if its latitude has just four digits before the point, and its longitude five. That good ones are read is only tested.
- **No needless stall.** When `push` returns, a sound sentence is only still held back if it's behind a header that's within `max_payload_bytes`, and whose stated size hasn't gone by yet. Fewer than 8,200 bytes are ever held back.
- **No borrowing.** A fix is made from one unbroken stretch of sentences, and every timestamp in that stretch is the fix's time. Its position, quality rating and accuracy are what those sentences agree on, and its satellite figures are the worst of the stretch's GSAs. Those GSAs really are from the fix's own instant, whichever sentences were lost, provided that:
  - the receiver sends its instants in order, more than three quarters of `interval_ms` apart
  - if you set an `opener`, the receiver never sends it after a GSA of the same instant
  - the timestamps show the true time between one sentence and the next. They don't if a whole day goes unheard, or all the timed sentences of a leap second.
- **No fix is withheld.** Each instant that ends is reported once, in order. It's `incomplete` only if the report that it names is missing or can't be read, or two GGAs or GSTs disagree. A GSA that can't be placed counts as missing. With the GST interval set, an instant is position-only exactly when it has a time and a position, but no GST.
- **Restart.** A restart forgets every earlier fix, and so does `finish`. An instant is followed by a `restart` exactly when one of these applies:
  - It's incomplete, outside the limits of precision or in doubt.
  - There's a run, and the instant comes after a gap, is too far from the run's first fix, or is the first since a set or a clear.

  A position-only instant is the exception. It restarts exactly when there's a run and it shows something wrong, as [listed above](#a-receiver-that-sends-gst-less-often-than-gga).
- **No doubtful point.** An instant is in doubt exactly when a bad GSA that couldn't be placed came just before it or just after it. No point has such an instant from its first fix to its last, and that GSA's figures are in no fix.
- **No weak GGA.** An instant is judged by the fewest decimals and the highest HDOP of its GGAs. No point or stake has an instant that's coarse, or whose HDOP is over the limit, from its first fix to its last. Reading the HDOP, and turning decimals into millimeters, are only tested.
- **Long enough.** A fix is followed by a `point` exactly when its run first reaches the hold time. Until then, `held_ms` is the time from the run's first fix to its latest. That's so across midnight too. A leap second is counted if one of the run's instants falls in it.
- **Exact count.** A point is the mean, to the nearest unit, of the last `fix_count` fixes that you were given, and those are all the fixes of its run. Its times and duration are theirs. Any instant between them was position-only, and showed nothing wrong.
- **Your target.** A target is refused exactly when a value is out of range, and then nothing changes. The latest target outlasts `push` and `finish`. A set or a clear applies to bytes that are pushed later, and not to those held back, but it's only proved to be recorded at the right byte.
- **Guides and stakes.** A fix has a guide, and a point has a stake, exactly when its instant has a target. The tip, the rounding, the cut, the 10 km limit and whether a guide is usable are as above. A restart's reason is `new_target` exactly when its instant is the first since a set or a clear, and shows no loss of precision and no doubt.
- **One setting.** A stake judges its point by the target of the point's last instant, and the target wasn't set or cleared between the beginnings of its first instant and its last.
- **True verdict.** A stake is `on_target` exactly when its point's tip isn't too far, and its distance and any cut or fill are within the tolerances. It's `off_position` exactly when it's too far or the distance is over.
- **No crash.** No bytes can make a call panic or loop forever. Running out of memory would still abort the program.

The claims are on the calls in survey.stet and on the stages under them. src/format.stet, src/origin.stet and src/history.stet define most of their terms.

## What's only tested

- Reading the fields of a sentence, including its time, its quality code, its HDOP, how many decimals it has, a GSA's number of places and rounding. So is passing each sentence that's found to the reader, and on to be grouped, and that `finish` ends the last instant.
- The horizontal distance between two places, which is compared with published lengths and with straight lines through the Earth.
- Putting the sentences and the changes of target in order, by where each `$` was, and passing those changes on to be grouped. A plain model tries changes at any byte of streams that are split and held back.
- That a caller who never sets or clears a target gets the same events as before there were targets, and that one who leaves the GST interval unset gets the same as before there was one.
- The straight line to a target. It's worked out in floating point, and agrees with 50-digit answers to 0.00002 mm.
- A point's spread, the default settings, and which reason a restart gives, apart from `new_target`.
- The whole library from bytes to points, which is compared with plain models. One of them tries bad GSAs in every position, and gives each restart's reason. Another does so for odd instants between fixes.
- The C interface and stakeout, with a day of fixes at 20 Hz, a day with a GST once a minute, heavy noise, a change of target at every byte, a leap second, a serial port's settings and a full disk. All test data is synthetic, and none is from a real receiver.

That the settings are in range is checked at run time. NOTES.md has the rules. hosts/c has the caller and the C tests, which test/hosts.sh runs.
