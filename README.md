# survey

This library is for highway crews who mark out construction points with a satellite receiver on a pole. Their field program, which is written in C, keeps the serial port and pushes the receiver's bytes into the library. It gets back complete position fixes, and an averaged point once the pole has been held steadily for long enough. If the program gives it a design point, the library also says where to move and how much to cut or fill.

## Try it

stakeout is a small field program that comes with the library. These commands build both, and run stakeout on a sample of a receiver's bytes:

    stet release survey.stet --lib c -o out
    cc -O2 -Iout hosts/c/stakeout.c out/survey_rt.c out/survey_try.c out/libsurvey.a -pthread -lm -o out/stakeout
    out/stakeout < hosts/c/sample.nmea

It prints a line for each event in the sample, including this point:

    POINT 39.739202669 -104.990312169 1609.341 m, 6 fixes from 23:59:58.000 to 00:00:03.000, spread N 2.1 E 2.0 U 3.9 mm

## How it gets to a point

An **instant** is one moment at which the receiver measures its position, usually once a second. The receiver describes it in several lines of text, called sentences. A **GGA** gives the position and its quality rating, a **GST** gives the estimated error, and a **GSA** says how well the satellites are spread, by a figure called PDOP. An instant that has all three gives a **fix**, and any other is **incomplete**.

The **limits of precision** are your settings for how good a fix has to be. They cover its quality rating, its satellites, its PDOP, its estimated error and how many decimals its position has.

A **run** is an unbroken series of fixes that are within those limits, and that stay close to the first of them. When a run has lasted for the hold time, it gives one **point**, which is the average of its fixes with their spread. Any loss of precision, gap or move causes a **restart**, which forgets the run so far.

A design point is called a **target**. While one is set, each fix is followed by a **guide** that says where to move, and each point by a **stake** that judges it.

## Call it from C

This program prints each point. Build and run it as above, in place of hosts/c/stakeout.c.

```c
#include <stdio.h>
#include <unistd.h>
#include "survey.h"

static void handle(survey_EventList events) {
  for (size_t i = 0; i < events.size; i++) {
    if (events.data[i].kind != survey_Event_point) continue;
    survey_Point point = events.data[i].point;
    printf("%.9f %.9f from %lld fixes\n", point.place.latitude_ndeg / 1e9,
           point.place.longitude_ndeg / 1e9, (long long)point.fix_count);
  }
  survey_drop_EventList(&events);
}

int main(void) {
  survey_Settings settings = survey_default_settings();
  settings.limits.hold_ms = 4000;

  survey_Assembler assembler;
  if (survey_try_Assembler_new(NULL, &settings, &assembler) != survey_RETURNED) {
    fprintf(stderr, "%s\n", survey_stopped());  // A setting is out of range.
    return 1;
  }

  uint8_t bytes[512];
  for (ssize_t size; (size = read(STDIN_FILENO, bytes, sizeof bytes)) > 0;) {
    handle(survey_Assembler_push(&assembler, (survey_Bytes){bytes, (size_t)size}));
  }
  handle(survey_Assembler_finish(&assembler));
  survey_drop_Assembler(&assembler);
}
```

Each instant gives a `fix` event, or an `incomplete` one that says what it lacked. That may be followed by a `restart` with its reason, or by a `point`. An instant's events come when the next instant begins. `survey_Assembler_held_ms` tells how long the run has lasted. `finish` ends the stream, and drops a run that hasn't given its point. Use an assembler from one thread at a time.

Angles are in nanodegrees, lengths in millimeters, and times in milliseconds since midnight UTC. The place in a fix or a point is the antenna's. out/survey.h documents every field.

| Setting | stakeout's option | Default | Meaning |
|-|-|-|-|
| `receiver.interval_ms` | `-i MS` | 1000 | The time between instants |
| `receiver.gst_interval_ms` | `-g MS` | none | The time [between GSTs](#if-it-sends-gst-less-often-than-gga), from 1 to 60,000 |
| `receiver.opener` | `-o GGA` | none | The sentence that [follows a last GSA](#the-order-of-its-sentences) |
| `receiver.max_payload_bytes` | `-b BYTES` | 8192 | The largest [binary payload](#its-binary-blocks), from 0 to 8,192 |
| `limits.hold_ms` | `-t MS` | 5000 | The hold time, up to 12 hours |
| `limits.min_quality` | | RTK fixed | The lowest quality rating |
| `limits.min_satellites` | | 5 | The fewest satellites |
| `limits.max_pdop` | | 400 | The highest PDOP, in hundredths |
| `limits.max_horizontal_error_mm`, `max_vertical_error_mm` | | 20, 30 | The largest estimated errors |
| `limits.max_horizontal_move_mm`, `max_vertical_move_mm` | | 20, 30 | The largest moves from the run's first fix |

## What's proved

The rules below are proved for any settings and any stream. The sections after these two give their details, and define the terms that are new here. The proofs leave out three jobs, so a mistake in one of those could still give a wrong fix, point or stake. They are the first three under [What's only tested](#whats-only-tested).

- **Your settings hold.** Every stage works by the settings that you gave, and they never change.
- **Only sound sentences count.** The library finds exactly the sentences that have the right form and checksum, and aren't inside a sound block that's within `max_payload_bytes`. It finds them in order, however the bytes are split. None is read as another kind, and no report is passed over because it can't be read.
- **Nothing waits needlessly.** After a push, a sound sentence is only held back if it's behind a header that's within `max_payload_bytes`, and whose stated size hasn't gone by. Fewer than 8,200 bytes are ever held back.
- **Angles are whole.** No position is read from an angle that has the wrong number of digits before its point.
- **A fix borrows nothing.** It's made from one unbroken stretch of sentences, whose timestamps are all its own time. Its position, quality rating and accuracy are what they agree on, and its satellite figures are the worst of their GSAs. Those GSAs really are its own, whichever sentences were lost, on three conditions:
  - The receiver sends its instants in order, more than three quarters of `interval_ms` apart.
  - It never sends your opener after a GSA of the same instant.
  - Its timestamps show the true time between one sentence and the next. They don't if a whole day goes unheard, or all the timed sentences of a leap second.
- **No fix is withheld.** Each instant that ends is reported once, in order. It's `incomplete` only if the report that it names is missing, can't be read or can't be placed, or if two GGAs or GSTs disagree. It's position-only, or in doubt, exactly as [the finer rules](#the-finer-rules) say.
- **Restarts come when they're due.** An instant is followed by a `restart` exactly when [one of the reasons](#restarts) applies. A restart forgets every earlier fix, and so does `finish`. No point spans an instant that's outside the limits of precision or in doubt. An instant is judged by the fewest decimals and the highest HDOP of its GGAs.
- **The hold is long enough.** A fix is followed by a `point` exactly when its run first reaches the hold time. Until then, `held_ms` is the time from the run's first fix to its latest, across midnight too. A leap second is counted if any of the run's instants falls in it.
- **The count is exact.** A point is the mean, to the nearest unit, of the last `fix_count` fixes that you were given, and those are all the fixes of its run. Its times and duration are theirs. Any instant between them was position-only, and showed nothing wrong.
- **Your target is kept.** It's refused exactly when a value is out of range, and then nothing changes. The latest target outlasts `push` and `finish`, and each set or clear is recorded at the right byte.
- **Guides and stakes are right.** A fix has a guide, and a point has a stake, exactly when its instant has a target. The tip, the rounding, the cut, the 10 km limit, whether a guide is usable, a stake's verdict and when the reason is `new_target` are all [as described below](#staking-out-a-target).
- **A stake has one setting.** It judges its point by the target of the point's last instant, and the target wasn't set or cleared between the beginnings of its first instant and its last.
- **Nothing crashes.** No bytes can make a call panic or loop forever. Running out of memory would still abort the program.

The claims are in survey.stet and the modules under src/. That the settings are in range is checked at run time.

## What's only tested

- **Reading the sentences.** The proofs find each sentence's text and kind, and check the width of its angles. Reading its time, place, quality rating, HDOP, decimals and other fields is only tested, and so is passing it on to be grouped.
- **Matching instants to targets.** It isn't proved that a set or a clear reaches the right instant, so the proofs go by the target that the library has recorded for each. The tests change the target at any byte of streams that are split and held back.
- **Turning angles into lengths.** The proofs take on trust how far the pole has moved horizontally, and how far it is from the target. The tests compare those with published lengths and with straight lines through the Earth. The line to a target agrees with 50-digit answers to 0.00002 mm.
- **Some smaller rules.** These are a point's spread, the default settings, which reason a restart gives apart from `new_target`, and that `finish` ends the last instant.
- **The whole path from bytes to events.** It's compared with plain models, on streams with noise, lost sentences, bad GSAs and odd instants between fixes.
- **The C interface and stakeout.** Their tests include a day of fixes at 20 Hz, heavy noise, a leap second, a serial port's settings and a full disk.

All test data is synthetic, and none is from a real receiver. `stet prove` checks the proofs, and `stet test --scripts` runs the tests.

## Setting up a receiver

Have the receiver send GGA, GST and GSA for every instant, and set `interval_ms` to the time between its instants. Make the serial port raw, with `stty raw -echo < PORT`. stakeout refuses a port that isn't raw, though it doesn't notice `iuclc`, which that command also clears.

### The format

- **Sentences** are NMEA 0183, from any talker. Each is `$`, up to 250 printable characters, `*` and a checksum. RMC, GLL and GNS are read only for their time, so with GGA and GST they are the *timed* sentences. Other kinds are ignored.
- **A GGA's latitude** has exactly four digits before its point, and its longitude five. Otherwise the instant has no position.
- **A GSA** has exactly twelve places for satellites, of which any may be blank. If it has a field after its VDOP, that has to be blank, or one or two hexadecimal digits. Otherwise it can't be read.
- **Binary blocks** are u-blox UBX, with a payload of up to `max_payload_bytes`. They're skipped whole.
- **Anything else** is noise, including a block's header that states a larger payload.

### The order of its sentences

The receiver has to send all of one instant's sentences before any of the next one's. A GSA has no timestamp, so it's only *placed* in an instant when the sentences around it show whose it is.

- **If GSA is between two timed sentences,** as in GGA, GSA, GST, there's nothing to set.
- **If GSA comes last,** as in GGA, GST, GSA, set the *opener* to the very first sentence of the instant that follows. The GSA is placed if that sentence comes next, one interval later, so `interval_ms` has to be right too. Leave the opener unset if the receiver ever sends that sentence after a GSA of its own instant.
- **If GSA comes last and the next instant is a GGA alone,** the opener is GGA. So a receiver that sends RMC, GGA, GST, GSA once a second, and lone GGAs in between, needs `-i 200 -g 1000 -o GGA`. With `-o RMC` it gives no fixes.
- **If GSA comes first,** there are no fixes. Turn on a timed sentence that comes before it, such as RMC, and don't set an opener instead.

### If it sends GST less often than GGA

A common set-up sends GGA five times a second, but GST and GSA only once. It needs the *GST interval* as well as the interval, which is still the time between all of its instants:

    out/stakeout -i 200 -g 1000 < hosts/c/sparse.nmea

In C, set `gst_interval_ms.is_some` to true and `gst_interval_ms.value` to 1000. The run then carries on through the instants in between, as [the finer rules](#position-only-instants) say.

### How many decimals it prints

With the default limits, have the receiver print at least two decimals of meters in its altitude, and five of minutes in its latitude and longitude. Many print fewer unless they're told to, and `1602.0` could hide a cut of 45 mm.

A GGA is *coarse* if one unit in the last printed place of its altitude is over `max_vertical_error_mm`, or that of its latitude or longitude is over `max_horizontal_error_mm`. A minute counts as 1,852 m for both angles, and trailing zeros count as places.

| Decimals | 0 | 1 | 2 | 3 | 4 | 5 | 6 | 7 |
|-|-|-|-|-|-|-|-|-|
| The least vertical limit that takes such an altitude, in mm | 1,000 | 100 | 10 | 1 | 1 | 1 | 1 | 1 |
| The least horizontal limit that takes such an angle, in mm | 1,852,000 | 185,200 | 18,520 | 1,852 | 186 | 19 | 2 | 1 |

### Its binary blocks

Set `max_payload_bytes` to the largest payload that the receiver sends, or to 0 if it sends no blocks. A payload is 8 bytes less than its whole block.

A large value risks a delay, since a damaged header that's within it holds back all events until the size that it states has gone by. With the default, that's up to 8,200 bytes, or 42 seconds at 195 bytes a second. The point is still right, but the crew may have moved on. A value that's too small lets the sentences inside a larger block count like any others.

## The finer rules

NOTES.md has the rules that must always hold, and the smallest details.

### Restarts

An instant is followed by a `restart` if any of these reasons applies, and the restart gives the first that does. The five from `low_quality` to `coarse_position` are the limits of precision.

| Reason | When it applies |
|-|-|
| `incomplete` | The instant lacks a report, so its precision is unknown. |
| `low_quality` | Its quality rating is under `min_quality`. |
| `few_satellites` | Its GGA counts fewer than `min_satellites`, or its GSA isn't 3D. |
| `poor_geometry` | Its GSA's PDOP, or its GGA's HDOP, is over `max_pdop`. |
| `large_error` | An estimated error is over its limit. |
| `coarse_position` | Its GGA is coarse. |
| `doubtful_satellites` | It's in doubt. |
| `new_target` | It's the first to begin since the target was set or cleared. |
| `gap` | It's a fix that comes more than one and a half intervals after the run's last, or whose time goes back. |
| `moved` | It's too far from the run's first fix. |

The last three only apply if there's a run, and a fix that restarts it for one of them is the first of the new run. A fix that has any of the others is still reported, but isn't *usable*, and joins no run.

A GGA's HDOP counts because PDOP is never less than HDOP. A blank or zero HDOP says nothing, and any other that can't be read leaves the instant with no position. A fix's own satellite figures still come from its GSAs.

A GSA that can't be placed is ignored if it's good. It's *bad* if it lists satellites, but isn't 3D, has a PDOP over the limit or can't be read. Then the instant heard just before it and the one heard just after it are *in doubt*.

### Position-only instants

An instant is *position-only* if it has a readable time and position, but no GST at all. It gives an `incomplete` event for lack of accuracy. It has no guide, never begins a run or gives a point, and isn't averaged or counted. It adds nothing to the time held until the next fix comes.

Without the GST interval, it restarts the run like any incomplete instant. With the GST interval, the rules above change in three ways:

- It's judged by the reports that it has, so its reason is only `incomplete` if its GSA can't be read.
- It gives no restart if there's no run.
- Gaps are judged between fixes, in GST intervals. So losing a position-only instant costs nothing, unless its opener was needed to place the GSA before it.

## Staking out a target

This sets a target that is 19 mm from a still pole:

    out/stakeout -s 39.700000090,-105.000000175,1599.975 -p 2000 < hosts/c/still.nmea

That prints lines like these:

    guide 1: north 10 east -15 distance 19 cut 25 mm, usable
    STAKE 1: tip 39.700000000 -105.000000000 1600.000 m, north 10 east -15 distance 19 cut 25 mm, on_target

`-s LAT,LON[,ELEVATION]` is in degrees and meters, with up to nine and three decimals. It needs the pole's height, as `-p MM`. `-w MM,MM` gives the horizontal and vertical tolerances, which are otherwise 20 and 30. stakeout gives a message and exits with 2 if a value is malformed or out of range, if `-s` lacks `-p`, or if `-p` or `-w` lacks `-s`.

Your own program can set, replace or clear the target between any two pushes:

```c
survey_Target target = {
  .number = 7,  // 0 to 999,999,999
  .latitude_ndeg = 39700000090,
  .longitude_ndeg = -105000000175,
  .elevation_mm = {.is_some = true, .value = 1599975},
  .pole_mm = 2000,                // 0 to 10,000
  .horizontal_tolerance_mm = 20,  // 1 to 10,000
  .vertical_tolerance_mm = 30,    // 1 to 10,000
};
survey_NothingOrRefusal set = survey_Assembler_set_target(&assembler, &target);
if (set.kind == survey_NothingOrRefusal_failed) {
  // set.failed names the first value that's out of range. The old target and the run still stand.
}

// Push bytes, and handle survey_Event_guide and survey_Event_stake.

survey_Assembler_clear_target(&assembler);
```

The *tip* is the antenna's place, less the pole's height. A guide comes right after its fix, before any restart or point, and says whether the fix is usable. A stake gives its point's tip. Both give the target's number and these figures:

- **North** and **east** say how far to move, to the nearest millimeter. They're the parts, along the tip's north and east, of the straight line from the tip to the target's latitude and longitude at the tip's own elevation. Elevations are taken as heights above WGS 84 for this.
- **Distance** is those two combined before rounding, and then rounded up.
- **Cut** is the tip's elevation less the design elevation, so a fill is negative. It's absent if there's no design elevation.

If that line is over 10 km, the target is *too far*, and there are no figures. A stake is `off_position` if it's too far or the distance is over the horizontal tolerance. Otherwise it's `off_grade` if the cut or fill is over the vertical tolerance, and otherwise `on_target`.

An instant begins with the `$` of its first sound timed sentence, and belongs to the target that was set when that byte was pushed. So events for the old target can still come after you change it. Every accepted set or clear ends the run, so set the same target again to shoot again without moving. `held_ms` only drops once you've been given that restart.

## Limits

- **A lost report restarts the run,** so a bad cable can keep a long run from finishing. So can a receiver that always sends a GSA that can't be read, or an RMC, GLL or GNS with no time.
- **Some receivers never give a point,** though each loss is reported. A fix's GSA has to be in the same instant as its GST, every instant needs a GGA with all of its fields, and two talkers' GGAs have to agree.
- **One lost report can record a spot twice.** If it ends a run that has given its point, a still pole gives another.
- **The last instant waits for the next,** or for `finish`. So stopping stakeout with Ctrl-C can lose a point, and a receiver whose clock sticks gives no events.
- **Some bad news isn't read.** Old corrections, a change of base station, an RMC that says void and a GSA that lists no satellite restart nothing.
- **A bad GSA that's lost can't be seen.** If its instant also has a good one, the run goes on.
- **A GSA without exactly twelve places can't always be caught.** One with 13 and a VDOP of `4`, or with 11 and a constellation's number, looks like a standard one, and its figures are read from the wrong fields.
- **Moves count from the run's first fix.** Two fixes on opposite sides of it can be up to twice the limit apart.
- **A gap of exactly whole days can't be seen,** since sentences carry no date. Call `finish` when you lose the port.
- **An interval that's set too long hides lost instants.** At 5 Hz with the default, six in a row can go missing without a restart. With an opener set and GSA last, that receiver's instants lack their GSA, and a loss of about one whole `interval_ms` can give a fix a later instant's.
- **A GST interval that's set too long hides lost GSTs.** Their instants pass for position-only ones. If it's 2000 and the receiver sends one a second, two in a row can go missing without a restart.
- **Silence between fixes counts as holding still,** for up to one and a half GST intervals. The pole could have been lifted and put back.
- **If GSTs stop, there's no restart for that until they resume.** With the GST interval set, there are only `incomplete` events meanwhile. After exactly a whole day of them, the old run goes on.
- **A leap second can misplace a GSA.** If GSA comes last, and all the timed sentences of a leap second are lost but its GSA isn't, the fix before gets that GSA. A receiver that sends GSA between two timed sentences needs no opener, and is safe.
- **So can a wrong or repeated opener.** If GSA comes first, every fix gets the next instant's. If the opener is repeated after a GSA and its first copy is lost, the fix before gets that GSA. A misplaced GSA never affects the position, quality rating or accuracy.
- **The checksums decide.** If a loss joins the start of one GGA to the end of a later one, and the checksum happens to match, the fix has the later quality rating. Losing two equal characters never changes a checksum, so an error of `11.012` m can be read as 12 mm. A sentence inside a damaged block is read, since it can't be told from one behind a false header, and so is one inside a block that's over `max_payload_bytes`.
- **Decimals are judged by the limits on error, and not by a target's tolerances.** An altitude with two decimals passes the defaults, but can hide more than a vertical tolerance of 3 mm. For such work, have the receiver print more.
- **A receiver that pads with zeros can't be caught.** If it works to 0.1 m but prints `1602.000`, that's taken as good to the millimeter.
- **A GST's errors are taken as printed.** So `0.02` may stand for 24 mm, and passes as 20.
- **The pole is taken as plumb.** If it leans, the tip isn't where the figures say.
- **The plans must use the receiver's datum,** for elevations as well as for latitude and longitude. Nothing is converted.
- **Bytes still waiting in the port count as later** than a change of target, though the receiver sent them sooner. So push all that has arrived before you change it.
- **An assembler keeps the memory of its largest push** until it's dropped, even after `finish`.
