# Reviews
The bug below, gaps 1, 13 and 15, and the HDOP in gap 14 have since been mended. The owner accepted the rest as limits, and README.md has them.

## 2027-01-09, at 7a35d23
One minor bug. Nothing gave a wrong point or stake, apart from the gaps below.

### What I tried
- 7,500 random streams through the C interface, against a model in Python. They had five orders of sentences, lost and bad reports, position-only instants, blocks, false headers, midnight, leap seconds, longitude 180, and changes of target at any byte. Events, reasons, means, spreads and stakes all agreed, but for one distance that was 0.0000002 mm from a whole number, which is within README.md's stated error.
- Odd fields, settings out of range, the same stream twice, README.md's first C example, and the gaps below.
- A 12-hour hold at 20 Hz across midnight (864,001 fixes, 3 s), 50 MB of noise (0.1 s), and 1 MB of false headers (1.2 s).

### Bug (minor): an angle that's short of digits is read as another place
Input, to stakeout with no options. The longitude `10500.0000000` has lost its `00` on the line. Losing two equal characters never changes the checksum.

    $GNGGA,120002.000,3942.0000000,N,105.0000000,W,4,12,0.62,1602.000,M,-21.500,M,1.0,0000*5A
    $GNGSA,A,3,02,05,12,15,18,25,29,,,,,,1.15,0.62,0.97,1*0B
    $GNGST,120002.000,9.1,,,,0.008,0.008,0.012*5D

- **Right answer:** `incomplete: no position`, and its restart. NOTES.md says that "times and angles keep their fixed form", and a longitude's has five digits before the point.
- **What it did:** `fix 12:00:02.000 39.700000000 -1.083333333 1602.000 m, RTK fixed, …`, which is thousands of kilometers out. Among good fixes it gives two restarts for `moved`, and a guide that's `too far, usable`. It got into no point. The latitudes `942.0` and `000003942.0` are read too.

### Gaps for the owner to decide
I saw each of these. The first five aren't spelled out in README.md or NOTES.md. Times are in seconds.

1. **README.md's advice on `opener` can give no points.** A receiver sends RMC, GGA, GST, GSA once a second, and a GGA alone in between. README.md says to name "the very first sentence", but a minute with `-i 200 -g 1000 -o RMC` gives 61 restarts and no fix. So does GST, GGA, GSA with `-o GST`. `-o GGA` gives the point in both. Should README.md say so?
2. **GSA has to be in the same instant as GST.** If both come once a second, but 0.4 apart, there are no fixes.
3. **Silence counts as holding still.** With `-i 200 -g 10000`, full instants at 0 and 15 and no bytes in between give a point of 2 fixes. The ticket asks for this, but the pole could have been lifted and put back.
4. **If GSTs stop, nothing restarts until they resume.** A minute of GGAs alone gave only `incomplete` events. After exactly a day of them, the old run went on and gave a "five-second" point.
5. **Old corrections and a change of base station aren't noticed.** GGAs with 99-second-old corrections, whose station changes halfway, give a point.
6. **The two open questions in NOTES.md.** A lone GGA at 2.4 that's RTK float or 31 mm higher restarts the run. So does losing the one at 2.2 if GSA comes last. Each delays the point from 5 to 8, though the ticket says that neither costs anything. Both err on the safe side.
7. **Damage can pass the checksum.** A GST's vertical error of `11.012` m that loses its `11` is read as 12 mm, and its fix joins a point.
8. **An interval that's set too long hides losses.** At 5 Hz with the default, six lost instants restart nothing, and with `-o GGA` a fix can get a later instant's GSA. With `-g 2000`, two lost GSTs in a row restart nothing.
9. **A fix can get the next instant's GSA,** if `opener` is wrong or repeated, or a leap second's timed sentences are lost. With GSA first and `-o GGA`, an instant whose own PDOP was 9.9 began a point.
10. **Blocks.** One false header held all events back for 41 seconds at the default `-b`. Sentences inside a damaged block, or one over `-b`, gave a fix.
11. **A point's fixes can be twice the move limit apart.** Heights that swung by 60 mm gave an `on_target` stake, with a spread of 29.5 mm.
12. **Some losses leave no trace:** a whole day, a whole leap second, or a bad GSA in an instant that also has a good one. A stream that lacks them looks like a good one, and gives its point.

## 2027-01-09, at 067261c
No new bug. The one above is still there. I looked where that review didn't, and all data was synthetic.

### What I tried
- **The C interface.** Eight threads gave the same answers under four rounding modes and eight sizes of push, and one assembler was handed from thread to thread. I tried empty pushes, `finish` twice, invalid enums, and the extreme integers in a target. AddressSanitizer and valgrind found nothing. stakeout gave the same output under seven sets of compiler flags.
- **Size.** A week at 20 Hz, with a new target every 30 seconds, took 28 s and stayed under 2 MB. A whole day in one push (322 MB) took 3.5 s. The assembler keeps that much memory until it's dropped, even after `finish`.
- **Known answers.** 3,000 stakes, built around a known mean in all four hemispheres and on the equator and longitudes 0 and 180, matched Earth-centered geometry to the millimeter.
- **Receivers' dialects.** A u-blox-style mix of sentences and blocks, mixed decimals in times, 3 to 20 Hz with rounded times, no line endings, two talkers, a late GST and a stuck clock.
- **Ports and files.** A stream cut at every byte from either end, a hang-up, a non-blocking port, closed input or output, and stakeout fed its own output.

### More gaps for the owner to decide
I saw each of these. The first four can give a point that looks better than it is. Times are in seconds.

13. **A receiver that prints too few digits gives a confident, wrong stake.** Receivers often print altitude to 0.1 m unless they're set to print more. An antenna at 1602.045 m then says `1602.0`, and `-s 39.7,-105,1600 -p 2000` gives `cut 0 mm, on_target`, with a spread of 0.0. With three decimals it gives `cut 45 mm, off_grade`. With four decimals of minutes too, a pole that was 80 mm north and bobbing by 90 mm was `on_target`. And one that wavered by 4 mm around 1602.05 restarted at every fix. Neither README.md nor NOTES.md mentions this. Should such a GGA be refused, or README.md say how many digits are needed?
14. **A GGA's own HDOP is ignored.** With `-i 200 -g 1000`, every lone GGA said HDOP 25.0, and the point came with no restart. PDOP is never less than HDOP, so those instants were far over the limit of 4. README.md says that one restarts the run "if its GGA or GSA is outside the limits of precision". An RMC that says void, or a lone GGA's GSA that says no fix and lists no satellite, restarts nothing either.
15. **A GSA with 13 satellites is misread.** `$GNGSA,A,3,01,02,05,12,15,18,25,29,30,31,32,04,03,9.9,9.0,4.0*0E` has a PDOP of 9.9, but its fixes gave a point, since satellite `03` passes for the PDOP. It isn't standard NMEA, and one with 16 places is refused.
16. **Bytes waiting in the port can make a whole stake.** Seven seconds of them (1,372 bytes) were sent before target 8 was set, and pushed after. They gave target 8 an `on_target` stake at once. README.md warns of this, but a program that stops reading while the crew picks a target will meet it.
17. **One lost sentence can record the same spot twice.** With a still pole, losing the GST at 7 gave points and stakes at both 5 and 13.
18. **The last instant waits for the next.** If the receiver stops after the fix at 5, there's no point until `finish`, and Ctrl-C in stakeout loses it. If its clock sticks, there are no events at all, even once its GGAs say autonomous.
19. **Some receivers never give a point,** though each loss is reported. I saw it with RMC at 5 Hz and GGA at 1 Hz (`-i 200 -g 1000`), with GSA less often than GST, with a GGA that leaves out its last field, and with a GPGGA and a GNGGA that count different satellites.
20. **stakeout accepts a port that has `iuclc` set,** and then gives no event and no warning, since the port lowers every letter. README.md's `stty raw` clears it.
