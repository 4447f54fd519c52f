# Reviews

## 2027-01-09, at 7a35d23
One minor bug. Nothing gave a wrong point or stake, apart from the gaps below.

### What I tried
- 7,500 random streams through the C interface, against a model in Python. They had five orders of sentences, lost and bad reports, position-only instants, blocks, false headers, midnight, leap seconds, longitude 180, and changes of target at any byte. Events, reasons, means, spreads and stakes all agreed, but for one distance that was 0.0000002 mm from a whole number, which is within README.md's stated error.
- Odd fields, settings out of range, the same stream twice, README.md's first C example, and the gaps below.
- A 12-hour hold at 20 Hz across midnight (864,001 fixes, 3 s), 50 MB of noise (0.1 s), and 1 MB of false headers (1.2 s).

### Bug (minor): an angle that's short of digits is read as another place
Input, to stakeout with no options. The longitude `10500.0000000` has lost its `00` on the line. Losing two equal characters never changes the checksum.

    $GNGGA,120002.000,3942.0000000,N,105.0000000,W,4,12,0.62,1602.000,M,-21.500,M,1.0,0000*5A
    $GNGSA,A,3,02,05,12,15,18,25,29,,,,,,1.15,0.62,0.97,1*0B
    $GNGST,120002.000,9.1,,,,0.008,0.008,0.012*5D

- **Right answer:** `incomplete: no position`, and its restart. NOTES.md says that "times and angles keep their fixed form", and a longitude's has five digits before the point.
- **What it did:** `fix 12:00:02.000 39.700000000 -1.083333333 1602.000 m, RTK fixed, …`, which is thousands of kilometers out. Among good fixes it gives two restarts for `moved`, and a guide that's `too far, usable`. It got into no point. The latitudes `942.0` and `000003942.0` are read too.

### Gaps for the owner to decide
I saw each of these. The first five aren't spelled out in README.md or NOTES.md. Times are in seconds.

1. **README.md's advice on `opener` can give no points.** A receiver sends RMC, GGA, GST, GSA once a second, and a GGA alone in between. README.md says to name "the very first sentence", but a minute with `-i 200 -g 1000 -o RMC` gives 61 restarts and no fix. So does GST, GGA, GSA with `-o GST`. `-o GGA` gives the point in both. Should README.md say so?
2. **GSA has to be in the same instant as GST.** If both come once a second, but 0.4 apart, there are no fixes.
3. **Silence counts as holding still.** With `-i 200 -g 10000`, full instants at 0 and 15 and no bytes in between give a point of 2 fixes. The ticket asks for this, but the pole could have been lifted and put back.
4. **If GSTs stop, nothing restarts until they resume.** A minute of GGAs alone gave only `incomplete` events. After exactly a day of them, the old run went on and gave a "five-second" point.
5. **Old corrections and a change of base station aren't noticed.** GGAs with 99-second-old corrections, whose station changes halfway, give a point.
6. **The two open questions in NOTES.md.** A lone GGA at 2.4 that's RTK float or 31 mm higher restarts the run. So does losing the one at 2.2 if GSA comes last. Each delays the point from 5 to 8, though the ticket says that neither costs anything. Both err on the safe side.
7. **Damage can pass the checksum.** A GST's vertical error of `11.012` m that loses its `11` is read as 12 mm, and its fix joins a point.
8. **An interval that's set too long hides losses.** At 5 Hz with the default, six lost instants restart nothing, and with `-o GGA` a fix can get a later instant's GSA. With `-g 2000`, two lost GSTs in a row restart nothing.
9. **A fix can get the next instant's GSA,** if `opener` is wrong or repeated, or a leap second's timed sentences are lost. With GSA first and `-o GGA`, an instant whose own PDOP was 9.9 began a point.
10. **Blocks.** One false header held all events back for 41 seconds at the default `-b`. Sentences inside a damaged block, or one over `-b`, gave a fix.
11. **A point's fixes can be twice the move limit apart.** Heights that swung by 60 mm gave an `on_target` stake, with a spread of 29.5 mm.
12. **Some losses leave no trace:** a whole day, a whole leap second, or a bad GSA in an instant that also has a good one. A stream that lacks them looks like a good one, and gives its point.
