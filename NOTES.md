# Notes

## Open questions about the spec
1. **Which format is the "documented format"?** SPEC.md names none. We take NMEA 0183 sentences mixed with u-blox UBX blocks. GGA is the position report, GST the accuracy report, and GSA the satellite report, which has no timestamp.
2. **Does a lost report count as a loss of precision?** We say yes. Nobody knows how good that instant was, so it restarts the run. A bad cable can therefore keep a long run from finishing. So can a receiver that always sends a GSA that can't be read, or an RMC, GLL or GNS with no time, even if its other reports are sound.
3. **Is any worsening a loss of precision?** We say no: only a fix outside the caller's limits is.
4. **What is movement measured from?** We measure from the run's first fix, so that slow creep adds up. Two fixes on opposite sides of the first can be up to twice the limit apart.
5. **What happens if the pole stays put after its point?** We give one point for each run, so there is no second one until the run restarts.
6. **How long is long enough, and what are the limits?** The caller chooses. The defaults are ours, and the owner should check them against the crews' tolerances.
7. **Is it better to risk a wrong GSA at a leap second than to restart at every midnight?** We say yes. If GSA comes last, and all the timed sentences of a leap second are lost but its GSA isn't, then the fix before it gets that GSA. The stream looks just like an ordinary midnight, so this breaks rule 1, though never for the position, quality rating or accuracy. A receiver that sends GSA between two timed sentences needs no opener, and is safe.
8. **May a receiver repeat its opener after a GSA?** We say no: leave `opener` unset for one that does. If the first copy were lost, the second would look like the start of the instant, and give that GSA to the fix before. A wrong opener does the same with nothing lost: if GSA comes first, every fix gets the next instant's. Comparing the HDOP in GGA and GSA would catch much of this, but needs real logs to try it on.
10. **Should a receiver that's faster than `interval_ms` says be refused?** We say no, unless its GSA needs the opener. Gaps are then judged by the setting, so at 5 Hz with the default, six instants in a row can go missing without a restart.
11. **Is the checksum enough?** We say yes. If a loss joins the start of one GGA to the end of a later one, and the checksum happens to match, the fix has the later quality rating. And a sentence inside a damaged block is read, since it can't be told from one behind a false header.
12. **May a point come late?** We say yes. One damaged block header can hold back 8,200 bytes, which is some 50 seconds from a receiver that sends only the three reports at 1 Hz. The point is right, but the crew may have moved on. A smaller limit would let sentences in large blocks be read.

## Rules that must always hold
1. **No borrowing.** A fix's position, quality rating, accuracy and satellite report all come from one instant, whichever sentences were lost on the line. Questions 7, 8 and 11 have the exceptions.
2. **Only sound sentences count.** Noise, a sentence with a bad checksum and the contents of a sound binary block never get into a fix. They never cost me a sound sentence, and it doesn't matter how the port splits the bytes. The checksums decide: bytes that pass one by chance can't be told from the real thing.
3. **Restart.** Any loss of precision, or movement beyond the limit, restarts the steady run. Nothing from before a restart gets into my point.
4. **Long enough.** I get a point as soon as the pole has been steady for the whole hold time, never sooner, and once for each run.
5. **Exact count.** A point is the average of exactly as many fixes as it states, including across midnight.
6. **No crash.** Nothing that arrives on the line can crash or hang my field program.
7. **No doubtful point.** No point includes an instant next to a bad GSA that can't be placed, and that GSA's figures get into no fix.

## Other rules
- A GGA with quality code 0, or a GGA or GST with a blank or impossible field that we need, makes its instant incomplete. So does a GST error of zero, which means that the receiver has no estimate.
- An error, a dilution or an altitude may leave out the zero before its point, as in `.008` or `-.5`, but needs at least one digit. Times and angles keep their fixed form.
- An instant may repeat its GGA or GST. If the two disagree, it gives no fix.
- If an instant has several GSAs, the worst figures count, and one that lists satellites but can't be read makes it incomplete. One that lists none is ignored.
- An opener only vouches for the GSA before it if it comes more than three quarters of an interval, and at most one and a half, after that instant.
- A timed sentence with no readable time is an incomplete instant of its own. So a bad GSA beside it puts it in doubt, and not the instant on its far side.
- A bad GSA that can't be placed puts only the first instant in doubt at the start of a stream, and only the last at `finish`. No doubt outlasts `finish`.
- A dead-reckoned, manual or simulated position gives a fix, but never joins a run.
- Errors and dilutions are rounded up, so rounding never brings one within its limit. Movement is judged after places are rounded to the nearest nanodegree and millimeter. A fix that's exactly at a limit is within it.
- A fix that comes more than one and a half intervals after the last restarts the run, and so does a time that goes back. An instant that's sent twice in a row counts once, and restarts nothing.
- A precise fix that restarts the run by a gap or a move is the first of the new run, unless it's in doubt.
- A point includes the fixes at both ends of its run, so five seconds at 1 Hz has six. They have equal weight, and the spread is their sample standard deviation.
- A leap second, 23:59:60, counts as a second.
- The library reads no clock and no date. It notices a silent receiver only by the gap when it resumes, and can't see a gap of exactly whole days, so the caller should call `finish` when it loses the port.
- Sentences behind a damaged block are held back until the size in its header has gone by.
- `finish` drops a run that hasn't given its point. A GSA that no timed sentence follows can't be placed.
