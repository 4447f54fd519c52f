# Notes

## Open questions about the spec
None.

## Rules that must always hold
1. **No borrowing.** A fix's position, quality rating, accuracy and satellite report all come from one instant, whichever sentences were lost on the line. The only exceptions are under Limits in README.md: an unheard day or leap second, a wrong or repeated opener, an interval that's set too long, a checksum that matches by chance, and a sentence inside a damaged or oversized block.
2. **Only sound sentences count.** Noise, a sentence with a bad checksum and the contents of a sound binary block within the largest payload never get into a fix. They never cost me a sound sentence, and it doesn't matter how the port splits the bytes. The checksums decide: bytes that pass one by chance can't be told from the real thing.
3. **Restart.** Any loss of precision, movement beyond the limit, or accepted set or clear of the target restarts the steady run. Nothing from before a restart gets into my point.
4. **Long enough.** I get a point as soon as the pole has been steady for the whole hold time, never sooner, and once for each run.
5. **Exact count.** A point is the average of exactly as many fixes as it states, including across midnight.
6. **No crash.** Nothing that arrives on the line can crash or hang my field program.
7. **No doubtful point.** No point includes an instant next to a bad GSA that can't be placed, and that GSA's figures get into no fix.
8. **No needless stall.** Whatever the largest payload is set to, a sound block within it is skipped whole, and a header that's over it neither delays nor costs me a sentence.
9. **One setting.** A stake uses only instants that began under that one setting of its target, however the bytes were split or held back.
10. **True verdict.** A stake is `on_target` exactly when its averaged tip is within the tolerances.
11. **No target, no change.** If I never set or clear a target, I get no guide, no stake and no restart for `new_target`.
12. **Fewer GSTs.** With the GST interval set, a still pole and good reports, a receiver that sends GST less often than GGA gives me a point as soon as its fixes span the hold time.
13. **No GST interval, no change.** If I leave it unset, every incomplete instant restarts the run, and gaps are judged by the interval.
14. **No weak GGA.** No point or stake includes an instant whose GGA is coarse, or states an HDOP over my PDOP limit.
15. **Whole angles.** No fix has a place from an angle of the wrong width.

## Other rules
- The format is NMEA 0183 mixed with u-blox UBX blocks, and the caller chooses the hold time and the limits. README.md gives the format and the defaults.
- A lost report is a loss of precision, since nobody knows how good that instant was. The exception is the GST and GSA of a position-only instant, which has a readable time and position, but no GST at all, while the GST interval is set. A fix that gets worse, but stays within the caller's limits, isn't one.
- Movement is measured from the run's first fix, so that slow creep adds up.
- If the pole stays put after its point, there is no second point until the run restarts.
- An opener vouches for a GSA across midnight too. We risk a wrong GSA at a leap second sooner than restart at every midnight.
- A receiver mustn't send its opener after a GSA of the same instant. One that does needs `opener` unset.
- A receiver that's faster than `interval_ms` says isn't refused, and its gaps are judged by the setting.
- A GGA with quality code 0, or a GGA or GST with a blank or impossible field that we need, makes its instant incomplete. So does a GST error of zero, which means that the receiver has no estimate.
- An error, a dilution or an altitude may leave out the zero before its point, as in `.008` or `-.5`, but needs at least one digit. Times and angles keep their fixed form.
- An instant may repeat its GGA or GST. If the two disagree, it gives no fix. Two GGAs that differ only in their HDOP, or in how many decimals they give the same place, agree, and the worse of each counts.
- A GGA's HDOP of a million or more can't be read.
- If an instant has several GSAs, the worst figures count, and one that lists satellites but can't be read makes it incomplete. One that lists none is ignored.
- An opener only vouches for the GSA before it if it comes more than three quarters of an interval, and at most one and a half, after that instant.
- A timed sentence with no readable time is an incomplete instant of its own. So a bad GSA beside it puts it in doubt, and not the instant on its far side.
- A bad GSA that can't be placed puts only the first instant in doubt at the start of a stream, and only the last at `finish`. No doubt outlasts `finish`.
- A dead-reckoned, manual or simulated position gives a fix, but never joins a run.
- Errors and dilutions are rounded up, so rounding never brings one within its limit. Movement is judged after places are rounded to the nearest nanodegree and millimeter. A fix that's exactly at a limit is within it.
- A fix that comes more than one and a half intervals after the last restarts the run, and so does one whose time goes back. Those are GST intervals if that's set, and a position-only instant's time never restarts anything. An instant that's sent twice in a row counts once, and restarts nothing.
- A precise fix that restarts the run by a new target, a gap or a move is the first of the new run, unless it's in doubt.
- A point includes the fixes at both ends of its run, so five seconds at 1 Hz has six. They have equal weight, and the spread is their sample standard deviation.
- A leap second, 23:59:60, counts as a second, even if only position-only instants fall in it.
- The library reads no clock and no date. It notices a silent receiver only by the gap when it resumes.
- Sentences behind a damaged block are held back until the size in its header has gone by. If that size is over the largest payload, which the caller sets from 0 to 8,192 bytes, the header is noise at once.
- `finish` drops a run that hasn't given its point. A GSA that no timed sentence follows can't be placed.
- The GST interval needn't be a multiple of the interval, or longer than it. An opener still goes by the interval.
- A position-only instant restarts a run only if it shows something wrong, as README.md lists. If one is lost, and its opener was needed to place the GSA before it, the instant before lacks its GSA and restarts the run.
- A position-only instant that restarts a run gives the reason that a fix would, or `incomplete` if its GSA can't be read. The next usable fix begins the new run, with no second restart.
- An instant belongs to the target that was set when the `$` of its first sound timed sentence was pushed. So one that's sent twice in a row belongs to the target of its first copy.
- Clearing the target ends the run even if none was set. A run that has given its point is still a run, so it restarts too.
- A stake judges the point's place as it's given, to the nearest nanodegree and millimeter. A tip that's exactly at a tolerance is within it.
- The 10 km is measured along the straight line itself, so the far side of the Earth is too far. A target that's too far has no cut either.
- A tip may be up to a pole's height below the lowest altitude that a place can have.
- stakeout calls a cut of zero a cut. If an option is repeated, the last one counts, and its numbers may have a sign or leave out the zero before the point.
