# Notes

## Open questions about the spec
None.

## Rules that must always hold
1. **No borrowing.** A fix's position, quality rating, accuracy and satellite report all come from one instant, whichever sentences were lost on the line. The figures of a GSA that can't be placed get into no fix. The only exceptions are under Limits in README.md: an unheard day or leap second, a wrong or repeated opener, an interval that's set too long, a checksum that matches by chance, and a sentence inside a damaged or oversized block.
2. **Only sound sentences count.** Noise, a sentence with a bad checksum and the contents of a sound block within the largest payload never get into a fix, and never cost me a sound sentence. A header that's over the largest payload doesn't even delay one. That's so whatever the largest payload is set to, and however the port splits the bytes. The checksums decide: bytes that pass one by chance can't be told from the real thing.
3. **Whole angles.** No fix has a place from an angle of the wrong width.
4. **Restart.** Any loss of precision, movement beyond the limit, or accepted set or clear of the target restarts the steady run. A loss of precision includes a coarse GGA, a GGA whose HDOP is over my PDOP limit, and a bad GSA next to the instant that can't be placed. No point or stake includes such an instant, or anything from before a restart.
5. **Long enough.** I get a point as soon as the fixes of a steady pole span the whole hold time, never sooner, and once for each run. With the GST interval set, that includes a receiver that sends GST less often than GGA.
6. **Exact count.** A point is the average of exactly as many fixes as it states, including across midnight.
7. **One setting.** A stake uses only instants that began under that one setting of its target, however the bytes were split or held back.
8. **True verdict.** A stake is `on_target` exactly when its averaged tip is within the tolerances.
9. **No crash.** Nothing that arrives on the line can crash or hang my field program.

## Other rules

### Reading sentences
- A GGA with quality code 0, or a GGA or GST with a blank or impossible field that we need, makes its instant incomplete. So does a GST error of zero, which means that the receiver has no estimate.
- A GGA's HDOP of a million or more can't be read.
- An error, a dilution or an altitude may leave out the zero before its point, as in `.008` or `-.5`, but needs at least one digit. Times and angles keep their fixed form.
- Errors and dilutions are rounded up, so rounding never brings one within its limit.

### Instants
- An instant that's sent twice in a row counts once, restarts nothing, and belongs to the target of its first copy.
- An instant may repeat its GGA or GST, but gives no fix if the two disagree. Two GGAs that differ only in their HDOP, or in how many decimals they give the same place, agree.
- A GSA that lists satellites but can't be read makes its instant incomplete, even beside a good one.
- An opener only vouches for the GSA before it if it comes more than three quarters of an interval, and at most one and a half, after that instant. That's so across midnight too, since we risk a wrong GSA at a leap second sooner than restart at every midnight.
- A timed sentence with no readable time is an incomplete instant of its own. So a bad GSA beside it puts it in doubt, and not the instant on its far side.
- A GSA that no timed sentence follows can't be placed. A bad one puts only the last instant in doubt at `finish`, and only the first at the start of a stream. No doubt outlasts `finish`.

### Runs and points
- A dead-reckoned, manual or simulated position gives a fix, but never joins a run.
- A fix that's exactly at a limit is within it. Movement is judged after places are rounded to the nearest nanodegree and millimeter.
- A receiver that's faster than `interval_ms` says isn't refused.
- The GST interval needn't be a multiple of the interval, or longer than it. An opener still goes by the interval.
- The library reads no clock. It notices a silent receiver only by the gap when it resumes.
- A point includes the fixes at both ends of its run, so five seconds at 1 Hz has six. They have equal weight, and the spread is their sample standard deviation.

### Targets
- Clearing the target ends the run even if none was set. A run that has given its point is still a run, so it restarts too.
- A stake judges the point's place as it's given, to the nearest nanodegree and millimeter. A tip that's exactly at a tolerance is within it.
- The 10 km is measured along the straight line itself, so the far side of the Earth is too far.
- A tip may be up to a pole's height below the lowest altitude that a place can have.
- stakeout calls a cut of zero a cut. If an option is repeated, the last one counts, and its numbers may have a sign or leave out the zero before the point.
