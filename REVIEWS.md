# Reviews

## 2027-01-08, at c58b604
**No bug found.**

### What was tried
- 30,000 random chips and workloads of up to nine cores, with pins, ties and zero costs, under all four governors. A separate checker, written for this review, worked out the limits, timers, busy time, energy, counts by source and foresight's figure, and for cores the causes, shares and verdicts. It left out jitter, the predictions, which state the cluster takes, and causes and verdicts that depend on the governor's own timer. Nothing differed.
- Two dozen odd or wrong pins, and odd names in `--without`. Steady interrupts from 20 us to 30 ms apart, and 1,200 mixes of series on the example chip, where the worst gap was 18%.
- Files cut at every byte, doubled, swapped, linked, piped, replaced while being read, and with CR LF, a byte-order mark or UTF-16. Identical lines, the tool's own output as its input, and a full or closed output.
- 1,024 cores, a run of 365 days, 100 states each for a core and the cluster, a million tasks, 300,000 series, two million timers in one microsecond, and a timeline of 600 MB. None took over 13 s or 150 MB.

### For the owner to decide
Each of these uses examples/wearable.chip, unless it says otherwise.

1. **A pin that gives way can look perfect, with no warning.** This is the open question in NOTES.md. With `--pin all=off`, the workload below reports `Pinned all=off`, a gap of 0 pJ and no mistakes. But core 0 never takes `off`: the governor made all 10,000 of its choices. Only the core's table shows that, and `--sources` leaves the table out. Should the report count the choices that a pin didn't make?

       run 10s
       task core=0 limit=50us
       interrupt core=0 every=1ms work=10us

2. **Cores earn shares of a saving that a pin has made impossible.** NOTES.md says that shares don't know of pins. Give the chip `cores 2`, `cluster awake=200mW` and the one `cluster-state off power=300uW entry=40us exit=60us transition=25uJ needs=off`, and run `timer core=0 every=2ms work=10us` for 10 s. With `--pin 1=awake` the cluster can never sleep, yet core 0 takes `off` for its sake, with no mistakes, and the run takes 2.682 J. Adding `--pin 0=retain` takes only 2.510 J, but all 5,000 of core 0's choices are then called too light, with 559.538 mJ wasted. So the mistakes point to the worse setting. Should a pin that keeps the cluster up cancel the shares?

3. **A steady interrupt isn't always learned.** Near a length where two states cost the same, each choice changes the next stretch's length, and the governor never settles. With `interrupt core=0 every=625us work=10us` for 100 s, 78% of core 0's choices in the second half are still mistakes, and with `every=15400us`, 80%. The gaps are only 0.8% and -0.3%, so it's the count of mistakes that misleads. README.md said that a steady interrupt is learned exactly, but what's tested is a stretch of steady length.

4. **A comment hides the rest of a file whose lines end in a bare carriage return.** `run 10s # ten`, CR, `timer core=0 every=1ms work=100us` gives 7.247 mJ and exits with 0, where a line feed gives 298.338 mJ. NOTES.md ends a line only at a line feed, and such files are rare. Should they be refused?

Also, `--help` into a full disk exits with 101, where a report that's lost exits with 3.
