# Reviews

## 2027-01-08, at c58b604
**No bug found.**

### What was tried
- 30,000 random chips and workloads of up to nine cores, with pins, ties and zero costs, under all four governors. A separate checker, written for this review, worked out the limits, timers, busy time, energy, counts by source and foresight's figure, and for cores the causes, shares and verdicts. It left out jitter, the predictions, which state the cluster takes, and causes and verdicts that depend on the governor's own timer. Nothing differed.
- Two dozen odd or wrong pins, and odd names in `--without`. Steady interrupts from 20 us to 30 ms apart, and 1,200 mixes of series on the example chip, where the worst gap was 18%.
- Files cut at every byte, doubled, swapped, linked, piped, replaced while being read, and with CR LF, a byte-order mark or UTF-16. Identical lines, the tool's own output as its input, and a full or closed output.
- 1,024 cores, a run of 365 days, 100 states each for a core and the cluster, a million tasks, 300,000 series, two million timers in one microsecond, and a timeline of 600 MB. None took over 13 s or 150 MB.

### For the owner to decide
Each of these uses examples/wearable.chip, unless it says otherwise.

1. **A pin that gives way can look perfect, with no warning.** This is the open question in NOTES.md. With `--pin all=off`, the workload below reports `Pinned all=off`, a gap of 0 pJ and no mistakes. But core 0 never takes `off`: the governor made all 10,000 of its choices. Only the core's table shows that, and `--sources` leaves the table out. Should the report count the choices that a pin didn't make?

       run 10s
       task core=0 limit=50us
       interrupt core=0 every=1ms work=10us

2. **Cores earn shares of a saving that a pin has made impossible.** NOTES.md says that shares don't know of pins. Give the chip `cores 2`, `cluster awake=200mW` and the one `cluster-state off power=300uW entry=40us exit=60us transition=25uJ needs=off`, and run `timer core=0 every=2ms work=10us` for 10 s. With `--pin 1=awake` the cluster can never sleep, yet core 0 takes `off` for its sake, with no mistakes, and the run takes 2.682 J. Adding `--pin 0=retain` takes only 2.510 J, but all 5,000 of core 0's choices are then called too light, with 559.538 mJ wasted. So the mistakes point to the worse setting. Should a pin that keeps the cluster up cancel the shares?

3. **A steady interrupt isn't always learned.** Near a length where two states cost the same, each choice changes the next stretch's length, and the governor never settles. With `interrupt core=0 every=625us work=10us` for 100 s, 78% of core 0's choices in the second half are still mistakes, and with `every=15400us`, 80%. The gaps are only 0.8% and -0.3%, so it's the count of mistakes that misleads. README.md said that a steady interrupt is learned exactly, but what's tested is a stretch of steady length.

4. **A comment hides the rest of a file whose lines end in a bare carriage return.** `run 10s # ten`, CR, `timer core=0 every=1ms work=100us` gives 7.247 mJ and exits with 0, where a line feed gives 298.338 mJ. NOTES.md ends a line only at a line feed, and such files are rare. Should they be refused?

Also, `--help` into a full disk exits with 101, where a report that's lost exits with 3.

## 2027-01-08, second review, at d5ca9a0
**Two bugs found, one serious and one small.**

### What was tried
- What the first checker left out. A new one worked out the cluster's stretches, states, verdicts and causes, the governor's own timers, and each core's causes and wait for the cluster. It took the predictions as printed. Of 10,000 random runs of up to six cores, under all four governors and some with pins, one differed, which is bug 2.
- Bursts that end in a long silence: periods from 1.1 ms to 40 ms with and without jitter, and 6,000 mixes with tasks and timers. That found bug 1, and the question below.
- The range, mean and independence of jitter, in 64 series at once. The example without its jitter, with its lines reversed, and written out as shuffled single events, which all give the same timeline.
- Two dozen odd numbers, units and fields, odd options and paths, an overloaded core, a state that takes seconds to break even, and README.md's main figures. `--sources` took 11 s for a day of the example, and 3 s for 1,024 cores with 20 sources.

### Bugs
1. **After a burst, a core can stay in a light sleep for the rest of the run, at almost five times the energy.** Use examples/wearable.chip, with ten seconds of 60 Hz frames and then nothing:

       run 3600s
       interrupt core=0 every=16667us work=2ms until=10s

   - *The right answer* is about 2.76 J, with core 0 in `off` soon after the burst. NOTES.md says that a governor which sleeps lightly because it expects an interrupt sets a timer to choose again. Foresight takes 2.753 J, and `-g deepest` 2.755 J. With `work=2500us`, the predictive governor itself takes only 2.794 J.
   - *The program* takes 13.164 J, a gap of 378%. At 9.986 s core 0 expects 14,027 us, takes `retain` and sets no timer. It stays there for 3,590 s, and that one choice wastes 10.411 J.
   - With `work=100us`, it happens for periods from 14.6 ms to 15.5 ms, also with 1 ms of jitter, and a burst of 1.1 s is enough. It happens from 14.5 ms to 23 ms, with gaps near 690%, on a chip that has one core, no `gate`, `cluster awake=200mW` and the one `cluster-state off power=300uW entry=40us exit=60us transition=25uJ`.
   - The program does keep to the same note's last sentence, that the timer goes by a core's own energy, which the ticket on shares asked for. So a fix changes that rule. It's listed as a bug since the note's first sentence is broken, and this is the very drain that SPEC.md sets out to stop.

2. **The cluster can take a state that isn't the cheapest over the length that it expects.** It was seen only where a deeper state is quicker than a lighter one, which the chip's format allows. Run `--timeline` with this chip, `run 200us` and `interrupt core=0 every=2us work=0`:

       cores 1 busy=99uW awake=50uW
       core-state gate power=0 entry=0 exit=0 transition=0
       cluster awake=20uW
       cluster-state slow power=18uW entry=9us exit=1us transition=72pJ
       cluster-state quick power=9uW entry=0 exit=0 transition=0

   - *The right answer*, by README.md, is the allowed state with the lowest price over `predicted`. Over 11 us, that's `slow` at 90 pJ, against 99 pJ for `quick`.
   - *The program* gives the cluster's stretch at 82 us a `predicted` of 11, and the state `quick`. No energy is lost here, since the stretch lasts 2 us, but the timeline doesn't explain the choice.

### For the owner to decide
1. **A task's core number can change the energy by half, and no gap or mistake shows it.** On examples/wearable.chip, `run 3600s` with `task core=3 limit=1100us` takes 12.960 J. The same task on core 0, 1 or 2 takes 19.440 J, though the cores are alike, and all four runs report a gap of 0 pJ and no mistakes. A core that isn't the last to choose takes `off`, which leaves too little of the limit for the cluster's `off`, and it doesn't choose again for the whole hour. With the task on core 0, `--pin 0=retain` gets back to 12.960 J, and that choice is called too light. This follows README.md's rule for shares, and its warning about a gap of zero. Should a core choose again once the others are asleep?
