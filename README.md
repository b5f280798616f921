# doze

An idle processor core saves power by sleeping. A deeper sleep draws less, but it takes more time and energy to enter and leave, so a wrong guess about the next wakeup drains the battery. The code that makes that guess is called a *governor*.

doze is a governor, and a simulator to try it in. You describe a chip and the work that it does. The governor predicts each idle *stretch* from the next timer and the history of interrupts, and chooses how deeply each core sleeps. The last core to rest also chooses for the *cluster*, which is what the cores share. doze reports the energy, the mistaken choices, and the gap from a governor with perfect foresight.

## Running it
Build it, and give it a chip and a workload:

    $ stet build -o tmp/doze
    $ tmp/doze examples/wearable.chip examples/music.load
    Governor        predictive
    Run             10.000 s
    Energy          180.862 mJ, a mean of 18.086 mW
    With foresight  174.887 mJ
    Gap             5.975 mJ (3.4%)
    Choices         9,049
    Too deep        609 (6.7%)
    Too light       971 (10.7%)

    Core 0    break-even  visits      in state  in transit      energy  mistakes      wasted
      busy                           60,000 us                7.200 mJ
      awake         0 us       0          0 us        0 us        0 pJ         0        0 pJ
      gate          2 us     160     51,769 us      320 us  635.628 uJ         0        0 pJ
      retain      115 us      30     13,120 us    1,800 us  189.360 uJ        30   67.843 uJ
      off       1,002 us     210  9,788,991 us   84,000 us   10.429 mJ        10  426.064 uJ
    ...

## Reading the report
`Energy` is what the whole chip took. `With foresight` is what it takes under a governor that knows how long each stretch will last, and `Gap` is the difference. Each idle stretch is one choice, which was `Too deep` or `Too light` if another allowed state turned out to be cheaper. If some work doesn't fit in the run, a last line reports it as left undone.

A table follows for each core and for the cluster, with a row for each state. `break-even` is the shortest stretch for which the state takes no more energy than staying awake. `in transit` is the time spent entering and leaving it, and `wasted` is what the mistaken visits cost.

## Writing a chip
A chip has one cluster, of cores that are all alike. It lists their states from lightest to deepest, each drawing less power than the last. This is the example's:

    cores 4 busy=120mW awake=45mW
    core-state gate   power=12mW  entry=1us   exit=1us   transition=90nJ
    core-state retain power=3mW   entry=20us  exit=40us  transition=5uJ
    core-state off    power=100uW entry=150us exit=250us transition=45uJ

    cluster awake=20mW
    cluster-state retain power=5mW   entry=30us  exit=50us  transition=3uJ
    cluster-state off    power=300uW entry=400us exit=600us transition=60uJ needs=retain

`awake` is the power when idle but not asleep. A state's *wakeup delay* is its `entry` plus its `exit`, since an interrupt can come just after an entry has begun. `transition` is all the energy of one entry and one exit. `needs` is optional, and names the state that every core has to be in, or deeper.

## Writing a workload
A workload has one `run` line, and any number of the others, in any order:

    run 10s
    timer     core=0 every=50ms work=100us name=sensor
    interrupt core=1 every=500us jitter=300us at=1s until=3s work=40us name=radio
    interrupt core=3 at=350ms work=2ms
    task      core=2 limit=200us at=4s until=9s name=audio

- A `timer` wakes its core, and keeps it busy for `work`. It happens once `at` a time, or repeats with `every`. If it repeats, `jitter` may vary each gap by up to that much either way.
- An `interrupt` is written like a timer, but the governor can't see it coming.
- A `task` allows its core a wakeup delay of no more than `limit`.

Cores count from 0. A task or a repeating event lasts from `at` to `until`, which default to the whole run. The lines that have one `name` are a *source*, and a line without one is named by its keyword.

In both files, `#` begins a comment, and fields come in any order. Times are in `us`, `ms` or `s`, powers in `uW`, `mW` or `W`, and energies in `pJ`, `nJ`, `uJ`, `mJ` or `J`.

## Options
- `--governor lightest` or `deepest` shows what a kernel loses by always sleeping that way, which is 245% and 73% more than foresight in the example. `--governor foresight` shows foresight's own tables.
- `--timeline` lists every idle stretch in place of the report, as tab-separated microseconds, with its predicted and actual length.
- `--sources` shows what each source costs, and `--without NAME` leaves one out.
- `--pin CORE=STATE` gives a core one fixed sleep state.

The options go together, and `--without` and `--pin` may be repeated. A workload of `-` is read from standard input.

## What's proved
These hold for every run that finishes, under all four governors, with any pins and with any sources left out:
- No core or cluster takes a state whose wakeup delay exceeds a current task's limit, and no interrupt waits longer than that limit for its core to wake.
- No core or cluster takes a state that breaks even beyond the next timer, and a core is always awake when its timer is due.
- The cluster sleeps only while every core is asleep, as deeply as the cluster's state needs.
- For each core and the cluster, the time spent busy, in states and in transitions adds up exactly to the run's length.
- A pinned core takes its state unless a limit or a timer rules it out.
- Every wakeup is charged to exactly one cause.

It's also proved that a prediction looks at just the 16 bins of a histogram, however long the history is, and that no single choice but foresight's looks at an interrupt that's still to come. The proofs begin with the chip, the workload and the pins as they were read, and end with the times that the simulator records. There's [more below](#more-about-the-proofs-and-tests).

## What's only tested
- Reading the files and the options, and printing the results, are only tested.
- So are the energies, the gap, the mistakes, each stretch's cause and each source's figures.
- The predictions' values, the prices that states are chosen by, and how long a core stays busy are tested too.
- It isn't proved that a run ends. Overflows and ranges are checked as it runs, and that no check fails is tested.

The main test compares every stretch and every printed number with a plain model, on random chips and workloads of up to three cores.

## Limits
- Foresight isn't the least energy possible. It takes one stretch at a time, and only guesses about the other cores, so a core may pay for a cluster's sleep that never comes. A gap of zero doesn't mean that nothing can be saved, and a gap can be below zero.
- A sleeping core doesn't choose again when others fall asleep, so a task's core number can change the energy. On the example chip, an idle hour with `task core=0 limit=1100us` takes 19.440 J, and with that task on core 3 it takes 12.960 J. Only the last core to choose earns enough of the cluster's saving to stay in `retain`, which leaves room in the limit for the cluster's `off`. Neither run shows a gap or a mistake.
- A steady interrupt may not give steady stretches, since a slow exit shortens the next one. So where two states cost about the same, the governor can go on making small mistakes.
- `wasted` is measured over the one stretch, so it isn't what the run would have saved. It's furthest off for stretches that are shorter than a state's wakeup delay, or where a core guessed wrongly about the cluster. The gap comes from a second whole run, so it does count knock-on effects.
- A chip has up to 1,024 cores, a workload has up to 1,000 sources, and no time is over 365 days, which keeps every total exact.

## The finer rules
NOTES.md has the rules that aren't given here.

### How a state is chosen
The predictive governor and foresight take the allowed state with the lowest *price* over the length that they expect, or the lighter in a tie. The cluster's price is just its energy. A core's is its own energy, less its *share* of what the cluster would save:

- Another core is a *sleeper* if it has chosen a state other than `awake`, even if it's still entering, and neither its interrupt nor its time to begin leaving has come. Cores that choose in the same microsecond do so in order of number.
- Suppose that this core takes the state, and that it and the sleepers are the only cores. The cluster's span runs from the end of their last entry to their first planned exit, or to the end of this core's length if that's sooner. Other cores' coming interrupts don't count, even for foresight.
- The *saving* is the most that a cluster state which those plans allow would save over that span, against `awake`. It's zero if the span is empty or nothing saves.
- The share is the saving divided by the number of cores that aren't sleepers, this one included, rounded down to a picojoule. It's never less than it would be with no sleepers, and staying awake earns none.

If the predictive governor expects an interrupt, and takes a state that would be wrong for a silence, it sets a timer of its own to choose again. NOTES.md says when that timer falls.

Under any governor, a choice is a mistake if another allowed state had a lower price over the stretch's real length, with the sleepers as they were at the choice. `wasted` is the difference. The energies count only what was really spent, and never a share.

### What drains the battery
`--sources` prints the report's opening lines, and then one table in place of the others:

    $ tmp/doze examples/wearable.chip examples/music.load --sources
    ...
    Source      events  core wakeups  cluster wakeups  longest wait     saving  of total
    radio        3,974         3,933            3,835      1,219 us  62.284 mJ     34.4%
    audio          250           251              200         90 us  52.759 mJ     29.2%
    ...
    (governor)                     1                7
    (end)                          4                1

- `events` are the source's timers and interrupts that happen in the run.
- The wakeups are the stretches that have it as their cause, in any state but `awake`.
- `longest wait` is the longest time from any of its interrupts until that core had left its state. Time queued behind work doesn't count.
- `saving` is what `--without` takes off this run's energy, under the same governor and pins. It may be negative. Rows go by exact saving, and then by name in byte order.

`--without NAME` leaves out a source's lines, in foresight's run too. Savings needn't add up, since one task's limit can hide another's. If `usb` and `codec` each hold a core to 50 us, leaving out either saves nothing, and what `codec` costs only shows with `--without usb`.

Each idle stretch has one *cause*, which `--timeline --sources` adds as a last column:
- If an interrupt comes before the planned exit would begin, it's the first such interrupt's source. For the cluster, every core's interrupts count.
- Otherwise it's what set the stretch's timer: the source of a timer, or of a task whose start or end counts as one, or `(end)` for the run's end. It's `(governor)` if the governor's own timer is sooner than all of those.
- The cluster's timer, unless its own is sooner, is set by whatever set the timer of the core whose planned exit is first.
- Of causes that tie, the first in byte order is taken, so `(end)` comes before any other.

### Pinning a core to one state
Many kernels have no governor, and give each core one fixed state. `--pin CORE=STATE` shows what that costs. CORE is a core's number or `all`, and STATE is one of the chip's core states or `awake`. Where two pins cover one core, the later wins.

    $ tmp/doze examples/wearable.chip examples/music.load --pin all=retain
    Governor        predictive
    Pinned          all=retain
    Pins gave way   6 of 4,716
    Run             10.000 s
    Energy          266.611 mJ, a mean of 26.661 mW
    ...

- A pinned core takes its state whatever the governor would prefer. The governor sets no timer of its own for that stretch, and `predicted` is the time to the next timer. The stretch is judged and charged like any other, so a poor pin shows as mistakes.
- If the state would wake too slowly for a task's limit, or break even beyond the next timer, the pin gives way and the governor makes that choice, as it does the cluster's. `Pins gave way` counts those, out of all the choices of pinned cores, and is left out if there are none.
- The `With foresight` run has no pins, even under `--governor foresight`.
- A core's share leaves out each cluster state that another core's pin rules out, even while that pin gives way: all of them if the pin is `awake`, and otherwise those that need a deeper state. Cores that are pinned to the same state ignore each other's pins, so `--pin all=retain` can still be too light for the cluster's sake.

### Wrong input
- A decimal such as `1.5ms` has to be a whole number of the smallest unit.
- A `name` has up to 32 ASCII letters, digits, `-` or `_`, and begins with a letter. Case matters. A source may have lines of any kind and on any core.
- A line has up to 4,096 bytes before its newline, comments included. Lines end in a line feed, and a carriage return that's followed on its line by anything but more of them is a mistake, even in a comment.
- A name in `--without` that no line has is a wrong option. So is a pin of any other form than CORE=STATE, or with a core or a core state that the chip doesn't have.

The exit code is 1 for a mistake in a file, 2 for a wrong option or a file that can't be read, and 3 if the results couldn't be written. A closed pipe, as with `| head`, ends doze quietly with 141.

### More about the proofs and tests
`stet prove --list-claims` prints every claim. Besides those above, these are proved:
- The rules cover every event that the workload gives. Each gap in an `every=` line's events is its period, to within its jitter.
- Leaving sources out removes their tasks and events, and moves no other. The proof doesn't count copies, so it doesn't show that two identical events both stay.
- A choice's limit and timer come only from tasks, timers and the cores' plans, and no exit begins early for an interrupt that's still to come. That an interrupt therefore changes no earlier choice in a whole run is only tested.
- Where a pin gives way, the choice is the one that the governor would make with no pin. The claim about when it may give way counts any start or end of one of the core's tasks as a timer.
- Where no pin chooses, the predictive governor and foresight take the lowest allowed price over `predicted`. If the predictive one's state is wrong for a silence, the stretch ends within four times `predicted`, or by the horizon that NOTES.md gives. These claims use the program's own prices and horizon, which are only tested, as is exactly when it sets its timer.
- Once its limit, timer and sleepers have been looked up, a choice always ends, can't crash, and takes at most two predictions.
- Predicting and learning allocate nothing, and an interrupt brings its bin at least an eighth closer to what was seen. A stretch that outlasts a bin's mean, with no interrupt there, takes as much off that bin's risk. That predicting and learning do no other work that grows is only tested, by test/steps.stet.

Which gap jitter draws, how ties are settled, which states `lightest` and `deepest` take, what the governor learns from each stretch, and which cores and runs a pin or a `--without` applies to are only tested.

The model is in src/model.tests. It runs under each governor, with and without pins and some sources, for up to months, and it shares the library's random numbers with the program. src/end_to_end/ tests the whole command, with a file for each feature. The scripts in test/ audit the built program on a large trace, and with 1,000 sources.

### Speed
With four cores, doze makes about 2 million choices a second, alongside the foresight run, or about 1.3 million if the governor keeps having to check its choice against a silence. Repeating events take no extra memory in a longer run, and a trace of 5 million lines takes about 7 seconds and 400 MB. Each choice and each wakeup looks at every core, so 1,024 cores are about 20 times slower. Pricing tries each state of the core with each of the cluster.

`--sources` takes one more run for each source, on all of the machine's processors, and each run in progress has its own copy of the trace. On four processors, those 5 million lines as 10 sources take about 30 seconds and 1.1 GB, and 100,000 lines as 1,000 sources take about 45 seconds.
