# doze

An idle-loop governor, and a simulator to try it in. It predicts each idle stretch from the next timer and small decaying histograms of interrupts, and chooses how deeply each core sleeps. The last core to rest chooses for the cluster. It reports the energy, the mistaken choices, and the gap from a governor with perfect foresight.

    $ stet build -o tmp/doze
    $ tmp/doze examples/wearable.chip examples/music.load
    Governor        predictive
    Run             10.000 s
    Energy          180.862 mJ, a mean of 18.086 mW
    With foresight  174.887 mJ
    Gap             5.975 mJ (3.4%)
    Choices         9,049
    Too deep        609 (6.7%)
    Too light       971 (10.7%)

    Core 0    break-even  visits      in state  in transit      energy  mistakes      wasted
      busy                           60,000 us                7.200 mJ
      awake         0 us       0          0 us        0 us        0 pJ         0        0 pJ
      gate          2 us     160     51,769 us      320 us  635.628 uJ         0        0 pJ
      retain      115 us      30     13,120 us    1,800 us  189.360 uJ        30   67.843 uJ
      off       1,002 us     210  9,788,991 us   84,000 us   10.429 mJ        10  426.064 uJ
    ...

- `--governor lightest` or `deepest` shows what a kernel loses by always sleeping that way (245% and 73% more than foresight here), and `--governor foresight` shows foresight's own tables.
- `--timeline` lists every idle stretch in place of the report, as tab-separated microseconds, with its predicted and actual length.
- `--sources` shows what drains the battery, and `--without NAME` leaves one source out. See below.
- `--pin CORE=STATE` gives a core one fixed sleep state. See below.
- A workload of `-` is read from standard input.
- The exit code is 1 for a mistake in a file, 2 for a wrong option or a file that can't be read, and 3 if output was lost. A closed pipe, as with `| head`, ends it quietly with 141.

## Pinning a core to one state
Many kernels have no governor, and give each core one fixed state. `--pin CORE=STATE` shows what that costs. CORE is a core's number or `all`, and STATE is one of the chip's core states or `awake`:

    $ tmp/doze examples/wearable.chip examples/music.load --pin all=retain
    Governor        predictive
    Pinned          all=retain
    Pins gave way   6 of 4,716
    Run             10.000 s
    Energy          266.611 mJ, a mean of 26.661 mW
    With foresight  174.887 mJ
    Gap             91.724 mJ (52.4%)
    Choices         9,127
    Too deep        4,274 (46.8%)
    Too light       311 (3.4%)
    ...

- A pinned core takes its state whatever the governor would prefer. The governor sets no timer of its own for that stretch, and `predicted` is the time to the next timer. The stretch is judged and charged like any other, so a poor pin shows as mistakes.
- A pin never overrules a task's limit or the next timer. If its state would wake too slowly for the limit, or break even beyond the timer, the governor makes that choice, as it does the cluster's. So core 1 takes `gate` six times here, and with `--pin all=off`, core 2 takes `retain` while the song plays.
- `Pins gave way` counts those choices, out of all the choices of pinned cores. The line is left out if there are none.
- The `With foresight` run has no pins, even under `-g foresight`. The runs behind each source's `saving` do have them.
- The option may be repeated, and goes with every other option. Where two pins cover one core the later wins, as in `--pin all=off --pin 1=retain`.
- A pin of any other form, or with a core or a core state that the chip doesn't have, is a wrong option.

## What drains the battery
The lines of a workload that have one name are a *source*. The example's lines are named like this:

    interrupt core=1 every=500us jitter=300us at=1s until=3s work=40us name=radio

`--sources` prints the report's opening lines, and then one table in place of the others:

    $ tmp/doze examples/wearable.chip examples/music.load --sources
    Governor        predictive
    Run             10.000 s
    Energy          180.862 mJ, a mean of 18.086 mW
    ...

    Source      events  core wakeups  cluster wakeups  longest wait     saving  of total
    radio        3,974         3,933            3,835      1,219 us  62.284 mJ     34.4%
    audio          250           251              200         90 us  52.759 mJ     29.2%
    sensor         400           399              198      1,100 us  22.644 mJ     12.5%
    face            10             9                1          0 us  11.104 mJ      6.1%
    beacon         100            98               77          0 us   7.242 mJ      4.0%
    touch           13            13               11        850 us   4.202 mJ      2.3%
    (governor)                     1                7
    (end)                          4                1

- `events` are the source's timers and interrupts that happen in the run.
- The wakeups are the stretches that have it as their cause, in any state but `awake`.
- `longest wait` is the longest time from any of its interrupts until that core had left its state. Time queued behind work doesn't count.
- `saving` is this run's energy, less that of a run which also leaves out this source, under the same governor and pins. It may be negative. Rows go by exact saving, and then by name in byte order.

Savings needn't add up, since one task's limit can hide another's. If `usb` and `codec` each hold a core to 50 us, leaving out either saves nothing, and what `codec` costs only shows with `--without usb`.

`--without NAME` leaves out a source's lines, in foresight's run too, and moves no other's events. It may be repeated, and goes with every other option. A name that no line has is a wrong option. Here, `--without radio` takes 118.578 mJ, which is 62.284 mJ less.

Each idle stretch, of a core or the cluster, has one *cause*, which `--timeline --sources` adds as a last column:
- If an interrupt comes before the planned exit would begin, it's the first such interrupt's source. For the cluster, every core's interrupts count.
- Otherwise it's what set the stretch's timer: the source of a timer, or of a task whose start or end counts as one, or `(end)` for the run's end. It's `(governor)` if the governor's own timer is sooner than all of those.
- The cluster's timer, unless its own is sooner, is set by whatever set the timer of the core whose planned exit is first.
- Of causes that tie, the first in byte order is taken, so `(end)` comes before any other.

## How a core counts the cluster
The predictive governor and foresight take the allowed state with the lowest *price* over the length that they expect, or the lighter in a tie. A core's price is its own energy, less its *share* of what the cluster would save. The cluster's price is just its energy.

- Another core is a *sleeper* if it has chosen a state other than `awake`, even if it's still entering, and neither its interrupt nor its time to begin leaving has come. Cores that choose in the same microsecond do so in order of number.
- Suppose that this core takes the state, and that it and the sleepers are the only cores. The cluster's span runs from the end of their last entry to their first planned exit, or to the end of this core's length if that's sooner. Other cores' coming interrupts don't count, even for foresight.
- The *saving* is the most that a cluster state which those plans allow would save over that span, against `awake`. It's zero if the span is empty or nothing saves.
- The share is the saving divided by the number of cores that aren't sleepers, this one included, rounded down to a picojoule. It's never less than it would be with no sleepers, and staying awake earns none.
- A share leaves out each cluster state that another core's pin rules out, even while that pin gives way: all of them if the pin is `awake`, and otherwise those that need a deeper state. Cores that are pinned to the same state ignore each other's pins, so `--pin all=retain` can still be too light for the cluster's sake.

If the predictive governor expects an interrupt, and takes a state that would be the wrong one for a silence, it sets a timer of its own to choose again. So the end of a burst doesn't leave a core or the cluster in the wrong state for long. NOTES.md says when that timer falls.

Under any governor, a choice is *too deep* or *too light* if another allowed state had a lower price over the stretch's real length, with the sleepers as they were at the choice. *Wasted* is the difference. The energies count only what was really spent, and never a share. The *gap* comes from a second whole run, so it also counts knock-on effects, such as a late exit that shortens the next stretch.

Foresight knows how long each stretch will last, but it isn't the least energy possible. It takes one stretch at a time, and a share is only a guess about the other cores, so a core may pay for a cluster's sleep that never comes. So a gap of zero doesn't mean that nothing can be saved, and a gap can be below zero.

A sleeping core doesn't choose again when others fall asleep. On the example chip, an idle hour with `task core=0 limit=1100us` takes 19.440 J, and with that task on core 3 it takes 12.960 J. Only the last core to choose earns enough of the cluster's saving to stay in `retain`, which leaves room in the limit for the cluster's `off`. Neither run shows a gap or a mistake.

## The files
`#` begins a comment, and fields come in any order. Times are in `us`, `ms` or `s`, powers in `uW`, `mW` or `W`, and energies in `pJ`, `nJ`, `uJ`, `mJ` or `J`. A decimal such as `1.5ms` has to be a whole number of the smallest unit. A chip has up to 1,024 cores, no time is over 365 days, and a line has up to 4,096 bytes before its newline, comments included. Lines end in a line feed, and a carriage return that's followed on its line by anything but more of them is a mistake, even in a comment.

A chip lists its states from lightest to deepest, each drawing less power than the last:

    cores COUNT busy=POWER awake=POWER
    core-state NAME power=POWER entry=TIME exit=TIME transition=ENERGY
    cluster awake=POWER
    cluster-state NAME power=POWER entry=TIME exit=TIME transition=ENERGY [needs=CORE-STATE]

`awake` is the power when idle but not asleep. `transition` is all the energy of one entry and one exit. `needs` names the state that every core has to be in, or deeper. Break-even times are worked out from these, against staying awake.

A workload has one `run` line, and any number of the others, in any order:

    run TIME
    task core=N limit=TIME [at=TIME] [until=TIME] [name=NAME]
    timer core=N work=TIME at=TIME [name=NAME]
    timer core=N work=TIME every=TIME [at=TIME] [until=TIME] [jitter=TIME] [name=NAME]

Cores count from 0. `limit` is the longest wakeup delay that a task allows from `at` to `until`, which default to the whole run. `work` is how long an event keeps its core busy, and `jitter` varies each gap by up to that much either way. An `interrupt` line is written like a `timer` line, but the governor can't see it coming.

A line's `name` has up to 32 ASCII letters, digits, `-` or `_`, and begins with a letter. Case matters. Without one, its name is its keyword. A source may have lines of any kind and on any core, and there may be 1,000 sources.

## What's proved
The proofs begin with the chip, the workload and the pins as they were read, and end with the times that the simulator records. They cover every run that finishes, under all four governors, whatever a core's share comes to, whichever cores are pinned and whichever sources are left out.

Of each whole run:
- No core chooses a state whose wakeup delay (its entry plus its exit) exceeds the limit of one of its tasks that's current during the stretch. An interrupt never waits longer than that limit for its core to wake, counting the wait for the cluster.
- No core chooses a state that takes more energy than staying awake until its next timer in the workload, or that can't be entered and left by then. The core is always awake when that timer is due.
- The cluster keeps both of those rules for the tasks and timers of every core.
- Whenever the cluster sleeps, every core is asleep from before its entry until after its exit, and as deeply as its state needs.
- A pinned core takes its state in every stretch, unless the state wakes too slowly for a current task's limit, or wouldn't break even by the core's next timer, the next start or end of one of its tasks, or the run's end.
- For each core and the cluster, the time spent busy, in states and in transitions adds up exactly to the run's length.
- Every wakeup is charged to exactly one cause. So the wakeups that are counted for `--sources` add up to the cores' and the cluster's visits to sleep states.

Of the timers and interrupts that those rules cover:
- They're all that the workload lists, and all that its series (the `every=` lines) give.
- A series without jitter has an event exactly once each period, from `at` to `until`. With jitter, each gap is within the jitter. Which gap is drawn is only tested.
- Leaving sources out removes all of their tasks and events. Every other task stays as it was, and every other event stays at its time, jittered or not, with its work. The proof doesn't count copies, so it doesn't show that two identical events both stay.

Only foresight sees an interrupt before it comes. That's proved of each step below. That the steps add up, so that an interrupt changes no earlier choice in a whole run, is only tested.
- A core's limit and next timer are exactly those that its tasks and timers give. The cluster's come from the cores' plans.
- Cores choose in order of time. Even under foresight, a core knows only the others' plans, and which of their interrupts have already come.
- From those facts, any governor but foresight makes the choice that it would if no interrupt were ever to come.
- No exit, by a core or the cluster, begins until its planned time or until an interrupt has really come.
- An interrupt that comes after a stretch's exit changes neither that stretch nor what's learned from it.

Of each choice:
- If a pin's state is allowed, it's taken, with no timer of the governor's own and with the time to the next timer as its prediction. Otherwise the choice is the one that the governor would make with no pin, from the same history.
- Any other choice by the predictive governor or foresight has the lowest price over its `predicted`, of the states that are allowed under that stretch's timer, which may be the governor's own.
- If the predictive governor takes a state that hasn't the lowest price until the next timer, the stretch ends within four times `predicted`, or within four times the length from which the best state for a silence, by energy alone, beats all lighter ones. This claim and the one before use the program's own prices and that length, which are only tested.
- Once the limit, the next timer and the other cores' plans have been looked up, choosing a state always ends and can't crash. It takes at most two predictions, and the length that it expects never lies beyond the next timer.

The predictor sorts stretches by length into 16 *bins*. Each bin remembers its *risk* of an interrupt, and the mean length of the stretches that were interrupted there.
- A bin's old history fades. An interrupt in it brings its mean and its risk at least an eighth closer to what was seen. A stretch that outlasts its mean, with no interrupt in that bin, takes at least an eighth off its risk.
- Predicting and learning each visit exactly 16 bins, and allocate nothing. That they do no other work that grows with the history is only tested, by timing the built code in test/steps.stet.

## What's only tested
- Reading the files and the options, and printing the report and the timeline.
- How long a core stays busy, and so when it next chooses, and the work that's left undone.
- The predictions' values, the prices and shares, exactly when the governor sets a timer of its own, the order of cores that choose in the same microsecond, which state wins a tie, and which of the allowed states `lightest` and `deepest` take.
- That the predictive governor learns from each stretch, in the right bin, and learns a stretch of steady length exactly. A steady interrupt may not give steady stretches, since a slow exit shortens the next one. So where two states cost about the same, the governor can go on making small mistakes.
- The energies, the gap and the totals of mistakes.
- Which pin covers each core, which source a name in `--without` means, and which runs get the pins or leave the sources out. That pins never change the `With foresight` figure, and that the report counts every choice in which a pin gave way, each have a test of their own too.
- Each stretch's cause, and each source's events, longest wait and saving. That a saving is what `--without` takes off, and that a name changes no choice, each have a test of their own too.
- That a whole run ends. Overflows, indexes and the ranges of times that aren't proved safe are checked as it runs, and that none of those checks fails is tested.

All of that is compared with a plain model, on random chips and workloads of up to three cores, for each governor, with and without some sources, and with and without pins. The model ticks each microsecond in runs of up to 500 us, and skips the quiet ticks in runs of up to months. Every stretch and its cause, and every number that the report and the timeline print, has to match. It shares the library's random numbers with the program, for jitter. Refused files, overlong lines, line endings, long silences after bursts and the largest amounts have tests of their own. test/large.sh audits the built program on a large trace, and test/sources.sh does with 1,000 sources.

## Speed
With four cores, it makes about 2 million choices a second, alongside the foresight run, or about 1.3 million if the governor keeps having to check its choice against a silence. Repeating events take no extra memory in a longer run, and a trace of 5 million lines takes about 7 seconds and 400 MB. Each choice and each wakeup looks at every core, so 1,024 cores are about 20 times slower. Pricing tries each state of the core with each of the cluster.

The table of sources takes one more run for each source, on all of the machine's processors, and each run in progress has its own copy of the trace. On four processors, those 5 million lines as 10 sources take about 30 seconds and 1.1 GB, and 100,000 lines as 1,000 sources take about 45 seconds.
