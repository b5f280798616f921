# doze

An idle-loop governor, and a simulator to try it in. It predicts each idle stretch from the next timer and small decaying histograms of interrupts, and chooses how deeply each core sleeps. The last core to rest chooses for the cluster. It reports the energy, the mistaken choices, and the gap from a governor with perfect foresight.

    $ stet build -o tmp/doze
    $ tmp/doze examples/wearable.chip examples/music.load
    Governor        predictive
    Run             10.000 s
    Energy          180.862 mJ, a mean of 18.086 mW
    With foresight  174.887 mJ
    Gap             5.975 mJ (3.4%)
    Choices         9,049
    Too deep        609 (6.7%)
    Too light       971 (10.7%)

    Core 0    break-even  visits      in state  in transit      energy  mistakes      wasted
      busy                           60,000 us                7.200 mJ
      awake         0 us       0          0 us        0 us        0 pJ         0        0 pJ
      gate          2 us     160     51,769 us      320 us  635.628 uJ         0        0 pJ
      retain      115 us      30     13,120 us    1,800 us  189.360 uJ        30   67.843 uJ
      off       1,002 us     210  9,788,991 us   84,000 us   10.429 mJ        10  426.064 uJ
    ...

- `--governor lightest` or `deepest` shows what a kernel loses by always sleeping that way (245% and 73% more than foresight here), and `--governor foresight` shows foresight's own tables.
- `--timeline` lists every idle stretch in place of the report, as tab-separated microseconds, with its predicted and actual length.
- A workload of `-` is read from standard input.
- The exit code is 1 for a mistake in a file, 2 for a wrong option or a file that can't be read, and 3 if output was lost. A closed pipe, as with `| head`, ends it quietly with 141.

## How a core counts the cluster
The predictive governor and foresight take the allowed state with the lowest *price* over the length that they expect, or the lighter in a tie. A core's price is its own energy, less its *share* of what the cluster would save. The cluster's price is just its energy.

- Another core is a *sleeper* if it has chosen a state other than `awake`, even if it's still entering, and neither its interrupt nor its time to begin leaving has come. Cores that choose in the same microsecond do so in order of number.
- Suppose that this core takes the state, and that it and the sleepers are the only cores. The cluster's span runs from the end of their last entry to their first planned exit, or to the end of this core's length if that's sooner. Other cores' coming interrupts don't count, even for foresight.
- The *saving* is the most that a cluster state which those plans allow would save over that span, against `awake`. It's zero if the span is empty or nothing saves.
- The share is the saving divided by the number of cores that aren't sleepers, this one included, rounded down to a picojoule. It's never less than it would be with no sleepers, and staying awake earns none.

Under any governor, a choice is *too deep* or *too light* if another allowed state had a lower price over the stretch's real length, with the sleepers as they were at the choice. *Wasted* is the difference. The energies count only what was really spent, and never a share. The *gap* comes from a second whole run, so it also counts knock-on effects, such as a late exit that shortens the next stretch.

Foresight knows how long each stretch will last, but it isn't the least energy possible. It takes one stretch at a time, and a share is only a guess about the other cores, so a core may pay for a cluster's sleep that never comes. So a gap of zero doesn't mean that nothing can be saved, and a gap can be below zero.

## The files
`#` begins a comment, and fields come in any order. Times are in `us`, `ms` or `s`, powers in `uW`, `mW` or `W`, and energies in `pJ`, `nJ`, `uJ`, `mJ` or `J`. A decimal such as `1.5ms` has to be a whole number of the smallest unit. A chip has up to 1,024 cores, no time is over 365 days, and a line has up to 4,096 bytes before its newline, comments included.

A chip lists its states from lightest to deepest, each drawing less power than the last:

    cores COUNT busy=POWER awake=POWER
    core-state NAME power=POWER entry=TIME exit=TIME transition=ENERGY
    cluster awake=POWER
    cluster-state NAME power=POWER entry=TIME exit=TIME transition=ENERGY [needs=CORE-STATE]

`awake` is the power when idle but not asleep. `transition` is all the energy of one entry and one exit. `needs` names the state that every core has to be in, or deeper. Break-even times are worked out from these, against staying awake.

A workload has one `run` line, and any number of the others, in any order:

    run TIME
    task core=N limit=TIME [at=TIME] [until=TIME]
    timer core=N work=TIME at=TIME
    timer core=N work=TIME every=TIME [at=TIME] [until=TIME] [jitter=TIME]

Cores count from 0. `limit` is the longest wakeup delay that a task allows from `at` to `until`, which default to the whole run. `work` is how long an event keeps its core busy, and `jitter` varies each gap by up to that much either way. An `interrupt` line is written like a `timer` line, but the governor can't see it coming.

## What's proved
The proofs begin with the chip and the workload as they were read, and end with the times that the simulator records. They cover every run that finishes, under all four governors, whatever a core's share comes to.

Of each whole run:
- No state is chosen whose wakeup delay exceeds the limit of a task that's current during the stretch. An interrupt never waits longer than that limit for its core to wake, counting the wait for the cluster.
- No state is chosen that takes more energy than staying awake until the workload's next timer, or that can't be entered and left by then. The core is always awake when that timer is due.
- The cluster keeps both of those rules for the tasks and timers of every core.
- Whenever the cluster sleeps, every core is asleep from before its entry until after its exit, and as deeply as its state needs.
- For each core and the cluster, the time spent busy, in states and in transitions adds up exactly to the run's length.

A timer or an interrupt there means any that the workload lists, or that its series give. A series without jitter has an event exactly once each period, from `at` to `until`. With jitter, each gap is proved to be within the jitter, but which gap is drawn is only tested.

Of each choice:
- Only foresight sees an interrupt before it comes. A core's limit and next timer are exactly those that its tasks and timers give, and the cluster's are those that the cores' plans give. What a core knows of the others, even under foresight, is fixed by their plans and by which of their interrupts have come, and no core chooses out of order in time. Given all that, any other governor makes the choice that it would if no interrupt were ever to come. No exit, by a core or the cluster, begins until its planned time or until an interrupt has really come. An interrupt that comes after a stretch changes neither that stretch nor what's learned from it. That these steps add up, so that an interrupt changes no earlier choice in a whole run, is only tested.
- Making a choice always ends and can't crash. It takes at most two predictions, and the length that it expects never lies beyond the next timer.
- A bin's old history fades. An interrupt in it brings its length and its risk at least an eighth closer to what was seen, and a stretch that outlasts it takes at least an eighth off its risk. That each stretch goes to the right bin, and that a steady interrupt is learned exactly, is only tested.
- Predicting and learning each visit exactly 16 bins, and allocate nothing. That they do no other work that grows with the history is only tested, by timing the built code in test/steps.stet.

## What's only tested
- Reading the files and the options, and printing the report and the timeline.
- How long a core stays busy, and so when it next chooses, and the work that's left undone.
- The predictions' values, the shares, the order of cores that choose in the same microsecond, and which of the allowed states each governor takes. One that never slept would keep every rule above.
- The energies, the gap and the totals of mistakes.
- That a whole run ends. Overflows, indexes and the ranges of times that aren't proved safe are checked as it runs, and that none of those checks fails is tested.

All of that is compared with a plain model, on random chips and workloads of up to three cores, for each governor. The model ticks each microsecond in runs of up to 500 us, and skips the quiet ticks in runs of up to months. Every stretch, and every number that the report and the timeline print, has to match. It shares the library's random numbers with the program, for jitter. Refused files, overlong lines and the largest amounts have tests of their own, and test/large.sh audits the built program on a large trace.

## Speed
With four cores, it makes about 2 million choices a second, alongside the foresight run. Repeating events take no extra memory in a longer run, and a trace of 5 million lines takes about 7 seconds and 300 MB. Each choice and each wakeup looks at every core, so 1,024 cores are about 20 times slower. Pricing tries each state of the core with each of the cluster.
