# Notes

## Rules that must always hold
1. No state is chosen whose wakeup delay exceeds a current task's limit, so sleep never keeps a task waiting longer than it allows. No pin or share overrides this.
2. No state is chosen whose break-even time lies beyond the next timer, and a core is never asleep or in transition when its timer is due. No pin or share overrides this either.
3. The cluster sleeps only while every core does.
4. For each core and for the cluster, time in all states and transitions adds up exactly to the run's length.
5. A prediction takes a fixed number of steps, however long the history is.
6. No governor but foresight sees an interrupt before it comes, on any core. Even under foresight, a core doesn't see another's.
7. Every choice by the predictive governor or foresight has the lowest allowed price over its `predicted`.
8. If the predictive governor takes a state that hasn't the lowest price until the next timer, it chooses again within four times `predicted`, or by its *horizon*. That's four times the stretch from which the best state for a silence would beat all lighter ones. It does so by a timer of its own, and the new choice is counted separately:
   - If the next timer comes by the horizon, it sets none.
   - Otherwise, if the length that it expects up to the horizon calls for another state than a silence does, it sets its timer at the horizon. That test, the horizon and the length all go by energy alone, with no share.
   - Otherwise it chooses for the length that it expects up to the next timer. If another allowed state has a strictly lower price until that timer, shares included, it sets its own at four times `predicted`, provided that's sooner. It then takes the state with the lowest price under its own timer, for the same `predicted`.
9. Every wakeup is charged to exactly one cause, so the two columns of wakeups add up to the cores' and the cluster's visits to sleep states.
10. Leaving a source out never moves another's events, jittered or not, and a row's saving is exactly what `--without` then takes off the energy.
11. A name changes no choice.
12. Pins never change the `With foresight` figure.
13. If a pinned core ever takes another state, the report says so.

## Other rules
Sleeping and waking:
- Under a sleeping cluster, a core's wakeup delay is the cluster's entry and exit plus the core's exit.
- A state's break-even time counts no share, and is never less than its entry plus its exit.
- An entry can't be abandoned. An interrupt's work begins once its core has left its state, and work that arrives meanwhile queues behind it, even a timer's.
- An exit begins early enough to end just as the next timer is due. The cluster's next timer is the first such exit among its cores.
- A task's start, the end of the task with the tightest limit, and the end of the run all count as timers. So every run ends with everything awake. If several tasks have that limit, only the last to end counts, so no other's end is a cause.
- The cluster chooses when the last core has finished its entry, by histograms of its own stretches. While any core isn't asleep, even if it's idle, the cluster counts as busy, at its `awake` power.
- The predictive governor learns from a core's pinned stretches too, for the choices that the pin can't make.

The workload:
- `until` and the run's end are exclusive, and events from the run's end on don't happen.
- Jitter is the same in every run and for every governor. It depends on the order of the `every=` lines, counting those that are left out.

The report:
- A mistake is priced as if the exit had ended just as the interrupt came. A late exit also shortens the next stretch, which `wasted` doesn't count.
- A percentage is left out when it would be a share of zero. One that's just below zero shows as -0.0%.
- An interrupt's wait counts even if it isn't the stretch's cause, as when it comes second or during the exit. An event counts even if its work is left undone.

Wrong input:
- All that comes before the line feed counts toward a line's 4,096 bytes, even a carriage return or a byte-order mark. A last line with no newline has the same limit. A longer line is refused without reading on. A stray carriage return is looked for next, ahead of any other mistake in the line.
- A line that's left out is still checked for mistakes, and its source still counts toward the 1,000. So does a keyword that stands in for a name.
- `(end)` and `(governor)` aren't sources, so they can't be left out. Leaving a source out twice is the same as once.
- A pin's core is written in digits, with no sign, and case matters in `all` and in a state's name. A pin that a later one overrides is still checked, and still listed.
- A mistake in a file is reported first, then an unknown name in `--without`, and then the first wrong pin.
