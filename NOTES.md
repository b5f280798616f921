# Notes

## Open questions about the spec
- **What is a state's wakeup delay?** Taken as its entry time plus its exit time, since an interrupt can come just after an entry has begun. Under a sleeping cluster, it's the cluster's entry and exit plus the core's exit.
- **What does a state break even against?** Taken as staying awake and idle. The time is worked out from the state's costs, and is never less than its entry plus its exit.
- **What does perfect foresight know?** Taken as the exact length of each idle stretch as it begins. It keeps the same rules, and doesn't plan across stretches or cores.

## Rules that must always hold
1. No state is chosen whose wakeup delay exceeds a current task's limit, so sleep never keeps a task waiting longer than it allows.
2. No state is chosen whose break-even time lies beyond the next timer, and sleep never makes a timer late.
3. The cluster sleeps only while every core does.
4. For each core and for the cluster, time in all states and transitions adds up exactly to the run's length.
5. A prediction takes a fixed number of steps, however long the history is.
6. The governor never sees an interrupt before it comes.
