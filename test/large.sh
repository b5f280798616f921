#!/bin/sh
# Runs the built program, $PROGRAM, on a large unsorted trace, and audits what it prints.
set -eu

chip=$(dirname "$0")/../examples/wearable.chip

# Core 2 has a limit from 20 s to 70 s, and every core has a timer each 100 ms.
awk 'BEGIN {
  srand(1)
  print "run 100s"
  print "task core=2 limit=100us at=20s until=70s"
  for (core = 0; core < 4; core++) print "timer core=" core " every=100ms work=50us"
  for (i = 0; i < 300000; i++)
    printf "interrupt core=%d at=%dus work=20us\n", i % 4, rand() * rand() * 1e8
}' > load

# The pin is to a state that core 2's limit rules out, and that's too slow for a timer that's near.
for options in "-g predictive" "-g foresight" "-g lightest" "-g deepest" "--pin all=off"; do
  "$PROGRAM" "$chip" load $options > report
  tr -d , < report | awk '
    $1 == "Core" || $1 == "Cluster" { table++ }
    /^  / { total[table] += $1 == "busy" ? $2 : $5 + $7 }
    END {
      for (i = 1; i <= 5; i++)
        if (total[i] != 1e8) { print "table " i " adds up to " total[i]; exit 1 }
    }'

  "$PROGRAM" "$chip" load $options --timeline > timeline
  awk -F '\t' '
    function refuse(reason) { print reason ": " $0; exit 1 }
    NR == 1 { next }
    { start = $3; asleep = $4; leave = $5; ready = $6; actual = $8 }

    # The next stretch of each core has to enclose this one.
    $1 == "cluster" {
      cluster_ready = ready
      for (i = 0; i < 4; i++) if (!(("core " i) in since)) since["core " i] = start
      next
    }
    $1 in since {
      if ($2 == "awake" || asleep > since[$1] || leave < cluster_ready) refuse("no cluster")
      delete since[$1]
    }

    int(start / 1e5) != int((ready - 1) / 1e5) { refuse("a timer is late") }
    $1 == "core 2" && start < 7e7 && ready > 2e7 && ready - start - actual > 100 {
      refuse("a task waited too long")
    }
    END { if (NR < 100000) refuse("the timeline is too short") }' timeline
done
