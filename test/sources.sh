#!/bin/sh
# Runs the built program, $PROGRAM, with the most sources that there may be, and checks its table
# against the report, the timeline and runs that leave a source out.
set -eu

# This chip takes so little that every energy is printed to the picojoule.
cat > chip <<END
cores 4 busy=9uW awake=4uW
core-state nap power=2uW entry=1us exit=1us transition=10pJ
core-state off power=0 entry=2us exit=5us transition=60pJ
cluster awake=3uW
cluster-state down power=0 entry=2us exit=3us transition=20pJ needs=off
END

awk 'BEGIN {
  srand(1)
  print "run 50ms"
  for (i = 0; i < 1000; i++) {
    at = int(rand() * 20000)
    fields = "core=" i % 4 " at=" at "us name=s" i
    if (i % 10 == 0) print "task " fields " limit=" i % 13 "us until=" at + 500 "us"
    else print (i % 3 ? "interrupt " : "timer ") fields " every=9ms jitter=5ms work=3us"
  }
}' > load

picojoules='
  function picojoules(amount, unit) {
    if (unit !~ /^[pn]J,?$/) exit 1
    sub(/\./, "", amount)
    return amount + 0
  }'

energy() { "$PROGRAM" chip load "$@" | awk "$picojoules"' /^Energy/ { print picojoules($2, $3) }'; }

"$PROGRAM" chip load --sources | sed '1,/^Source/d' | tr -d , > table
test "$(wc -l < table)" -eq 1002

# Every wakeup is charged once, and to the cause that the timeline gives.
awk '{ first = /^\(/ ? 2 : 3; if ($first + $(first + 1)) print $1, $first, $(first + 1) }' table |
  sort > charged
"$PROGRAM" chip load --timeline --sources | awk -F '\t' '
  NR > 1 && $2 != "awake" { seen[$10]; count[$10, $1 == "cluster"]++ }
  END { for (name in seen) print name, count[name, 0] + 0, count[name, 1] + 0 }' | sort > listed
cmp charged listed

visits=$("$PROGRAM" chip load | tr -d , | awk '
  $1 == "nap" || $1 == "off" { cores += $4 }
  $1 == "down" { cluster += $4 }
  END { print cores, cluster }')
test "$(awk '{ cores += $2; cluster += $3 } END { print cores, cluster }' charged)" = "$visits"

# A row's saving is what --without takes off the energy.
whole=$(energy)
awk "$picojoules"' NR <= 1000 && NR % 37 == 1 { print $1, picojoules($7, $8) }' table > savings
test "$(wc -l < savings)" -eq 28
while read -r name saving; do
  test $((whole - $(energy --without "$name"))) -eq "$saving"
done < savings

# Leaving a source out doesn't make room for another.
echo "task core=0 limit=0" >> load
code=0
"$PROGRAM" chip load --without s0 2> errors || code=$?
test $code -eq 1
grep -q '^doze: load:1002: ' errors
