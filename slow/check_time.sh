#!/bin/sh
# Times the built program, $PROGRAM, as it checks a million entries with twenty checkpoints, each
# 10,000 random moves apart. Run it in an empty folder. It takes about 90 s and 1 GB of disk.
set -eu

ms_to_check() {
  started=$(date +%s%3N)
  test "$("$PROGRAM" s check)" = "ok: 1,010,000 entries" || return 1
  echo $(($(date +%s%3N) - started))
}

"$PROGRAM" s init
awk 'BEGIN {
  for (i = 1; i <= 10000; i++) print "mkdir /d" i
  for (i = 0; i < 1000000; i++) print "create @" int(rand() * 10000) + 1 "/f" i
}' | "$PROGRAM" s batch > /dev/null
alone=$(ms_to_check)

for number in $(seq 20); do
  "$PROGRAM" s checkpoint "c$number"
  awk -v seed="$number" 'BEGIN {
    srand(seed)
    for (i = 0; i < 10000; i++)
      print "move @" int(rand() * 1000000) + 10001, "@" int(rand() * 10000) + 1
  }' | "$PROGRAM" s batch
done
all=$(ms_to_check)

echo "one tree took $alone ms, and all 21 took $all ms"
test "$all" -le $((alone * 21 * 3 / 2))
