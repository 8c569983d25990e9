#!/bin/sh
# Runs every command of the built program, $PROGRAM, on trees that are large, wide or deep.
set -eu

same() { [ "$1" = "$2" ] || { echo "expected $2, but got $1"; exit 1; }; }
at_most() { [ "$1" -le "$2" ] || { echo "expected at most $2, but got $1"; exit 1; }; }
stored_bytes() { cat "$1"/data.* | wc -c; }

# A million files, in 10,000 folders.
"$PROGRAM" large init
awk 'BEGIN {
  print "mkdir /top"; print "mkdir /other"
  for (a = 0; a < 100; a++) {
    print "mkdir /top/d" a
    for (b = 0; b < 100; b++) {
      print "mkdir /top/d" a "/e" b
      for (c = 0; c < 100; c++) print "create /top/d" a "/e" b "/f" c
    }
  }
}' | "$PROGRAM" large batch > /dev/null

# Moving them all writes a few nodes, and not a million records.
before=$(stored_bytes large)
"$PROGRAM" large move /top /other
at_most $(($(stored_bytes large) - before)) 65536
same "$("$PROGRAM" large list -r / | grep -c '/other/top/')" 1010100
same "$("$PROGRAM" large search / f7 | grep -c '')" 10000
"$PROGRAM" large compact
same "$("$PROGRAM" large check)" "ok: 1,010,102 entries"

# A hard-linked copy is written out by its first change, and only by that one.
flock large cp -al large linked
"$PROGRAM" linked rename /other copied
before=$(stored_bytes linked)
"$PROGRAM" linked move /copied/top /
at_most $(($(stored_bytes linked) - before)) 65536
test -f linked/data.3
same "$("$PROGRAM" linked check)" "ok: 1,010,102 entries"

# A hundred checkpoints, one move apart, take little room, even after a compaction.
cp -a large kept
alone=$(stored_bytes kept)
for number in $(seq 0 99); do
  "$PROGRAM" kept checkpoint "c$number"
  "$PROGRAM" kept move "/other/top/d$number/e5" / --as "m$number"
done
"$PROGRAM" kept compact
at_most "$(stored_bytes kept)" $((alone * 11 / 10))
same "$("$PROGRAM" kept diff c0 | grep -c '^moved')" 100
same "$("$PROGRAM" kept search / f7 --at c50 | grep -c '/other/top/')" 9950

# Though they hold nearly all of the store, a change, a checkpoint or a restore writes a few nodes.
"$PROGRAM" kept delete -r /other
same "$("$PROGRAM" kept diff c99 | grep -c '^deleted')" 1000002
for command in "checkpoint small" "restore c0" "checkpoint large" "restore small" "rename /m0 n"; do
  before=$(stored_bytes kept)
  "$PROGRAM" kept $command
  at_most $(($(stored_bytes kept) - before)) 65536
  test -f kept/data.3
done
same "$("$PROGRAM" kept check)" "ok: 10,100 entries"

# All of the million files come back, apart from those that were moved out. A few write a few nodes.
cp -a kept undeleted
same "$("$PROGRAM" undeleted undelete c0 /other)" "$(printf '@2\tfolder\t/other')"
same "$("$PROGRAM" undeleted diff c0 | cut -f1 | uniq -c | tr -d ' ')" 100moved
same "$("$PROGRAM" undeleted check)" "ok: 1,010,102 entries"
"$PROGRAM" undeleted delete -r /other/top/d7/e7
before=$(stored_bytes undeleted)
"$PROGRAM" undeleted undelete c0 /other/top/d7/e7 > /dev/null
at_most $(($(stored_bytes undeleted) - before)) 65536
same "$("$PROGRAM" undeleted list /other/top/d7/e7 | grep -c '')" 100

# Forgetting them gives the space back.
for name in $("$PROGRAM" kept checkpoints | grep -v small); do "$PROGRAM" kept forget "$name"; done
at_most "$(stored_bytes kept)" $((alone / 20))
same "$("$PROGRAM" kept diff small | cut -f1,4,5)" "$(printf 'moved\t/m0\t/n')"

# Deleting the million files gives the space back.
"$PROGRAM" large delete -r /other/top
at_most "$(stored_bytes large)" 4096
same "$("$PROGRAM" large check)" "ok: 1 entry"

# One folder with 200,000 files, added out of order.
"$PROGRAM" wide init
awk 'BEGIN { for (i = 0; i < 200000; i++) print "create /" (i * 7919) % 200000; print "end" }' \
  | "$PROGRAM" wide batch --require-end > /dev/null
"$PROGRAM" wide list / | cut -f3 > names
LC_ALL=C sort -c names
same "$(grep -c '' names)" 200000

# A chain of 200,000 folders, whose top can't be moved to its bottom.
"$PROGRAM" deep init
awk 'BEGIN { for (i = 0; i < 200000; i++) print "mkdir @" i "/d" }' \
  | "$PROGRAM" deep batch > /dev/null
same "$("$PROGRAM" deep move /d @200000 2>&1)" "subtree: a folder can't be moved inside itself"
"$PROGRAM" deep checkpoint chain
"$PROGRAM" deep move @100001 / --as half
same "$("$PROGRAM" deep diff chain | cut -f1,2,5)" "$(printf 'moved\t@100001\t/half')"
same "$("$PROGRAM" deep find @200000 | cut -f3 | cut -c1-9)" /half/d/d
"$PROGRAM" deep delete -r /d
same "$("$PROGRAM" deep check)" "ok: 100,000 entries"
same "$("$PROGRAM" deep undelete chain /d)" "$(printf '@1\tfolder\t/d')"
same "$("$PROGRAM" deep diff chain | cut -f1,2,5)" "$(printf 'moved\t@100001\t/half')"

# A name that's far larger than a node.
name=$(head -c 100000 /dev/zero | tr '\0' x)
"$PROGRAM" wide rename /7 "$name"
same "$("$PROGRAM" wide find "/$name" | cut -f3)" "/$name"
"$PROGRAM" wide checkpoint "$name"
same "$("$PROGRAM" wide checkpoints)" "$name"
same "$("$PROGRAM" wide check)" "ok: 200,000 entries"
