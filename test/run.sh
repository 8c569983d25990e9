#!/bin/sh
# Tries the built program, $PROGRAM, on a real disk. It runs in an empty folder.
set -eu

"$PROGRAM" s init
test "$("$PROGRAM" s mkdir '/my work')" = @1
test "$("$PROGRAM" s create '/my work/é')" = @2
test "$("$PROGRAM" s find @2)" = "$(printf '@2\tfile\t/my work/é')"

# A name that isn't UTF-8 is a mistake in the command line.
code=0
"$PROGRAM" s create "$(printf '/\377')" 2> err || code=$?
test "$code" = 2

# A batch keeps to its store if the link to it is switched. The comments are more than a pipe holds,
# so the batch has begun to read by then.
"$PROGRAM" other init
"$PROGRAM" other mkdir /precious > /dev/null
ln -s s current
{ echo 'delete -r @1'; seq -f '# %g' 300000; ln -sfn other current; } | "$PROGRAM" current batch
test "$("$PROGRAM" other list /)" = "$(printf '@1\tfolder\t/precious')"
test "$("$PROGRAM" s check)" = "ok: 0 entries"
