#!/bin/sh
# Checks on a real disk that saved work isn't lost.
set -e

# Twenty commands at once each confirm a word of their own.
seq -f 'w%g' 20 | "$PROGRAM" add list - > /dev/null
runs=
for n in $(seq 20); do
  "$PROGRAM" confirm "list:$n.1" "w$n=word" > /dev/null &
  runs="$runs $!"
done
for run in $runs; do wait "$run"; done
"$PROGRAM" texts | grep -Eq '^list +20 +20 +0 +0$'

# If the report can't be printed, the exit code says so, and the change has been saved.
if [ -w /dev/full ]; then
  code=0
  "$PROGRAM" private list > /dev/full 2> message || code=$?
  test "$code" = 3
  grep -q 'output was lost' message
  "$PROGRAM" texts | grep -q '^list (private) '
fi

# A pipe that has been closed, as by head, ends it quietly, and that change has been saved too.
python3 - <<'PY'
import os, signal, subprocess

reader, writer = os.pipe()
os.close(reader)
command = [os.environ["PROGRAM"], "withdraw", "list:1"]
run = subprocess.run(command, stdout=writer, stderr=subprocess.PIPE)
assert (run.returncode, run.stderr) == (-signal.SIGPIPE, b""), run  # A shell calls this 141.
PY
"$PROGRAM" texts | grep -Eq ' 20 +19 +0 +1$'
