#!/bin/sh
# Runs test/run.py at the limits on reviewers and categories: first with as many shared items as
# there can be, and then with as many verdicts on each. Then it runs all_dissent.py and
# largest_rename.py. Set PROGRAM to the built server's full path and PORT to a free port.
set -e
here=$(dirname "$0")

for verdicts_per_item in 2 2000; do
  "$here/../test/run.py" 1000000 2000 64 "$verdicts_per_item"
done

"$here/all_dissent.py"
"$here/largest_rename.py"
