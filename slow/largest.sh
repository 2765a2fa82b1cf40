#!/bin/sh
# Runs test/run.py at the limits on reviewers and categories: first with as many shared items as
# there can be, and then with as many verdicts on each. Then it runs all_dissent.py and
# largest_rename.py. Set PROGRAM to the built server's full path and PORT to a free port.
set -e
run="$(cd "$(dirname "$0")/../test" && pwd)/run.py"
folder=$(mktemp -d)
trap 'rm -r "$folder"' EXIT

for verdicts_per_item in 2 2000; do
  DATA="$folder/$verdicts_per_item" "$run" 1000000 2000 64 "$verdicts_per_item"
done

DATA="$folder/dissent" "$(dirname "$0")/all_dissent.py"
DATA="$folder/rename" "$(dirname "$0")/largest_rename.py"
