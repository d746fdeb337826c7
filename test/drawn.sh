#!/bin/sh
# Plans for randomly drawn Go packages, and has the splitter carry out and judge each plan. To draw
# others, pass SEED and COUNT.
. "$(dirname "$0")/helpers.sh"
seed=${1:-0}
count=${2:-1000}
build drawer splitter

./drawer "$seed" "$count"
planned=0
for folder in drawn*; do
  code=0
  "$PROGRAM" "$folder" $(cat "$folder/pins") > plan || code=$?
  if [ "$code" = 0 ] && ./splitter "$folder" < plan; then
    planned=$((planned + 1))
  elif [ "$code" != 1 ]; then
    echo "$folder failed, and the planner exited with $code"
    cat "$folder/a.go" "$folder/pins" plan
    exit 1
  fi
done

# A planner that refused everything must fail. Nearly a quarter of these pins do conflict.
echo "$planned of $count packages got a plan"
test $((planned * 4)) -ge $((count * 3))
