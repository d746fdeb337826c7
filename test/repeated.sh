#!/bin/sh
# Plans for large packages of random shapes. Each takes a few seconds, or minutes if the search makes
# a pass for each link of a chain. To draw others, pass SEED and COUNT.
. "$(dirname "$0")/helpers.sh"
first=${1:-0}
count=${2:-20}
build repeater

mkdir repeated
planned=0
for seed in $(seq "$first" "$((first + count - 1))"); do
  pins=$(./repeater "$seed" 50000 repeated/a.go)
  echo "trying seed $seed"
  run_within 30 repeated $pins
  if [ "$code" = 0 ]; then
    planned=$((planned + 1))
  elif [ "$code" != 1 ]; then
    fail "the planner exited with $code"
  fi
done

# A refusal needs no search, so most of them have to get a plan.
echo "$planned of $count packages got a plan"
test $((planned * 4)) -ge $((count * 3))
