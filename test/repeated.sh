#!/bin/sh
# Plans for large packages of random shapes. Each takes a few seconds, or minutes if the search makes
# a pass for each link of a chain. To draw others, pass SEED and COUNT.
set -eu
first=${1:-0}
count=${2:-20}
project=$(cd "$(dirname "$0")/.." && pwd)
export GOCACHE="$PWD/cache"
go build -C "$project" -buildvcs=false -o "$PWD/" ./test/repeater

mkdir repeated
planned=0
for seed in $(seq "$first" "$((first + count - 1))"); do
  pins=$(./repeater "$seed" 50000 repeated/a.go)
  code=0
  timeout 30 "$PROGRAM" repeated $pins > plan || code=$?
  if [ "$code" = 0 ]; then
    planned=$((planned + 1))
  elif [ "$code" != 1 ]; then
    echo "with seed $seed, the planner exited with $code, where 124 means that it was too slow"
    exit 1
  fi
done

# A refusal needs no search, so most of them have to get a plan.
echo "$planned of $count packages got a plan"
test $((planned * 4)) -ge $((count * 3))
