# What the scripts in this folder share. It isn't a test itself, as it doesn't begin with #!.
# Each script starts in an empty folder, with the built program's path in PROGRAM.
set -eu
project=$(cd "$(dirname "$0")/.." && pwd)

# build TOOL...
# Builds Go tools from this folder into the working folder.
build() {
  for tool in "$@"; do
    GOCACHE="$PWD/cache" go build -C "$project" -buildvcs=false -o "$PWD/" "./test/$tool"
  done
}

# write FILE LINE...
# Writes a Go file with these lines after its package clause.
write() {
  file=$1
  shift
  mkdir -p "$(dirname "$file")"
  printf '%s\n' 'package shop' "$@" > "$file"
}

# repeat COUNT LINE...
# Prints the lines for each number from 1 to COUNT, with that number for each # and the one before it
# for each <.
repeat() {
  copies=$1
  shift
  printf '%s\n' "$@" | awk -v copies="$copies" '
    { pattern = pattern $0 "\n" }
    END {
      for (pieces = 0; match(pattern, /[#<]/); pattern = substr(pattern, RSTART + 1)) {
        before[++pieces] = substr(pattern, 1, RSTART - 1)
        offset[pieces] = substr(pattern, RSTART, 1) == "<" ? -1 : 0
      }
      for (i = 1; i <= copies; i++) {
        for (j = 1; j <= pieces; j++) printf "%s%d", before[j], i + offset[j]
        printf "%s", pattern
      }
    }'
}

# run_within SECONDS ARGUMENT...
# Runs the program with its output in the file `out`, and sets `code` to its exit code. The script
# fails if that takes too long.
run_within() {
  seconds=$1
  shift
  code=0
  timeout "$seconds" "$PROGRAM" "$@" > out || code=$?
  if [ "$code" = 124 ]; then fail "this took over $seconds seconds: $*"; fi
}

# expect_plan SECONDS ARGUMENT...
expect_plan() {
  run_within "$@"
  if [ "$code" != 0 ]; then fail "expected a plan, but it exited with $code: $*"; fi
}

# expect_refusal SECONDS ARGUMENT...
expect_refusal() {
  run_within "$@"
  if [ "$code" != 1 ]; then fail "expected a refusal, but it exited with $code: $*"; fi
}

fail() {
  echo "$1"
  exit 1
}
