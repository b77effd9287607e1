#!/bin/sh
# A call is only blamed for running out of memory if it had the interface's whole allowance.
stet build support/blends.stet --dev -o tmp/blends || exit 1

status=0
expect() {
  expected=$1
  shift
  said=$("$@")
  if [ "$said" != "$expected" ]; then
    echo "$*: expected \"$expected\", and got \"$said\""
    status=1
  fi
}

interrupted="the calls were interrupted, because the program as a whole ran out of memory"
expect "$interrupted" tmp/blends 1000 0 512
expect "20 tests, 0 flakes, failures: []" tmp/blends 300 0 512
expect "$interrupted" env STET_MEMORY=256M tmp/blends 200 15000000

# This scratch list takes 512 MiB.
greedy="0 tests, 0 flakes, failures: [runs out of memory (the interface's limits.memory)]"
expect "$greedy" tmp/blends 200 67108864
expect "$greedy" tmp/blends 200 67108864 300
expect "$interrupted" tmp/blends 200 67108864 200
exit $status
