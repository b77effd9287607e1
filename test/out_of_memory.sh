#!/bin/sh
# A call is only blamed for running out of memory if it had the interface's whole allowance.
program=tmp/out_of_memory
stet build support/out_of_memory.stet --dev -o $program || exit 1

status=0
expect() {
  expected=$1
  shift
  said=$("$@")
  if [ "$said" != "$expected" ]; then
    echo "$*: expected \"$expected\", and got \"$said\""
    status=1
  fi
}

# A limit around the search runs out.
interrupted="the calls were interrupted, because the program as a whole ran out of memory"
expect "$interrupted" $program call 0 1000 512
expect "20 tests, 0 flakes, failures: []" $program call 0 300 512

# This scratch list takes 512 MiB.
greedy="0 tests, 0 flakes, failures: [runs out of memory (the interface's limits.memory)]"
expect "$greedy" $program call 67108864 200
expect "$greedy" $program call 67108864 200 300
expect "$interrupted" $program call 67108864 200 200

# The whole program runs out. Even a greedy call isn't blamed, since it never had its allowance.
expect "$interrupted" env STET_MEMORY=256M $program call 15000000 200
expect "$interrupted" env STET_MEMORY=128M $program hoard 25000000 10000
expect "$interrupted" env STET_MEMORY=128M $program call 2000000 10000
expect "$interrupted" env STET_MEMORY=128M $program check 2000000 10000
expect "$interrupted" env STET_MEMORY=128M $program verify 2000000 1
exit $status
