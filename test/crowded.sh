#!/bin/sh
# When the whole program runs out of memory, the library doesn't get the blame. That goes for a
# greedy call too, since it never had its whole allowance.
stet build support/crowded.stet --dev -o tmp/crowded || exit 1

status=0
expect() {
  said=$(STET_MEMORY=128M tmp/crowded "$1" | head -n 1)
  if [ "$said" != "$2" ]; then
    echo "$1: expected \"$2\", and got \"$said\""
    status=1
  fi
}

for place in call check verify hoard; do
  expect $place "the calls were interrupted, because the program as a whole ran out of memory"
done

exit $status
