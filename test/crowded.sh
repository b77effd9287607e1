#!/bin/sh
# When the whole program runs out of memory, the library only gets the blame if it was the cause.
stet build support/crowded.stet --dev -o tmp/crowded || exit 1

status=0
expect() {
  said=$(STET_MEMORY=128M tmp/crowded "$1" | head -n 1)
  if [ "$said" != "$2" ]; then
    echo "$1: expected \"$2\", and got \"$said\""
    status=1
  fi
}

for place in call check verify; do
  expect $place "the calls were interrupted, because the program as a whole ran out of memory"
done

expect hoard "hoard runs out of memory (the interface's limits.memory):"
exit $status
