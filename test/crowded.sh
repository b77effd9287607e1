#!/bin/sh
# When it's the whole program that runs out of memory, the library mustn't get the blame.
set -e
stet build test/crowded/main.stet --dev -o tmp/crowded
said=$(STET_MEMORY=128M tmp/crowded)
echo "$said"
test "$said" = "the calls were interrupted, because the program as a whole ran out of memory"
