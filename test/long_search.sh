#!/bin/sh
# Sends the built server the longest searches that fit in a request. Each has to be answered or
# refused within a second, or a few of them could keep every core busy.
cd "$(dirname "$0")/.." || exit
exec node test/long_search.mjs "$PROGRAM"
