#!/bin/sh
# Starts the built server on data that was saved before jobs kept their history, or had an
# agreed time.
#
# The build of commit 0066a30 wrote before_history.tar.gz. Its job 1001 was corrected, recalled from
# Musa, and sent again to a closed shop. Dayo gave that cause to himself, and then to Amaka.
cd "$(dirname "$0")/.." || exit
exec node test/before_history.mjs "$PROGRAM"
