#!/bin/sh
# Starts the built server on data that was saved before invitations recorded who sent them.
#
# The build of commit 5496bc6 wrote before_inviters.tar.gz. In it, Dayo has invited Tunde as a rider.
cd "$(dirname "$0")/.." || exit
exec node test/before_inviters.mjs "$PROGRAM"
