#!/bin/sh
# Runs test/run.stet on an optimized build, and holds FITS and PLACE to their five seconds.
cd "$(dirname "$0")/.." || exit
TIMED=1 exec stet test --thorough --scripts --script-env TIMED
