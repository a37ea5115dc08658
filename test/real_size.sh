#!/bin/sh
set -e

# Only an optimized build has the vector code, so the check is built as a user's program would be.
mkdir -p tmp
stet build tests/real_size.stet -o tmp/real_size
tmp/real_size
