#!/bin/sh
set -e

mkdir -p tmp
stet build tests/batch_times.stet -o tmp/batch_times
tmp/batch_times
