#!/bin/sh
set -e

mkdir -p tmp
stet build tests/largest_trees.stet -o tmp/largest_trees
tmp/largest_trees
