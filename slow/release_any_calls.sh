#!/bin/sh
set -e

# What a release proves depends on which calls the program makes, so this tries all 31 choices. Run
# it from the package's folder.
for a in '' values; do
  for b in '' sensitivities; do
    for c in '' decays; do
      for d in '' exercise_boundaries; do
        for e in '' implied_volatilities; do
          [ -n "$a$b$c$d$e" ] || continue
          sh test/support/release_calls.sh $a $b $c $d $e
          echo released: $a $b $c $d $e
        done
      done
    done
  done
done
