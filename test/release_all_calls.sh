#!/bin/sh
set -e

sh test/support/release_calls.sh \
  values sensitivities decays exercise_boundaries implied_volatilities
