#!/bin/sh
set -e

sh tests/calls.sh values sensitivities decays exercise_boundaries implied_volatilities
