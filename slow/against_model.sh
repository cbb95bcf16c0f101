#!/bin/sh
# Compares the program with the plain model on the very scenarios whose hashes test/windows.sh
# keeps. Run it before you change those hashes. It takes a few minutes.
set -eu

cd "$(dirname "$0")/.."
stet build -o tmp/triage
stet build test/large_plans.stet -o tmp/large_plans
cd tmp
PROGRAM=$PWD/triage ./large_plans 250000
echo 'Every line matched.'
