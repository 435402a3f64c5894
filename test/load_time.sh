#!/bin/sh
# A script in Stet isn't optimized, so the loads are timed in a program that's built as a game is.
set -e
stet build test/hostile/main.stet -o tmp/hostile
tmp/hostile
