#!/bin/sh
# Runs bench/closing.stet, which needs an optimized build for its times to mean anything.
set -eu
stet build bench/closing.stet -o tmp/closing
tmp/closing
