#!/bin/sh
# Runs bench/memory.stet. It's started from a shell, since a program's peak counts the memory of the
# process that started it.
set -eu
stet build bench/memory.stet -o tmp/memory
tmp/memory
