#!/bin/sh
# Runs test/busy_day.py with its checks of time, and with a million terms. It takes about a minute
# and a half, on a machine that's otherwise idle. Run it from the project's top, after a build.
set -e
export PROGRAM="${PROGRAM:-$PWD/tmp/main}" PORT="${PORT:-8125}"
unset DATABASE_URL
folder=$(mktemp -d)
trap 'rm -rf "$folder"' EXIT

DATA="$folder" kit/bin/with-database python3 test/busy_day.py --idle-machine
