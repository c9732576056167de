#!/bin/sh
# Runs test/loads_and_reports.py with releases of a million terms, on a server of 4 GB. It takes
# about 20 minutes and 10 GB of disk, on a machine that's otherwise idle. Run it from the project's
# top, after a build.
set -e
export PROGRAM="${PROGRAM:-$PWD/tmp/main}" PORT="${PORT:-8126}"
unset DATABASE_URL
folder=$(mktemp -d)
trap 'rm -rf "$folder"' EXIT

DATA="$folder" kit/bin/with-database python3 test/loads_and_reports.py largest
