#!/bin/sh
# Runs test/every_tick.py with all 20 collectors ticking, which takes about a minute. Run
# `stet build` first.
set -e
project=$(cd "$(dirname "$0")/.." && pwd)
folder=$(mktemp -d)
trap 'rm -rf "$folder"' EXIT
cd "$folder"
PROGRAM="$project/tmp/main" PORT="${PORT:-8090}" "$project/test/every_tick.py" 20
