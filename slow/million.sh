#!/bin/sh
# Runs load.py and memory.py with a million requests and their longest waits, which takes about ten
# minutes. Only at that size does a burst of lines fill a connection's buffers. Run `stet build` first.
set -e
project=$(cd "$(dirname "$0")/.." && pwd)
folder=$(mktemp -d)
trap 'rm -rf "$folder"' EXIT
cd "$folder"
export REQUESTS=1000000 PORT=${PORT:-7099} PROGRAM="$project/tmp/main"
python3 "$project/test/load.py"
python3 "$project/test/memory.py"
